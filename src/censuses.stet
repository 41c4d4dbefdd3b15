// The shapes of all the floes, in the order of their labels. They're kept until the labels have
// been saved, so they're packed, at about a third of their size.
import leb128
import ./shapes { Shape }

// Shapes are unpacked a page at a time.
pub const page_size = 1024

pub type Census {
  pub readonly size: Size = 0,
  pages: List<List<u8>> = [],
  late: Map<Size, Shape> = Map(),  // those that weren't known when their turn came
}

pub fn Census.new() -> Census { Census {} }

// An empty shape keeps a place, for `fill_in`.
pub fn Census.push(edit self, shape: Shape) {
  if @size % page_size == 0 { @pages.push([]) }
  @size += 1
  edit page = @pages[@pages.size - 1]
  leb128.put(edit page, shape.pixels)
  if shape.pixels > 0 { pack(shape, edit page) }
  if @size % page_size == 0 { page.shrink_to_fit() }
}

pub fn Census.fill_in(edit self, position: Size, shape: Shape) { @late[position] = shape }

pub fn Census.page_count(self) -> Size { @pages.size }

pub fn Census.page(self, number: Size) -> List<Shape> {
  first = number * page_size
  var at = 0
  List.filled_by(min(page_size, @size - first), i => {
    pixels = u32(next_number(@pages[number], edit at))
    if pixels > 0 { return unpack(pixels, @pages[number], edit at) }
    @late.get(first + i) else panic("every floe is finished in the end")
  })
}

// Everything is measured from the shape's top left corner, which makes the numbers small.
fn pack(shape: Shape, edit page: List<u8>) {
  leb128.put(edit page, shape.left)
  leb128.put(edit page, shape.top)
  leb128.put(edit page, shape.first_x - shape.left)
  leb128.put(edit page, shape.right - shape.left)
  leb128.put(edit page, shape.bottom - shape.top)
  leb128.put(edit page, shape.sum_of_x - u64(shape.left) * shape.pixels)
  leb128.put(edit page, shape.sum_of_y - u64(shape.top) * shape.pixels)
}

fn unpack(pixels: u32, page: [u8], edit at: Int) -> Shape {
  left = u32(next_number(page, edit at))
  top = u32(next_number(page, edit at))
  first_x = left + u32(next_number(page, edit at))
  right = left + u32(next_number(page, edit at))
  bottom = top + u32(next_number(page, edit at))
  sum_of_x = u64(left) * pixels + next_number(page, edit at)
  sum_of_y = u64(top) * pixels + next_number(page, edit at)
  Shape { pixels, first_x, left, top, right, bottom, sum_of_x, sum_of_y }
}

inline fn next_number(page: [u8], edit at: Int) -> u64 {
  leb128.read(page, edit at) else panic("a page holds what was put in it")
}
