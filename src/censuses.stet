// The shapes of all the floes, in the order of their labels. They're kept until the labels have
// been saved, so they're packed, at about a third of their size.
part proofs/censuses

import leb128
import ./shapes { Shape }

// Shapes are unpacked a page at a time.
pub const page_size = 1024

pub type Census {
  pub readonly size: Size = 0,
  pages: List<Page> = [],
  late: Map<Size, Shape> = Map(),  // those that weren't known when their turn came
}
  claim @pages.size == @size.ceil_div(page_size)
  claim every number, page in @pages {
    page.shapes.size == min(page_size, @size - number * page_size)
  }

type Page { bytes: List<u8> = [], shapes: ProofOnly<List<Shape>> = proof_only([]) }
  claim @bytes == all_packed(@shapes)

pub fn Census.new() -> Census { Census {} }

// The shape that was pushed at this position.
pub spec fn Census.pushed(self, position: Int) -> Shape? {
  (try @pages.get(position / page_size)).shapes.get(position % page_size)
}

// The same, or else the one that has filled its place.
pub spec fn Census.shape(self, position: Size) -> Shape? {
  shape = try @pushed(position)
  if shape.pixels > 0 { shape } else { @late.get(position) }
}

// An empty shape keeps a place, for `fill_in`.
pub fn Census.push(edit self, shape: Shape) {
  claim @size == old @size + 1 and @pushed(old @size) == shape
  claim every position in 0..old @size { @shape(position) == (old self).shape(position) }

  if @size % page_size == 0 { @pages.push(Page {}) }
  @size += 1
  edit page = @pages[@pages.size - 1]
  pack(shape, edit page.bytes)
  page.shapes = proof_only(page.shapes + [shape])
  if @size % page_size == 0 { page.bytes.shrink_to_fit() }
}

pub fn Census.fill_in(edit self, position: Size, shape: Shape) {
  claim if @pushed(position)?.pixels == 0 { @shape(position) == shape }
  claim every other in 0..@size {
    other == position or @shape(other) == (old self).shape(other)
  }

  @late[position] = shape
}

pub fn Census.page_count(self) -> Size { @pages.size }

pub fn Census.page(self, number: Size) -> List<Shape> {
  require number < @page_count()
  claim never panics except [never_finished]
  claim result.size == min(page_size, @size - number * page_size)
  claim every i, shape in result { @shape(number * page_size + i) == shape }

  page = @pages[number]
  count = min(page_size, @size - number * page_size)
  var found = List.filled(count, Shape {}), at = 0
  for i in 0..count {
    invariant found.size == count and at == all_packed(page.shapes[..i]).size
    invariant every done in 0..i { @shape(number * page_size + done) == found[done] }

    proof each_shape_is_in_its_place(page.shapes, i)
    found[i] = unpack(page.bytes, edit at, proof_only(page.shapes[i]))
      else @late.get(number * page_size + i)
      else never_finished()
  }

  found
}

fn never_finished() -> never { panic("every floe is finished in the end") }

// Everything is measured from the shape's top left corner, which makes the numbers small.
inline fn fields(shape: Shape) -> [u64; 7] {
  [
    shape.left,
    shape.top,
    shape.first_x - shape.left,
    shape.right - shape.left,
    shape.bottom - shape.top,
    shape.sum_of_x - u64(shape.left) * shape.pixels,
    shape.sum_of_y - u64(shape.top) * shape.pixels,
  ]
}

fn pack(shape: Shape, edit page: List<u8>) {
  claim never panics
  claim page == old page + packed(shape)

  leb128.put(edit page, shape.pixels)
  if shape.pixels == 0 { return }
  spec start = page
  numbers = fields(shape)
  for i, number in numbers {
    invariant page == start + encodings(numbers[..i])

    leb128.put(edit page, number)
  }
}

// Returns none for an empty shape.
fn unpack(page: [u8], edit at: Int, expected: ProofOnly<Shape>) -> Shape? {
  proved require appears_at(page, packed(expected), at)
  claim never panics
  claim at == old at + packed(expected).size
  claim if expected.pixels > 0 { result == expected } else { result is none }

  pixels = u32(next_number(page, edit at, proof_only(expected.pixels)))
  if pixels == 0 { return none }
  var numbers = [u64(0); 7]
  spec start = at
  spec written = fields(expected)
  for i in 0..numbers.size {
    invariant at == start + encodings(written[..i]).size
      and every done in 0..i { numbers[done] == written[done] }

    proof each_number_is_in_its_place(written, i)
    numbers[i] = next_number(page, edit at, proof_only(written[i]))
  }

  [left, top, first_x, right, bottom, sum_of_x, sum_of_y] = numbers
  Shape {
    pixels,
    first_x: u32(left + first_x),
    left: u32(left),
    top: u32(top),
    right: u32(left + right),
    bottom: u32(top + bottom),
    sum_of_x: left * pixels + sum_of_x,
    sum_of_y: top * pixels + sum_of_y,
  }
}

inline fn next_number(page: [u8], edit at: Int, expected: ProofOnly<u64>) -> u64 {
  proved require appears_at(page, leb128.encoding(Int(expected)), at)
  claim never panics
  claim result == expected and at == old at + leb128.encoding(Int(expected)).size

  leb128.read(page, edit at) else panic("a page holds what was put in it")
}
