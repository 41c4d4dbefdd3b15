pub fn all_shapes(census: Census) -> List<Shape> {
  List.filled_by(census.page_count(), number => census.page(number)).flatten()
}

fn shape_of(pixels: [(u32, u32)]) -> Shape {
  var shape = Shape {}
  for (x, y) in pixels {
    shape.add(Shape {
      pixels: 1,
      first_x: x,
      left: x,
      top: y,
      right: x,
      bottom: y,
      sum_of_x: x,
      sum_of_y: y,
    })
  }

  shape
}

test "a shape comes back as it went in, even late" (first: (u32, u32), rest: List<(u32, u32)>) {
  shape = shape_of([first].list() + rest)
  var census = Census.new()
  for pushed in [shape, Shape {}, shape] { census.push(pushed) }
  census.fill_in(1, shape_of([first]))
  expect all_shapes(census) == [shape, shape_of([first]), shape]
}

test "no shape is lost between pages" {
  all = List.filled_by(each(page_size - 1, page_size, 2 * page_size + 1), i => shape_of([
    (u32(i), 7),
  ]))
  var census = Census.new()
  for shape in all { census.push(shape) }
  expect all_shapes(census) == all
}
