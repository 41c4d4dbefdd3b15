// The size and position of a set of pixels, in a form that can be added up from its parts.
import ./tiles { Tile }

const largest: u32 = 0xffff_ffff

// The default is the empty set. The bounds are inclusive, and `first_x` is the column of the first
// pixel in the top row.
pub data Shape {
  pixels: u32 = 0,
  first_x: u32 = largest,
  left: u32 = largest,
  top: u32 = largest,
  right: u32 = 0,
  bottom: u32 = 0,
  sum_of_x: u64 = 0,
  sum_of_y: u64 = 0,
}

pub fn Shape.add(edit self, other: Shape) {
  if (other.top, other.first_x) < (@top, @first_x) { (@top, @first_x) = (other.top, other.first_x) }
  @pixels += other.pixels
  @left = min(@left, other.left)
  @right = max(@right, other.right)
  @bottom = max(@bottom, other.bottom)
  @sum_of_x += other.sum_of_x
  @sum_of_y += other.sum_of_y
}

// A floe's shape can't depend on which parts the tiles cut it into, or on their order.
pub proof fn order_of_parts_is_ignored(a: Shape, b: Shape, c: Shape) {
  // Separate parts of one picture always meet these.
  require Int(a.pixels) + b.pixels + c.pixels <= largest
  require a.sum_of_x + b.sum_of_x + c.sum_of_x <= u64.max_value()
  require a.sum_of_y + b.sum_of_y + c.sum_of_y <= u64.max_value()
  claim joined(a, b) == joined(b, a)
  claim joined(joined(a, b), c) == joined(a, joined(b, c))
}

fn joined(take shape: Shape, other: Shape) -> Shape {
  shape.add(other)
  shape
}

fn run_of_pixels(left: Int, count: Int, y: Int) -> Shape {
  right = left + count - 1
  Shape {
    pixels: u32(count),
    first_x: u32(left),
    left: u32(left),
    top: u32(y),
    right: u32(right),
    bottom: u32(y),
    sum_of_x: u64((left + right) * count / 2),
    sum_of_y: u64(y * count),
  }
}

// Returns the shape of each of a tile's regions, in the picture's coordinates. Region 0, which
// has the water and the margin, is left empty.
pub simd fn measure(tile: Tile, region_of: [u32], region_count: Size) -> List<Shape> {
  var shapes = List.filled(region_count, Shape {})
  for y in 0..tile.height {
    // The margin ends the last run of ice.
    var start = 0
    tile.search_row(
      region_of,
      y,
      1,
      (region, next) => region != next,
      (x, region, _) => {
        if region != 0 {
          shapes[region].add(run_of_pixels(tile.left + start, x + 1 - start, tile.top + y))
        }

        start = x + 1
      },
    )
  }

  shapes
}

test "measures a region that has a gap in a row" {
  tile = Tile { left: 10, top: 20, width: 3, height: 2 }
  var region_of = List<u32>.filled(tile.cell_count(), 0)
  for (x, y) in [(1, 0), (2, 0), (0, 1), (2, 1)] { region_of[tile.cell(x, y)] = 1 }
  expect measure(tile, region_of, 2)[1] == Shape {
    pixels: 4,
    first_x: 11,
    left: 10,
    top: 20,
    right: 12,
    bottom: 21,
    sum_of_x: 45,
    sum_of_y: 82,
  }
}
