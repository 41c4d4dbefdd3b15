// The size and position of a set of pixels, in a form that can be added up from its parts.

const largest: u32 = 0xffff_ffff

// The default is the empty set. The bounds are inclusive, and `first_x` is the column of the first
// pixel in the top row.
pub data Shape {
  pixels: u32 = 0,
  first_x: u32 = largest,
  left: u32 = largest,
  top: u32 = largest,
  right: u32 = 0,
  bottom: u32 = 0,
  sum_of_x: u64 = 0,
  sum_of_y: u64 = 0,
}
  where left <= first_x,
    pixels == 0 or (left <= right and top <= bottom),
    u64(left) * pixels <= sum_of_x,
    u64(top) * pixels <= sum_of_y

// A shape whose numbers have no limits, for claims.
pub spec data Measures {
  pixels: Int = 0,
  first_x: Int = largest,
  left: Int = largest,
  top: Int = largest,
  right: Int = 0,
  bottom: Int = 0,
  sum_of_x: Int = 0,
  sum_of_y: Int = 0,
}

pub spec fn Shape.measures(self) -> Measures {
  Measures {
    pixels: @pixels,
    first_x: @first_x,
    left: @left,
    top: @top,
    right: @right,
    bottom: @bottom,
    sum_of_x: Int(@sum_of_x),
    sum_of_y: Int(@sum_of_y),
  }
}

// Pixels are added in reading order.
pub spec fn Measures.with_pixel(self, x: Int, y: Int) -> Measures {
  Measures {
    pixels: @pixels + 1,
    first_x: if @pixels == 0 { x } else { @first_x },
    left: if @pixels == 0 { x } else { min(@left, x) },
    top: if @pixels == 0 { y } else { @top },
    right: max(@right, x),
    bottom: y,
    sum_of_x: @sum_of_x + x,
    sum_of_y: @sum_of_y + y,
  }
}

spec fn Measures.with_part(self, other: Measures) -> Measures {
  is_first = @top < other.top or (@top == other.top and @first_x <= other.first_x)
  Measures {
    pixels: @pixels + other.pixels,
    first_x: if is_first { @first_x } else { other.first_x },
    left: min(@left, other.left),
    top: min(@top, other.top),
    right: max(@right, other.right),
    bottom: max(@bottom, other.bottom),
    sum_of_x: @sum_of_x + other.sum_of_x,
    sum_of_y: @sum_of_y + other.sum_of_y,
  }
}

pub fn Shape.add(edit self, other: Shape) {
  require Int(@pixels) + other.pixels <= largest
  require @sum_of_x <= u64.max_value() - other.sum_of_x,
    @sum_of_y <= u64.max_value() - other.sum_of_y
  claim never panics
  claim @measures() == (old self).measures().with_part(other.measures())

  (top, first_x) = min((@top, @first_x), (other.top, other.first_x))
  self = Shape {
    pixels: @pixels + other.pixels,
    first_x,
    left: min(@left, other.left),
    top,
    right: max(@right, other.right),
    bottom: max(@bottom, other.bottom),
    sum_of_x: @sum_of_x + other.sum_of_x,
    sum_of_y: @sum_of_y + other.sum_of_y,
  }
}

// A floe's shape can't depend on which parts the tiles cut it into, or on their order.
pub proof fn order_of_parts_is_ignored(a: Shape, b: Shape, c: Shape) {
  // Separate parts of one picture always meet these.
  require Int(a.pixels) + b.pixels + c.pixels <= largest
  require a.sum_of_x + b.sum_of_x + c.sum_of_x <= u64.max_value()
  require a.sum_of_y + b.sum_of_y + c.sum_of_y <= u64.max_value()
  claim joined(a, b) == joined(b, a)
  claim joined(joined(a, b), c) == joined(a, joined(b, c))
}

fn joined(take shape: Shape, other: Shape) -> Shape {
  shape.add(other)
  shape
}
