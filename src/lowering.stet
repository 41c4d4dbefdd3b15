// Lowers the ice near water and cracks, so that a narrow neck becomes a dip.
//
// A pixel's *level* starts as its brightness, or as the water's if that's more. It ends as the
// least, over all pixels, of their level plus the rises on the shortest way from there. That way
// can always go up or down first, and along a row last, so one sweep in each direction finds it.
import ./pictures { Picture }
import ./tiles { Area }

// How far a pixel may be above one that shares a side with it.
pub type Slope = Int where 1 <= it <= 65_535

// A gentler slope is refused, as each part of the picture would depend on too much around it.
const max_reach = 1000

pub fn gentlest_slope(white: u16, water: u16) -> Slope {
  max((Int(white) - water).ceil_div(max_reach), 1)
}

// No pixel lowers one that's more than this many rows or columns away.
pub fn reach(white: u16, water: u16, slope: Slope) -> Size { max(Int(white) - water, 0) / slope }

// No level is higher, so a pixel at this one lowers nothing, and nor does a rise this large.
const highest: u16 = 0xffff

// Gives `samples` an area of the picture's landscape. Water keeps its own brightness there. `kept`
// is scratch space, and grows if it has to.
pub fn lower(
  picture: Picture,
  area: Area,
  water: u16,
  slope: Slope,
  edit kept: List<u16>,
  edit samples: [u8],
) {
  (width, bottom) = (picture.width, area.top + area.height)
  kept.grow_to(area.height * width, 0)
  var row = List.filled(width, highest), previous = List.filled(width, highest)
  for y in 0..bottom {
    read_levels(picture, y * width, water, edit row)
    lower_toward(edit row, previous, slope)
    if y >= area.top { kept.chunk(y - area.top, width).copy_from(row) }
    swap(edit row, edit previous)
  }

  previous.fill(highest)
  row_size = area.width * pictures.sample_size(picture.white)
  for y in reverse area.top..picture.height {
    if y >= bottom {
      read_levels(picture, y * width, water, edit row)
      lower_toward(edit row, previous, slope)
    } else {
      row.copy_from(kept.chunk(y - area.top, width))
      lower_toward(edit row, previous, slope)
      lower_along(edit row, slope)
      levels = row[area.left..area.left + area.width]
      write_levels(
        picture,
        y * width + area.left,
        levels,
        edit samples.chunk(y - area.top, row_size),
      )
    }

    swap(edit row, edit previous)
  }
}

// Reads the starting levels of a run of pixels, from the one numbered `first`.
simd fn read_levels(picture: Picture, first: Size, water: u16, edit levels: [u16]) {
  size = pictures.sample_size(picture.white)
  run = picture.samples[first * size..(first + levels.size) * size]
  if size == 1 {
    for i in 0..levels.size { levels[i] = max(run[i], water) }
  } else {
    for i in 0..levels.size { levels[i] = max(run.load_be16(2 * i), water) }
  }
}

// Lowers a row until it's within the slope of the one above or below it.
simd fn lower_toward(edit row: [u16], other: [u16], slope: Slope) {
  require other.size == row.size > 0

  corner_rise = u16(min((3 * slope).ceil_div(2), highest))
  last = row.size - 1
  limit_rise(edit row, other, u16(slope))
  limit_rise(edit row[1..], other[..last], corner_rise)
  limit_rise(edit row[..last], other[1..], corner_rise)
}

inline fn limit_rise(edit levels: [u16], others: [u16], rise: u16) {
  require others.size == levels.size

  for i in 0..levels.size { levels[i] = min(levels[i], others[i].saturating_add(rise)) }
}

// Lowers a row until each pixel is within the slope of those on its left and right.
fn lower_along(edit row: [u16], slope: Slope) {
  var level: Int = highest
  for x in 0..row.size {
    level = min(row[x], level + slope)
    row[x] = u16(level)
  }

  for x in reverse 0..row.size {
    level = min(row[x], level + slope)
    row[x] = u16(level)
  }
}

// Stores a run of pixels in the picture's format. Only water is darker than its level.
simd fn write_levels(picture: Picture, first: Size, levels: [u16], edit samples: [u8]) {
  size = pictures.sample_size(picture.white)
  run = picture.samples[first * size..(first + levels.size) * size]
  edit written = samples[..run.size]
  if size == 1 {
    for i in 0..levels.size { written[i] = u8(min(run[i], levels[i])) }
  } else {
    for i in 0..levels.size {
      written.store_be16(2 * i, min(run.load_be16(2 * i), levels[i]))
    }
  }
}
