// Lowers the ice near water and cracks, so that a narrow neck becomes a dip.
//
// A pixel's *level* starts as its brightness, or as the water's if that's more. It ends as the
// least, over all pixels, of their level plus the rises on the shortest way from there. That way
// can always go up or down first, and along a row last, so one sweep in each direction finds it.
part proofs/lowering

import ./pgm { sample_at }
import ./pictures { Picture }
import ./tiles { Area }

// How far a pixel may be above one that shares a side with it.
pub type Slope = Int where 1 <= it <= 65_535

// The rises on the shortest way between two pixels. A step across a corner adds half a slope.
spec fn rise(slope: Slope, dx: Int, dy: Int) -> Int {
  opaque

  slope * max(dx.abs(), dy.abs()) + (slope + 1) / 2 * min(dx.abs(), dy.abs())
}

spec data Terrain { picture: Picture, water: u16, slope: Slope }

// The highest level that the pixel at `from_x`, `from_y` allows the one at `x`, `y`.
spec fn Terrain.limit(self, x: Int, y: Int, from_x: Int, from_y: Int) -> Int {
  opaque

  max(@picture.pixel(from_x, from_y), @water) + rise(@slope, x - from_x, y - from_y)
}

// No pixel of the picture calls for a lower level.
spec fn Terrain.is_low_enough(self, x: Int, y: Int, level: Int) -> Bool {
  opaque

  every from_y in 0..@picture.height {
    every from_x in 0..@picture.width { level <= @limit(x, y, from_x, from_y) }
  }
}

// Some pixel of the picture rules out a higher level.
spec fn Terrain.is_high_enough(self, x: Int, y: Int, level: Int) -> Bool {
  opaque

  any from_y in 0..@picture.height {
    any from_x in 0..@picture.width { level >= @limit(x, y, from_x, from_y) }
  }
}

spec fn Terrain.shows(self, x: Int, y: Int, sample: Int) -> Bool {
  opaque

  if @picture.pixel(x, y) <= @water { return sample == @picture.pixel(x, y) }
  @is_low_enough(x, y, sample) and @is_high_enough(x, y, sample)
}

// Water stays as it was, ice stays ice, and nothing gets brighter.
spec fn does_no_harm(before: Int, after: Int, water: u16) -> Bool {
  if before <= water { after == before } else { water < after <= before }
}

// A gentler slope is refused, as each part of the picture would depend on too much around it.
const max_reach = 1000

pub fn gentlest_slope(white: u16, water: u16) -> Slope {
  claim every slope: Slope { (slope < result) == (white - water > 1000 * slope) }

  max((Int(white) - water).ceil_div(max_reach), 1)
}

// No pixel lowers one that's more than this many rows or columns away.
pub fn reach(white: u16, water: u16, slope: Slope) -> Size {
  claim every dx: Int {
    every dy: Int {
      if max(dx.abs(), dy.abs()) > result { water + rise(slope, dx, dy) > white }
    }
  }

  max(Int(white) - water, 0) / slope
}

// No level is higher, so a pixel at this one lowers nothing, and nor does a rise this large.
const highest: u16 = 0xffff

// Gives `samples` an area of the picture's landscape. Water keeps its own brightness there. `kept`
// is scratch space, and grows if it has to.
pub fn lower(
  picture: Picture,
  area: Area,
  water: u16,
  slope: Slope,
  edit kept: List<u16>,
  edit samples: [u8],
) {
  require area.left + area.width <= picture.width, area.top + area.height <= picture.height
  require samples.size == area.height * (area.width * pictures.sample_size(picture.white))
  claim never panics
  claim every y in area.top..area.top + area.height {
    every x in area.left..area.left + area.width {
      sample = sample_at(samples, picture.white, (y - area.top) * area.width + (x - area.left))
      Terrain { picture, water, slope }.shows(x, y, sample)
        and does_no_harm(picture.pixel(x, y), sample, water)
    }
  }

  spec terrain = Terrain { picture, water, slope }
  (width, bottom) = (picture.width, area.top + area.height)
  kept.grow_to(area.height * width, 0)
  var row = List.filled(width, highest), previous = List.filled(width, highest)
  for y in 0..bottom {
    // The previous row heeds all that's above it, out to the diagonals.
    invariant row.size == width and terrain.is_swept(y - 1, previous, :up)
    invariant kept.size >= area.height * width and terrain.has_kept(area.top, y, kept)

    read_flooded_levels(picture, y, water, edit row)
    spec before = row
    lower_toward(edit row, previous, slope)
    proof read_row_starts_a_sweep(terrain, y, before)
    proof sweep_goes_on(terrain, y, :up, previous, before, row)
    if y >= area.top { kept.chunk(y - area.top, width).copy_from(row) }
    swap(edit row, edit previous)
  }

  previous.fill(highest)
  row_bytes = area.width * pictures.sample_size(picture.white)
  for y in reverse area.top..picture.height {
    // Now it heeds all that's below it.
    invariant row.size == width and terrain.is_swept(y, previous, :down)
    invariant terrain.has_written(area, y, samples)

    if y >= bottom {
      read_flooded_levels(picture, y, water, edit row)
      spec before = row
      lower_toward(edit row, previous, slope)
      proof sweep_goes_on(terrain, y, :down, previous, before, row)
    } else {
      row.copy_from(kept.chunk(y - area.top, width))
      spec before = row
      lower_toward(edit row, previous, slope)
      proof swept_row_starts_a_sweep(terrain, y, before)
      proof sweep_goes_on(terrain, y, :down, previous, before, row)
      spec swept = row
      lower_along(edit row, slope)
      proof row_is_finished(terrain, y, before, swept, row)
      levels = row[area.left..area.left + area.width]
      write_levels(
        picture,
        y * width + area.left,
        levels,
        edit samples.chunk(y - area.top, row_bytes),
      )
    }

    swap(edit row, edit previous)
  }
}

// Reads the starting levels of a row, in which water is raised to the water level.
simd fn read_flooded_levels(picture: Picture, y: Size, water: u16, edit levels: [u16]) {
  require y < picture.height, levels.size == picture.width
  claim every x, level in levels { level == max(picture.pixel(x, y), water) }

  first = y * picture.width
  size = pictures.sample_size(picture.white)
  run = picture.samples[first * size..(first + levels.size) * size]
  if size == 1 {
    for i in 0..levels.size { levels[i] = max(run[i], water) }
  } else {
    for i in 0..levels.size { levels[i] = max(run.load_be16(2 * i), water) }
  }
}

// Lowers a row until it's within the slope of the one above or below it.
simd fn lower_toward(edit row: [u16], other: [u16], slope: Slope) {
  require other.size == row.size > 0
  claim is_lowered_toward(old row, other, slope, row)

  corner_rise = u16(min((3 * slope).ceil_div(2), highest))
  last = row.size - 1
  limit_rise(edit row, other, u16(slope))
  limit_rise(edit row[1..], other[..last], corner_rise)
  limit_rise(edit row[..last], other[1..], corner_rise)
}

inline fn limit_rise(edit levels: [u16], others: [u16], most: u16) {
  require others.size == levels.size
  claim every i, level in levels { level == min((old levels)[i], others[i] + most) }

  for i in 0..levels.size { levels[i] = min(levels[i], others[i].saturating_add(most)) }
}

// Lowers a row until each pixel is within the slope of those on its left and right.
fn lower_along(edit row: [u16], slope: Slope) {
  claim is_lowered_along(old row, slope, row)

  var level: Int = highest
  for x in 0..row.size {
    // Each pixel that's done heeds those on its left.
    invariant every i, found in row {
      if i < x { heeds_row(old row, slope, i + 1, i, found) } else { found == (old row)[i] }
    }

    proof a_step_right(old row, slope, x, level)
    level = min(row[x], level + slope)
    row[x] = u16(level)
  }

  for x in reverse 0..row.size {
    invariant every i, found in row {
      heeds_row(old row, slope, if i < x { i + 1 } else { row.size }, i, found)
    }

    proof a_step_left(old row, slope, x, row[x], level)
    level = min(row[x], level + slope)
    row[x] = u16(level)
  }
}

// Stores a run of pixels in the picture's format. Only water is darker than its level.
simd fn write_levels(picture: Picture, first: Size, levels: [u16], edit samples: [u8]) {
  require first + levels.size <= picture.width * picture.height
  require samples.size == levels.size * pictures.sample_size(picture.white)
  claim every i, level in levels {
    sample_at(samples, picture.white, i)
      == min(sample_at(picture.samples, picture.white, first + i), level)
  }

  size = pictures.sample_size(picture.white)
  run = picture.samples[first * size..(first + levels.size) * size]
  if size == 1 {
    for i in 0..levels.size { samples[i] = u8(min(run[i], levels[i])) }
  } else {
    for i in 0..levels.size {
      samples.store_be16(2 * i, min(run.load_be16(2 * i), levels[i]))
    }
  }
}
