part of lowering

// Where a sweep has come from.
type Origin = up | down

spec fn Origin.rows_between(self, y: Int, from_y: Int) -> Int {
  if self == :up { y - from_y } else { from_y - y }
}

// No level of the row has been lowered too far.
spec fn Terrain.is_sound(self, y: Int, row: [u16]) -> Bool {
  row.size == @picture.width
    and every x, level in row { level == highest or @is_high_enough(x, y, level) }
}

// The level heeds each pixel on that side whose way here takes no step along a row.
spec fn Terrain.heeds(self, x: Int, y: Int, level: Int, origin: Origin) -> Bool {
  opaque

  every from_y in 0..@picture.height {
    every from_x in 0..@picture.width {
      if (x - from_x).abs() <= origin.rows_between(y, from_y) {
        level <= @limit(x, y, from_x, from_y)
      }
    }
  }
}

spec fn Terrain.is_swept(self, y: Int, row: [u16], origin: Origin) -> Bool {
  opaque

  @is_sound(y, row) and every x, level in row { @heeds(x, y, level, origin) }
}

spec fn Terrain.starts_a_sweep(self, y: Int, row: [u16]) -> Bool {
  opaque

  @is_sound(y, row) and every x, level in row { level <= @limit(x, y, x, y) }
}

spec fn Terrain.has_kept(self, top: Int, end: Int, kept: [u16]) -> Bool {
  every y in top..end {
    at = (y - top) * @picture.width
    0 <= at
      and at + @picture.width <= kept.size
      and @is_swept(y, kept[at..at + @picture.width], :up)
  }
}

spec fn Terrain.has_written(self, area: Area, start: Int, samples: [u8]) -> Bool {
  every y in max(start, area.top)..area.top + area.height {
    every x in area.left..area.left + area.width {
      sample = sample_at(samples, @picture.white, (y - area.top) * area.width + (x - area.left))
      @shows(x, y, sample) and does_no_harm(@picture.pixel(x, y), sample, @water)
    }
  }
}

spec fn is_lowered_toward(before: [u16], other: [u16], slope: Slope, after: [u16]) -> Bool {
  before.size == other.size == after.size and every x, level in after {
    corner = min(other.get(x - 1) else highest, other.get(x + 1) else highest)
    level == min(before[x], min(other[x] + slope, corner + slope + (slope + 1) / 2))
  }
}

// The level heeds the row's first `count` pixels, and is no lower than one of the row calls for.
spec fn heeds_row(row: [u16], slope: Slope, count: Int, x: Int, level: Int) -> Bool {
  opaque

  (every from in 0..min(count, row.size) { level <= row[from] + rise(slope, x - from, 0) })
    and any from in 0..row.size { level >= row[from] + rise(slope, x - from, 0) }
}

spec fn is_lowered_along(before: [u16], slope: Slope, after: [u16]) -> Bool {
  before.size == after.size
    and every x, level in after { heeds_row(before, slope, before.size, x, level) }
}

proof fn a_step_right(row: [u16], slope: Slope, x: Int, last: Int) {
  require 0 <= x < row.size,
    if x == 0 { last == highest } else { heeds_row(row, slope, x, x - 1, last) }
  claim heeds_row(row, slope, x + 1, x, min(row[x], last + slope))
}

proof fn a_step_left(row: [u16], slope: Slope, x: Int, level: Int, last: Int) {
  require 0 <= x < row.size, heeds_row(row, slope, x + 1, x, level)
  require if x + 1 == row.size {
    last == level
  } else {
    heeds_row(row, slope, row.size, x + 1, last)
  }

  claim heeds_row(row, slope, row.size, x, min(level, last + slope))
}

proof fn read_row_starts_a_sweep(terrain: Terrain, y: Int, row: [u16]) {
  require 0 <= y < terrain.picture.height, row.size == terrain.picture.width
  require every x, level in row { level == max(terrain.picture.pixel(x, y), terrain.water) }
  claim terrain.starts_a_sweep(y, row)
}

proof fn swept_row_starts_a_sweep(terrain: Terrain, y: Int, row: [u16]) {
  require 0 <= y < terrain.picture.height, terrain.is_swept(y, row, :up)
  claim terrain.starts_a_sweep(y, row)
}

// A detour is never shorter.
proof fn rises_add_up(slope: Slope, dx: Int, dy: Int, more_x: Int, more_y: Int) {
  claim rise(slope, dx + more_x, dy + more_y) <= rise(slope, dx, dy) + rise(slope, more_x, more_y)

  // That's so for each of a rise's two parts.
  (x, y, half) = (dx + more_x, dy + more_y, (slope + 1) / 2)
  rise_has_two_parts(slope, x, y)
  scaling_keeps_order(half, x.abs() + y.abs(), dx.abs() + dy.abs(), more_x.abs() + more_y.abs())
  scaling_keeps_order(
    slope - half,
    max(x.abs(), y.abs()),
    max(dx.abs(), dy.abs()),
    max(more_x.abs(), more_y.abs()),
  )
}

proof fn rise_has_two_parts(slope: Slope, dx: Int, dy: Int) {
  claim rise(slope, dx, dy)
    == (slope + 1) / 2 * (dx.abs() + dy.abs()) + (slope - (slope + 1) / 2) * max(dx.abs(), dy.abs())
}

proof fn scaling_keeps_order(factor: Int, whole: Int, part: Int, other_part: Int) {
  require factor >= 0, whole <= part + other_part
  claim factor * whole <= factor * part + factor * other_part
}

proof fn a_step_stays_high_enough(
  terrain: Terrain,
  x: Int,
  y: Int,
  level: Int,
  to_x: Int,
  to_y: Int,
  to_level: Int,
) {
  require terrain.is_high_enough(x, y, level),
    to_level >= level + rise(terrain.slope, to_x - x, to_y - y)
  claim terrain.is_high_enough(to_x, to_y, to_level)

  prove every from_y in 0..terrain.picture.height {
    every from_x in 0..terrain.picture.width {
      if level >= terrain.limit(x, y, from_x, from_y) {
        to_level >= terrain.limit(to_x, to_y, from_x, from_y)
      }
    }
  } by {
    rises_add_up(terrain.slope, x - from_x, y - from_y, to_x - x, to_y - y)
  }
}

proof fn sweep_goes_on(
  terrain: Terrain,
  y: Int,
  origin: Origin,
  previous: [u16],
  before: [u16],
  after: [u16],
) {
  require terrain.is_swept(if origin == :up { y - 1 } else { y + 1 }, previous, origin)
  require terrain.starts_a_sweep(y, before),
    is_lowered_toward(before, previous, terrain.slope, after)
  claim terrain.is_swept(y, after, origin)

  last_y = if origin == :up { y - 1 } else { y + 1 }
  prove every x, level in after { level == highest or terrain.is_high_enough(x, y, level) } by {
    prove every from in max(x - 1, 0)..min(x + 2, previous.size) {
      if previous[from] != highest
          and level >= previous[from] + rise(terrain.slope, x - from, y - last_y) {
        terrain.is_high_enough(x, y, level)
      }
    } by {
      a_step_stays_high_enough(terrain, from, last_y, previous[from], x, y, level)
    }
  }

  prove every x, level in after { terrain.heeds(x, y, level, origin) } by {
    prove every from_y in 0..terrain.picture.height {
      every from_x in 0..terrain.picture.width {
        if (x - from_x).abs() <= origin.rows_between(y, from_y) {
          level <= terrain.limit(x, y, from_x, from_y)
        }
      }
    } by {
      if from_y != y {
        last_x = x + (from_x - x).sign()
        prove terrain.heeds(last_x, last_y, previous[last_x], origin)
        prove previous[last_x] <= terrain.limit(last_x, last_y, from_x, from_y)
        prove rise(terrain.slope, x - from_x, y - from_y)
          == rise(terrain.slope, last_x - from_x, last_y - from_y)
            + rise(terrain.slope, x - last_x, 1)
      }
    }
  }
}

proof fn row_is_finished(terrain: Terrain, y: Int, kept: [u16], swept: [u16], row: [u16]) {
  require 0 <= y < terrain.picture.height
  require terrain.is_swept(y, kept, :up), terrain.is_swept(y, swept, :down)
  require every x, level in swept { level <= kept[x] }
  require is_lowered_along(swept, terrain.slope, row)
  claim terrain.is_swept(y, row, :down)
  claim every x, level in row {
    sample = min(terrain.picture.pixel(x, y), level)
    terrain.shows(x, y, sample) and does_no_harm(terrain.picture.pixel(x, y), sample, terrain.water)
  }

  prove every x, level in swept { terrain.is_high_enough(x, y, level) } by {
    prove terrain.limit(x, y, x, y) <= highest
  }

  prove every x, level in row { terrain.is_high_enough(x, y, level) } by {
    prove every from in 0..swept.size {
      if level >= swept[from] + rise(terrain.slope, x - from, 0) {
        terrain.is_high_enough(x, y, level)
      }
    } by {
      a_step_stays_high_enough(terrain, from, y, swept[from], x, y, level)
    }
  }

  prove every x, level in row { terrain.is_low_enough(x, y, level) } by {
    prove every from_y in 0..terrain.picture.height {
      every from_x in 0..terrain.picture.width { level <= terrain.limit(x, y, from_x, from_y) }
    } by {
      turn = x.clamp(from_x - (y - from_y).abs(), from_x + (y - from_y).abs())
      prove terrain.heeds(turn, y, kept[turn], :up) and terrain.heeds(turn, y, swept[turn], :down)
      prove swept[turn] <= terrain.limit(turn, y, from_x, from_y)
      prove rise(terrain.slope, x - from_x, y - from_y)
        == rise(terrain.slope, turn - from_x, y - from_y) + rise(terrain.slope, x - turn, 0)
    }
  }

  prove every x, level in row {
    sample = min(terrain.picture.pixel(x, y), level)
    terrain.shows(x, y, sample) and does_no_harm(terrain.picture.pixel(x, y), sample, terrain.water)
  } by {
    lowering_does_no_harm(terrain, x, y, level)
  }
}

proof fn lowering_does_no_harm(terrain: Terrain, x: Int, y: Int, level: Int) {
  require 0 <= x < terrain.picture.width, 0 <= y < terrain.picture.height
  require terrain.is_low_enough(x, y, level), terrain.is_high_enough(x, y, level)
  claim does_no_harm(
    terrain.picture.pixel(x, y),
    min(terrain.picture.pixel(x, y), level),
    terrain.water,
  )
  claim terrain.shows(x, y, min(terrain.picture.pixel(x, y), level))

  prove level <= terrain.limit(x, y, x, y)
}
