part of runs

// Listing the runs.

spec fn starts_a_run(tile: Tile, region_of: Plane, cell: Int) -> Bool {
  x = cell % stride - margin
  margin * stride <= cell < (margin + tile.height) * stride
    and (x == 0
      or x == tile.width
      or (0 < x < tile.width and region_of[cell] != region_of[cell - 1]))
}

// `starts` has all of those that come before `end`, in order.
spec fn lists_starts(tile: Tile, region_of: Plane, starts: [u16], end: Int) -> Bool {
  cells.is_rising(starts)
    and (every cell in starts { cell < end and starts_a_run(tile, region_of, cell) })
    and every cell in 0..end {
      if starts_a_run(tile, region_of, cell) { cells.is_listed(starts, cell) }
    }
}

spec fn begins_row(starts: [u16], y: Int, first: Int) -> Bool {
  first <= starts.size and every i, cell in starts { (i < first) == (cell < (y + margin) * stride) }
}

proof fn a_block_of_starts_is_listed(
  tile: Tile,
  region_of: Plane,
  before: [u16],
  after: [u16],
  at: Int,
  mask: u32,
) {
  require lists_starts(tile, region_of, before, at), before.is_prefix_of(after)
  require cells.lists_bits(after[before.size..], at, mask, block_size)
  require every k in 0..block_size {
    cells.has_bit(mask, k) == starts_a_run(tile, region_of, at + k)
  }

  claim lists_starts(tile, region_of, after, at + block_size)
  claim every i in before.size..after.size { at <= after[i] < at + block_size }
}

proof fn a_run_has_one_owner(tile: Tile, region_of: Plane, from: Int, to: Int) {
  require every cell in from + 1..to { not starts_a_run(tile, region_of, cell) }
  decreases to - from
  claim every cell in from..to { owner(tile, region_of, cell) == owner(tile, region_of, from) }

  if to > from + 1 { a_run_has_one_owner(tile, region_of, from, to - 1) }
}

// Everything outside the tile counts as water.
spec fn owner(tile: Tile, region_of: Plane, cell: Int) -> Int {
  if is_inside(tile, cell) { region_of[cell] } else { 0 }
}

// The runs lie end to end over all of the tile's rows, and each has the region of all its cells.
spec fn are_runs(tile: Tile, region_of: Plane, bounds: [u16], regions: [u16]) -> Bool {
  bounds.size == regions.size + 1
    and cells.is_rising(bounds)
    and bounds[0] == cells.cell(0, 0)
    and bounds[regions.size] == cells.cell(0, tile.height)
    and every i, region in regions { is_run(tile, region_of, region, bounds[i], bounds[i + 1]) }
}

spec fn is_run(tile: Tile, region_of: Plane, region: Int, from: Int, to: Int) -> Bool {
  every cell in from..to { owner(tile, region_of, cell) == region }
}

proof fn runs_cover_the_tile(
  tile: Tile,
  region_of: Plane,
  starts: [u16],
  bounds: [u16],
  regions: [u16],
) {
  require lists_starts(tile, region_of, starts, plane_size), starts.is_prefix_of(bounds)
  require bounds.size == starts.size + 1, bounds[starts.size] == cells.cell(0, tile.height)
  require regions.size == starts.size, every i, cell in starts { regions[i] == region_of[cell] }
  require every cell in 0..plane_size {
    if is_in_blocks(tile, 0, cell) { region_of[cell] == owner(tile, region_of, cell) }
  }

  claim are_runs(tile, region_of, bounds, regions)

  prove starts_a_run(tile, region_of, cells.cell(0, 0))
    and cells.is_listed(starts, cells.cell(0, 0))
  prove every i, region in regions {
    is_run(tile, region_of, region, bounds[i], bounds[i + 1])
  } by {
    a_run_has_one_owner(tile, region_of, bounds[i], bounds[i + 1])
  }
}

proof fn a_pixel_is_in_its_run(
  tile: Tile,
  region_of: Plane,
  starts: [u16],
  runs: Runs,
  x: Int,
  y: Int,
) {
  require 0 <= x < tile.width,
    0 <= y < tile.height,
    lists_starts(tile, region_of, starts, plane_size)
  require runs.row_starts.size == tile.height + 1,
    every row, first in runs.row_starts { begins_row(starts, row, first) }
  require runs.starts.size == starts.size, runs.regions.size == starts.size
  require every i, cell in starts {
    runs.starts[i] == cell % stride - margin and runs.regions[i] == region_of[cell]
  }

  claim runs.region_at(x, y) == region_of[cells.cell(x, y)]

  (first, end, origin) = (Int(runs.row_starts[y]), Int(runs.row_starts[y + 1]), cells.cell(0, y))
  prove every i in first..end { starts[i] == origin + runs.starts[i] }
  prove starts_a_run(tile, region_of, origin) and cells.is_listed(starts, origin)
  prove starts_a_run(tile, region_of, origin + tile.width)
    and cells.is_listed(starts, origin + tile.width)
}

// Measuring the regions.

// No cell adds more than this to a tally's sums.
const most_per_cell = (1 << (2 * sum_bits)) + (1 << 33)

spec fn row_total(exact: Measures, tile: Tile) -> Int {
  exact.sum_of_y - (tile.top - margin) * exact.pixels
}

// Twice the sum of the columns of the pixels' centers.
spec fn column_total(exact: Measures, tile: Tile) -> Int {
  2 * (exact.sum_of_x - (tile.left - margin) * exact.pixels) + exact.pixels
}

spec fn Tally.holds(self, exact: Measures, tile: Tile) -> Bool {
  opaque

  if exact.pixels <= 0 { return self == Tally {} and exact == Measures {} }
  (left, top) = (tile.left - margin, tile.top - margin)
  @sums
      == exact.pixels * (1 << (2 * sum_bits))
        + row_total(exact, tile) * (1 << sum_bits)
        + column_total(exact, tile)
    and exact.first_x == left + @first % stride
    and exact.top == top + @first / stride
    and exact.left == left + @left
    and exact.right == left + @end - 1
    and exact.bottom == top + @last / stride
    and @first <= @last
}

spec fn Tally.grows_to(self, next: Tally, cell: Int, length: Int) -> Bool {
  (left, row) = (cell % stride, cell / stride)
  next.sums == @sums + ((1 << (2 * sum_bits)) + row * (1 << sum_bits) + 2 * left + length) * length
    and next.first == min(@first, cell)
    and next.last == cell
    and next.left == min(@left, left)
    and next.end == max(@end, left + length)
}

spec fn fit_in_a_tally(exact: Measures, tile: Tile) -> Bool {
  0 <= exact.pixels < 1 << 16
    and 0 <= row_total(exact, tile) < 1 << sum_bits
    and 0 <= column_total(exact, tile) < 1 << sum_bits
    and are_in_the_tile(exact, tile)
}

spec fn are_in_the_tile(exact: Measures, tile: Tile) -> Bool {
  (right, bottom) = (tile.left + tile.width, tile.top + tile.height)
  min(exact.sum_of_x, exact.sum_of_y) >= 0
    and 0 <= exact.right < right
    and 0 <= exact.bottom < bottom
    and exact.left * exact.pixels <= exact.sum_of_x
    and exact.top * exact.pixels <= exact.sum_of_y
    and if exact.pixels != 0 {
      0 <= exact.left <= exact.first_x <= exact.right and 0 <= exact.top <= exact.bottom
    }
}

proof fn the_sums_fit(tile: Tile, region_of: Plane, region: Int, end: Int) {
  require 0 <= end < 1 << 16

  spec exact = measured(tile, region_of, region, end)
  claim 0 <= exact.pixels <= end and 0 <= row_total(exact, tile) <= (stride - 1) * end
  claim 0
    <= column_total(exact, tile)
    <= end / stride * stride * stride + end % stride * (end % stride)
  claim fit_in_a_tally(exact, tile)
  claim exact.pixels == 0 or exact.bottom <= tile.top + end / stride - margin

  if end > 0 { the_sums_fit(tile, region_of, region, end - 1) }
}

proof fn any_pixel_is_counted(tile: Tile, region_of: Plane, region: Int, end: Int) {
  claim measured(tile, region_of, region, end).pixels >= 0
  claim every cell in 0..end {
    if is_inside(tile, cell) and region_of[cell] == region {
      measured(tile, region_of, region, end).pixels > 0
    }
  }

  if end > 0 { any_pixel_is_counted(tile, region_of, region, end - 1) }
}

proof fn water_is_not_measured(tile: Tile, region_of: Plane, count: Int, from: Int, to: Int) {
  require 0 <= from <= to, is_run(tile, region_of, 0, from, to)
  claim every region in 1..count {
    measured(tile, region_of, region, to) == measured(tile, region_of, region, from)
  }
}

spec fn gains_a_run(exact: Measures, x: Int, y: Int, length: Int, next: Measures) -> Bool {
  first = exact.with_pixel(x, y)
  (next.first_x, next.left, next.top, next.bottom) == (first.first_x, first.left, first.top, y)
    and next.pixels == exact.pixels + length
    and next.right == max(exact.right, x + length - 1)
    and 2 * next.sum_of_x == 2 * exact.sum_of_x + (2 * x + length - 1) * length
    and next.sum_of_y == exact.sum_of_y + y * length
}

proof fn a_run_is_measured(tile: Tile, region_of: Plane, region: Int, from: Int, length: Int) {
  require region > 0, length > 0, is_run(tile, region_of, region, from, from + length)
  decreases length
  claim is_inside(tile, from) and from % stride + length < stride
  claim gains_a_run(
    measured(tile, region_of, region, from),
    tile.left + from % stride - margin,
    tile.top + from / stride - margin,
    length,
    measured(tile, region_of, region, from + length),
  )

  any_pixel_is_counted(tile, region_of, region, from)
  if length > 1 { a_run_is_measured(tile, region_of, region, from, length - 1) }
}

proof fn a_run_is_tallied(
  tile: Tile,
  region_of: Plane,
  region: Int,
  run_region: Int,
  from: Int,
  to: Int,
  before: Tally,
  after: Tally,
) {
  require region > 0, before.last <= from < to, is_run(tile, region_of, run_region, from, to)
  require before.holds(measured(tile, region_of, region, from), tile)
  require if region == run_region {
    before.grows_to(after, from, to - from)
  } else {
    after == before
  }

  claim after.holds(measured(tile, region_of, region, to), tile)

  if region == run_region { a_run_is_measured(tile, region_of, region, from, to - from) }
}

// Painting.

// If one of the runs before `end` has this pixel, it's been painted.
spec fn Runs.is_painted(self, row: [u8], value_of: [u32], first: Int, end: Int, x: Int) -> Bool {
  run = last_start(@starts, first, end, x)
  if first <= run and @starts.get(run + 1) is some(next) and x < next {
    @regions.get(run) is some(region)
      and region < value_of.size
      and has_value(row, x, value_of[region])
  }
}
