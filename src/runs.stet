// A tile's regions as *runs* of pixels along its rows, which take about a tenth of a label's bytes.
part proofs/runs

import masks
import ./cells { Plane, block_size, is_in_blocks, is_inside, load, margin, plane_size, stride }
import ./pictures { max_pixels }
import ./shapes { Measures, Shape }
import ./tiles { Tile }

// Runs are painted in strokes of this many pixels, which for most takes one, and so no branch.
const stroke = 32

pub const painting_room = 4 * (stride + stroke)

// A run lasts until the next one starts. Each row ends with a run of water just past the tile.
pub data Runs {
  starts: List<u8>,  // each run's first x
  regions: List<u16>,
  row_starts: List<u16>,  // each row's first run, and then how many there are
}

// The region of the last run in row `y` that starts at or before `x`. It's none past the row's end.
pub spec fn Runs.region_at(self, x: Int, y: Int) -> u16? {
  opaque

  (first, end) = (Int(try @row_starts.get(y)), Int(try @row_starts.get(y + 1)))
  run = last_start(@starts, first, end, x)
  if first <= run < end - 1 { @regions.get(run) } else { none }
}

spec fn last_start(starts: [u8], first: Int, end: Int, x: Int) -> Int {
  decreases end - first
  claim result < end
    and every later in max(result + 1, 0)..min(end, starts.size) { starts[later] > x }
  claim result < first or (starts.get(result) is some(start) and start <= x)

  if end <= first or (starts.get(end - 1) is some(start) and start <= x) { return end - 1 }
  last_start(starts, first, end - 1, x)
}

// A region's measurements, taken one pixel at a time, over the cells before `end`.
pub spec fn measured(tile: Tile, region_of: Plane, region: Int, end: Int) -> Measures {
  if end <= 0 { return Measures {} }
  (cell, so_far) = (end - 1, measured(tile, region_of, region, end - 1))
  if not is_inside(tile, cell) or region_of[cell] != region { return so_far }
  so_far.with_pixel(tile.left + cell % stride - margin, tile.top + cell / stride - margin)
}

// Returns the runs, and the shape of each region, in the picture's coordinates. That of region 0,
// which is the water, is empty. `region_of` is for pieces, and `piece_of` is left holding each
// cell's region in place of its piece.
pub fn encode(
  tile: Tile,
  edit piece_of: Plane,
  region_of: [u16],
  region_count: Size,
  edit scratch: Plane,
) -> (Runs, List<Shape>) {
  require tile.left + tile.width <= max_pixels, tile.top + tile.height <= max_pixels
  proved require region_of.size <= plane_size, every region in region_of { region < region_count }
  proved require every cell in 0..plane_size {
    if is_in_blocks(tile, 0, cell) {
      region_of.get(piece_of[cell]) is some(region) and (is_inside(tile, cell) or region == 0)
    }
  }

  proved require every region in 1..region_count { has_a_pixel(tile, piece_of, region_of, region) }
  claim never panics
  claim every cell in 0..plane_size {
    if is_inside(tile, cell) { piece_of[cell] == region_of.get((old piece_of)[cell]) }
  }

  claim every y in 0..tile.height {
    every x in 0..tile.width { result.0.region_at(x, y) == piece_of[cells.cell(x, y)] }
  }

  claim result.1.size == region_count and result.1.first() == Shape {}
  claim every region in 1..region_count {
    result.1[region].pixels > 0
      and result.1[region].measures() == measured(tile, piece_of, region, plane_size)
  }

  scratch[..region_of.size].copy_from(region_of)
  look_up(tile, scratch, edit piece_of)
  row_starts = list_starts(tile, piece_of, edit scratch)
  count = Int(row_starts[tile.height])
  spec listed = scratch[..count]
  scratch[count] = u16(cells.cell(0, tile.height))

  firsts = scratch[..count]
  regions = firsts.map(cell => piece_of[cell])
  starts = firsts.map(cell => u8(cells.x_of(cell)))
  proof runs_cover_the_tile(tile, piece_of, listed, scratch[..count + 1], regions)
  prove every region in 1..region_count {
    measured(tile, piece_of, region, plane_size).pixels > 0
  } by {
    any_pixel_is_counted(tile, piece_of, region, plane_size)
  }

  found = measure(tile, proof_only(piece_of), scratch[..count + 1], regions, region_count)
  runs = Runs { starts, regions, row_starts }
  prove every y in 0..tile.height {
    every x in 0..tile.width { runs.region_at(x, y) == piece_of[cells.cell(x, y)] }
  } by {
    a_pixel_is_in_its_run(tile, piece_of, listed, runs, x, y)
  }

  (runs, found)
}

pub spec fn has_a_pixel(tile: Tile, piece_of: Plane, region_of: [u16], region: Int) -> Bool {
  any cell in 0..plane_size {
    is_inside(tile, cell) and region_of.get(piece_of[cell]) is some(found) and found == region
  }
}

// Replaces each cell's piece with its region.
simd fn look_up(tile: Tile, region_of: Plane, edit plane: Plane) {
  claim every cell in 0..plane_size {
    if is_in_blocks(tile, 0, cell) { plane[cell] == region_of[(old plane)[cell]] }
  }

  spec before = plane
  cells.each_block(tile, 0, at => {
    invariant every cell in 0..plane_size {
      if is_in_blocks(tile, 0, cell) {
        plane[cell] == if cell < at { region_of[before[cell]] } else { before[cell] }
      }
    }

    var block = load(plane, at)
    if masks.bitmask_x32(k => block[k] != plane[at]) == 0 {
      block = [region_of[plane[at]]; block_size]
      cells.store(edit plane, at, block)
    } else {
      look_up_each(region_of, edit plane, at)
    }
  })
}

inline fn look_up_each(region_of: Plane, edit plane: Plane, at: cells.BlockStart) {
  claim every cell in 0..plane_size {
    plane[cell]
      == if at <= cell < at + block_size { region_of[(old plane)[cell]] } else { (old plane)[cell] }
  }

  for k in 0..block_size { plane[at + k] = region_of[plane[at + k]] }
}

// Lists the first cell of each run, and returns where each row's begin.
simd fn list_starts(tile: Tile, region_of: Plane, edit starts: Plane) -> List<u16> {
  claim result.size == tile.height + 1 and result[tile.height] < plane_size
  claim lists_starts(tile, region_of, starts[..result[tile.height]], plane_size)
  claim every y, first in result { begins_row(starts[..result[tile.height]], y, first) }

  // Between a row's two ends, a run starts only where the region changes.
  allowed = cells.column_masks(margin, margin + tile.width + 1)
  between_ends = cells.column_masks(margin + 1, margin + tile.width)
  var row_starts = List<u16>.filled(tile.height + 1, 0), count = 0
  cells.each_block(tile, 0, at => {
    invariant 0 <= count <= at and lists_starts(tile, region_of, starts[..count], at)
    invariant every y, first in row_starts {
      if (y + margin - 1) * stride + cells.padded_row_cells(tile) <= at {
        begins_row(starts[..count], y, first)
      }
    }

    spec earlier = starts[..count]
    (region, before) = (load(region_of, at), load(region_of, at - 1))
    changes = masks.bitmask_x32(k => region[k] != before[k])
    block = at % stride / block_size
    found = (changes | ~between_ends[block]) & allowed[block]
    prove every k in 0..block_size {
      cells.has_bit(found, k) == starts_a_run(tile, region_of, at + k)
    } by {
      prove (at % stride + k) / block_size == block and (at % stride + k) % block_size == k
    }

    if found != 0 { cells.list_cells(edit starts, edit count, at, found) }
    proof a_block_of_starts_is_listed(tile, region_of, earlier, starts[..count], at, found)
    row_starts[at / stride - margin + 1] = u16(count)
  })

  row_starts
}

// A region's measurements in cells. `sums` has its pixels, the sum of their rows and twice the sum
// of their columns in one number, so that a run takes one addition.
data Tally { sums: u64 = 0, first: u16 = 0xffff, last: u16 = 0, left: u16 = 0xffff, end: u32 = 0 }

const sum_bits = 24

// `bounds` has the first cell of each run, and then the end of the last.
fn measure(
  tile: Tile,
  region_of: ProofOnly<Plane>,
  bounds: [u16],
  regions: [u16],
  region_count: Size,
) -> List<Shape> {
  require bounds.size == regions.size + 1
  proved require are_runs(tile, region_of, bounds, regions),
    every region in regions { region < region_count }
  proved require tile.left + tile.width <= max_pixels, tile.top + tile.height <= max_pixels
  proved require every region in 1..region_count {
    measured(tile, region_of, region, plane_size).pixels > 0
  }

  claim never panics
  claim result.size == region_count and if region_count > 0 { result[0] == Shape {} }
  claim every region in 1..region_count {
    result[region].measures() == measured(tile, region_of, region, plane_size)
  }

  var tallies = List.filled(region_count, Tally {})
  proof water_is_not_measured(tile, region_of, region_count, 0, bounds[0])
  for i, region in regions {
    invariant tallies.size == region_count and every tally in tallies {
      tally.sums <= most_per_cell * (bounds[i] - bounds[0]) and tally.last <= bounds[i]
    }

    invariant every other in 1..region_count {
      tallies[other].holds(measured(tile, region_of, other, bounds[i]), tile)
    }

    spec before = tallies
    tallies[region].add(bounds[i], bounds[i + 1] - bounds[i])
    prove every other in 1..region_count {
      tallies[other].holds(measured(tile, region_of, other, bounds[i + 1]), tile)
    } by {
      a_run_is_tallied(
        tile,
        region_of,
        other,
        region,
        bounds[i],
        bounds[i + 1],
        before[other],
        tallies[other],
      )
    }
  }

  proof water_is_not_measured(tile, region_of, region_count, bounds[regions.size], plane_size)
  var found = List.filled(region_count, Shape {})
  for region in 1..region_count {
    proof the_sums_fit(tile, region_of, region, bounds[regions.size])
    found[region] =
      tallies[region].shape(tile, proof_only(measured(tile, region_of, region, plane_size)))
  }

  found
}

inline fn Tally.add(edit self, cell: u16, length: u16) {
  claim (old self).grows_to(self, cell, length)

  (left, row) = (u64(cell % stride), u64(cell / stride))
  end = left + length
  @sums += ((u64(1) << (2 * sum_bits)) + (row << sum_bits) + left + end) * length
  @first = min(@first, cell)
  @last = cell
  @left = min(@left, u16(left))
  @end = max(@end, u32(end))
}

fn Tally.shape(self, tile: Tile, exact: ProofOnly<Measures>) -> Shape {
  proved require @holds(exact, tile), exact.pixels > 0, fit_in_a_tally(exact, tile)
  proved require tile.left + tile.width <= max_pixels, tile.top + tile.height <= max_pixels
  claim never panics
  claim result.measures() == exact

  pixels = Int(@sums >> (2 * sum_bits))
  sum_of_rows = Int(@sums >> sum_bits) % (1 << sum_bits)
  sum_of_columns = (Int(@sums % (1 << sum_bits)) - pixels) / 2
  (left, top) = (tile.left - margin, tile.top - margin)
  Shape {
    pixels: u32(pixels),
    first_x: u32(left + @first % stride),
    left: u32(left + @left),
    top: u32(top + @first / stride),
    right: u32(left + @end - 1),
    bottom: u32(top + @last / stride),
    sum_of_x: u64(sum_of_columns + left * pixels),
    sum_of_y: u64(sum_of_rows + top * pixels),
  }
}

pub spec fn has_value(bytes: [u8], x: Int, value: u32) -> Bool {
  0 <= x
    and 4 * x + 4 <= bytes.size
    and bytes[4 * x] == u8.wrap(value)
    and bytes[4 * x + 1] == u8.wrap(value >> 8)
    and bytes[4 * x + 2] == u8.wrap(value >> 16)
    and bytes[4 * x + 3] == u8.wrap(value >> 24)
}

// Paints row `y` with each region's value, as four bytes with the lowest first. It also overwrites
// up to a stroke of pixels after the row, so paint tiles from left to right. `bytes` needs
// `painting_room` for that.
pub simd fn Runs.paint_row(self, y: Int, value_of: [u32], edit bytes: [u8]) {
  claim every x in 0..stride {
    if @region_at(x, y) is some(region) {
      region < value_of.size and has_value(bytes, x, value_of[region])
    }
  }

  (first, end) = (Int(@row_starts[y]), Int(@row_starts[y + 1]) - 1)
  starts = @starts[first..end + 1]
  edit row = bytes[..painting_room]
  for i, region in @regions[first..end] {
    invariant every x in 0..stride { @is_painted(row, value_of, first, first + i, x) }

    paint_run(edit row, starts[i], starts[i + 1], value_of[region])
  }
}

inline fn paint_run(edit row: [u8], from: u8, to: u8, value: u32) {
  claim every at in 0..min(4 * from, row.size) { row[at] == (old row)[at] }
  claim every x in Int(from)..to { has_value(row, x, value) }

  var x = Int(from)
  loop {
    invariant every done in Int(from)..x { has_value(row, done, value) }

    edit pixels = row[4 * x..4 * (x + stroke)]
    for k in 0..stroke {
      invariant every done in 0..k { has_value(pixels, done, value) }

      pixels.store_le32(4 * k, value)
    }

    x += stroke
    if x >= to { break }
  }
}
