// A tile's regions as *runs* of pixels along its rows, which take about a tenth of a label's bytes.
import masks
import ./cells { Plane, block_size, load, margin, stride }
import ./shapes { Shape }
import ./tiles { Tile }

// Runs are painted in strokes of this many pixels, which for most takes one, and so no branch.
const stroke = 32

pub const painting_room = 4 * (stride + stroke)

// A run lasts until the next one starts. Each row ends with a run of water just past the tile.
pub data Runs {
  starts: List<u8>,  // each run's first x
  regions: List<u16>,
  row_starts: List<u16>,  // each row's first run, and then how many there are
}

// Returns the runs, and the shape of each region, in the picture's coordinates. That of region 0,
// which is the water, is empty. `region_of` is for pieces.
pub fn encode(
  tile: Tile,
  edit piece_of: Plane,
  region_of: [u16],
  region_count: Size,
  edit scratch: Plane,
) -> (Runs, List<Shape>) {
  scratch[..region_of.size].copy_from(region_of)
  look_up(tile, scratch, edit piece_of)
  row_starts = list_starts(tile, piece_of, edit scratch)
  count = Int(row_starts[tile.height])
  scratch[count] = u16(cells.cell(0, tile.height))

  firsts = scratch[..count]
  regions = firsts.map(cell => piece_of[cell])
  starts = firsts.map(cell => u8(cells.x_of(cell)))
  found = measure(tile, scratch[..count + 1], regions, region_count)
  (Runs { starts, regions, row_starts }, found)
}

// Replaces each cell's piece with its region.
simd fn look_up(tile: Tile, region_of: Plane, edit plane: Plane) {
  cells.each_block(tile, 0, at => {
    var block = load(plane, at)
    if masks.bitmask_x32(k => block[k] != plane[at]) == 0 {
      block = [region_of[plane[at]]; block_size]
      cells.store(edit plane, at, block)
    } else {
      for k in 0..block_size { plane[at + k] = region_of[plane[at + k]] }
    }
  })
}

// Lists the first cell of each run, and returns where each row's begin.
simd fn list_starts(tile: Tile, region_of: Plane, edit starts: Plane) -> List<u16> {
  var forced = [u32(0); stride / block_size], allowed = [u32(0); stride / block_size]
  for column in margin..=margin + tile.width {
    allowed[column / block_size] |= u32(1) << (column % block_size)
  }

  for column in [margin, margin + tile.width] {
    forced[column / block_size] |= u32(1) << (column % block_size)
  }

  var row_starts = List<u16>.filled(tile.height + 1, 0), count = 0
  cells.each_block(tile, 0, at => {
    (region, before) = (load(region_of, at), load(region_of, at - 1))
    changes = masks.bitmask_x32(k => region[k] != before[k])
    block = at % stride / block_size
    found = (changes | forced[block]) & allowed[block]
    if found != 0 { cells.list_cells(edit starts, edit count, at, found) }
    row_starts[at / stride - margin + 1] = u16(count)
  })

  row_starts
}

// A region's measurements in cells. `sums` has its pixels, the sum of their rows and twice the sum
// of their columns in one number, so that a run takes one addition.
data Tally { sums: u64 = 0, first: u16 = 0xffff, last: u16 = 0, left: u16 = 0xffff, end: u32 = 0 }

const sum_bits = 24

// `bounds` has the first cell of each run, and then the end of the last.
fn measure(tile: Tile, bounds: [u16], regions: [u16], region_count: Size) -> List<Shape> {
  require bounds.size == regions.size + 1

  var tallies = List.filled(region_count, Tally {})
  for i, region in regions {
    cell = bounds[i]
    length = u64(bounds[i + 1] - cell)
    (left, row) = (u64(cell % stride), u64(cell / stride))
    end = left + length
    edit tally = tallies[region]
    tally.sums += ((u64(1) << (2 * sum_bits)) + (row << sum_bits) + left + end) * length
    tally.first = min(tally.first, cell)
    tally.last = cell
    tally.left = min(tally.left, u16(left))
    tally.end = max(tally.end, u32(end))
  }

  List.filled_by(region_count, region => {
    if region == 0 { Shape {} } else { tallies[region].shape(tile) }
  })
}

fn Tally.shape(self, tile: Tile) -> Shape {
  pixels = Int(@sums >> (2 * sum_bits))
  sum_of_rows = Int(@sums >> sum_bits) % (1 << sum_bits)
  sum_of_columns = (Int(@sums % (1 << sum_bits)) - pixels) / 2
  (left, top) = (tile.left - margin, tile.top - margin)
  Shape {
    pixels: u32(pixels),
    first_x: u32(left + @first % stride),
    left: u32(left + @left),
    top: u32(top + @first / stride),
    right: u32(left + @end - 1),
    bottom: u32(top + @last / stride),
    sum_of_x: u64(sum_of_columns + left * pixels),
    sum_of_y: u64(sum_of_rows + top * pixels),
  }
}

// Paints row `y` with each region's value, as four bytes with the lowest first. It also overwrites
// up to a stroke of pixels after the row, so paint tiles from left to right. `bytes` needs
// `painting_room` for that.
pub simd fn Runs.paint_row(self, y: Int, value_of: [u32], edit bytes: [u8]) {
  (first, end) = (Int(@row_starts[y]), Int(@row_starts[y + 1]) - 1)
  starts = @starts[first..end + 1]
  edit row = bytes[..painting_room]
  for i, region in @regions[first..end] {
    value = value_of[region]
    var x = Int(starts[i])
    loop {
      edit pixels = row[4 * x..4 * (x + stroke)]
      for k in 0..stroke { pixels.store_le32(4 * k, value) }
      x += stroke
      if x >= starts[i + 1] { break }
    }
  }
}
