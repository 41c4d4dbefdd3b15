// How a tile's pixels are laid out for the work on it.
//
// A *plane* has a *cell* for each of the tile's pixels, row by row, and for a margin around them.
// Rows are always 256 cells apart, so a pixel's neighbors are at fixed offsets, any u16 is a valid
// index, and several planes fit in the processor's cache. Planes are reused from tile to tile, so
// whatever lies beyond the margin is left over from an earlier one.
part proofs/cells

import ./pictures { Picture }
import ./tiles { Side, Tile }

pub const stride = 256

// Wide enough to tell whether a pixel just outside the tile has a brighter neighbor.
pub const margin = 2

// There's a spare row, so that any u16 has a neighbor below it and on its right.
pub const plane_size = stride * (stride + 1)
pub type Plane = [u16; plane_size]

// A *block* is a part of a row that's worked on as one vector.
pub const block_size = 32
pub const row_blocks = stride / block_size
pub type Block = [u16; block_size]
pub type BlockStart = Int where stride <= it <= stride * (stride - 1) - block_size

// The coordinates count from the tile's first pixel.
pub fn cell(x: Int, y: Int) -> Int { (y + margin) * stride + x + margin }

pub fn x_of(cell: u16) -> Int { cell % stride - margin }
pub fn y_of(cell: u16) -> Int { cell / stride - margin }

pub spec fn coordinates(cell: Int) -> (Int, Int) {
  (cell % stride - margin, cell / stride - margin)
}

// Whether a cell has one of the tile's own pixels.
pub spec fn is_inside(tile: Tile, cell: Int) -> Bool {
  margin * stride <= cell < (margin + tile.height) * stride
    and margin <= cell % stride < margin + tile.width
}

pub fn is_outside(tile: Tile, cell: u16) -> Bool {
  claim result == not is_inside(tile, cell)

  not (0 <= x_of(cell) < tile.width and 0 <= y_of(cell) < tile.height)
}

pub spec fn share_a_side(a: Int, b: Int) -> Bool { (a - b).abs() == 1 or (a - b).abs() == stride }

// What to add to a cell to get its neighbor on that side.
pub table offset(side: Side) -> Int {
  :up    => -stride
  :left  => -1
  :right => 1
  :down  => stride
}

// Returns the cell of a pixel on the tile's edge, counting from the left or the top.
pub inline fn edge_cell(tile: Tile, side: Side, along: Int) -> Int {
  (x, y) = tile.edge_pixel(side, along)
  cell(x, y)
}

// How many cells of each row are in blocks. Those cover the margin too.
pub fn padded_row_cells(tile: Tile) -> Int { (tile.width + 2 * margin).round_up(block_size) }

// Whether a cell is in a block of the tile's rows, or of `extra_rows` above and below them.
pub spec fn is_in_blocks(tile: Tile, extra_rows: Int, cell: Int) -> Bool {
  (margin - extra_rows) * stride <= cell < (margin + tile.height + extra_rows) * stride
    and cell % stride / block_size * block_size < tile.width + 2 * margin
}

// Visits the blocks of the tile's rows in reading order, with `extra_rows` above and below.
pub inline fn each_block(tile: Tile, extra_rows: Int, visit: fn(Int)) {
  size = padded_row_cells(tile)
  for row in margin - extra_rows..margin + tile.height + extra_rows {
    for column in 0..size by block_size { visit(row * stride + column) }
  }
}

pub inline fn load(plane: Plane, start: Int) -> Block {
  claim 0 <= start <= plane_size - block_size
  claim every k in 0..block_size { result[k] == plane[start + k] }

  var block = [u16(0); block_size]
  for k in 0..block_size { block[k] = plane[start + k] }
  block
}

pub inline fn store(edit plane: Plane, start: Int, block: Block) {
  claim every cell in 0..plane_size {
    plane[cell]
      == if start <= cell < start + block_size { block[cell - start] } else { (old plane)[cell] }
  }

  for k in 0..block_size { plane[start + k] = block[k] }
}

// Sets the margin's rows to 0.
pub fn clear_margin_rows(tile: Tile, edit plane: Plane) {
  claim every cell in 0..(tile.height + 2 * margin) * stride {
    plane[cell]
      == if margin <= cell / stride < margin + tile.height { (old plane)[cell] } else { 0 }
  }

  for row in [0, 1, margin + tile.height, margin + tile.height + 1] {
    plane[row * stride..(row + 1) * stride].fill(0)
  }
}

type Bit = u16 where it < 8

// For each byte, the positions of the bits that are set.
const set_bits: [[Bit; 8]; 256] = find_set_bits()

fn find_set_bits() -> [[Bit; 8]; 256] {
  var positions: [[Bit; 8]; 256] = [[0; 8]; 256]
  for byte in 0..256 {
    for i, bit in [0, 1, 2, 3, 4, 5, 6, 7].filter(bit => (byte >> bit) & 1 == 1) {
      positions[byte][i] = u16(bit)
    }
  }

  positions
}

pub spec fn has_bit(mask: u32, k: Int) -> Bool { 0 <= k < block_size and (mask >> k) & 1 == 1 }

// Returns a mask for each block of a row, which has the columns in a range.
pub inline fn column_masks(from: Size, to: Size) -> [u32; row_blocks] {
  claim every column in 0..stride {
    has_bit(result[column / block_size], column % block_size) == (from <= column < to)
  }

  var masks = [u32(0); row_blocks]
  for column in from..to {
    invariant every other in 0..stride {
      has_bit(masks[other / block_size], other % block_size) == (from <= other < column)
    }

    masks[column / block_size] |= u32(1) << (column % block_size)
  }

  masks
}

// `cells` has the cells of a block that the first `size` bits of `mask` stand for, in order.
pub spec fn lists_bits(cells: [u16], start: Int, mask: u32, size: Int) -> Bool {
  opaque

  is_rising(cells)
    and (every cell in cells { cell - start < size and has_bit(mask, cell - start) })
    and every k in 0..size {
      if has_bit(mask, k) { is_listed(cells, start + k) }
    }
}

pub spec fn is_listed(cells: [u16], cell: Int) -> Bool {
  any listed in cells { listed == cell }
}

pub spec fn is_rising(cells: [u16]) -> Bool {
  every j in 0..cells.size {
    every i in 0..j { cells[i] < cells[j] }
  }
}

// Adds the cells of a block that `mask` has a bit for to the first `count` in `list`, and may
// overwrite the next eight. It takes no branch, since noise makes any branch unpredictable.
pub inline fn list_cells(edit list: Plane, edit count: Int, start: BlockStart, mask: u32) {
  claim 0 <= old count <= count <= old count + block_size <= plane_size
  claim every i in 0..old count { list[i] == (old list)[i] }
  claim lists_bits(list[old count..count], start, mask, block_size)

  edit room = list[count..count + block_size]
  var used = 0
  for part in 0..4 {
    invariant 0 <= used <= 8 * part and lists_bits(room[..used], start, mask, 8 * part)

    spec before = room[..used]
    byte = u8.wrap(mask >> (8 * part))
    var found = [u16(0); 8]
    for k in 0..8 { found[k] = u16(start) + (u16(8 * part) + set_bits[byte][k]) }
    for k in 0..8 { room[used + k] = found[k] }
    used += byte.count_ones()
    proof a_byte_is_listed(before, room[..used], start, mask, part, byte)
  }

  count += used
}

spec fn has_row(picture: Picture, tile: Tile, water: u16, levels: Plane, y: Int) -> Bool {
  require -margin <= y < tile.height + margin

  every x in -margin..tile.width + margin {
    levels[cell(x, y)] == pictures.ice_level(picture.pixel(tile.left + x, tile.top + y), water)
  }
}

// Gives each cell its *level*, which is its brightness if it's ice. Water is 0, and so is anything
// outside the picture. Pixels that are no brighter than `water` are water.
pub fn read_ice_levels(picture: Picture, tile: Tile, water: u16, edit levels: Plane) {
  claim every y in -margin..tile.height + margin { has_row(picture, tile, water, levels, y) }

  from_x = max(tile.left - margin, 0)
  count = min(tile.left + tile.width + margin, picture.width) - from_x
  for y in -margin..tile.height + margin {
    edit row = levels[cell(-margin, y)..cell(tile.width + margin, y)]
    is_in_picture = 0 <= tile.top + y < picture.height
    if not is_in_picture or count < row.size { row.fill(0) }
    if is_in_picture {
      start = from_x - tile.left + margin
      picture.read_ice(
        (tile.top + y) * picture.width + from_x,
        water,
        edit row[start..start + count],
      )
    }
  }
}
