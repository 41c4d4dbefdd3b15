// Follows the steps in a tile, and groups the pixels by where they end up.
//
// A path stops at the tile's edge, and a flat peak may have several summits, so what this finds are
// *pieces* of basins. Merging puts them together. Piece 0 is the water, and has the margin too.
import masks
import ./cells { Plane, block_size, load, stride }
import ./slopes { direction_bits, on_peak, stay }
import ./tiles { Side, Tile }

// Where a path crosses a seam there's no crack at all. No peak is above this level, so pieces that
// meet at it always merge, and do so before any crack is judged.
pub const no_crack: u16 = 0xffff

// Pieces are numbered below this. Away from the edges, no piece begins right below another.
pub const max_pieces = 32_768

const unknown: u16 = 0xffff

// On noisy ice, this many sweeps finish nearly every path.
const max_sweeps = 12

// Returns the level of the crossing from each pixel on this side to the next tile, which is 0 at
// water. Paths then stop at that side, and the margin there is water.
pub inline fn cut_off(tile: Tile, side: Side, edit levels: Plane, edit steps: Plane) -> List<u16> {
  List.filled_by(tile.edge_length(side), along => {
    cell = cells.edge_cell(tile, side, along)
    beyond = replace(edit levels[cell + cells.offset(side)], 0)
    step = steps[cell]
    leaves = u16(step & direction_bits == slopes.step_toward(side))
    steps[cell] = step + leaves * (stay - slopes.step_toward(side))
    max(min(levels[cell], beyond), leaves * no_crack)
  })
}

// Fills in each cell's piece, once every side is cut off. Returns each piece's highest level.
pub simd fn find(
  tile: Tile,
  levels: Plane,
  steps: Plane,
  edit piece_of: Plane,
  edit scratch: Plane,
) -> List<u16> {
  cells.clear_margin_rows(tile, edit piece_of)
  var summits = 0, unfinished = List<cells.BlockStart>()
  cells.each_block(tile, 0, at => {
    step = load(steps, at)
    var piece = [u16(0); block_size]
    for k in 0..block_size {
      piece[k] = if step[k] == slopes.no_step { 0 } else { unknown }
    }

    cells.store(edit piece_of, at, piece)
    if masks.bitmask_x32(k => step[k] != slopes.no_step) == 0 { return }

    unfinished.push(at)
    stays = masks.bitmask_x32(k => step[k] & direction_bits == stay)
    cells.list_cells(edit scratch, edit summits, at, stays)
  })

  // Summits that are side by side on a flat peak start one piece.
  var peaks = List<u16>.filled(summits + 1, 0), last = 0
  for cell in scratch[..summits] {
    last += Int(steps[cell] & steps[Int(cell) - 1] != on_peak | stay)
    piece_of[cell] = u16(last)
    peaks[last] = levels[cell]
  }

  peaks.truncate(last + 1)

  for _ in 0..max_sweeps {
    unfinished.truncate(sweep(steps, edit piece_of, edit unfinished))
    unfinished.reverse()
  }

  for start in unfinished {
    for cell in start..start + block_size {
      if piece_of[cell] == unknown { follow_path(steps, edit piece_of, u16(cell)) }
    }
  }

  peaks
}

// Gives each cell in these blocks the piece of the cell that it steps to. Moves the blocks that
// aren't finished to the front, and returns how many there are.
simd fn sweep(steps: Plane, edit piece_of: Plane, edit starts: [cells.BlockStart]) -> Int {
  // Each block is stored after the next is loaded, since a load that overlaps a part of a recent
  // store has to wait for it. The first store goes to the margin.
  var finished = [u16(0); block_size], finished_at = 0, kept = 0
  for i in 0..starts.size {
    at = starts[i]
    step = load(steps, at)
    (up, left) = (load(piece_of, at - stride), load(piece_of, at - 1))
    (right, down) = (load(piece_of, at + 1), load(piece_of, at + stride))
    var piece = load(piece_of, at)
    cells.store(edit piece_of, finished_at, finished)
    for k in 0..block_size {
      direction = step[k] & direction_bits
      piece[k] = if direction == slopes.step_up { up[k] } else { piece[k] }
      piece[k] = if direction == slopes.step_left { left[k] } else { piece[k] }
      piece[k] = if direction == slopes.step_right { right[k] } else { piece[k] }
      piece[k] = if direction == slopes.step_down { down[k] } else { piece[k] }
    }

    (finished, finished_at) = (piece, at)
    starts[kept] = at
    kept += Int(masks.bitmask_x32(k => piece[k] == unknown) != 0)
  }

  cells.store(edit piece_of, finished_at, finished)
  kept
}

const offsets = [0, -stride, -1, 1, stride, 0, 0, 0]

// Walks to a cell whose piece is known, and gives that to every cell on the way.
inline fn follow_path(steps: Plane, edit piece_of: Plane, start: u16) {
  var end = start
  while piece_of[end] == unknown { end = u16(end + offsets[steps[end] & direction_bits]) }

  var cell = start
  while cell != end {
    piece_of[cell] = piece_of[end]
    cell = u16(cell + offsets[steps[cell] & direction_bits])
  }
}
