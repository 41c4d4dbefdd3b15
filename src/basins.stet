// Has each ice pixel of a tile climb, and groups the pixels by where they end up.
//
// A path stops at the tile's edge, and a flat peak may have several summits, so what this finds are
// *pieces* of basins. Merging puts them together.
import ./forests
import ./plateaus { no_exit }
import ./tiles { Side, Tile }

// Piece 0 is the water, and has the margin too.
pub data Pieces {
  piece_of: List<u32>,          // for each cell
  peaks: List<u16>,             // the highest level in each piece
  steps_out: List<List<Bool>>,  // for each side, which of its pixels climb into the next tile
}

pub fn climb(tile: Tile, levels: [u16], distances: [u32]) -> Pieces {
  var steps = List<u32>.filled(levels.size, 0)
  for y in 0..tile.height {
    start = tile.cell(0, y)
    edit row = steps[start..start + tile.width]
    choose_steps(levels, distances, start, tile.stride(), u32(tile.cell(0, 0)), edit row)
  }

  var steps_out = List<List<Bool>>()
  for side in Side.all { steps_out.push(stop_at_edge(tile, side, edit steps)) }

  forests.Trees { roots, tree_of } = forests.number_trees(steps)
  peaks = roots.map(root => if root == 0 { 0 } else { levels[root] })
  Pieces { piece_of: tree_of, peaks, steps_out }
}

// Finds the cell that each pixel of a row steps to. That's the first neighbor in reading order that
// is the brightest, on a slope, or is nearer to the exit, on a plateau. On a flat peak it's the
// pixel above or to the left, which can't go in a circle. It's never above the top row, or each
// column of a wide peak would be a piece of its own. Water steps to cell 0.
simd fn choose_steps(
  levels: [u16],
  distances: [u32],
  start: Size,
  stride: Size,
  first_cell: u32,
  edit row: [u32],
) {
  require distances.size == levels.size, levels.size <= 0xffff_ffff
  require 1 <= stride <= start, start + row.size + stride <= levels.size

  for x in 0..row.size {
    cell = start + x
    (up, left, right, down) = (cell - stride, cell - 1, cell + 1, cell + stride)
    level = levels[cell]
    distance = distances[cell]

    // Nothing around a flat pixel is brighter, so there this is the pixel's own level, or else the
    // pixel is a peak by itself.
    goal = max(max(max(levels[up], levels[down]), max(levels[left], levels[right])), level)
    is_on_slope = distance == 0
    is_on_peak = distance == no_exit
    rises_on_peak = is_on_peak & (u32(up) >= first_cell)
    goes_up = (levels[up] == goal) & (is_on_slope | rises_on_peak | (distances[up] < distance))
    goes_left = (levels[left] == goal) & (is_on_slope | is_on_peak | (distances[left] < distance))
    goes_right = (levels[right] == goal) & (is_on_slope | (distances[right] < distance))
    goes_down = (levels[down] == goal) & (is_on_slope | (distances[down] < distance))

    var step = u32(cell)
    step = if goes_down { u32(down) } else { step }
    step = if goes_right { u32(right) } else { step }
    step = if goes_left { u32(left) } else { step }
    step = if goes_up { u32(up) } else { step }
    row[x] = if level == 0 { 0 } else { step }
  }
}

// Makes each pixel that steps out through this side stay where it is, and returns which did.
fn stop_at_edge(tile: Tile, side: Side, edit steps: [u32]) -> List<Bool> {
  List.filled_by(tile.edge_length(side), along => {
    cell = tile.edge_cell(side, along)
    steps_out = steps[cell] == cell + tile.offset(side)
    if steps_out { steps[cell] = u32(cell) }
    steps_out
  })
}
