// Follows the steps in a tile, and groups the pixels by where they end up.
//
// A path stops at the tile's edge, and a flat peak may have several summits, so what this finds are
// *pieces* of basins. Merging puts them together. Piece 0 is the water, and has the margin too.
part proofs/pieces

import masks
import ./cells { Plane, block_size, is_in_blocks, is_inside, load, plane_size, stride }
import ./charts { Crack }
import ./slopes { direction_bits, is_ice, on_peak, stay, target }
import ./tiles { Side, Tile }

// Where a path crosses a seam there's no crack at all. No peak is above this level, so pieces that
// meet at it always merge, and do so before any crack is judged.
pub const no_crack: u16 = 0xffff

// Pieces are numbered below this. Away from the edges, no piece begins right below another.
pub const max_pieces = 32_768

const unknown: u16 = 0xffff

// On noisy ice, this many sweeps finish nearly every path.
const max_sweeps = 12

// Returns the level of the crossing from each pixel on this side to the next tile, which is 0 at
// water. Paths then stop at that side, and the margin there is water.
inline fn cut_off(tile: Tile, side: Side, edit levels: Plane, edit steps: Plane) -> List<u16> {
  proved require are_sound(tile, levels, steps)
  claim are_sound(tile, levels, steps) and is_cut_off(tile, side, levels, steps)
  claim only_cuts(tile, old levels, old steps, levels, steps)
  claim is_on_ice(tile, side, levels, result)

  List.filled_by(tile.edge_length(side), along => {
    invariant are_sound(tile, levels, steps)
      and only_cuts(tile, old levels, old steps, levels, steps)
    invariant every cell in 0..plane_size {
      if is_on_edge(tile, side, cell) and position(side, cell) < along {
        stops_at(side, levels, steps, cell)
      }
    }

    cell = cells.edge_cell(tile, side, along)
    beyond = replace(edit levels[cell + cells.offset(side)], 0)

    // `leaves` is 1 if the pixel steps across the seam, and otherwise 0. Multiplying by it takes
    // the place of a branch, which noise would make unpredictable. A step that leaves gets the
    // direction `stay` and keeps its `on_peak` bit, and its crossing is raised to `no_crack`.
    step = steps[cell]
    leaves = u16(step & direction_bits == slopes.step_toward(side))
    steps[cell] = step + leaves * (stay - slopes.step_toward(side))
    max(min(levels[cell], beyond), leaves * no_crack)
  })
}

// The seam has a level for each pixel on its side, which is 0 at the tile's water.
pub spec fn is_on_ice(tile: Tile, side: Side, levels: Plane, seam: [u16]) -> Bool {
  seam.size == tile.edge_length(side) and every along, level in seam {
    if level != 0 { levels[cells.edge_cell(tile, side, along)] != 0 }
  }
}

// Cuts off every side, and returns what `cut_off` does for each.
pub inline fn cut_out(tile: Tile, edit levels: Plane, edit steps: Plane) -> List<List<u16>> {
  proved require slopes.are_sound(tile, levels, steps)
  proved require every cell in 0..plane_size { not slopes.leaves_its_peak(tile, steps, cell) }
  claim is_cut_out(tile, levels, steps)
  claim result.size == Side.all.size
    and every i, side in Side.all { is_on_ice(tile, side, levels, result[i]) }
  claim every cell in 0..plane_size {
    if is_inside(tile, cell) { levels[cell] == (old levels)[cell] }
  }

  up = cut_off(tile, :up, edit levels, edit steps)
  left = cut_off(tile, :left, edit levels, edit steps)
  right = cut_off(tile, :right, edit levels, edit steps)
  down = cut_off(tile, :down, edit levels, edit steps)
  [up, left, right, down]
}

// The tile's ice, and nothing else, is in a piece other than 0, and is no brighter than its peak.
pub spec fn cover_the_ice(tile: Tile, levels: Plane, piece_of: Plane, peaks: [u16]) -> Bool {
  every cell in 0..plane_size {
    if is_in_blocks(tile, cells.margin, cell) {
      may_hold(tile, levels, peaks, cell, piece_of[cell])
    }
  }
}

// One of the piece's pixels has this level.
pub spec fn reaches(tile: Tile, levels: Plane, piece_of: Plane, piece: Int, level: u16) -> Bool {
  any cell in 0..plane_size {
    is_inside(tile, cell) and piece_of[cell] == piece and levels[cell] == level
  }
}

spec fn may_hold(tile: Tile, levels: Plane, peaks: [u16], cell: Int, piece: u16) -> Bool {
  if is_ice(tile, levels, cell) {
    0 < piece < peaks.size and levels[cell] <= peaks[piece]
  } else {
    piece == 0
  }
}

// The crack goes around some of the tile's cells, and nowhere between two that are both ice and
// brighter than its level.
pub spec fn is_crack(tile: Tile, levels: Plane, crack: Crack) -> Bool {
  opaque

  every a in 0..plane_size {
    every b in 0..plane_size {
      if cells.share_a_side(a, b)
          and is_ice(tile, levels, a)
          and is_ice(tile, levels, b)
          and min(levels[a], levels[b]) > crack.level {
        crack.inside.has(a) == crack.inside.has(b)
      }
    }
  }
}

// No crack that's darker than both lies between these two pixels, and nor does water.
pub spec fn are_joined(tile: Tile, levels: Plane, a: Int, b: Int) -> Bool {
  opaque

  is_ice(tile, levels, a) and is_ice(tile, levels, b) and every crack: Crack {
    if is_crack(tile, levels, crack) and min(levels[a], levels[b]) > crack.level {
      crack.inside.has(a) == crack.inside.has(b)
    }
  }
}

// No piece has a crack in it, and a pixel that's marked as on a peak is as high as its piece's.
pub spec fn are_whole(
  tile: Tile,
  levels: Plane,
  steps: Plane,
  piece_of: Plane,
  peaks: [u16],
) -> Bool {
  opaque

  every a in 0..plane_size {
    if is_ice(tile, levels, a) {
      (if steps[a] >= on_peak { peaks.get(piece_of[a]) == levels[a] })
        and every b in 0..plane_size {
          if is_ice(tile, levels, b) and piece_of[a] == piece_of[b] {
            are_joined(tile, levels, a, b)
          }
        }
    }
  }
}

// Fills in each cell's piece, once every side is cut off. Returns each piece's highest level.
pub simd fn find(
  tile: Tile,
  levels: Plane,
  steps: Plane,
  edit piece_of: Plane,
  edit scratch: Plane,
) -> List<u16> {
  proved require is_cut_out(tile, levels, steps)
  claim 1 <= result.size <= max_pieces and cover_the_ice(tile, levels, piece_of, result)
  claim every piece in 1..result.size { reaches(tile, levels, piece_of, piece, result[piece]) }

  claim are_whole(tile, levels, steps, piece_of, result)

  // A pixel is in the same piece as the one that it steps to.
  claim every cell in 0..plane_size {
    if is_inside(tile, cell) { piece_of[target(cell, steps[cell])] == piece_of[cell] }
  }

  (summit_count, blocks) =
    list_summits(tile, proof_only(levels), steps, edit piece_of, edit scratch)
  (peaks, tops) = number_summits(tile, levels, steps, scratch[..summit_count], edit piece_of)

  var unfinished = blocks
  spec climb = Climb { tile, levels, steps, peaks, tops }
  for _ in 0..max_sweeps {
    invariant climb.allows(piece_of)
      and are_blocks(tile, unfinished)
      and leaves_only(tile, piece_of, unfinished)

    unfinished.truncate(sweep(proof_only(climb), steps, edit piece_of, edit unfinished))
    unfinished.reverse()
  }

  for i, start in unfinished {
    for cell in start..start + block_size {
      invariant climb.allows(piece_of) and leaves_only(tile, piece_of, unfinished[i..])
      invariant every done in start..cell { piece_of[done] != unknown }

      if piece_of[cell] == unknown {
        follow_path(proof_only(climb), steps, edit piece_of, u16(cell))
      }
    }
  }

  proof finished_pieces_are_whole(climb, piece_of)
  peaks
}

// Makes the piece of all the ice unknown, and lists the cells where paths end. Returns how many
// there are, and the blocks that have ice.
inline fn list_summits(
  tile: Tile,
  levels: ProofOnly<Plane>,
  steps: Plane,
  edit piece_of: Plane,
  edit summits: Plane,
) -> (Int, List<cells.BlockStart>) {
  proved require all_climb(tile, levels, steps)
  claim 0 <= result.0 <= plane_size and lists_summits(tile, steps, summits[..result.0], plane_size)
  claim is_all_unknown(tile, levels, piece_of)
  claim are_blocks(tile, result.1) and leaves_only(tile, piece_of, result.1)

  cells.clear_margin_rows(tile, edit piece_of)
  var count = 0, blocks = List<cells.BlockStart>()
  cells.each_block(tile, 0, at => {
    invariant every cell in 0..plane_size {
      if is_in_blocks(tile, cells.margin, cell) and (cell < at or not is_in_blocks(tile, 0, cell)) {
        piece_of[cell] == (if is_ice(tile, levels, cell) { unknown } else { 0 })
          and if is_ice(tile, levels, cell) { has_block(blocks, cell) }
      }
    }

    invariant are_blocks(tile, blocks) and every start in blocks { start < at }
    invariant 0 <= count <= plane_size and lists_summits(tile, steps, summits[..count], at)

    step = load(steps, at)
    var piece = [u16(0); block_size]
    for k in 0..block_size {
      piece[k] = if step[k] == slopes.no_step { 0 } else { unknown }
    }

    cells.store(edit piece_of, at, piece)
    if masks.bitmask_x32(k => step[k] != slopes.no_step) == 0 { return }

    blocks.push(at)
    stays = masks.bitmask_x32(k => step[k] & direction_bits == stay)
    spec earlier = summits[..count]
    cells.list_cells(edit summits, edit count, at, stays)
    proof a_block_of_summits_is_listed(tile, steps, earlier, summits[..count], at, stays)
  })

  (count, blocks)
}

// Gives each summit a piece, and returns the pieces' peaks and first summits. Summits that are side
// by side on a flat peak start one piece.
inline fn number_summits(
  tile: Tile,
  levels: Plane,
  steps: Plane,
  summits: [u16],
  edit piece_of: Plane,
) -> (List<u16>, ProofOnly<List<Int>>) {
  proved require is_cut_out(tile, levels, steps), lists_summits(tile, steps, summits, plane_size)
  proved require is_all_unknown(tile, levels, piece_of)
  claim never panics
  claim every piece in 1..result.0.size { reaches(tile, levels, piece_of, piece, result.0[piece]) }
  claim 1 <= result.0.size <= max_pieces
    and Climb { tile, levels, steps, peaks: result.0, tops: result.1 }.allows(piece_of)
  claim every cell in 0..plane_size {
    if piece_of[cell] == unknown { (old piece_of)[cell] == unknown }
  }

  proof summits_are_few(tile, levels, steps, summits)

  var peaks = List<u16>.filled(summits.size + 1, 0), last = 0
  spec var tops: List<Int> = [0]
  for i, cell in summits {
    invariant 0 <= last <= i and peaks.size == summits.size + 1
    invariant if i > 0 { last > 0 and peaks[last] == levels[summits[i - 1]] }
    invariant tops.size == last + 1
      and if i > 0 { rises_to(tile, levels, summits[i - 1], tops[last]) }
    invariant Climb { tile, levels, steps, peaks: peaks[..last + 1], tops }.allows(piece_of)

    invariant every later in summits[i..] { piece_of[later] == unknown }

    prove if steps[cell] & steps[Int(cell) - 1] == on_peak | stay {
      i > 0 and summits[i - 1] == cell - 1 and levels[summits[i - 1]] == levels[cell]
    } by {
      a_flat_peak_is_listed_in_a_row(tile, levels, steps, summits, i)
    }

    last += Int(steps[cell] & steps[Int(cell) - 1] != on_peak | stay)
    piece_of[cell] = u16(last)
    peaks[last] = levels[cell]
    spec tops = if last < tops.size { tops } else { tops + [Int(cell)] }
    proof a_step_up_rises(tile, levels, cell, cell - 1)
    prove rises_to(tile, levels, cell, tops[last])
  }

  peaks.truncate(last + 1)
  (peaks, proof_only(tops))
}

// Gives each cell in these blocks the piece of the cell that it steps to. Moves the blocks that
// aren't finished to the front, and returns how many there are.
simd fn sweep(
  climb: ProofOnly<Climb>,
  steps: Plane,
  edit piece_of: Plane,
  edit starts: [cells.BlockStart],
) -> Int {
  proved require climb.follows(steps), climb.allows(piece_of)
  proved require are_blocks(climb.tile, starts), leaves_only(climb.tile, piece_of, starts)
  claim climb.allows(piece_of)
    and keeps_known(old piece_of, piece_of)
    and 0 <= result <= starts.size
  claim are_blocks(climb.tile, starts[..result])
    and leaves_only(climb.tile, piece_of, starts[..result])

  // Each block is stored after the next is loaded, since a load that overlaps a part of a recent
  // store has to wait for it. The first store goes to the margin.
  var finished = [u16(0); block_size], finished_at = 0, kept = 0
  for i in 0..starts.size {
    invariant keeps_known(old piece_of, piece_of)
    invariant finished_at == if i == 0 { 0 } else { (old starts)[i - 1] }
    invariant every later in i..starts.size {
      starts[later] == (old starts)[later] and every j in 0..kept { starts[j] != starts[later] }
    }

    invariant every cell in 0..plane_size {
      if is_inside(climb.tile, cell)
          and once_stored(piece_of, finished_at, finished, cell) == unknown {
        has_block_among(starts, 0, kept, cell) or has_block_among(old starts, i, starts.size, cell)
      }
    }

    spec before = piece_of
    at = starts[i]
    step = load(steps, at)
    (up, left) = (load(piece_of, at - stride), load(piece_of, at - 1))
    (right, down) = (load(piece_of, at + 1), load(piece_of, at + stride))
    var piece = load(piece_of, at)
    cells.store(edit piece_of, finished_at, finished)
    for k in 0..block_size {
      direction = step[k] & direction_bits
      piece[k] = if direction == slopes.step_up { up[k] } else { piece[k] }
      piece[k] = if direction == slopes.step_left { left[k] } else { piece[k] }
      piece[k] = if direction == slopes.step_right { right[k] } else { piece[k] }
      piece[k] = if direction == slopes.step_down { down[k] } else { piece[k] }
    }

    proof a_block_may_be_stored(climb, before, piece_of, finished_at, finished)
    proof a_block_may_follow_its_steps(climb, before, piece_of, at, piece)
    (finished, finished_at) = (piece, at)
    starts[kept] = at
    kept += Int(masks.bitmask_x32(k => piece[k] == unknown) != 0)
  }

  cells.store(edit piece_of, finished_at, finished)
  kept
}

// What to add to a cell to take its step, by the step's direction bits. The first is for `no_step`,
// and the next four are up, left, right and down. `stay` goes nowhere, and the last two only fill
// the table, so that any three bits are an index.
const step_offsets = [0, -stride, -1, 1, stride, 0, 0, 0]

// Walks to a cell whose piece is known, and gives that to every cell on the way.
inline fn follow_path(climb: ProofOnly<Climb>, steps: Plane, edit piece_of: Plane, start: u16) {
  proved require climb.follows(steps),
    climb.allows(piece_of),
    is_ice(climb.tile, climb.levels, start)
  claim climb.allows(piece_of)
    and keeps_known(old piece_of, piece_of)
    and piece_of[start] != unknown

  var end = start
  spec var path: List<u16> = [start]
  while piece_of[end] == unknown {
    invariant path.size > 0 and path[0] == start and path[path.size - 1] == end
    invariant every passed in path { is_ice(climb.tile, climb.levels, passed) }
    invariant every i in 0..path.size - 1 {
      piece_of[path[i]] == unknown and path[i + 1] == target(path[i], steps[path[i]])
    }

    end = u16(end + step_offsets[steps[end] & direction_bits])
    spec path = path + [end]
  }

  var cell = start
  spec var walked = 0
  while cell != end {
    invariant 0 <= walked < path.size
      and cell == path[walked]
      and keeps_known(old piece_of, piece_of)
    invariant walked == 0 or piece_of[start] != unknown
    invariant every other in 0..plane_size {
      if piece_of[other] != (old piece_of)[other] {
        climb.leads_up(other, cell)
          and piece_of[other] == piece_of[end]
          and (target(other, steps[other]) == cell
            or piece_of[target(other, steps[other])] == piece_of[end])
      }
    }

    spec walked += 1
    proof a_step_up_rises(climb.tile, climb.levels, cell, target(cell, steps[cell]))
    piece_of[cell] = piece_of[end]
    cell = u16(cell + step_offsets[steps[cell] & direction_bits])
  }
}
