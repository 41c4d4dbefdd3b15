part of pieces

// Cutting a tile out.

spec fn is_on_edge(tile: Tile, side: Side, cell: Int) -> Bool {
  is_inside(tile, cell) and not is_inside(tile, cell + cells.offset(side))
}

spec fn is_on_an_edge(tile: Tile, cell: Int) -> Bool {
  (x, y) = (position(:up, cell), position(:left, cell))
  x == 0 or x == tile.width - 1 or y == 0 or y == tile.height - 1
}

spec fn position(side: Side, cell: Int) -> Int {
  (if side is :up | :down { cell % stride } else { cell / stride }) - cells.margin
}

// As `slopes.are_sound`, but that a path may have been stopped at an edge.
spec fn are_sound(tile: Tile, levels: Plane, steps: Plane) -> Bool {
  every cell in 0..plane_size {
    if is_in_blocks(tile, cells.margin, cell) {
      slopes.is_sound(tile, levels, cell, steps[cell])
        or (steps[cell] == stay and is_ice(tile, levels, cell) and is_on_an_edge(tile, cell))
    }
  }
}

spec fn stops_at(side: Side, levels: Plane, steps: Plane, cell: Int) -> Bool {
  require stride <= cell < plane_size - stride

  levels[cell + cells.offset(side)] == 0
    and steps[cell] & direction_bits != slopes.step_toward(side)
}

spec fn is_cut_off(tile: Tile, side: Side, levels: Plane, steps: Plane) -> Bool {
  every cell in 0..plane_size {
    if is_on_edge(tile, side, cell) { stops_at(side, levels, steps, cell) }
  }
}

spec fn only_cuts(
  tile: Tile,
  old_levels: Plane,
  old_steps: Plane,
  levels: Plane,
  steps: Plane,
) -> Bool {
  (every cell in 0..plane_size {
    levels[cell] == old_levels[cell] or (levels[cell] == 0 and not is_inside(tile, cell))
  })
    and every cell in 0..plane_size {
      steps[cell] == old_steps[cell]
        or steps[cell] == if old_steps[cell] < on_peak { stay } else { on_peak | stay }
    }
}

pub spec fn is_cut_out(tile: Tile, levels: Plane, steps: Plane) -> Bool {
  opaque

  are_sound(tile, levels, steps)
    and is_cut_off(tile, :up, levels, steps)
    and is_cut_off(tile, :left, levels, steps)
    and is_cut_off(tile, :right, levels, steps)
    and is_cut_off(tile, :down, levels, steps)
    and every cell in 0..plane_size { not slopes.leaves_its_peak(tile, steps, cell) }
}

// Ice steps to ice in the tile that's at least as bright, and nothing else steps at all.
spec fn climbs(tile: Tile, levels: Plane, cell: Int, step: u16) -> Bool {
  if not is_ice(tile, levels, cell) { return step == slopes.no_step }
  step != slopes.no_step
    and is_ice(tile, levels, target(cell, step))
    and levels[target(cell, step)] >= levels[cell]
}

spec fn stays_on_a_peak(levels: Plane, steps: Plane, cell: Int) -> Bool {
  require 0 <= cell < plane_size

  next = target(cell, steps[cell])
  if steps[cell] >= on_peak {
    0 <= next < plane_size and steps[next] >= on_peak and levels[next] == levels[cell]
  }
}

// The second pixel is joined to the first, and is at least as bright.
spec fn rises_to(tile: Tile, levels: Plane, from: Int, to: Int) -> Bool {
  opaque

  is_ice(tile, levels, from)
    and is_ice(tile, levels, to)
    and levels[from] <= levels[to]
    and are_joined(tile, levels, from, to)
}

proof fn a_step_up_rises(tile: Tile, levels: Plane, from: Int, next: Int) {
  claim every to in 0..plane_size {
    if cells.share_a_side(from, next)
        and is_ice(tile, levels, from)
        and is_ice(tile, levels, next)
        and levels[from] <= levels[next]
        and rises_to(tile, levels, next, to) {
      rises_to(tile, levels, from, to)
    }
  }
}

spec fn all_climb(tile: Tile, levels: Plane, steps: Plane) -> Bool {
  every cell in 0..plane_size {
    if is_in_blocks(tile, cells.margin, cell) {
      climbs(tile, levels, cell, steps[cell]) and stays_on_a_peak(levels, steps, cell)
    }
  }
}

// Listing the summits.

spec fn is_all_unknown(tile: Tile, levels: Plane, piece_of: Plane) -> Bool {
  every cell in 0..plane_size {
    if is_in_blocks(tile, cells.margin, cell) {
      piece_of[cell] == if is_ice(tile, levels, cell) { unknown } else { 0 }
    }
  }
}

spec fn is_summit(tile: Tile, steps: Plane, cell: Int) -> Bool {
  is_inside(tile, cell) and steps[cell] & direction_bits == stay
}

// `summits` has all of those that come before `end`, in order.
spec fn lists_summits(tile: Tile, steps: Plane, summits: [u16], end: Int) -> Bool {
  cells.is_rising(summits)
    and (every cell in summits { cell < end and is_summit(tile, steps, cell) })
    and every cell in 0..end {
      if is_summit(tile, steps, cell) { cells.is_listed(summits, cell) }
    }
}

proof fn a_block_of_summits_is_listed(
  tile: Tile,
  steps: Plane,
  before: [u16],
  after: [u16],
  at: Int,
  mask: u32,
) {
  require lists_summits(tile, steps, before, at), before.is_prefix_of(after)
  require cells.lists_bits(after[before.size..], at, mask, block_size)
  require every k in 0..block_size { cells.has_bit(mask, k) == is_summit(tile, steps, at + k) }
  claim lists_summits(tile, steps, after, at + block_size)
}

// Gives each summit a number of its own. Away from the edges, a cell shares one with the cell
// below.
spec fn slot(tile: Tile, cell: Int) -> Int {
  opaque

  (x, y) = (position(:up, cell), position(:left, cell))
  if x == 0 { return y }
  if x == tile.width - 1 { return 252 + y }
  if y == 0 { return 2 * 252 + x }
  if y == tile.height - 1 { return 3 * 252 + x }
  (4 + (y - 1) / 2) * 252 + x
}

proof fn summits_are_few(tile: Tile, levels: Plane, steps: Plane, summits: [u16]) {
  require is_cut_out(tile, levels, steps), lists_summits(tile, steps, summits, plane_size)
  claim summits.size < max_pieces

  // Two summits could share a slot only if one were right below the other, away from the edges. The
  // lower would have to be brighter, and then the upper would step down to it.
  prove every j in 0..summits.size {
    every i in 0..j { slot(tile, summits[i]) != slot(tile, summits[j]) }
  }

  pigeonhole_in_range(summits, cell => slot(tile, cell), 0, max_pieces - 1)
}

proof fn a_flat_peak_is_listed_in_a_row(
  tile: Tile,
  levels: Plane,
  steps: Plane,
  summits: [u16],
  i: Int,
) {
  require is_cut_out(tile, levels, steps), lists_summits(tile, steps, summits, plane_size)
  require 0 <= i < summits.size, steps[summits[i]] & steps[summits[i] - 1] == on_peak | stay
  claim i > 0 and summits[i - 1] == summits[i] - 1 and levels[summits[i - 1]] == levels[summits[i]]

  cell = Int(summits[i])
  prove slopes.is_flat(tile, levels, cell) and slopes.is_flat(tile, levels, cell - 1)
  prove is_summit(tile, steps, cell - 1) and cells.is_listed(summits, cell - 1)
}

// Spreading the pieces down from their summits.

spec data Climb { tile: Tile, levels: Plane, steps: Plane, peaks: List<u16>, tops: List<Int> }

spec fn Climb.follows(self, steps: Plane) -> Bool {
  steps == @steps and @peaks.size <= max_pieces and all_climb(@tile, @levels, steps)
}

// Each cell whose piece is known has that of the cell that it steps to.
spec fn Climb.allows(self, piece_of: Plane) -> Bool {
  every cell in 0..plane_size {
    if is_in_blocks(@tile, cells.margin, cell) { @allows_cell(piece_of, cell, piece_of[cell]) }
  }
}

spec fn Climb.allows_cell(self, piece_of: Plane, cell: Int, piece: u16) -> Bool {
  opaque

  if not is_ice(@tile, @levels, cell) { return piece == 0 }
  piece == unknown
    or (may_hold(@tile, @levels, @peaks, cell, piece)
      and piece_of[target(cell, @steps[cell])] == piece
      and (@steps[cell] < on_peak or @peaks[piece] == @levels[cell])
      and @tops.get(piece) is some(top)
      and 0 <= top < plane_size
      and rises_to(@tile, @levels, cell, top))
}

spec fn keeps_known(before: Plane, after: Plane) -> Bool {
  every cell in 0..plane_size { before[cell] == unknown or after[cell] == before[cell] }
}

spec fn Climb.may_store(self, piece_of: Plane, at: Int, block: cells.Block) -> Bool {
  0 <= at <= plane_size - block_size and every cell in at..at + block_size {
    @allows_cell(piece_of, cell, block[cell - at])
      and (piece_of[cell] == unknown or piece_of[cell] == block[cell - at])
  }
}

spec fn once_stored(piece_of: Plane, at: Int, block: cells.Block, cell: Int) -> u16 {
  require 0 <= cell < plane_size

  if at <= cell < at + block_size { block[cell - at] } else { piece_of[cell] }
}

proof fn a_block_may_be_stored(
  climb: Climb,
  before: Plane,
  after: Plane,
  at: Int,
  block: cells.Block,
) {
  require climb.allows(before), climb.may_store(before, at, block)
  require every cell in 0..plane_size { after[cell] == once_stored(before, at, block, cell) }
  claim keeps_known(before, after) and climb.allows(after)
}

// The block was worked out from `before`, and another has been stored since.
proof fn a_block_may_follow_its_steps(
  climb: Climb,
  before: Plane,
  after: Plane,
  at: Int,
  block: cells.Block,
) {
  require climb.follows(climb.steps),
    climb.allows(before),
    keeps_known(before, after),
    is_block(climb.tile, at)
  require every cell in at..at + block_size { after[cell] == before[cell] }
  require every k in 0..block_size { block[k] == before[target(at + k, climb.steps[at + k])] }
  claim climb.may_store(after, at, block)

  prove every cell in at..at + block_size {
    climb.allows_cell(after, cell, block[cell - at])
      and (after[cell] == unknown or after[cell] == block[cell - at])
  } by {
    prove is_in_blocks(climb.tile, 0, cell)
      and climbs(climb.tile, climb.levels, cell, climb.steps[cell])
  }
}

spec fn is_block(tile: Tile, start: Int) -> Bool {
  start % block_size == 0 and is_in_blocks(tile, 0, start)
}

spec fn are_blocks(tile: Tile, starts: [cells.BlockStart]) -> Bool {
  every j in 0..starts.size {
    is_block(tile, starts[j]) and every i in 0..j { starts[i] != starts[j] }
  }
}

spec fn has_block_among(starts: [cells.BlockStart], from: Int, to: Int, cell: Int) -> Bool {
  any i in max(from, 0)..min(to, starts.size) { starts[i] <= cell < starts[i] + block_size }
}

spec fn has_block(starts: [cells.BlockStart], cell: Int) -> Bool {
  has_block_among(starts, 0, starts.size, cell)
}

// Every cell whose piece isn't known is in one of these blocks.
spec fn leaves_only(tile: Tile, piece_of: Plane, starts: [cells.BlockStart]) -> Bool {
  every cell in 0..plane_size {
    if is_inside(tile, cell) and piece_of[cell] == unknown { has_block(starts, cell) }
  }
}

// Any piece that may hold the second cell may hold the first.
spec fn Climb.leads_up(self, from: Int, to: Int) -> Bool {
  is_ice(@tile, @levels, from)
    and is_ice(@tile, @levels, to)
    and @levels[from] <= @levels[to]
    and (if @steps[from] >= on_peak { @steps[to] >= on_peak and @levels[from] == @levels[to] })
    and every top in 0..plane_size {
      if rises_to(@tile, @levels, to, top) { rises_to(@tile, @levels, from, top) }
    }
}

proof fn finished_pieces_are_whole(climb: Climb, piece_of: Plane) {
  require climb.allows(piece_of), leaves_only(climb.tile, piece_of, [])
  claim are_whole(climb.tile, climb.levels, climb.steps, piece_of, climb.peaks)
}
