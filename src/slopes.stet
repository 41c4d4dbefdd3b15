// Finds the step that each ice pixel of a tile takes as it climbs.
//
// On a slope that's to the brightest neighbor. A pixel is *flat* if it's ice and has no brighter
// neighbor, and a *plateau* is a connected area of ice at one level. Its *exits* are the pixels of
// it that aren't flat. A flat pixel's *distance* is the number of steps across its plateau to the
// nearest exit, and it steps to a neighbor that's nearer. Ties go to the first in reading order.
import masks
import ./cells { Plane, block_size, is_in_blocks, is_inside, load, plane_size, stride }
import ./tiles { Side, Tile }

// A step's low bits are one of these. Water and the margin have `no_step`.
pub const no_step: u16 = 0
pub const step_up: u16 = 1
pub const step_left: u16 = 2
pub const step_right: u16 = 3
pub const step_down: u16 = 4
pub const stay: u16 = 5
pub const direction_bits: u16 = 7

// This is added to the step of a flat pixel that has found no exit, and so is on a peak. It steps
// up if that's level, which can't go in a circle, and otherwise stays.
pub const on_peak: u16 = 8

pub fn step_toward(side: Side) -> u16 { u16(Int(side) + 1) }

// A flat pixel just outside the tile, on a plateau that has an exit.
pub data Shortcut { cell: u16, distance: u32 }

// The cell that a step leads to.
pub spec fn target(cell: Int, step: u16) -> Int {
  match step & direction_bits {
    1 => cell - stride
    2 => cell - 1
    3 => cell + 1
    4 => cell + stride
    else => cell
  }
}

pub spec fn is_ice(tile: Tile, levels: Plane, cell: Int) -> Bool {
  is_inside(tile, cell) and levels[cell] != 0
}

pub spec fn is_flat(tile: Tile, levels: Plane, cell: Int) -> Bool {
  is_ice(tile, levels, cell) and has_no_way_up(levels, cell)
}

spec fn has_no_way_up(levels: Plane, cell: Int) -> Bool {
  stride <= cell < plane_size - stride
    and max(levels[cell - stride], levels[cell + stride]) <= levels[cell]
    and max(levels[cell - 1], levels[cell + 1]) <= levels[cell]
}

// All of the tile's ice has a step, nothing else does, and no step in the tile goes downhill.
pub spec fn is_sound(tile: Tile, levels: Plane, cell: Int, step: u16) -> Bool {
  opaque

  if not is_ice(tile, levels, cell) { return step == no_step }
  if step == on_peak | stay {
    return is_flat(tile, levels, cell) and levels[cell - stride] < levels[cell]
  }

  if step == on_peak | step_up {
    return is_flat(tile, levels, cell) and levels[cell - stride] == levels[cell]
  }

  next = target(cell, step)
  step_up <= step <= step_down and if is_inside(tile, next) { levels[next] >= levels[cell] }
}

pub spec fn are_sound(tile: Tile, levels: Plane, steps: Plane) -> Bool {
  every cell in 0..plane_size {
    if is_in_blocks(tile, cells.margin, cell) { is_sound(tile, levels, cell, steps[cell]) }
  }
}

spec fn holds_flats(tile: Tile, levels: Plane, queue: Plane, count: Int) -> Bool {
  every i in 0..min(count, plane_size) {
    if is_inside(tile, queue[i]) { is_flat(tile, levels, queue[i]) }
  }
}

// The pixel is marked as being on a peak, but it steps to one that isn't.
pub spec fn leaves_its_peak(tile: Tile, steps: Plane, cell: Int) -> Bool {
  is_inside(tile, cell)
    and is_inside(tile, cell - stride)
    and steps[cell] == on_peak | step_up
    and steps[cell - stride] < on_peak
}

// The search is about to reach every such pixel, from this part of its queue.
spec fn is_pending(tile: Tile, steps: Plane, queue: Plane, start: Int, end: Int) -> Bool {
  every cell in 0..plane_size {
    if leaves_its_peak(tile, steps, cell) { is_queued(queue, start, end, cell - stride) }
  }
}

spec fn is_queued(queue: Plane, start: Int, end: Int, cell: Int) -> Bool {
  any i in max(start, 0)..min(end, plane_size) { queue[i] == cell }
}

// Finds the steps on slopes and beside exits, and takes every other flat pixel to be on a peak.
// `exits` gets the level of each exit, and 0 elsewhere. `front` gets the pixels beside exits whose
// plateau goes on, and the result is how many there are.
pub simd fn first_steps(
  tile: Tile,
  levels: Plane,
  edit exits: Plane,
  edit steps: Plane,
  edit front: Plane,
) -> Int {
  claim are_sound(tile, levels, steps)
  claim result >= 0
    and holds_flats(tile, levels, front, result)
    and is_pending(tile, steps, front, 0, result)

  cells.each_block(tile, 1, at => {
    invariant are_exits(tile, levels, exits, at)

    level = load(levels, at)
    brightest = brightest_around(levels, at)
    var exit = [u16(0); block_size]
    for k in 0..block_size {
      exit[k] = if brightest[k] > level[k] { level[k] } else { 0 }
    }

    cells.store(edit exits, at, exit)
  })

  // Keeps the levels of the tile's own columns, and makes the margin look like water.
  var inside = [u16(0); stride + block_size]
  inside[cells.margin..cells.margin + tile.width].fill(0xffff)

  cells.clear_margin_rows(tile, edit steps)
  var count = 0
  cells.each_block(tile, 0, at => {
    invariant every cell in 0..plane_size {
      if is_in_blocks(tile, cells.margin, cell) and (cell < at or not is_in_blocks(tile, 0, cell)) {
        is_sound(tile, levels, cell, steps[cell])
          and if steps[cell] == on_peak | step_up { has_no_way_up(levels, cell - stride) }
      }
    }

    invariant count >= 0 and holds_flats(tile, levels, front, count)
    invariant every cell in 0..plane_size {
      if cell < at
          and is_flat(tile, levels, cell)
          and is_flat(tile, levels, cell + stride)
          and steps[cell] < on_peak {
        is_queued(front, 0, count, cell)
      }
    }

    level = ice_levels(tile, levels, inside, at)
    (step, spreads) = block_steps(tile, levels, exits, at, level)
    cells.store(edit steps, at, step)
    if spreads != 0 { cells.list_cells(edit front, edit count, at, spreads) }
  })

  count
}

inline fn ice_levels(
  _tile: Tile,
  levels: Plane,
  inside: [u16; stride + block_size],
  at: cells.BlockStart,
) -> cells.Block {
  proved require at % block_size == 0, is_in_blocks(_tile, 0, at)
  proved require every column, mask in inside {
    mask == if 0 <= column - cells.margin < _tile.width { 0xffff } else { 0 }
  }

  claim every k in 0..block_size {
    result[k] == if is_inside(_tile, at + k) { levels[at + k] } else { 0 }
  }

  var level = load(levels, at)
  for k in 0..block_size { level[k] &= inside[at % stride + k] }
  level
}

// Returns a block's steps, and a mask of the cells that the search of plateaus starts from. `level`
// has the levels of the block's ice.
inline fn block_steps(
  _tile: Tile,
  levels: Plane,
  exits: Plane,
  at: cells.BlockStart,
  level: cells.Block,
) -> (cells.Block, u32) {
  proved require are_exits(_tile, levels, exits, plane_size)
  proved require every k in 0..block_size {
    level[k] == if is_inside(_tile, at + k) { levels[at + k] } else { 0 }
  }

  claim every cell in at..at + block_size {
    starts_well(_tile, levels, cell, result.0[cell - at], cells.has_bit(result.1, cell - at))
  }

  (up, left) = (load(levels, at - stride), load(levels, at - 1))
  (right, down) = (load(levels, at + 1), load(levels, at + stride))
  (exit_up, exit_left) = (load(exits, at - stride), load(exits, at - 1))
  (exit_right, exit_down) = (load(exits, at + 1), load(exits, at + stride))

  var step = [u16(0); block_size], spreads_at = [u16(0); block_size]
  for k in 0..block_size {
    invariant every done in 0..k {
      starts_well(
        _tile,
        levels,
        at + done,
        step[done],
        spreads_at[done] == level[done] and level[done] != 0,
      )
    }

    goal = max(max(up[k], down[k]), max(left[k], right[k]))
    var on_slope = step_down
    on_slope = if right[k] == goal { step_right } else { on_slope }
    on_slope = if left[k] == goal { step_left } else { on_slope }
    on_slope = if up[k] == goal { step_up } else { on_slope }

    var on_flat = if up[k] == level[k] { on_peak | step_up } else { on_peak | stay }
    on_flat = if exit_down[k] == level[k] { step_down } else { on_flat }
    on_flat = if exit_right[k] == level[k] { step_right } else { on_flat }
    on_flat = if exit_left[k] == level[k] { step_left } else { on_flat }
    on_flat = if exit_up[k] == level[k] { step_up } else { on_flat }

    chosen = if goal > level[k] { on_slope } else { on_flat }
    step[k] = if level[k] == 0 { no_step } else { chosen }

    flat_above_or_below = max(flat_level(up[k], exit_up[k]), flat_level(down[k], exit_down[k]))
    flat_beside = max(flat_level(left[k], exit_left[k]), flat_level(right[k], exit_right[k]))
    is_beside_exit = (goal == level[k]) & (on_flat < on_peak)
    spreads_at[k] = if is_beside_exit { max(flat_above_or_below, flat_beside) } else { 0 }
    prove starts_well(_tile, levels, at + k, step[k], spreads_at[k] == level[k] and level[k] != 0)
  }

  (step, masks.bitmask_x32(k => (spreads_at[k] == level[k]) & (level[k] != 0)))
}

// A pixel's level is cancelled by its exit level, unless it's flat.
inline fn flat_level(level: u16, exit: u16) -> u16 {
  claim if exit == 0 { result == level } else if exit == level { result == 0 }

  level ^ exit
}

spec fn are_exits(tile: Tile, levels: Plane, exits: Plane, end: Int) -> Bool {
  every cell in 0..plane_size {
    if cell < end and is_in_blocks(tile, 1, cell) {
      exits[cell] == if has_no_way_up(levels, cell) { 0 } else { levels[cell] }
    }
  }
}

spec fn starts_well(tile: Tile, levels: Plane, cell: Int, step: u16, spreads: Bool) -> Bool {
  opaque

  is_sound(tile, levels, cell, step)
    and (if step == on_peak | step_up { has_no_way_up(levels, cell - stride) })
    and if spreads {
      is_flat(tile, levels, cell)
    } else {
      step >= on_peak or not (is_flat(tile, levels, cell) and is_flat(tile, levels, cell + stride))
    }
}

inline fn brightest_around(levels: Plane, at: cells.BlockStart) -> cells.Block {
  (up, left) = (load(levels, at - stride), load(levels, at - 1))
  (right, down) = (load(levels, at + 1), load(levels, at + stride))
  var brightest = [u16(0); block_size]
  for k in 0..block_size {
    brightest[k] = max(max(up[k], down[k]), max(left[k], right[k]))
  }

  brightest
}

// Finds the rest of the steps on plateaus, by a breadth-first search from the first `count` cells
// of `queue`, whose distance is 1, and from the shortcuts, which come nearest first. Two flat
// pixels that touch are level with each other, so this needn't look at the levels.
pub fn cross_plateaus(
  tile: Tile,
  levels: ProofOnly<Plane>,
  edit steps: Plane,
  edit queue: Plane,
  count: Int,
  shortcuts: [Shortcut],
) {
  require shortcuts.all(shortcut => cells.is_outside(tile, shortcut.cell))
  proved require are_sound(tile, levels, steps), holds_flats(tile, levels, queue, count)
  proved require count >= 0, is_pending(tile, steps, queue, 0, count)
  claim are_sound(tile, levels, steps)
  claim every cell in 0..plane_size { not leaves_its_peak(tile, steps, cell) }

  var start = 0, end = count, distance = 1, used = 0
  loop {
    while used < shortcuts.size and shortcuts[used].distance == distance {
      queue[end] = shortcuts[used].cell
      end += 1
      used += 1
    }

    if start == end {
      if used == shortcuts.size { return }
      distance = shortcuts[used].distance
      continue
    }

    // A pixel keeps the first step that it's offered, so this order breaks the ties.
    front_end = end
    for turn, side in Side.all {
      (step, offset) = (step_toward(side), cells.offset(side))
      for i in start..front_end {
        invariant is_pending(tile, steps, queue, if turn == 0 { i } else { front_end }, end)
        invariant front_end <= end
          and are_sound(tile, levels, steps)
          and holds_flats(tile, levels, queue, end)

        cell = u16(queue[i] - offset)
        is_new = steps[cell] >= on_peak

        // This replaces only a step that has `on_peak`, and takes no branch.
        steps[cell] = min(steps[cell], step | (u16(not is_new) * on_peak))
        queue[end] = cell
        end += Int(is_new)
      }
    }

    start = front_end
    distance += 1
  }
}
