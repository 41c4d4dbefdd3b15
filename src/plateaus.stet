// Measures the distances on plateaus that cross the edges of tiles, by exchanging borders.
//
// slopes.stet says what a flat pixel and its distance are. Here every other pixel's distance is 0.
// Two flat pixels that touch must be level with each other, so once the first step is known, the
// search needs only to know which pixels are flat, and never looks at the picture again.
import masks
import parallel
import ./cells { Plane, block_size, plane_size }
import ./interrupts
import ./pictures { Picture }
import ./slopes { Shortcut }
import ./tiles { Grid, Side, Tile }

// The distance on a plateau that's a peak.
const no_exit: u32 = 0xffff_ffff

// A tile's distances take 4 bytes a pixel, so they're worked out afresh at each of its first few
// visits. Only a winding plateau needs more, and then they're kept.
const visits_before_keeping = 3

// Tiles are visited in groups of this many, which one thread gets through in well under a second.
const tiles_between_checks = 2048

// What's known about one tile's plateaus.
pub type Plateaus {
  far_from_exits: List<u32> = [],  // for each block, the flat pixels that aren't beside an exit
  beside_exits: List<u16> = [],    // the cells that a search of those starts from
  edges: List<List<u32>> = [],     // for each side, its pixels' distances so far
  visits: Int = 0,
  distances: List<u32> = [],  // see `index`
}

// Space to work in, which is reused from tile to tile.
pub data Planes {
  levels: Plane = [0; plane_size],
  exits: Plane = [0; plane_size],
  steps: Plane = [0; plane_size],
  front: Plane = [0; plane_size],
}

// Measures the ways off that stay inside the tile, or end one step outside it.
pub simd fn find(picture: Picture, tile: Tile, water: u16, edit planes: Planes) -> Plateaus {
  cells.read_ice_levels(picture, tile, water, edit planes.levels)
  count =
    slopes.first_steps(tile, planes.levels, edit planes.exits, edit planes.steps, edit planes.front)
  var far_from_exits = List<u32>()
  cells.each_block(tile, 0, at => {
    far_from_exits.push(masks.bitmask_x32(k => planes.steps[at + k] >= slopes.on_peak))
  })

  edges = Side.all.map(side => {
    List<u32>.filled_by(tile.edge_length(side), along => {
      cell = cells.edge_cell(tile, side, along)
      is_flat = planes.levels[cell] != planes.exits[cell]
      if planes.steps[cell] >= slopes.on_peak { no_exit } else { u32(is_flat) }
    })
  })

  var found = Plateaus { far_from_exits, beside_exits: planes.front[..count].list(), edges }
  found.follow(tile, [])
  found
}

// Takes what `find` returned for each tile, and returns each tile's shortcuts, nearest first.
pub fn settle(grid: Grid, take all: List<Plateaus>) -> List<List<Shortcut>> {
  // Distances only fall, and they stop at the shortest, whatever the tiles are.
  var waiting = List<Size>.filled_by(all.size, number => number)
  while not waiting.is_empty() {
    var affected = Set<Size>()
    for group in waiting.chunks(tiles_between_checks) {
      interrupts.check()
      exchange_borders(grid, group, edit all, edit affected)
    }

    waiting = affected.keys()
  }

  var shortcuts = List<List<Shortcut>>()
  for first in 0..all.size by tiles_between_checks {
    interrupts.check()
    count = min(tiles_between_checks, all.size - first)
    shortcuts.append(parallel.filled_by(count, i => read_borders(grid, first + i, all).shortcuts))
  }

  shortcuts
}

data Update { number: Size, shortcuts: List<Shortcut>, plateaus: Plateaus }

// Each waiting tile reads its neighbors' edges, and follows the shortcuts that they offer. Adds the
// tiles that have to look again to `affected`. Only those are visited, as a winding plateau takes
// many rounds.
fn exchange_borders(grid: Grid, waiting: [Size], edit all: [Plateaus], edit affected: Set<Size>) {
  found = parallel.map(waiting, number => read_borders(grid, number, all))
  var updates = List<Update>()
  for i, borders in take found {
    if not borders.has_shorter { continue }
    plateaus = replace(edit all[waiting[i]], Plateaus {})
    updates.push(Update { number: waiting[i], shortcuts: borders.shortcuts, plateaus })
  }

  updates.parallel_each((_, edit update) => {
    update.plateaus.follow(grid.tile(update.number), update.shortcuts)
  })

  for edit update in updates {
    swap(edit all[update.number], edit update.plateaus)
    for side in Side.all {
      if grid.neighbor(update.number, side) is some(neighbor) { affected.add(neighbor) }
    }
  }
}

// A tile's shortcuts, nearest first, and whether any is shorter than the way that it knows.
data Borders { shortcuts: List<Shortcut> = [], has_shorter: Bool = false }

fn read_borders(grid: Grid, number: Size, all: [Plateaus]) -> Borders {
  tile = grid.tile(number)
  var borders = Borders {}
  for side in Side.all {
    neighbor = grid.neighbor(number, side) else continue
    own = all[number].edges[Int(side)]
    for along, distance in all[neighbor].edges[Int(side.opposite())] {
      if (distance == 0) | (distance >= own[along]) { continue }
      cell = u16(cells.edge_cell(tile, side, along) + cells.offset(side))
      borders.shortcuts.push(Shortcut { cell, distance })
      if distance + 1 < own[along] { borders.has_shorter = true }
    }
  }

  borders.shortcuts.sort_by(shortcut => shortcut.distance)
  borders
}

// Where a cell is in a tile's distances. They're laid out like a plane with no room to spare, and
// the margin is left at 0, which keeps the search out of it.
fn index(tile: Tile, cell: Int) -> Int {
  cell / cells.stride * unpadded_row_cells(tile) + cell % cells.stride
}

fn unpadded_row_cells(tile: Tile) -> Int { tile.width + 2 * cells.margin }

// Brings the edges up to date with all of the tile's shortcuts.
fn Plateaus.follow(edit self, tile: Tile, shortcuts: [Shortcut]) {
  var front = List<u32>()
  if @distances.is_empty() {
    @distances = unsearched(tile, @far_from_exits)
    front = @beside_exits.map(cell => u32(index(tile, cell)))
  }

  spread(tile, edit @distances, front, shortcuts)
  for side in Side.all {
    for along, edit distance in @edges[Int(side)] {
      found = @distances[index(tile, cells.edge_cell(tile, side, along))]
      distance = max(min(distance, 1), found)
    }
  }

  @visits += 1
  if @visits <= visits_before_keeping { @distances = [] }
}

// Gives the pixels that are far from exits the distance `no_exit`, and the rest 0.
simd fn unsearched(tile: Tile, far_from_exits: [u32]) -> List<u32> {
  size = unpadded_row_cells(tile) * (tile.height + 2 * cells.margin) + block_size
  var distances = List<u32>.filled(size, 0), block = 0
  cells.each_block(tile, 0, at => {
    mask = far_from_exits[block]
    edit lanes = distances[index(tile, at)..index(tile, at) + block_size]
    for k in 0..block_size {
      lanes[k] = if mask & (u32(1) << k) != 0 { no_exit } else { 0 }
    }

    block += 1
  })

  distances
}

// A breadth-first search from pixels whose distance is 1, and from shortcuts, nearest first.
fn spread(tile: Tile, edit distances: [u32], take beside_exits: List<u32>, shortcuts: [Shortcut]) {
  stride = unpadded_row_cells(tile)
  var front = beside_exits, next_front = List<u32>(), distance: u32 = 1, used = 0
  while not front.is_empty() or used < shortcuts.size {
    if front.is_empty() { distance = shortcuts[used].distance }
    while used < shortcuts.size and shortcuts[used].distance == distance {
      front.push(u32(index(tile, shortcuts[used].cell)))
      used += 1
    }

    distance += 1
    for from in front {
      for neighbor in [Int(from) - stride, Int(from) - 1, Int(from) + 1, Int(from) + stride] {
        if distance < distances[neighbor] {
          distances[neighbor] = distance
          next_front.push(u32(neighbor))
        }
      }
    }

    swap(edit front, edit next_front)
    next_front.clear()
  }
}
