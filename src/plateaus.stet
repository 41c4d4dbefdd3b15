// Finds the way off each plateau, which is a connected area of ice at one level.
//
// A pixel is *flat* if it's ice and has no brighter neighbor. Its *distance* is the number of steps
// across its plateau to the nearest pixel that does have one. Every other pixel's distance is 0.
// Two flat pixels that touch must be level with each other, so once the first step is known, the
// search needs only the distances, and never looks at the picture again.
import parallel
import ./pictures { Picture }
import ./tiles { Grid, Side, Tile }

// The distance on a plateau that's a peak.
pub const no_exit: u32 = 0xffff_ffff

// A shorter way off a plateau, through a neighboring tile.
data Shortcut { cell: u32, distance: u32 }

// Returns the distances for each tile's cells. The cells just outside each edge have the
// neighboring tile's.
pub fn measure(picture: Picture, water: u16, grid: Grid) -> List<List<u32>> {
  var distances = parallel.filled_by(grid.tile_count(), number => {
    tile = grid.tile(number)
    measure_alone(tile, tile.levels(picture, water))
  })

  // Distances only fall, and they stop at the shortest, whatever the tiles are.
  var waiting = List<Size>.filled_by(grid.tile_count(), number => number)
  while not waiting.is_empty() { waiting = exchange_borders(grid, waiting, edit distances) }

  fill_margins(grid, edit distances)
  distances
}

// Measures the ways off that stay inside the tile, or end one step outside it. The margin is left
// at 0, which keeps the search out of it.
simd fn measure_alone(tile: Tile, levels: [u16]) -> List<u32> {
  stride = tile.stride()
  exits = exit_levels(levels, stride)
  var distances = List<u32>.filled(levels.size, 0)
  var beside_exits = List<u32>()
  for y in 0..tile.height {
    start = tile.cell(0, y)
    find_flat_pixels(levels, exits, start, stride, edit distances[start..start + tile.width])
    tile.search_row(
      distances,
      y,
      0,
      (distance, _) => distance == 1,
      (x, _, _) => { beside_exits.push(u32(start + x)) },
    )
  }

  spread(edit distances, stride, beside_exits, [])
  distances
}

// Returns the level of each cell that has a brighter neighbor, and 0 for the others.
simd fn exit_levels(levels: [u16], stride: Size) -> List<u16> {
  var exits = List<u16>.filled(levels.size, 0)
  for cell in stride..levels.size - stride {
    across = max(levels[cell - 1], levels[cell + 1])
    brightest = max(across, max(levels[cell - stride], levels[cell + stride]))
    exits[cell] = if brightest > levels[cell] { levels[cell] } else { 0 }
  }

  exits
}

// Gives each flat pixel of a row the distance 1 if it's beside an exit, and otherwise `no_exit`.
simd fn find_flat_pixels(levels: [u16], exits: [u16], start: Size, stride: Size, edit row: [u32]) {
  require exits.size == levels.size, 1 <= stride <= start, start + row.size + stride <= levels.size

  for x in 0..row.size {
    cell = start + x
    level = levels[cell]
    is_beside_exit = (exits[cell - stride] == level)
      | (exits[cell - 1] == level)
      | (exits[cell + 1] == level)
      | (exits[cell + stride] == level)
    row[x] = if exits[cell] == level { 0 } else if is_beside_exit { 1 } else { no_exit }
  }
}

// A breadth-first search from cells whose distance is 1, and from shortcuts, nearest first.
fn spread(
  edit distances: [u32],
  stride: Size,
  take beside_exits: List<u32>,
  shortcuts: [Shortcut],
) {
  var front = beside_exits, next_front = List<u32>(), distance: u32 = 1, used = 0
  while not front.is_empty() or used < shortcuts.size {
    distance = if front.is_empty() { shortcuts[used].distance } else { distance + 1 }
    for from in front {
      cell = Int(from)
      for neighbor in [cell - stride, cell - 1, cell + 1, cell + stride] {
        lower(edit distances, neighbor, distance, edit next_front)
      }
    }

    while used < shortcuts.size and shortcuts[used].distance == distance {
      lower(edit distances, shortcuts[used].cell, distance, edit next_front)
      used += 1
    }

    swap(edit front, edit next_front)
    next_front.clear()
  }
}

inline fn lower(edit distances: [u32], cell: Int, distance: u32, edit lowered: List<u32>) {
  if distance < distances[cell] {
    distances[cell] = distance
    lowered.push(u32(cell))
  }
}

data Update { number: Size, shortcuts: List<Shortcut>, distances: List<u32> }

// Each waiting tile reads its neighbors' edges, and follows the shortcuts that they offer. Returns
// the tiles that have to look again. Only those are visited, as a winding plateau takes many
// rounds.
fn exchange_borders(grid: Grid, waiting: [Size], edit distances: [List<u32>]) -> List<Size> {
  found = parallel.map(waiting, number => find_shortcuts(grid, number, distances))
  var updates = List<Update>()
  for i, shortcuts in take found {
    if shortcuts.is_empty() { continue }
    updates.push(Update { number: waiting[i], shortcuts, distances: distances[waiting[i]].take() })
  }

  updates.parallel_each((_, edit update) => {
    spread(edit update.distances, grid.tile(update.number).stride(), [], update.shortcuts)
  })

  var affected = Set<Size>()
  for edit update in updates {
    distances[update.number] = update.distances.take()
    for side in Side.all {
      if grid.neighbor(update.number, side) is some(neighbor) { affected.add(neighbor) }
    }
  }

  affected.keys()
}

// Returns a tile's shortcuts, nearest first.
fn find_shortcuts(grid: Grid, number: Size, distances: [List<u32>]) -> List<Shortcut> {
  tile = grid.tile(number)
  var shortcuts = List<Shortcut>()
  for side in Side.all {
    for along, beyond in border(grid, number, side, distances) {
      cell = tile.edge_cell(side, along)
      if 0 < beyond < no_exit and beyond + 1 < distances[number][cell] {
        shortcuts.push(Shortcut { cell: u32(cell), distance: beyond + 1 })
      }
    }
  }

  shortcuts.sort_by(shortcut => shortcut.distance)
  shortcuts
}

// Returns the distances just beyond one side of a tile. There are none at the picture's edge.
fn border(grid: Grid, number: Size, side: Side, distances: [List<u32>]) -> List<u32> {
  neighbor = grid.neighbor(number, side) else return []
  tile = grid.tile(neighbor)
  facing = side.opposite()
  cells = distances[neighbor]
  List.filled_by(tile.edge_length(facing), along => cells[tile.edge_cell(facing, along)])
}

fn fill_margins(grid: Grid, edit distances: [List<u32>]) {
  for side in Side.all {
    borders = parallel.filled_by(distances.size, number => border(grid, number, side, distances))
    distances.parallel_each((number, edit cells) => {
      tile = grid.tile(number)
      for along, distance in borders[number] {
        cells[tile.edge_cell(side, along) + tile.offset(side)] = distance
      }
    })
  }
}
