// A *batch* is a rectangle of tiles that one thread reads and works on. It's a part of one row of
// tiles, or several whole rows, so its tiles come one after another in reading order.
import ./tiles { Area, Grid, Tile }

// A batch has about this many pixels, which is enough to pay for its reads and its workspace.
const batch_pixels = 1 << 20

// Very small tiles take far more memory than their pixels.
const max_tiles = 512

// A small picture is still cut into about this many batches, for the threads to share.
const min_batches = 8

// `window` has the tiles, and as much of a margin around them as is in the picture.
pub data Batch { first_tile: Size, tile_count: Size, window: Area }

// The area is in the picture, and has all of it that's within `margin` of the tile.
pub spec fn surrounds(area: Area, tile: Tile, grid: Grid, margin: Int) -> Bool {
  area.left <= max(tile.left - margin, 0)
    and area.top <= max(tile.top - margin, 0)
    and min(tile.left + tile.width + margin, grid.width) <= area.left + area.width <= grid.width
    and min(tile.top + tile.height + margin, grid.height) <= area.top + area.height <= grid.height
}

spec fn Batch.has_its_tiles(self, grid: Grid, margin: Int) -> Bool {
  opaque

  @tile_count > 0
    and @first_tile + @tile_count <= grid.columns() * grid.rows()
    and every number in @first_tile..@first_tile + @tile_count {
      if Size.of(number) is some(known) and grid.tile(known) returns tile {
        surrounds(@window, tile, grid, margin)
      }
    }
}

// The batches have the tiles before `end`, each once and in order.
spec fn are_in_order(batches: [Batch], end: Int) -> Bool {
  (batches.first()?.first_tile else end) == 0 and every i, batch in batches {
    batch.first_tile + batch.tile_count == (batches.get(i + 1)?.first_tile else end)
  }
}

pub fn cut(grid: Grid, margin: Size) -> List<Batch> {
  claim are_in_order(result, grid.columns() * grid.rows())
  claim every batch in result { batch.has_its_tiles(grid, margin) }

  corner = grid.tile(0)
  wanted = min(batch_pixels / (corner.width * corner.height), max_tiles)
  size = min(wanted, grid.tile_count().ceil_div(min_batches))
  rows = max(size / grid.columns(), 1)
  columns = grid.columns().ceil_div(grid.columns().ceil_div(size))

  var batches = List<Batch>()
  var row = 0
  while row < grid.rows() {
    invariant 0 <= row <= grid.rows() and are_in_order(batches, row * grid.columns())

    height = min(rows, grid.rows() - row)
    var column = 0
    while column < grid.columns() {
      invariant 0 <= column <= grid.columns()
        and (height == 1 or column == 0 or column == grid.columns())
      invariant are_in_order(batches, row * grid.columns() + height * column)

      width = min(columns, grid.columns() - column)
      batches.push(batch_of(grid, Area { left: column, top: row, width, height }, margin))
      column += width
    }

    row += height
  }

  batches
}

// `span` is measured in tiles.
fn batch_of(grid: Grid, span: Area, margin: Size) -> Batch {
  proved require span.left + span.width <= grid.columns(),
    span.height == 1 or span.width == grid.columns()
  claim result.first_tile == span.top * grid.columns() + span.left
    and result.tile_count == span.height * span.width
  claim result.has_its_tiles(grid, margin)

  first_tile = span.top * grid.columns() + span.left
  tile_count = span.height * span.width
  last_tile = first_tile + tile_count - 1
  prove every number in first_tile..last_tile + 1 {
    first_tile % grid.columns() <= number % grid.columns() <= last_tile % grid.columns()
      and first_tile / grid.columns() <= number / grid.columns() <= last_tile / grid.columns()
  }

  (first, last) = (grid.tile(first_tile), grid.tile(last_tile))
  width = last.left + last.width - first.left
  height = last.top + last.height - first.top
  area = Area { left: first.left, top: first.top, width, height }
  Batch { first_tile, tile_count, window: area.widened(margin, grid.width, grid.height) }
}

type Small = Int where 1 <= it <= 40

test "each tile is in one batch, inside its margin" (width: Small, height: Small, size: Small) {
  grid = Grid { width, height, tile_size: 1 + size % 7 }
  var next = 0
  for batch in cut(grid, 2) {
    expect batch.first_tile == next
    next += batch.tile_count
    for number in batch.first_tile..next {
      (tile, area) = (grid.tile(number), batch.window)
      expect area.left <= max(tile.left - 2, 0) and area.top <= max(tile.top - 2, 0)
      expect min(tile.left + tile.width + 2, width) <= area.left + area.width <= width
      expect min(tile.top + tile.height + 2, height) <= area.top + area.height <= height
    }
  }

  expect next == grid.tile_count()
}
