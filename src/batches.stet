// A *batch* is a rectangle of tiles that one thread reads and works on. It's a part of one row of
// tiles, or several whole rows, so its tiles come one after another in reading order.
import ./tiles { Area, Grid }

// A batch has about this many pixels, which is enough to pay for its reads and its workspace.
const batch_pixels = 1 << 20

// Very small tiles take far more memory than their pixels.
const max_tiles = 512

// A small picture is still cut into about this many batches, for the threads to share.
const min_batches = 8

// `window` has the tiles, and as much of a margin around them as is in the picture.
pub data Batch { first_tile: Size, tile_count: Size, window: Area }

pub fn cut(grid: Grid, margin: Size) -> List<Batch> {
  corner = grid.tile(0)
  wanted = min(batch_pixels / (corner.width * corner.height), max_tiles)
  size = min(wanted, grid.tile_count().ceil_div(min_batches))
  rows = max(size / grid.columns(), 1)
  columns = grid.columns().ceil_div(grid.columns().ceil_div(size))

  var batches = List<Batch>()
  for row in 0..grid.rows() by rows {
    for column in 0..grid.columns() by columns {
      first_tile = row * grid.columns() + column
      tile_count = min(rows, grid.rows() - row) * min(columns, grid.columns() - column)
      (first, last) = (grid.tile(first_tile), grid.tile(first_tile + tile_count - 1))
      (left, top) = (max(first.left - margin, 0), max(first.top - margin, 0))
      width = min(last.left + last.width + margin, grid.width) - left
      height = min(last.top + last.height + margin, grid.height) - top
      batches.push(Batch { first_tile, tile_count, window: Area { left, top, width, height } })
    }
  }

  batches
}

type Small = Int where 1 <= it <= 40

test "each tile is in one batch, inside its margin" (width: Small, height: Small, size: Small) {
  grid = Grid { width, height, tile_size: 1 + size % 7 }
  var next = 0
  for batch in cut(grid, 2) {
    expect batch.first_tile == next
    next += batch.tile_count
    for number in batch.first_tile..next {
      (tile, area) = (grid.tile(number), batch.window)
      expect area.left <= max(tile.left - 2, 0) and area.top <= max(tile.top - 2, 0)
      expect min(tile.left + tile.width + 2, width) <= area.left + area.width <= width
      expect min(tile.top + tile.height + 2, height) <= area.top + area.height <= height
    }
  }

  expect next == grid.tile_count()
}
