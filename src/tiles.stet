// How a picture is cut into tiles, and how a tile's pixels are laid out for the work on it.
//
// Each list of values for a tile has a *cell* for each of its pixels, row by row, and for a margin
// around them. So a pixel's neighbors are at fixed offsets, even at the tile's edge.
import masks
import ./pictures { Coordinate, Length, Picture }

// Wide enough to tell whether a pixel just outside the tile has a brighter neighbor.
const margin = 2

// Rows are searched in blocks of this many cells. A list has that many spare cells at its end, so
// that a block can run past the last row.
const block_size = 32

// With its margin, the largest tile has 65,536 cells.
pub const max_tile_size = 252
pub type TileSize = Int where 1 <= it <= max_tile_size

// These are in reading order, which is the order that breaks ties between a pixel's neighbors.
pub type Side = up | left | right | down

pub table Side.opposite(self) -> Side {
  :up    => :down
  :left  => :right
  :right => :left
  :down  => :up
}

// Tiles are numbered in reading order. Those in the last row and column may be smaller.
pub data Grid { width: Length, height: Length, tile_size: TileSize }
pub data Tile { left: Coordinate, top: Coordinate, width: TileSize, height: TileSize }

pub fn Grid.columns(self) -> Length { @width.ceil_div(@tile_size) }
pub fn Grid.rows(self) -> Length { @height.ceil_div(@tile_size) }
pub fn Grid.tile_count(self) -> Int { @columns() * @rows() }

pub fn Grid.tile(self, number: Size) -> Tile {
  require number < @tile_count()
  tested claim result.left + result.width <= @width and result.top + result.height <= @height

  left = number % @columns() * @tile_size
  top = number / @columns() * @tile_size
  Tile { left, top, width: min(@tile_size, @width - left), height: min(@tile_size, @height - top) }
}

// Returns the number of the tile on that side, or none at the edge of the picture.
pub fn Grid.neighbor(self, number: Size, side: Side) -> Size? {
  columns = @columns()
  match side {
    :up => Size.of(number - columns)
    :left => if number % columns > 0 { number - 1 } else { none }
    :right => if number % columns < columns - 1 { number + 1 } else { none }
    :down => if number + columns < @tile_count() { number + columns } else { none }
  }
}

pub fn Tile.stride(self) -> Int { @width + 2 * margin }
pub fn Tile.cell_count(self) -> Int { @stride() * (@height + 2 * margin) + block_size }

// The coordinates count from the tile's first pixel.
pub fn Tile.cell(self, x: Int, y: Int) -> Int { (y + margin) * @stride() + x + margin }

// What to add to a cell to get its neighbor on that side.
pub fn Tile.offset(self, side: Side) -> Int {
  match side {
    :up => -@stride()
    :left => -1
    :right => 1
    :down => @stride()
  }
}

pub fn Tile.edge_length(self, side: Side) -> TileSize {
  if side is :up | :down { @width } else { @height }
}

// Returns the coordinates in the tile of a pixel on its edge, counting from the left or the top.
pub inline fn Tile.edge_pixel(self, side: Side, along: Int) -> (Int, Int) {
  match side {
    :up => (along, 0)
    :left => (0, along)
    :right => (@width - 1, along)
    :down => (along, @height - 1)
  }
}

pub fn Tile.edge_cell(self, side: Side, along: Int) -> Int {
  (x, y) = @edge_pixel(side, along)
  @cell(x, y)
}

// Calls `visit(x, here, beyond)` for each pixel of a row whose value, and that of the cell `offset`
// further on, pass `is_wanted`. Testing a block at a time saves an unpredictable branch per pixel.
pub inline fn Tile.search_row(
  self,
  cells: [u32],
  y: Int,
  offset: Int,
  is_wanted: fn(u32, u32) -> Bool,
  visit: fn(Int, u32, u32),
) {
  for start in 0..@width by block_size {
    cell = @cell(start, y)
    here = cells[cell..cell + block_size]
    beyond = cells[cell + offset..cell + offset + block_size]
    in_row = (u64(1) << min(@width - start, block_size)) - 1
    var found = u64(masks.bitmask_x32(k => is_wanted(here[k], beyond[k]))) & in_row
    while found != 0 {
      k = masks.first_set_bit(found)
      visit(start + k, here[k], beyond[k])
      found = masks.clear_first_set_bit(found)
    }
  }
}

// Returns each cell's *level*, which is its brightness if it's ice. Water is 0, and so is anything
// outside the picture. Pixels that are no brighter than `water` are water.
pub fn Tile.levels(self, picture: Picture, water: u16) -> List<u16> {
  var levels = List<u16>.filled(@cell_count(), 0)
  from_x = max(@left - margin, 0)
  count = min(@left + @width + margin, picture.width) - from_x
  for y in max(@top - margin, 0)..min(@top + @height + margin, picture.height) {
    start = @cell(from_x - @left, y - @top)
    picture.read_ice(y * picture.width + from_x, water, edit levels[start..start + count])
  }

  levels
}
