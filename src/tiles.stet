// How a picture is cut into tiles.
import ./pictures { Coordinate, Length, Picture }

// With its margin, the largest tile has 65,536 cells.
pub const max_tile_size = 252
pub type TileSize = Int where 1 <= it <= max_tile_size

// These are in reading order, which is the order that breaks ties between a pixel's neighbors.
pub type Side = up | left | right | down

pub table Side.opposite(self) -> Side {
  :up    => :down
  :left  => :right
  :right => :left
  :down  => :up
}

// Tiles are numbered in reading order. Those in the last row and column may be smaller.
pub data Grid { width: Length, height: Length, tile_size: TileSize }
pub data Tile { left: Coordinate, top: Coordinate, width: TileSize, height: TileSize }

pub data Area { left: Coordinate, top: Coordinate, width: Length, height: Length }

// Adds as much of a margin as lies in a picture of that size.
pub fn Area.widened(self, margin: Size, picture_width: Length, picture_height: Length) -> Area {
  (left, top) = (max(@left - margin, 0), max(@top - margin, 0))
  width = min(@left + @width + margin, picture_width) - left
  height = min(@top + @height + margin, picture_height) - top
  Area { left, top, width, height }
}

// A part of the picture that has been read, as a picture of its own, and where that begins.
pub data Window { left: Coordinate, top: Coordinate, picture: Picture }

// The coordinates are the whole picture's.
pub spec fn Window.pixel(self, x: Int, y: Int) -> Int { @picture.pixel(x - @left, y - @top) }

// Returns one of the whole picture's tiles, as it lies in the window.
pub fn Window.locate(self, tile: Tile) -> Tile {
  Tile { ..tile, left: tile.left - @left, top: tile.top - @top }
}

pub fn Grid.columns(self) -> Length { @width.ceil_div(@tile_size) }
pub fn Grid.rows(self) -> Length { @height.ceil_div(@tile_size) }
pub fn Grid.tile_count(self) -> Int { @columns() * @rows() }

// Each tile takes time and memory, however few pixels it has.
const max_tile_count = 100_000

// What a user may ask for, which can be more than a tile can hold.
pub type WantedSize = Int where 1 <= it <= 32_768

spec fn has_too_many_tiles(width: Length, height: Length, tile_size: Int) -> Bool {
  width.ceil_div(tile_size) * height.ceil_div(tile_size) > 100_000
}

// Returns the least size, from `wanted` up, that doesn't make too many tiles, or else the largest.
pub fn size_for(width: Length, height: Length, wanted: WantedSize) -> TileSize {
  // Only the largest tiles can be too many.
  claim result == 252 or not has_too_many_tiles(width, height, result)

  // They're no smaller than was asked for, and no larger than that takes.
  claim result >= min(wanted, 252)
    and every size in min(wanted, 252)..result { has_too_many_tiles(width, height, size) }

  for tile_size in min(wanted, max_tile_size)..max_tile_size {
    grid = Grid { width, height, tile_size }
    if grid.tile_count() <= max_tile_count { return tile_size }
  }

  max_tile_size
}

pub fn Grid.tile(self, number: Size) -> Tile {
  require number < @tile_count()
  claim result.left + result.width <= @width and result.top + result.height <= @height

  left = number % @columns() * @tile_size
  top = number / @columns() * @tile_size
  Tile { left, top, width: min(@tile_size, @width - left), height: min(@tile_size, @height - top) }
}

// Returns the number of the tile on that side, or none at the edge of the picture.
pub fn Grid.neighbor(self, number: Size, side: Side) -> Size? {
  columns = @columns()
  match side {
    :up => Size.of(number - columns)
    :left => if number % columns > 0 { number - 1 } else { none }
    :right => if number % columns < columns - 1 { number + 1 } else { none }
    :down => if number + columns < @tile_count() { number + columns } else { none }
  }
}

pub fn Tile.edge_length(self, side: Side) -> TileSize {
  if side is :up | :down { @width } else { @height }
}

// Returns the coordinates in the tile of a pixel on its edge, counting from the left or the top.
pub inline fn Tile.edge_pixel(self, side: Side, along: Int) -> (Int, Int) {
  match side {
    :up => (along, 0)
    :left => (0, along)
    :right => (@width - 1, along)
    :down => (along, @height - 1)
  }
}
