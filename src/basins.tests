import ./model
import ./plateaus
import ./scenes { Scene }
import ./tiles { Grid }

type SmallTile = Int where 1 <= it <= 12

fn climbed(scene: Scene, grid: Grid, number: Size) -> Pieces {
  scene.with_picture(picture => {
    tile = grid.tile(number)
    climb(tile, tile.levels(picture, 0), plateaus.measure(picture, 0, grid)[number])
  })
}

test "a plateau is shared between its exits, and the middle goes to the first" {
  grid = Grid { width: 9, height: 1, tile_size: 9 }
  pieces = climbed(scenes.drawn(["7555559.3"]), grid, 0)
  start = grid.tile(0).cell(0, 0)
  expect pieces.piece_of[start..start + 9] == [1, 1, 1, 1, 2, 2, 2, 0, 3]
  expect pieces.peaks == [0, 7, 9, 3]
}

test "a tile in the middle of a flat peak is one piece" {
  grid = Grid { width: 9, height: 9, tile_size: 3 }
  expect climbed(scenes.drawn(List.filled(9, "555555555"[..])), grid, 4).peaks == [0, 5]
}

test "a tile's pixels climb as the model's do" (seed: u64, tile_size: SmallTile, choice: u16) {
  scene = scenes.generated(seed, 20)
  grid = Grid { width: scene.width, height: scene.height, tile_size }
  number = choice % grid.tile_count()
  tile = grid.tile(number)
  pieces = climbed(scene, grid, number)
  to_exit = model.distances(scene, 0)
  basin_of = model.basins(scene, 0)

  var basin_of_piece = Map<u32, Int?>.of_pairs([(0, none)])
  for y in 0..tile.height {
    for x in 0..tile.width {
      at = (tile.top + y) * scene.width + tile.left + x
      piece = pieces.piece_of[tile.cell(x, y)]
      expect basin_of_piece.get_or_insert(piece, basin_of[at]) == basin_of[at]
      expect scene.brightness[at] <= pieces.peaks[piece]

      next = model.step(scene, 0, to_exit, at) else continue
      (next_x, next_y) = (next % scene.width - tile.left, next / scene.width - tile.top)
      if next_y < 0 or next_y == tile.height {
        expect pieces.steps_out[Int(if next_y < 0 { Side.up } else { Side.down })][x]
      } else if next_x < 0 or next_x == tile.width {
        expect pieces.steps_out[Int(if next_x < 0 { Side.left } else { Side.right })][y]
      } else {
        expect pieces.piece_of[tile.cell(next_x, next_y)] == piece
      }
    }
  }
}
