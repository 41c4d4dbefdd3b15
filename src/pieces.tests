import ./model
import ./scenes { Scene, TileUpTo }
import ./worked { climbed }

test "a plateau is shared between its exits, and the middle goes to the first" {
  found = climbed(scenes.drawn(["7555559.3"]), Tile { left: 0, top: 0, width: 9, height: 1 })
  expect found.piece_of[cells.cell(0, 0)..cells.cell(9, 0)] == [1, 1, 1, 1, 2, 2, 2, 0, 3]
  expect found.peaks == [0, 7, 9, 3]
}

test "a tile in the middle of a flat peak is one piece" {
  scene = scenes.drawn(List.filled(9, "555555555"[..]))
  expect climbed(scene, Tile { left: 3, top: 3, width: 3, height: 3 }).peaks == [0, 5]
}

test "a path that's too long for the sweeps is followed to its end" {
  flat = "5".repeat(99)
  found = climbed(scenes.drawn(["7{flat}{flat}9"]), Tile { left: 0, top: 0, width: 200, height: 1 })
  expect found.piece_of[cells.cell(0, 0)..cells.cell(200, 0)]
    == List.filled_by(200, x => u16(1 + x / 100))
}

test "a tile's pixels climb as the model's do" (seed: u64, tile_size: TileUpTo<40>, choice: u16) {
  (scene, tile) = scenes.with_one_tile(seed, tile_size, choice)
  found = climbed(scene, tile)
  to_exit = model.distances(scene, 0)
  basin_of = model.basins(scene, 0)

  var basin_of_piece = Map<u16, Int?>.of_pairs([(0, none)])
  for y in 0..tile.height {
    for x in 0..tile.width {
      at = (tile.top + y) * scene.width + tile.left + x
      piece = found.piece_of[cells.cell(x, y)]
      expect basin_of_piece.get_or_insert(piece, basin_of[at]) == basin_of[at]
      expect scene.brightness[at] <= found.peaks[piece]

      next = model.step(scene, 0, to_exit, at) else continue
      (next_x, next_y) = (next % scene.width - tile.left, next / scene.width - tile.top)
      if next_y < 0 or next_y == tile.height {
        expect found.seams[Int(if next_y < 0 { Side.up } else { Side.down })][x] == no_crack
      } else if next_x < 0 or next_x == tile.width {
        expect found.seams[Int(if next_x < 0 { Side.left } else { Side.right })][y] == no_crack
      } else {
        expect found.piece_of[cells.cell(next_x, next_y)] == piece
      }
    }
  }
}
