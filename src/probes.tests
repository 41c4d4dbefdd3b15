import ./model
import ./scenes { Scene }
import ./tiles { Grid }
import ./worked

type SmallTile = Int where 1 <= it <= 20

// Returns the tile's steps by way of probes.
fn probed(scene: Scene, tile: Tile) -> Box<Plane>? {
  var levels = worked.used_plane(), exits = worked.used_plane()
  var steps = worked.used_plane(), queue = worked.used_plane()
  scene.with_picture(picture => cells.read_levels(picture, tile, 0, edit levels))
  count = slopes.first_steps(tile, levels, edit exits, edit steps, edit queue)
  shortcuts = try scene.with_picture(picture => find_shortcuts(picture, tile, levels, steps))
  expect Set.of(worked.shortcuts(scene, model.distances(scene, 0), tile)).has_all(Set.of(shortcuts))
  slopes.cross_plateaus(tile, proof_only(levels), edit steps, edit queue, count, shortcuts)
  steps
}

test "probes give the steps that the true distances do" (seed: u64, size: SmallTile, choice: u16) {
  scene = scenes.generated(seed, 40)
  grid = Grid { width: scene.width, height: scene.height, tile_size: size }
  tile = grid.tile(choice % grid.tile_count())
  steps = probed(scene, tile) else return
  expected = worked.sloped(scene, tile).steps
  for y in 0..tile.height {
    row = (cells.cell(0, y), cells.cell(tile.width, y))
    expect steps[row.0..row.1] == expected[row.0..row.1]
  }
}

test "a probe reads no further than its reach, and a white plateau needs none" {
  tile = Tile { left: 0, top: 0, width: 1, height: 1 }
  expect probed(scenes.drawn(["5".repeat(reach) + "6"]), tile) is not none
  expect probed(scenes.drawn(["5".repeat(reach + 1) + "6"]), tile) is none
  expect probed(scenes.drawn(["9".repeat(2 * reach)]), tile) is not none
}
