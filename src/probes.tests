import ./model
import ./scenes { Scene, TileUpTo }
import ./worked

// Returns the tile's steps by way of probes.
fn probed(scene: Scene, tile: Tile) -> Box<Plane>? {
  work = worked.begun(scene, tile)
  shortcuts =
    try scene.with_picture(picture => find_shortcuts(picture, tile, work.levels, work.steps))
  expect Set.of(worked.shortcuts(scene, model.distances(scene, 0), tile)).has_all(Set.of(shortcuts))
  work.crossed(shortcuts).steps
}

// A tile needs neighbors to probe, so these are at most half as wide as the largest scene.
test "probes give the steps that the true distances do" (
  seed: u64,
  size: TileUpTo<20>,
  choice: u16,
) {
  (scene, tile) = scenes.with_one_tile(seed, size, choice)
  steps = probed(scene, tile) else return
  expected = worked.sloped(scene, tile).steps
  for y in 0..tile.height {
    row = (cells.cell(0, y), cells.cell(tile.width, y))
    expect steps[row.0..row.1] == expected[row.0..row.1]
  }
}

test "a probe reads no further than its reach, and a white plateau needs none" {
  tile = Tile { left: 0, top: 0, width: 1, height: 1 }
  expect probed(scenes.drawn(["5".repeat(reach) + "6"]), tile) is not none
  expect probed(scenes.drawn(["5".repeat(reach + 1) + "6"]), tile) is none
  expect probed(scenes.drawn(["9".repeat(2 * reach)]), tile) is not none
}
