import io
import tasks
import ./model
import ./scenes { Scene, TileUpTo }
import ./worked

// Returns the distances in reading order, with none for a peak. It works them out from each tile's
// shortcuts alone, so those have to be right too.
fn measured(scene: Scene, tile_size: tiles.TileSize) -> List<Int?> {
  grid = scene.grid(tile_size)
  var planes = Box.of(Planes {})
  alone = List.filled_by(grid.tile_count(), number => {
    scene.with_picture(picture => find(picture, grid.tile(number), 0, edit planes))
  })

  shortcuts = settle(grid, alone)
  to_exit = model.distances(scene, 0)
  var found = List<Int?>.filled(scene.brightness.size, none)
  for number in 0..grid.tile_count() {
    tile = grid.tile(number)
    expect Set.of(worked.shortcuts(scene, to_exit, tile)).has_all(Set.of(shortcuts[number]))
    var plateaus = scene.with_picture(picture => find(picture, tile, 0, edit planes))
    plateaus.visits = visits_before_keeping
    plateaus.follow(tile, shortcuts[number])
    for y in 0..tile.height {
      for x in 0..tile.width {
        cell = cells.cell(x, y)
        is_flat = planes.levels[cell] != planes.exits[cell]
        distance = max(plateaus.distances[index(tile, cell)], u32(is_flat))
        at = (tile.top + y) * scene.width + tile.left + x
        if distance != no_exit { found[at] = Int(distance) }
      }
    }
  }

  found
}

test "a plateau is measured from its nearer exit, and a peak has none" {
  expect measured(scenes.drawn(["95555557."]), each(1..=9)) == [none, 0, 1, 2, 2, 1, 0, none, 0]
}

test "a way that leaves a tile and comes back replaces a longer one inside it" {
  scene = scenes.drawn([
    "955555",
    "5....5",
    "5.5555",
    "5.5...",
    "5.5555",
    "5....5",
    "555555",
  ])

  found = measured(scene, each(1..=7))
  expect found[4 * 6 + 5] == 12
  expect found == model.distances(scene, 0)
}

// The tiles are at most half as wide as the largest scene, so that they have borders to exchange.
test "distances match the model's" (seed: u64, tile_size: TileUpTo<12>) {
  scene = scenes.generated(seed, 24)
  expect measured(scene, tile_size) == model.distances(scene, 0)
}

test "the exchange stops if the run is interrupted" {
  scene = scenes.drawn(["95555557."])
  _ = tasks.within(0s, () => {
    expect measured(scene, 2) fails io.Error { reason: :canceled, .. }
  })
}
