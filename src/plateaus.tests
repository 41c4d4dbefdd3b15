import ./model
import ./scenes { Scene }

type SmallTile = Int where 1 <= it <= 12

// Returns the distances in reading order, with none for a peak.
fn measured(scene: Scene, tile_size: SmallTile) -> List<Int?> {
  grid = Grid { width: scene.width, height: scene.height, tile_size }
  distances = scene.with_picture(picture => measure(picture, 0, grid))
  List<Int?>.filled_by(scene.brightness.size, at => {
    (x, y) = (at % scene.width, at / scene.width)
    number = y / tile_size * grid.columns() + x / tile_size
    distance = distances[number][grid.tile(number).cell(x % tile_size, y % tile_size)]
    if distance == no_exit { none } else { Int(distance) }
  })
}

test "a plateau is measured from its nearer exit, and a peak has none" {
  expect measured(scenes.drawn(["95555557."]), each(1..=9)) == [none, 0, 1, 2, 2, 1, 0, none, 0]
}

test "a way that leaves a tile and comes back replaces a longer one inside it" {
  scene = scenes.drawn([
    "955555",
    "5....5",
    "5.5555",
    "5.5...",
    "5.5555",
    "5....5",
    "555555",
  ])

  found = measured(scene, each(1..=7))
  expect found[4 * 6 + 5] == 12
  expect found == model.distances(scene, 0)
}

test "distances match the model's" (seed: u64, tile_size: SmallTile) {
  scene = scenes.generated(seed, 24)
  expect measured(scene, tile_size) == model.distances(scene, 0)
}
