import ./model
import ./scenes { Scene }

type SmallTile = Int where 1 <= it <= 26
type SmallLimit = Int where 1 <= it <= 14

fn separated(scene: Scene, water: u16, crack_limit: Limit, tile_size: TileSize) -> Floes {
  scene.with_picture(picture => separate(picture, Settings { water, crack_limit, tile_size }))
}

fn Floes.labels(self) -> List<u32> {
  var labels = List<u32>.filled(@grid.width * @grid.height, 0)
  for y in 0..@grid.height { @read_row(y, edit labels.chunk(y, @grid.width)) }
  labels
}

// Checks a drawn picture against drawn labels, at every tile size.
fn expect_labels(rows: [Str], crack_limit: Limit, labels: [Str]) {
  scene = scenes.drawn(rows)
  for tile_size in 1..=max(scene.width, scene.height) {
    expect separated(scene, 0, crack_limit, tile_size).labels()
      == scenes.drawn(labels).brightness.map(label => u32(label))
  }
}

test "a deep crack divides two floes, and a faint one doesn't" {
  expect_labels(["89588", "8858."], 3, ["11122", "1112."])
  expect_labels(["89588", "8858."], 4, ["11111", "1111."])
}

test "water always divides, and corners don't touch" {
  expect_labels(["9.9", ".9."], 65_535, ["1.2", ".3."])
}

test "a picture may be all water, or all one level" {
  expect_labels(["...", "..."], 1, ["...", "..."])
  expect_labels(["555", "555"], 1, ["111", "111"])
}

test "a winding peak is one floe" {
  expect_labels(["5.555", "5.5.5", "555.5"], 1, ["1.111", "1.1.1", "111.1"])
}

test "a flat crack is split down its middle" { expect_labels(["93333339"], 2, ["11112222"]) }

test "labels match the model's" (seed: u64, water: Bool, limit: SmallLimit, tile_size: SmallTile) {
  scene = scenes.generated(seed, 24)
  level = if water { scene.white - min(scene.white, 8) } else { 0 }
  expect separated(scene, level, limit, tile_size).labels() == model.labels(scene, level, limit)
}
