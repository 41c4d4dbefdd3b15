import random
import ./model
import ./scenes { Scene, Sloping, TileUpTo }
import ./shapes { Shape }

type SmallLimit = Int where 1 <= it <= 14

fn separated(scene: Scene, water: u16, crack_limit: Limit, tile_size: TileSize) -> Floes {
  separate(scene.landscape(water), Settings { crack_limit, tile_size }, true)
}

fn Floes.labels(self) -> List<u32> {
  var painter = bands.Painter.new([]), bytes = List<u8>()
  for band in @bands { painter.paint(band, piece => bytes.extend(piece)) }
  bytes.extend(painter.rest())
  bytes.load_le32s(label => label)
}

// Checks a drawn picture against drawn labels, at every tile size.
fn expect_labels(rows: [Str], crack_limit: Limit, labels: [Str]) {
  scene = scenes.drawn(rows)
  for tile_size in 1..=max(scene.width, scene.height) {
    expect separated(scene, 0, crack_limit, tile_size).labels()
      == scenes.drawn(labels).brightness.map(label => u32(label))
  }
}

test "a deep crack divides two floes, and a faint one doesn't" {
  expect_labels(["89588", "8858."], 3, ["11122", "1112."])
  expect_labels(["89588", "8858."], 4, ["11111", "1111."])
}

test "water always divides, and corners don't touch" {
  expect_labels(["9.9", ".9."], 65_535, ["1.2", ".3."])
}

test "a picture may be all water, or all one level" {
  expect_labels(["...", "..."], 1, ["...", "..."])
  expect_labels(["555", "555"], 1, ["111", "111"])
}

test "a winding peak is one floe" {
  expect_labels(["5.555", "5.5.5", "555.5"], 1, ["1.111", "1.1.1", "111.1"])
}

test "a flat crack is split down its middle" { expect_labels(["93333339"], 2, ["11112222"]) }

test "a plateau that's too long to probe is split in the middle, wherever the work has got to" {
  (flat, water) = ("3".repeat(30), ".".repeat(62))
  rows = ["9.{flat}{flat}".replace("3", "."), water, water, water, "9{flat}{flat}9", water]
  labels = separated(scenes.drawn(rows.map(row => row[..])), 0, 2, each(1, 2, 5, 31)).labels()
  expect labels[..2] == [1, 0]
  expect labels.chunk(4, 62) == List.filled_by(62, x => u32(2 + x / 31))
}

test "labels match the model's" (
  seed: u64,
  water: Bool,
  limit: SmallLimit,
  tile_size: TileUpTo<26>,
) {
  scene = scenes.generated(seed, 24)
  level = if water { scene.white - min(scene.white, 8) } else { 0 }
  expect separated(scene, level, limit, tile_size).labels() == model.labels(scene, level, limit)
}

test "labels match the model's at any 16-bit depth" (seed: u64, tile_size: TileUpTo<26>) {
  scene = scenes.full_range(seed, 20)
  var rng = random.new(seed +% 1)
  (water, limit) = (u16(rng.below(20_000)), 1 + rng.below(65_535))
  expect separated(scene, water, limit, tile_size).labels() == model.labels(scene, water, limit)
}

test "floes in a sheet match the model's" (seed: u64, limit: SmallLimit, tile_size: TileUpTo<26>) {
  scene = scenes.sheet(seed)
  expect separated(scene, 0, limit, tile_size).labels() == model.labels(scene, 0, limit)
}

test "a probe sees an exit at any distance past its batch, or else borders are exchanged" {
  set_time_limit(120s)
  is_tall = each(false, true)
  for length in probes.reach..=2 * probes.reach + 2 {
    row = scenes.drawn(["9{"3".repeat(length)}9"])
    scene = if is_tall { row.transposed() } else { row }
    expected = model.labels(scene, 0, 2)
    for tile_size in probes.reach - 1..probes.reach + 8 {
      expect separated(scene, 0, 2, tile_size).labels() == expected
    }
  }
}

test "a plateau that's short, but too wide to probe, is split in the middle" {
  rows =
    (".".repeat(86) + "9" + "3".repeat(20) + "9").char_list().map(level => "{level}".repeat(100))
  found = separated(scenes.drawn(rows.map(row => row[..])), 0, 2, 100)
  expect censuses.all_shapes(found.census).map(shape => (shape.pixels, shape.top, shape.bottom))
    == [(1100, 86, 96), (1100, 97, 107)]
}

test "threads may be anywhere when a plateau stalls the work" {
  (dots, water) = ("9.".repeat(31), ".".repeat(62))
  rows = [dots, water, dots, water, "9{"3".repeat(60)}9", water, dots, water, dots]
  scene = scenes.drawn(rows.map(row => row[..]))
  expected = model.labels(scene, 0, 2)
  simulate(() => { expect separated(scene, 0, 2, 3).labels() == expected })
}

test "sea ice matches the model, in tiles that are as wide or as tall as can be" (seed: u64) {
  set_time_limit(120s)
  (width, height) = [(270, 9), (9, 270), (70, 40)][seed % 3]
  (white, gain) = [(255, 100), (65_535, 100), (255, 135)][seed / 3 % 3]
  scene = scenes.sea_ice(seed, width, height, u16(white), gain)
  (water, limit) = (u16(white / 2), white / 8)
  expect separated(scene, water, limit, 252).labels() == model.labels(scene, water, limit)
}

test "threads may finish their batches in any order" (seed: u64, tile_size: TileUpTo<26>) {
  scene = scenes.generated(seed, 12)
  expected = model.labels(scene, 0, 2)
  simulate(() => {
    expect separated(scene, 0, 2, 1 + tile_size % 4).labels() == expected
  })
}

test "with a slope, labels match the model's on its landscape" (
  seed: u64,
  crack_limit: SmallLimit,
  tile_size: TileUpTo<26>,
) {
  Sloping { scene, water, slope } = scenes.sloping(seed, 24)
  found = separate(scene.landscape(water, slope), Settings { crack_limit, tile_size }, true)
  expect found.labels() == model.labels(model.landscape(scene, water, slope), water, crack_limit)
}

// The water lowers more ice to the long plateau's level, which moves the place where it's split.
test "borders are exchanged on the landscape, whatever the order of the threads" {
  scene = scenes.drawn(["99{"3".repeat(60)}99999999", "99{".".repeat(66)}99"])
  expected = model.labels(model.landscape(scene, 0, 3), 0, 1)
  settings = Settings { crack_limit: 1, tile_size: 3 }
  simulate(() => {
    expect separate(scene.landscape(0, 3), settings, true).labels() == expected
  })
}

// The tests below look for harm in the answer itself, without asking how it should be worked out.

// Returns the pixels that can be reached from `start` over ice that `allows` accepts.
fn reachable(scene: Scene, start: Int, allows: fn(Int) -> Bool) -> List<Int> {
  var seen = Set<Int>(), stack: List<Int> = [start]
  while stack.pop() is some(at) {
    if seen.has(at) or not allows(at) { continue }
    seen.add(at)
    stack.append(model.ice_around(scene, 0, at))
  }

  seen.keys()
}

fn peaks_by_label(scene: Scene, labels: [u32]) -> Map<u32, Int> {
  var peaks = Map<u32, Int>()
  for at, label in labels {
    edit peak = peaks.get_or_insert(label, 0)
    peak = max(peak, Int(scene.brightness[at]))
  }

  peaks
}

test "ice and only ice is in a floe, which is connected and is measured as it's labeled" (
  seed: u64,
  limit: SmallLimit,
  tile_size: TileUpTo<26>,
) {
  scene = scenes.generated(seed, 24)
  found = separated(scene, 0, limit, tile_size)
  labels = found.labels()
  for at, label in labels {
    expect (label > 0) == (scene.brightness[at] > 0)
    expect label <= found.census.size
  }

  for i, shape in censuses.all_shapes(found.census) {
    first = labels.find(u32(i + 1)) else panic("a floe has no pixels")
    pixels = reachable(scene, first, at => labels[at] == i + 1)
    expect pixels.size == labels.count(label => label == i + 1)

    xs = pixels.map(at => u32(at % scene.width)).sorted()
    ys = pixels.map(at => u32(at / scene.width)).sorted()
    expect shape == Shape {
      pixels: u32(pixels.size),
      first_x: u32(first % scene.width),
      left: xs[0],
      top: ys[0],
      right: xs[xs.size - 1],
      bottom: ys[ys.size - 1],
      sum_of_x: u64(xs.sum()),
      sum_of_y: u64(ys.sum()),
    }
  }
}

test "no deep crack is inside a floe" (seed: u64, limit: SmallLimit, tile_size: TileUpTo<26>) {
  scene = scenes.generated(seed, 10)
  levels = scene.brightness
  labels = separated(scene, 0, limit, tile_size).labels()
  peaks = peaks_by_label(scene, labels)
  for start, label in labels {
    if label == 0 { continue }
    around = reachable(scene, start, at => {
      labels[at] == label and Int(levels[start]) - levels[at] < limit
    })

    expect around.any(at => levels[at] == peaks[label])
  }
}

test "no faint crack is between two floes" (seed: u64, limit: SmallLimit, tile_size: TileUpTo<26>) {
  scene = scenes.generated(seed, 40)
  levels = scene.brightness
  labels = separated(scene, 0, limit, tile_size).labels()
  peaks = peaks_by_label(scene, labels)
  for at, label in labels {
    for other in model.ice_around(scene, 0, at) {
      if label == 0 or labels[other] == label { continue }
      expect min(peaks[label], peaks[labels[other]]) - min(levels[at], levels[other]) >= limit
    }
  }
}

test "tile size changes nothing" (seed: u64, limit: SmallLimit, tile_size: TileUpTo<26>) {
  scene = scenes.generated(seed, 80)
  whole = separated(scene, 0, limit, 80)
  tiled = separated(scene, 0, limit, tile_size)
  expect tiled.labels() == whole.labels()
  expect censuses.all_shapes(tiled.census) == censuses.all_shapes(whole.census)
}
