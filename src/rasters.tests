import ./model
import ./scenes { Scene, TileUpTo }

fn separated(rows: [Str]) -> Floes {
  settings = floes.Settings { crack_limit: 1, tile_size: 2 }
  floes.separate(scenes.drawn(rows).landscape(), settings, true)
}

// Reads a TIFF's fields, each of which has one value, by the offsets in the file.
fn fields_of(file: [u8]) -> Map<Int, Int> {
  expect file.starts_with("II")
  is_big = file.load_le16(2) == 43
  if is_big { expect file.load_le32(4) == 8 } else { expect file.load_le16(2) == 42 }
  word_size = if is_big { 8 } else { 4 }
  start = number_at(file, word_size, word_size)
  count_size = if is_big { 8 } else { 2 }

  var fields = Map<Int, Int>(), at = start + count_size
  for _ in 0..number_at(file, start, count_size) {
    size = match file.load_le16(at + 2) {
      3 => 2
      4 => 4
      16 => 8
      else => panic("unknown type")
    }

    expect number_at(file, at + 4, word_size) == 1
    fields[number_at(file, at, 2)] = number_at(file, at + 4 + word_size, size)
    at += 4 + 2 * word_size
  }

  expect number_at(file, at, word_size) == 0
  expect fields.keys().is_sorted()
  fields
}

fn number_at(file: [u8], at: Int, size: Int) -> Int { Int(file[at..at + size].load_le64_padded()) }

test "the TIFF has each pixel's label" {
  var file = List<u8>()
  write_tiff_labels(separated(["9.9", "9.."]), bytes => file.extend(bytes))
  fields = fields_of(file)
  expect [256, 257, 258, 259, 277, 278, 279, 339].map(tag => fields[tag])
    == [3, 2, 32, 1, 1, 2, 24, 1]
  expect file[fields[273]..].load_le32s(label => label) == [1, 0, 2, 1, 0, 0]
}

test "a file of 4 GiB or more is a BigTIFF" {
  expect tiff_header(1, (1 << 30) - 65)[2] == 42
  expect tiff_header(1, (1 << 30) - 64)[2] == 43

  header = tiff_header(65_535, 65_537)
  fields = fields_of(header)
  expect [256, 257, 273, 279].map(tag => fields[tag])
    == [65_535, 65_537, header.size, 4 * 65_535 * 65_537]
}

fn pgm_of(found: Floes) -> List<u8> {
  var file = List<u8>()
  write_pgm_labels(found, pgm_white(found.census.size), bytes => file.extend(bytes))
  file
}

test "a PGM's white is the number of floes, from 1 to 65,535" {
  expect [0, 1, 2, 65_535].map(count => pgm_white(count)) == [1, 1, 2, 65_535]
  expect pgm_white(65_536) fails TooManyFloes { count: 65_536 }
}

test "the PGM takes two bytes a pixel from 256 floes on, with the high one first" {
  narrow = List.filled_by(255, i => [u8(i + 1), 0]).flat_map(pair => pair)
  expect pgm_of(separated(["9.".repeat(255)])) == concat(["P5\n510 1\n255\n", narrow])

  wide = narrow.flat_map(label => [0, label])
  expect pgm_of(separated(["9.".repeat(256)])) == concat(["P5\n512 1\n256\n", wide, [1, 0, 0, 0]])
}

test "the PGM has the model's labels, whatever tiles and threads it's made by" (
  seed: u64,
  tile_size: TileUpTo<26>,
) {
  scene = scenes.generated(seed, 24)
  labels = model.labels(scene, 0, 2).map(label => u16(label))
  white = max(labels.max() else panic("a scene has a pixel"), 1)
  header = "P5\n{scene.width} {scene.height}\n{white}\n"
  expected = concat([header, Scene { ..scene, white, brightness: labels }.samples()])
  settings = floes.Settings { crack_limit: 2, tile_size }
  simulate(() => {
    expect pgm_of(floes.separate(scene.landscape(), settings, true)) == expected
  })
}

test "the preview has a color for each floe, and one for water" {
  var file = List<u8>()
  write_preview(separated(["9.9", "9.."]), bytes => file.extend(bytes))
  (first, second, water) = (color(1), color(2), water_color)
  expect first != second
  expect file == concat(["P6\n3 2\n255\n", first, water, second, first, water, water])
}
