import ./scenes

fn separated(rows: [Str]) -> Floes {
  settings = floes.Settings { water: 0, crack_limit: 1, tile_size: 2 }
  floes.separate(scenes.drawn(rows).source(), settings, true)
}

// Reads a TIFF's fields, each of which has one value, by the offsets in the file.
fn fields_of(file: [u8]) -> Map<Int, Int> {
  expect file.starts_with("II")
  is_big = file.load_le16(2) == 43
  if is_big { expect file.load_le32(4) == 8 } else { expect file.load_le16(2) == 42 }
  word_size = if is_big { 8 } else { 4 }
  start = number_at(file, word_size, word_size)
  count_size = if is_big { 8 } else { 2 }

  var fields = Map<Int, Int>(), at = start + count_size
  for _ in 0..number_at(file, start, count_size) {
    size = match file.load_le16(at + 2) {
      3 => 2
      4 => 4
      16 => 8
      else => panic("unknown type")
    }

    expect number_at(file, at + 4, word_size) == 1
    fields[number_at(file, at, 2)] = number_at(file, at + 4 + word_size, size)
    at += 4 + 2 * word_size
  }

  expect number_at(file, at, word_size) == 0
  expect fields.keys().is_sorted()
  fields
}

fn number_at(file: [u8], at: Int, size: Int) -> Int { Int(file[at..at + size].load_le64_padded()) }

test "the TIFF has each pixel's label" {
  var file = List<u8>()
  write_labels(separated(["9.9", "9.."]), bytes => file.extend(bytes))
  fields = fields_of(file)
  expect [256, 257, 258, 259, 277, 278, 279, 339].map(tag => fields[tag])
    == [3, 2, 32, 1, 1, 2, 24, 1]
  expect file[fields[273]..].load_le32s(label => label) == [1, 0, 2, 1, 0, 0]
}

test "a file of 4 GiB or more is a BigTIFF" {
  expect tiff_header(1, (1 << 30) - 65)[2] == 42
  expect tiff_header(1, (1 << 30) - 64)[2] == 43

  header = tiff_header(65_535, 65_537)
  fields = fields_of(header)
  expect [256, 257, 273, 279].map(tag => fields[tag])
    == [65_535, 65_537, header.size, 4 * 65_535 * 65_537]
}

test "the preview has a color for each floe, and one for water" {
  var file = List<u8>()
  write_preview(separated(["9.9", "9.."]), bytes => file.extend(bytes))
  (first, second, water) = (color(1), color(2), water_color)
  expect first != second
  expect file == concat(["P6\n3 2\n255\n", first, water, second, first, water, water])
}
