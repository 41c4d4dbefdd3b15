import ./scenes { Scene }

fn table_of(scene: Scene, pixel_size: F64) -> Text {
  settings = floes.Settings { crack_limit: 1, tile_size: 64 }
  found = floes.separate(scene.landscape(), settings, false)
  var table = List<u8>()
  write_table(found, pixel_size, bytes => table.extend(bytes)) catch _ { panic("it can't fail") }
  table.into_text_lossy()
}

test "each floe has a row, and those at any edge are marked as clipped" {
  scene = scenes.drawn(["...9..", "......", "9.55.9", "..5...", "....9."])
  expect table_of(scene, 0.5).lines()[1..] == [
    "1,1,0.2500,0.5642,3.00,0.00,3,0,1,1,1",
    "2,1,0.2500,0.5642,0.00,2.00,0,2,1,1,1",
    "3,3,0.7500,0.9772,2.33,2.33,2,2,2,2,0",
    "4,1,0.2500,0.5642,5.00,2.00,5,2,1,1,1",
    "5,1,0.2500,0.5642,4.00,4.00,4,4,1,1,1",
  ]
}

expect table_of(scenes.drawn(["..."]), 1.0) == heading

test "a floe may be as large as the largest picture" {
  (width, height) = (65_535, 65_537)
  shape = Shape {
    pixels: u32(width * height),
    first_x: 0,
    left: 0,
    top: 0,
    right: u32(width - 1),
    bottom: u32(height - 1),
    sum_of_x: u64(width * height * 32_767),
    sum_of_y: u64(width * height * 32_768),
  }

  var row = List<u8>()
  add_row(edit row, 1, shape, Grid { width, height, tile_size: 252 }, 1.0)
  expect row
    == "1,4294967295,4294967295.0000,73949.4571,32767.00,32768.00,0,0,65535,65537,1\n".bytes
}

test "whole numbers are written in full" (number: u32, shift: u8) {
  var row = List<u8>()
  add_whole(edit row, number >> (shift % 32))
  expect row == "{number >> (shift % 32)},".bytes
}

test "decimals are rounded as to_fixed rounds them" (top: u32, bottom: u16, exponent: u8) {
  for number in [
    F64(top) / F64(Int(bottom) + 1),
    F64(top) / 200.0,
    F64(top) / 20_000.0,
    F64(top) * 10.0.powi(Int(exponent) - 20),
  ] {
    for places in 1..=max_places {
      var row = List<u8>()
      add_fixed(edit row, number, places)
      expect row == "{number.to_fixed(places)},".bytes
    }
  }
}

test "no row is lost between batches" {
  set_time_limit(120s)
  count = (pages_per_batch + 1) * page_size + 1
  table = table_of(scenes.drawn(["9.".repeat(count)]), 1.0)
  rows = table.lines()[1..]
  expect rows.size == count
  for i, row in rows {
    expect row.starts_with("{i + 1},1,1.0000,1.1284,{2 * i}.00,")
  }
}

type Mantissa = Int where 1000 <= it <= 9999
type Exponent = Int where -9 <= it <= 12

fn decimals_in(cell: Str) -> Int { cell.cut('.').1?.size else 0 }

// The pixel size is written as in 5.000e-4, and is often a power of ten or just below one.
test "any floe's area and diameter are right to three significant digits" (
  drawn: Mantissa,
  exponent: Exponent,
  count: u32,
) {
  mantissa = each(drawn, 1000, 9999)
  pixels = each(max(count, 1), 1)
  pixel_size = "{mantissa}e{exponent - 3}".to_float() else panic("it's a number")
  shape = Shape { pixels, first_x: 0, left: 0, top: 0 }
  var row = List<u8>()
  add_row(edit row, 1, shape, Grid { width: 1, height: 1, tile_size: 1 }, pixel_size)
  text = row.into_text_lossy()
  cells = text.split(',').list()

  powers_above = max(-1 - exponent, 0)
  for (cell, exact, places) in [
    (cells[2], F64(pixels) * pixel_size.powi(2), 4 + 2 * powers_above),
    (cells[3], pixel_size * (4.0 * F64(pixels) / pi).sqrt(), 4 + powers_above),
  ] {
    digits = cell.replace(".", "")
    expect digits.size - digits.skip(0, "0") >= 3
    expect digits.bytes.all(byte => byte.is_digit()) and decimals_in(cell) == places
    shown = cell.to_float() else panic("it's a number")
    expect (shown - exact).abs() <= 0.5 * 0.1.powi(places) + 1e-14 * exact
  }
}

test "a tie is rounded as to_fixed rounds it, at any number of decimals" (top: u32) {
  for places in 1..=max_places {
    number = (F64(top) + 0.5) / 10.0.powi(places)
    var row = List<u8>()
    add_fixed(edit row, number, places)
    expect row == "{number.to_fixed(places)},".bytes
  }
}
