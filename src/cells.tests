fn levels_of(picture: Picture, tile: Tile, water: u16) -> Box<Plane> {
  var levels = Box.of([u16(77); plane_size])
  read_ice_levels(picture, tile, water, edit levels)
  levels
}

test "levels include the margin, and are 0 for water and beyond the picture" {
  picture = Picture { width: 5, height: 1, white: 255, samples: [9, 5, 6, 7, 8] }
  levels = levels_of(picture, Tile { left: 1, top: 0, width: 1, height: 1 }, 5)
  for y in -2..=2 {
    expect levels[cell(-2, y)..cell(3, y)] == if y == 0 { [0, 9, 0, 6, 7] } else { [0, 0, 0, 0, 0] }
  }
}

test "a 16-bit pixel has its high byte first" {
  picture = Picture { width: 2, height: 1, white: 999, samples: [1, 2, 0, 200] }
  levels = levels_of(picture, Tile { left: 0, top: 0, width: 2, height: 1 }, 200)
  expect levels[cell(0, 0)..cell(2, 0)] == [258, 0]
}

test "a mask's cells are listed in order, after those already there" (mask: u32) {
  var list = Box.of([u16(7); plane_size]), count = 1
  list_cells(edit list, edit count, 512, mask)
  cells = List.filled_by(32, k => u16(512 + k)).filter(cell => (mask >> (cell - 512)) & 1 == 1)
  expect list[0] == 7
  expect list[1..count] == cells
}
