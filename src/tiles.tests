type Small = Int where 1 <= it <= 12

test "each pixel is in exactly one tile" (width: Small, height: Small, tile_size: Small) {
  grid = Grid { width, height, tile_size }
  var counts = List.filled(width * height, 0)
  for number in 0..grid.tile_count() {
    tile = grid.tile(number)
    for y in tile.top..tile.top + tile.height {
      for x in tile.left..tile.left + tile.width { counts[y * width + x] += 1 }
    }
  }

  expect counts.all(count => count == 1)
}

test "a tile's neighbors are those that share an edge with it" {
  grid = Grid { width: 5, height: 3, tile_size: 2 }
  expect Side.all.map(side => grid.neighbor(0, side)) == [none, none, 1, 3]
  expect Side.all.map(side => grid.neighbor(2, side)) == [none, 1, none, 5]
  expect Side.all.map(side => grid.neighbor(3, side)) == [0, none, 4, none]
  expect Side.all.map(side => grid.neighbor(4, side)) == [1, 3, 5, none]
}

test "tiles grow until there are at most 100,000, or they're the largest" {
  expect [1, 15, 16, 17, 252].map(wanted => size_for(6000, 4000, wanted)) == [16, 16, 16, 17, 252]
  expect size_for(100_000, 1, 1) == 1 and size_for(1, 100_001, 1) == 2
  expect size_for(25_100_000, 1, 1) == 251 and size_for(25_100_001, 1, 1) == 252
  expect size_for(0xffff_ffff, 1, 1) == 252
  expect size_for(1, 1, 253) == 252 and size_for(1, 1, 32_768) == 252
}
