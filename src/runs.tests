import random
import ./tiles { max_tile_size }
import ./worked

// `regions` has one for each pixel, in reading order.
fn traced(tile: Tile, regions: [u16], count: Size) -> (Runs, List<Shape>) {
  var piece_of = Box.of([u16(0); cells.plane_size]), scratch = worked.used_plane()
  for i, region in regions {
    piece_of[cells.cell(i % tile.width, i / tile.width)] = region
  }

  encode(tile, edit piece_of, List.filled_by(count, piece => u16(piece)), count, edit scratch)
}

test "measures a region that has a gap in a row" {
  (_, found) = traced(Tile { left: 10, top: 20, width: 3, height: 2 }, [0, 1, 1, 1, 0, 1], 2)
  expect found[1] == Shape {
    pixels: 4,
    first_x: 11,
    left: 10,
    top: 20,
    right: 12,
    bottom: 21,
    sum_of_x: 45,
    sum_of_y: 82,
  }
}

test "the sums of the largest tile fit" {
  side = max_tile_size
  tile = Tile { left: 0, top: 0, width: side, height: side }
  (_, found) = traced(tile, List.filled(side * side, 1), 2)
  sum = u64(side * side * (side - 1) / 2)
  expect (Int(found[1].pixels), found[1].sum_of_x, found[1].sum_of_y) == (side * side, sum, sum)
}

test "painting the runs gives back the regions" (seed: u64) {
  var rng = random.new(seed)
  tile = Tile { left: 0, top: 0, width: 1 + rng.below(max_tile_size), height: 1 + rng.below(4) }
  run_length = 1 + rng.below(90)
  var regions: List<u16> = [1]
  for i in 1..tile.width * tile.height {
    regions.push(if rng.below(run_length) == 0 { u16(rng.below(2)) } else { regions[i - 1] })
  }

  (runs, _) = traced(tile, regions, 2)
  var bytes = List<u8>.filled(painting_room, 9)
  for y in 0..tile.height {
    runs.paint_row(y, [0, 0x1234_5678], edit bytes)
    expect bytes[..4 * tile.width].load_le32s(value => value)
      == regions.chunk(y, tile.width).map(region => u32(region) * 0x1234_5678)
  }
}
