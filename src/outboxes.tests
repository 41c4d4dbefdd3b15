// The bands are told apart by their heights.
fn note_height(edit heights: List<Int>, band: Band) { heights.push(band.height) }

test "bands that finish together are written a few at a time, in order" (keeps_bands: Bool) {
  finished = List.filled_by(6, i => Band { height: i + 1, tiles: [] })
  var outbox = new(List<Int>(), keeps_bands, 6, 6)
  outbox.add(finished, note_height)
  expect outbox.output == [1]
  outbox.add([], note_height)
  outbox.add([], note_height)
  expect outbox.output == [1, 2, 3, 4]

  (kept, written) = outbox.finish(note_height)
  expect written == [1, 2, 3, 4, 5, 6]
  expect kept.map(band => Int(band.height)) == if keeps_bands { written } else { [] }
}
