test "no pixel is lost or repeated between the pieces that are passed on" {
  // One row, with three pixels of water and then 248 of ice.
  runs = Runs { starts: [0, 3, 251], regions: [0, 1, 0], row_starts: [0, 3] }
  var painter = Painter.new("head"), bytes = List<u8>(), expected = copy "head".bytes
  for label in 1..=2 * piece_bytes / 1000 {
    band = Band { height: 1, tiles: [LabeledTile { width: 251, runs, labels: [0, u32(label)] }] }
    painter.paint(band, piece => bytes.extend(piece))
    for x in 0..251 {
      expected.put_le32(if x < 3 { 0 } else { u32(label) })
    }
  }

  expect bytes + painter.rest().list() == expected
}
