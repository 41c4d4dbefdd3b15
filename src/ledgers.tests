fn with_pixels(pixels: u32) -> Shape { Shape { pixels, first_x: 0, left: 0, top: 0 } }

test "labels wait for regions that may merge, but not for the oldest" {
  var ledger = Ledger.new()
  (a, b, c, d) = (ledger.new_id(), ledger.new_id(), ledger.new_id(), ledger.new_id())
  ledger.finish(b, with_pixels(2))
  ledger.finish(d, with_pixels(4))
  _ = ledger.give_labels([c, a])
  expect ledger.labeled == c

  in_use = ledger.give_labels([ledger.merge(c, a)])
  expect [0, a, b, c, d].map(id => ledger.label(id)) == [0, 1, 2, 1, 3]

  ledger.keep_only(in_use)
  expect ledger.entries.size == 0
  expect [0, a].map(id => ledger.label(id)) == [0, 1]

  ledger.finish(a, with_pixels(9))
  expect ledger.census.page(0).map(shape => shape.pixels) == [9, 2, 4]
}
