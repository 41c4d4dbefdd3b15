import sim
import tasks

fn with_pixels(pixels: u32) -> Shape { Shape { pixels, first_x: 0, left: 0, top: 0 } }

test "labels wait for regions that may merge, but not for the oldest" {
  var ledger = Ledger.new()
  (a, b, c, d) = (ledger.new_id(), ledger.new_id(), ledger.new_id(), ledger.new_id())
  ledger.finish(b, with_pixels(2))
  ledger.finish(d, with_pixels(4))
  _ = ledger.give_labels([c, a])
  expect ledger.labeled == c

  in_use = ledger.give_labels([ledger.merge(c, a)])
  expect [0, a, b, c, d].map(id => ledger.label(id)) == [0, 1, 2, 1, 3]

  ledger.keep_only(in_use)
  expect ledger.entries.size == 0
  expect [0, a].map(id => ledger.label(id)) == [0, 1]

  ledger.finish(a, with_pixels(9))
  expect ledger.census.page(0).map(shape => shape.pixels) == [9, 2, 4]
}

test "asking for a forgotten id stops the run, and doesn't get the oldest floe's label" {
  var ledger = Ledger.new()
  (tall, short) = (ledger.new_id(), ledger.new_id())
  ledger.finish(short, with_pixels(2))
  ledger.keep_only(ledger.give_labels([tall]))
  expect ledger.label(tall) == 1

  sim.allow_panics(1)
  expect tasks.isolated(() => ledger.label(short)) fails tasks.StopReport { .. }
}
