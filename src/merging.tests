import random

// Makes regions in a row, with a crossing at each level between them.
fn row_of(peaks: [u16], levels: [u16]) -> Regions {
  crossings = List.filled_by(levels.size, i => {
    Crossing { a: u32(i), b: u32(i + 1), rank: rank(levels[i], i, false) }
  })

  Regions { peaks, is_open: List.filled(peaks.size, false), crossings }
}

fn merged(take regions: Regions, limit: Limit) -> List<u32> { regions.merge(limit) }

test "a crack exactly as deep as the limit divides" {
  expect merged(row_of([90, 50], [40]), 10) == [0, 1]
  expect merged(row_of([90, 50], [40]), 11) == [0, 0]
}

test "a low bump in a deep crack joins one side, and doesn't bridge it" {
  expect merged(row_of([90, 22, 90], [20, 21]), 10) == [0, 1, 1]
  expect merged(row_of([90, 22, 90], [20, 20]), 10) == [0, 0, 1]
}

test "an open region waits" {
  regions = Regions { ..row_of([90, 22], [20]), is_open: [false, true] }
  expect merged(regions, 10) == [0, 1]
  expect regions.undecided_crossings(10) == regions.crossings
  expect regions.undecided_crossings(2) == []
}

test "an open region can join only the first of two high peaks, so the other needn't wait" {
  regions = Regions { ..row_of([90, 22, 90], [20, 21]), is_open: [false, true, false] }
  expect regions.undecided_crossings(10) == regions.crossings[1..]
}

// The rule, as it's stated at the top of merging.stet.
fn merged_in_order(regions: Regions, limit: Limit) -> List<u32> {
  var group_of = List.filled_by(regions.peaks.size, region => u32(region)), peaks = regions.peaks
  for crossing in reverse regions.crossings.sorted_by(crossing => crossing.rank) {
    (a, b) = (group_of[crossing.a], group_of[crossing.b])
    if Int(min(peaks[a], peaks[b])) - level_of(crossing.rank) >= limit { continue }
    peaks[a] = max(peaks[a], peaks[b])
    group_of = group_of.map(group => if group == b { a } else { group })
  }

  group_of
}

fn first_of_each_group(group_of: [u32]) -> List<Int?> {
  group_of.map(group => group_of.find(group))
}

test "merging a part first, and then the rest, follows the rule" (seed: u64) {
  var rng = random.new(seed)
  count = 2 + rng.below(30)
  limit = 1 + rng.below(8)
  peaks = List.filled_by(count, _ => u16(8 + rng.below(8)))
  var whole = Regions { peaks, is_open: List.filled(count, false), crossings: [] }
  var part = copy whole, held_back = List<Crossing>()
  for pixel in 0..rng.below(3 * count) {
    a = rng.below(count)
    b = (a + 1 + rng.below(count - 1)) % count
    crossing = Crossing { a: u32(a), b: u32(b), rank: rank(u16(1 + rng.below(9)), pixel, false) }
    whole.crossings.push(crossing)
    if rng.below(8) > 0 {
      part.crossings.push(crossing)
    } else {
      held_back.push(crossing)
      (part.is_open[a], part.is_open[b]) = (true, true)
    }
  }

  first = part.merge(limit)
  var crossings = part.undecided_crossings(limit)
  for Crossing { a, b, rank } in held_back {
    crossings.push(Crossing { a: first[a], b: first[b], rank })
  }

  is_open = List.filled(part.peaks.size, false)
  second = merged(Regions { peaks: part.peaks, is_open, crossings }, limit)
  expect first_of_each_group(first.map(region => second[region]))
    == first_of_each_group(merged_in_order(whole, limit))
}
