part of seams

// No id is forgotten too soon.

// The first is the water's id, and no other is.
spec fn are_ids(ids: [u32]) -> Bool {
  ids.size > 0 and every region, id in ids { (id == 0) == (region == 0) }
}

spec fn uses_only(band: Band, in_use: InUse) -> Bool {
  every tile in band.tiles {
    every id in tile.labels { in_use.has(id) }
  }
}

spec fn is_after(later: Waiting, in_use: InUse) -> Bool {
  opaque

  uses_only(later.band, in_use) and in_use.has_all(later.in_use)
}

// These ids are all that's needed by the unfinished regions, and by the merges of ids from `first`
// on.
spec fn is_enough(in_use: InUse, first: Int, ledger: Ledger, unfinished: [u32]) -> Bool {
  opaque

  in_use.rest <= ledger.end()
    and ledger.needs_only(in_use, first)
    and every id in unfinished { in_use.has(id) }
}

// The ledger has all the ids that are needed now. After each waiting band, those that it's going to
// keep are enough for all that comes later.
spec fn forgets_in_turn(ledger: Ledger, unfinished: [u32], queue: [Waiting]) -> Bool {
  are_ids(unfinished)
    and is_enough(ledger.kept, 0, ledger, unfinished)
    and every j, waiting in queue {
      is_after(waiting, ledger.kept)
        and is_enough(waiting.in_use, waiting.id_count, ledger, unfinished)
        and every i in 0..j { is_after(waiting, queue[i].in_use) }
    }
}

spec fn are_known_or_new(ids: [u32], known: [u32], first_new: Int) -> Bool {
  every id in ids { known.has(id) or id >= first_new }
}

// Merging a band used only new ids, and those that were unfinished before it.
spec fn follows_on(
  before: Ledger,
  after: Ledger,
  earlier: [u32],
  later: [u32],
  next: Waiting,
) -> Bool {
  after.extends(before, earlier)
    and are_ids(later)
    and are_known_or_new(later, earlier, before.end())
    and (every tile in next.band.tiles { are_known_or_new(tile.labels, earlier, before.end()) })
    and ledgers.are_the_oldest(next.in_use, later[1..], after.end())
    and next.id_count == after.end()
}

proof fn a_band_needs_nothing_forgotten(
  before: Ledger,
  after: Ledger,
  earlier: [u32],
  later: [u32],
  queue: [Waiting],
  next: Waiting,
) {
  require follows_on(before, after, earlier, later, next), forgets_in_turn(before, earlier, queue)
  claim forgets_in_turn(after, later, queue + [next])
}

// Each tile's water keeps the id 0, and its other regions get others.

spec fn Unfinished.is_whole(self) -> Bool {
  @ids.size == @shapes.size == @regions.peaks.size
    and are_below(@regions.crossings, @edges, @ids.size)
}

spec fn are_below(found: [Crossing], edges: [LowerEdge], count: Int) -> Bool {
  (every crossing in found { crossing.a < count and crossing.b < count }) and every edge in edges {
    every number in edge.numbers { number < count }
  }
}

// The tiles' regions come one after another, between `first` and `end`.
spec fn are_laid_out(found: [Part], starts: [u32], first: Int, end: Int) -> Bool {
  starts.size == found.size and first <= end and every j, start in starts {
    first <= start
      and start + found[j].peaks.size <= end
      and every i in 0..j { starts[i] + found[i].peaks.size <= start }
  }
}

spec fn avoids_water(starts: [u32], start: Int, part: Part) -> Bool {
  every other in starts { other <= start or other >= start + part.peaks.size }
}

spec fn avoid(found: [Crossing], starts: [u32]) -> Bool {
  every crossing in found { not starts.has(crossing.a) and not starts.has(crossing.b) }
}

spec fn is_alone(merged: [u32], region: Int) -> Bool {
  0 <= region < merged.size
    and every other, number in merged { other == region or number != merged[region] }
}

proof fn unused_water_stays_alone(
  before: charts.Chart,
  after: charts.Chart,
  merged: [u32],
  limit: Int,
  water: Int,
) {
  require charts.is_fair_merge(before, after, forests.as_ints(merged), limit)
  require before.has(water), every contact in before.contacts { not contact.touches(water) }
  claim is_alone(merged, water)

  shore = charts.Crack { inside: [water], level: -limit }
  prove merged.size == before.peaks.size
  prove every other, number in merged {
    if other != water { number != merged[water] }
  } by {
    charts.no_deep_crack_is_bridged(
      before,
      after,
      forests.as_ints(merged),
      limit,
      shore,
      water,
      other,
    )
  }
}

// A total has pixels if it had some, or if a shape with its number does.
spec fn were_added(shapes: [Shape], numbers: [u32], before: [Shape], after: [Shape]) -> Bool {
  shapes.size <= numbers.size
    and after.size == before.size
    and (every region, shape in shapes {
      numbers[region] < after.size and shape.pixels <= after[numbers[region]].pixels
    })
    and every number, total in after {
      total.pixels == before[number].pixels
        or (total.pixels > before[number].pixels
          and any region, shape in shapes { numbers[region] == number and shape.pixels > 0 })
    }
}

spec fn is_among(merged: [u32], count: Int, number: Int) -> Bool {
  any region in 0..min(count, merged.size) { merged[region] == number }
}

spec fn is_fresh(fresh: [(Int, Int)], first: Int, number: Int) -> Bool {
  any i in max(first, 0)..fresh.size { fresh[i].1 == number }
}
