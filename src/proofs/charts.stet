part of charts

pub proof fn merging_nothing_is_fair(chart: Chart, limit: Int) {
  require chart.is_valid()
  claim is_fair_merge(chart, chart, range_list(0, chart.peaks.size), limit)
}

spec fn Crack.holds_back(self, chart: Chart, region: Int, limit: Int) -> Bool {
  opaque

  @is_deep_for(chart, region, limit)
    or any contact in chart.contacts { contact.touches(region) and contact.level > @level }
}

// A region that a crack holds back can only choose a crossing that's brighter than the crack. So
// the region that it chooses is on the same side, and is held back too.
proof fn a_choice_stays_on_one_side(
  chart: Chart,
  crack: Crack,
  region: Int,
  parent: Int,
  limit: Int,
) {
  require chart.is_valid(), crack.divides(chart), crack.holds_back(chart, region, limit)
  require chart.may_choose(region, parent, limit)
  claim chart.has(parent) and crack.holds_back(chart, parent, limit)
  claim crack.inside.has(region) == crack.inside.has(parent)
}

proof fn choices_stay_on_one_side(
  chart: Chart,
  parents: [Int],
  crack: Crack,
  from: Int,
  to: Int,
  limit: Int,
) {
  require chart.is_valid(), crack.divides(chart), crack.holds_back(chart, from, limit)
  require every region, parent in parents { chart.may_choose(region, parent, limit) }
  require forests.leads_to(parents, from, to)
  claim crack.inside.has(from) == crack.inside.has(to)

  held = range_list(0, chart.peaks.size).filter(region => {
    crack.holds_back(chart, region, limit) and crack.inside.has(region) == crack.inside.has(from)
  })

  prove every region in 0..chart.peaks.size {
    range_list(0, chart.peaks.size)[region] == region
      and range_list(0, chart.peaks.size).has(region)
  }

  prove held.has(from)
  prove every region, parent in parents {
    if held.has(region) { held.has(parent) }
  } by {
    a_choice_stays_on_one_side(chart, crack, region, parent, limit)
  }
}

// In a round, each region merges with the root that its choices lead to.
pub proof fn a_round_is_fair(
  before: Chart,
  after: Chart,
  parents: [Int],
  roots: [Int],
  numbers: [Int],
  limit: Int,
) {
  require before.is_valid(), is_merge(before, after, numbers), roots.size == after.peaks.size
  require every region, parent in parents { before.may_choose(region, parent, limit) }
  require every region, number in numbers { forests.leads_to(parents, region, roots[number]) }
  require parents.size == numbers.size, if parents.first() == 0 { numbers[0] == 0 }
  claim is_fair_merge(before, after, numbers, limit)

  prove every crack: Crack {
    if crack.divides(before) { crack.outlasts(before, after, numbers, limit) }
  } by {
    prove every region, number in numbers {
      if crack.holds_back(before, region, limit) {
        crack.inside.has(roots[number]) == crack.inside.has(region)
      }
    } by {
      choices_stay_on_one_side(before, parents, crack, region, roots[number], limit)
    }

    a_crack_follows_the_roots(before, after, crack, roots, numbers, limit)
  }
}

proof fn a_crack_follows_the_roots(
  before: Chart,
  after: Chart,
  crack: Crack,
  roots: [Int],
  numbers: [Int],
  limit: Int,
) {
  require before.is_valid(), crack.divides(before), numbers.size == before.peaks.size
  require adds_no_contact(before.contacts, after.contacts, numbers)
  require every region, number in numbers {
    0 <= number < roots.size
      and if crack.holds_back(before, region, limit) {
        crack.inside.has(roots[number]) == crack.inside.has(region)
      }
  }

  claim crack.outlasts(before, after, numbers, limit)

  later = Crack {
    inside: numbers.filter(number => crack.inside.has(roots.get(number) else 0)),
    level: crack.level,
  }

  prove every region, number in numbers {
    if crack.holds_back(before, region, limit) {
      later.inside.has(number) == crack.inside.has(region)
    }
  }

  prove every contact in before.contacts {
    if contact.level > crack.level {
      later.inside.has(numbers[contact.a]) == later.inside.has(numbers[contact.b])
    }
  }
}

pub spec fn followed_by(first: [Int], second: [Int]) -> [Int] {
  first.map(number => second.get(number) else -1)
}

pub proof fn two_fair_merges_make_one(
  start: Chart,
  middle: Chart,
  end: Chart,
  first: [Int],
  second: [Int],
  limit: Int,
) {
  require is_fair_merge(start, middle, first, limit), is_fair_merge(middle, end, second, limit)
  claim is_fair_merge(start, end, followed_by(first, second), limit)

  cracks_are_kept_twice(start, middle, end, first, second, limit)
  if start.has_water() { water_stays_apart(start, middle, first, limit) }
}

proof fn cracks_are_kept_twice(
  start: Chart,
  middle: Chart,
  end: Chart,
  first: [Int],
  second: [Int],
  limit: Int,
) {
  require keeps_every_crack(start, middle, first, limit),
    keeps_every_crack(middle, end, second, limit)
  require is_merge(start, middle, first), second.size == middle.peaks.size
  claim keeps_every_crack(start, end, followed_by(first, second), limit)

  both = followed_by(first, second)
  prove every crack: Crack {
    if crack.divides(start) { crack.outlasts(start, end, both, limit) }
  } by {
    prove crack.outlasts(start, middle, first, limit)
  }
}

// The contacts that are still between two regions.
pub spec fn renumbered(contacts: [Contact], numbers: [Int]) -> [Contact] {
  claim every moved in result { moved.a != moved.b }

  last = contacts.last() else return []
  moved = last.renumbered(numbers)
  rest = renumbered(contacts[..contacts.size - 1], numbers)
  if moved.a == moved.b { rest } else { rest + [moved] }
}

pub proof fn renumbering_keeps_contacts(contacts: [Contact], numbers: [Int]) {
  claim loses_no_contact(contacts, renumbered(contacts, numbers), numbers)
  claim adds_no_contact(contacts, renumbered(contacts, numbers), numbers)

  if contacts.size > 0 {
    renumbering_keeps_contacts(contacts[..contacts.size - 1], numbers)
  }
}
