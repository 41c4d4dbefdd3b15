part of joining

// The region that one points at, given its brightest link.
spec fn choice(region: Int, link: Link, ceiling: u16, limit: Int) -> Int {
  (a, b) = crossings.sides(link)
  if crossings.level(link) == 0 or ceiling - crossings.level(link) >= limit { return region }
  if a == region { b } else if b == region { a } else { a ^ b ^ u16.wrap(region) }
}

// What each region pointed at when a round began, and its brightest link.
spec data Choices { parents: List<Int>, links: List<Link> }

// A region's choice has a brighter link still, or chose it back, or chose nothing.
spec fn Choices.form_only_pairs(self) -> Bool {
  @links.size == @parents.size and every region, parent in @parents {
    0 <= parent < @parents.size
      and (@links[parent] > @links[region]
        or (@links[parent] == @links[region]
          and (@parents[parent] == region or @parents[parent] == parent)))
  }
}

spec fn Choices.waits_for_a_partner(self, region: Int, next: Int) -> Bool {
  parent = @parents.get(region) else return false
  parent == region or (parent >= next and @parents.get(parent) == region)
}

spec fn is_root(parents: Table, region: Int) -> Bool {
  0 <= region < parents.size and parents[region] == region
}

// Each region points somewhere along the path of its choices.
spec fn Choices.lead_to(self, parents: Table) -> Bool {
  @parents.size == @links.size <= max_pieces and every region, chosen in @parents {
    parents[region] < @parents.size
      and leads_to(@parents, region, parents[region])
      and if chosen == region { is_root(parents, region) }
  }
}

// No path goes in a circle, since its links get brighter. Only from `done` on may pairs be left.
spec fn Choices.rise_to_roots(self, parents: Table, done: Int) -> Bool {
  @links.size <= max_pieces and every region, link in @links {
    parent = parents[region]
    is_paired = min(region, parent) >= done and parents[parent] == region
    parent < @links.size
      and (@links[parent] > link
        or (@links[parent] == link and (is_root(parents, parent) or is_paired)))
  }
}

spec fn Choices.shortens(self, before: Table, after: Table) -> Bool {
  @lead_to(after)
    and @rise_to_roots(after, @parents.size)
    and every region in 0..@parents.size { is_root(after, region) == is_root(before, region) }
}

// `roots` has those below `end` in order, and `numbers` has their positions in it.
spec fn are_numbered(roots: [Int], parents: Table, numbers: Table, end: Int) -> Bool {
  (every number, root in roots {
    root < end and is_root(parents, root) and numbers[root] == number
  })
    and every root in 0..end {
      if is_root(parents, root) { numbers[root] <= root and roots.get(numbers[root]) == root }
    }
}

proof fn a_choice_is_allowed(links: [Link], best: Best, ceilings: [u16], region: Int, limit: Int) {
  require 0 <= region < ceilings.size <= max_pieces,
    are_between(links, ceilings.size),
    are_noted(links, best)

  spec parent = choice(region, best[region], ceilings[region], limit)
  claim chart_of(ceilings, links).may_choose(region, parent, limit)
  claim if parent == region {
    every link in links {
      if crossings.touches(link, region) { ceilings[region] - crossings.level(link) >= limit }
    }
  } else {
    0 <= parent < ceilings.size
      and best[parent] >= best[region]
      and crossings.touches(best[region], region)
      and crossings.touches(best[region], parent)
  }

  prove every link in links {
    if crossings.touches(link, region) { not contact(link).outranks(contact(best[region])) }
  }
}

proof fn choices_are_allowed(
  links: [Link],
  best: Best,
  ceilings: [u16],
  choices: Choices,
  limit: Int,
) {
  require ceilings.size <= max_pieces, are_between(links, ceilings.size), are_noted(links, best)
  require choices.links == best[..ceilings.size], choices.parents.size == ceilings.size
  require every region, parent in choices.parents {
    parent == choice(region, best[region], ceilings[region], limit)
  }

  claim every region, parent in choices.parents {
    chart_of(ceilings, links).may_choose(region, parent, limit)
  } by {
    a_choice_is_allowed(links, best, ceilings, region, limit)
  }

  claim choices.form_only_pairs()
  claim if every region, parent in choices.parents { parent == region } {
    chart_of(ceilings, links).is_settled(limit)
  }
}

spec fn is_fair_round(
  before: [u16],
  after: [u16],
  links: [Link],
  numbers: [Int],
  limit: Int,
) -> Bool {
  merged = Chart {
    peaks: after,
    is_open: [],
    contacts: charts.renumbered(contacts(links), numbers),
  }

  charts.keeps_peaks(before, after, numbers)
    and charts.is_fair_merge(chart_of(before, links), merged, numbers, limit)
}

proof fn the_round_is_fair(
  before: [u16],
  after: [u16],
  links: [Link],
  parents: [Int],
  roots: [Int],
  numbers: [Int],
  limit: Int,
) {
  require are_between(links, before.size),
    charts.keeps_peaks(before, after, numbers),
    roots.size == after.size
  require every region, parent in parents {
    chart_of(before, links).may_choose(region, parent, limit)
  }

  require every region, number in numbers { leads_to(parents, region, roots[number]) }
  require parents.size == numbers.size, if parents.first() == 0 { numbers[0] == 0 }
  claim is_fair_round(before, after, links, numbers, limit)

  merged = Chart {
    peaks: after,
    is_open: [],
    contacts: charts.renumbered(contacts(links), numbers),
  }

  charts.renumbering_keeps_contacts(contacts(links), numbers)
  charts.a_round_is_fair(chart_of(before, links), merged, parents, roots, numbers, limit)
}

proof fn renumbered_links_stay_between(before: [Link], after: [Link], numbers: [Int], count: Int) {
  require are_between(before, numbers.size), every number in numbers { 0 <= number < count }
  require contacts(after) == charts.renumbered(contacts(before), numbers)
  claim are_between(after, count)
}

spec fn after_rounds(rounds: [List<u16>], piece: Int) -> Int {
  last = rounds.last() else return piece
  if last.get(after_rounds(rounds[..rounds.size - 1], piece)) is some(number) { number } else { -1 }
}

// The rounds give each piece its number in `numbers`, and leave `count` regions.
spec fn add_up_to(rounds: [List<u16>], numbers: [Int], count: Int) -> Bool {
  numbers.size == (rounds.first()?.size else count) and every piece, number in numbers {
    0 <= number < count and number == after_rounds(rounds, piece)
  }
}
