// Joins a tile's pieces into regions, by the merges that nothing outside the tile could change.
//
// It's the method of merging.stet, in a form that suits a tile's small numbers. In each round every
// region whose own brightest crossing is faint for its *ceiling* merges across it. That's its peak,
// or white if it's open, since the peak that it belongs to may then be in another tile.
part proofs/joining

import ./charts { Chart }
import ./crossings { Best, Link, are_noted, contact, contacts }
import ./forests { leads_to }
import ./merging { Limit }
import ./pieces { max_pieces }

// A value for each region. Any u16 is a valid index.
type Table = [u16; 1 << 16]

// Space to work in, which is reused from tile to tile.
pub data Tables {
  best: Best = [0; 1 << 16],
  parents: Table = [0; 1 << 16],
  numbers: Table = [0; 1 << 16],
  ceilings: Table = [0; 1 << 16],
}

// `links` has the brightest crossing between each pair of regions that might still merge, and a few
// that aren't the brightest. `chart` has the regions' ceilings, and all the links between them.
pub data Joined {
  region_of: List<u16>,
  peaks: List<u16>,
  links: List<Link>,
  chart: ProofOnly<Chart>,
}

pub spec fn as_ints(regions: [u16]) -> [Int] { regions.map(region => Int(region)) }

// The rules are kept for the ceilings, so they're kept whatever an open piece's peak turns out to
// be.
pub spec fn chart_of(ceilings: [u16], links: [Link]) -> Chart {
  Chart { peaks: ceilings, is_open: [], contacts: contacts(links) }
}

// Each link is on ice, and is between two of the first `count` regions.
pub spec fn are_between(links: [Link], count: Int) -> Bool {
  every link in links {
    (a, b) = crossings.sides(link)
    a < count and b < count and a != b and crossings.level(link) != 0
  }
}

// Piece 0 has no links, and stays region 0. `links` is used up. `tables.best` has to have them
// noted in it, and is left clear.
pub fn join(
  peaks: [u16],
  take ceilings: List<u16>,
  edit links: [Link],
  limit: Limit,
  edit tables: Tables,
) -> Joined {
  proved require peaks.size == ceilings.size <= max_pieces
  proved require are_between(links, peaks.size), are_noted(links, tables.best)
  claim charts.is_fair_merge(
    chart_of(old ceilings, old links),
    result.chart,
    as_ints(result.region_of),
    limit,
  )
  claim result.chart.is_settled(limit) and result.chart.peaks.size == result.peaks.size
  claim charts.keeps_peaks(peaks, result.peaks, as_ints(result.region_of))
  claim charts.keeps_undecided(result.chart.contacts, contacts(result.links), result.peaks, limit)
  claim crossings.is_clear(tables.best)

  var rounds = List<List<u16>>(), link_count = links.size
  spec start = chart_of(ceilings, links)
  spec var so_far = range_list(0, ceilings.size)
  proof charts.merging_nothing_is_fair(start, limit)
  loop {
    invariant 0 <= link_count <= links.size and ceilings.size <= max_pieces
    invariant are_between(links[..link_count], ceilings.size)
      and are_noted(links[..link_count], tables.best)
    invariant charts.is_fair_merge(start, chart_of(ceilings, links[..link_count]), so_far, limit)
    invariant add_up_to(rounds, so_far, ceilings.size)

    spec earlier = links[..link_count]
    spec before = chart_of(ceilings, earlier)
    numbers = merge_once(proof_only(earlier), edit ceilings, limit, edit tables) else break
    link_count =
      renumber(edit links[..link_count], tables.parents, proof_only(numbers), edit tables.best)
    proof renumbered_links_stay_between(
      earlier,
      links[..link_count],
      as_ints(numbers),
      ceilings.size,
    )
    proof charts.two_fair_merges_make_one(
      start,
      before,
      chart_of(ceilings, links[..link_count]),
      so_far,
      as_ints(numbers),
      limit,
    )
    spec so_far = charts.followed_by(so_far, as_ints(numbers))
    rounds.push(numbers)
  }

  region_of = final_numbers(rounds, ceilings.size, proof_only(so_far), edit tables.numbers)
  region_peaks = highest_peaks(peaks, region_of, ceilings.size)
  undecided = undecided_links(links[..link_count], region_peaks, limit)
  spec end = chart_of(ceilings, links[..link_count])
  Joined { region_of, peaks: region_peaks, links: undecided, chart: proof_only(end) }
}

// One round. Returns each region's new number, which is also left in `tables.parents`, or none if
// no region can merge.
inline fn merge_once(
  links: ProofOnly<List<Link>>,
  edit ceilings: List<u16>,
  limit: Limit,
  edit tables: Tables,
) -> List<u16>? {
  proved require are_between(links, ceilings.size), are_noted(links, tables.best)
  claim crossings.is_clear(tables.best) and ceilings.size <= old ceilings.size <= max_pieces
  claim if result is some(numbers) {
    numbers == tables.parents[..old ceilings.size]
      and is_fair_round(old ceilings, ceilings, links, as_ints(numbers), limit)
  } else {
    ceilings == old ceilings and chart_of(ceilings, links).is_settled(limit)
  }

  size = ceilings.size
  choose_parents(tables.best[..size], ceilings, limit, edit tables.parents)
  spec choices = Choices { parents: as_ints(tables.parents[..size]), links: tables.best[..size] }
  proof choices_are_allowed(links, tables.best, ceilings, choices, limit)
  tables.best[..size].fill(0)
  (count, roots) = number_roots(size, proof_only(choices), edit tables.parents, edit tables.numbers)
  if count == size { return none }

  flatten(size, proof_only(choices), edit tables.parents)
  spec ends = tables.parents
  tables.ceilings[..count].fill(0)
  spec numbers = ends[..size].map(end => Int(tables.numbers[end]))
  prove every region, number in numbers { 0 <= number < count and roots[number] == ends[region] }
  for region, ceiling in ceilings {
    invariant every done in 0..region { ceilings[done] <= tables.ceilings[numbers[done]] }
    invariant every number in 0..count {
      tables.ceilings[number] == 0
        or charts.has_peak(ceilings, numbers, number, tables.ceilings[number])
    }

    merged = tables.numbers[tables.parents[region]]
    tables.parents[region] = merged
    tables.ceilings[merged] = max(tables.ceilings[merged], ceiling)
  }

  prove every number in 0..count {
    numbers[roots[number]] == number
      and charts.has_peak(ceilings, numbers, number, tables.ceilings[number])
  }

  ceilings.truncate(count)
  ceilings.copy_from(tables.ceilings[..count])
  proof the_round_is_fair(old ceilings, ceilings, links, choices.parents, roots, numbers, limit)
  tables.parents[..size].list()
}

// Returns the number that each piece has after all the rounds, of which `count` are left.
inline fn final_numbers(
  take rounds: List<List<u16>>,
  count: Size,
  expected: ProofOnly<List<Int>>,
  edit scratch: Table,
) -> List<u16> {
  proved require add_up_to(rounds, expected, count)
  claim as_ints(result) == expected

  var region_of = List.filled_by(count, region => u16(region))
  while rounds.pop() is some(numbers) {
    invariant every piece, number in expected {
      region_of.get(after_rounds(rounds, piece)) is some(found) and found == number
    }

    scratch[..region_of.size].copy_from(region_of)
    region_of = numbers
    for edit region in region_of { region = scratch[region] }
  }

  region_of
}

inline fn highest_peaks(peaks: [u16], region_of: [u16], count: Size) -> List<u16> {
  proved require peaks.size == region_of.size,
    every region in 0..count { as_ints(region_of).has(region) }
  claim result.size == count and charts.keeps_peaks(peaks, result, as_ints(region_of))

  var highest = List<u16>.filled(count, 0)
  for piece, region in region_of {
    invariant every number, peak in highest {
      peak == 0 or charts.has_peak(peaks, as_ints(region_of), number, peak)
    }

    highest[region] = max(highest[region], peaks[piece])
  }

  highest
}

// Points each region that's sure to merge across its brightest crossing, and the others at
// themselves.
simd fn choose_parents(best: [Link], ceilings: [u16], limit: Limit, edit parents: Table) {
  require best.size == ceilings.size, best.size <= max_pieces
  claim every region, link in best {
    parents[region] == choice(region, link, ceilings[region], limit)
  }

  depth_limit = u16(limit)
  for region in 0..best.size {
    (a, b) = crossings.sides(best[region])
    level = crossings.level(best[region])
    merges = (level != 0) & (ceilings[region].saturating_sub(level) < depth_limit)
    parents[region] = if merges { a ^ b ^ u16(region) } else { u16(region) }
    prove a ^ b ^ a == b and a ^ b ^ b == a by bits
  }
}

// Makes the first of two regions that chose each other a root. Numbers the roots in order, and
// returns how many there are.
fn number_roots(
  size: Size,
  choices: ProofOnly<Choices>,
  edit parents: Table,
  edit numbers: Table,
) -> (Int, ProofOnly<List<Int>>) {
  require size <= max_pieces
  proved require choices.parents == as_ints(parents[..size]), choices.form_only_pairs()
  claim choices.lead_to(parents) and choices.rise_to_roots(parents, size)
  claim result.0 == result.1.size <= size and are_numbered(result.1, parents, numbers, size)
  claim if result.0 == size {
    every region, parent in choices.parents { parent == region }
  }

  // By the second one's turn, the first already points at itself.
  var count = 0
  spec var roots = List<Int>()
  for region in 0..size {
    invariant count == roots.size <= region and are_numbered(roots, parents, numbers, region)
    invariant if count == region {
      every done in 0..region {
        parents[done] == done and choices.waits_for_a_partner(done, region)
      }
    }

    grandparent = parents[parents[region]]
    spec roots = if grandparent == region { roots + [region] } else { roots }
    parents[region] = grandparent
    numbers[region] = u16(count)
    count += Int(grandparent == region)
  }

  (count, proof_only(roots))
}

// Points each region at its root. Following one path at a time is slower, since the processor can't
// predict where each ends.
fn flatten(size: Size, choices: ProofOnly<Choices>, edit parents: Table) {
  require size <= max_pieces
  proved require choices.parents.size == size,
    choices.lead_to(parents),
    choices.rise_to_roots(parents, size)
  claim choices.shortens(old parents, parents)
  claim every region in 0..size { is_root(parents, parents[region]) }

  loop {
    invariant choices.shortens(old parents, parents)

    for region in reverse 0..size { _ = skip_ahead(region, choices, edit parents) }

    var changes: u16 = 0
    for region in 0..size {
      invariant if changes == 0 {
        every done in 0..region { is_root(parents, parents[done]) }
      }

      changes |= skip_ahead(region, choices, edit parents)
    }

    if changes == 0 { return }
  }
}

// Points a region three steps along its path. Returns 0 only if that's the path's end.
inline fn skip_ahead(region: Int, choices: ProofOnly<Choices>, edit parents: Table) -> u16 {
  proved require 0 <= region < choices.parents.size, choices.shortens(parents, parents)
  claim choices.shortens(old parents, parents)
  claim every other in 0..parents.size {
    if other != region { parents[other] == (old parents)[other] }
  }

  claim if result == 0 { is_root(parents, parents[region]) }

  grandparent = parents[parents[region]]
  next = parents[grandparent]
  parents[region] = next
  grandparent ^ next
}

// Gives the links their regions' new numbers, and finds each region's brightest. Moves those that
// are still between two regions to the front, and returns how many there are.
fn renumber(
  edit links: [Link],
  numbers: Table,
  used: ProofOnly<List<u16>>,
  edit best: Best,
) -> Int {
  proved require crossings.is_clear(best), are_between(links, used.size)
  proved require used.is_prefix_of(numbers), every number in used { number < max_pieces }
  claim 0 <= result <= links.size and are_noted(links[..result], best)
  claim contacts(links[..result]) == charts.renumbered(contacts(old links), as_ints(used))

  var kept = 0
  for i in 0..links.size {
    invariant 0 <= kept <= i and every later in i..links.size { links[later] == (old links)[later] }
    invariant contacts(links[..kept]) == charts.renumbered(contacts(old links)[..i], as_ints(used))

    (a, b) = crossings.sides(links[i])
    (new_a, new_b) = (numbers[a], numbers[b])
    links[kept] = crossings.between(links[i], new_a, new_b)
    kept += Int(new_a != new_b)
  }

  for done, link in links[..kept] {
    invariant are_noted(links[..done], best)

    (a, b) = crossings.sides(link)
    crossings.note_best(edit best, link, a, b)
  }

  kept
}

// Peaks only rise, so a crack that's deep now stays deep. A small cache of the pairs that have been
// seen drops nearly every crossing that has a brighter one beside it.
fn undecided_links(links: [Link], peaks: [u16], limit: Limit) -> List<Link> {
  claim charts.keeps_undecided(contacts(links), contacts(result), peaks, limit)

  var kept = List<Link>(), seen = [u32(0); 1024]
  for done, link in links {
    invariant every earlier in contacts(links)[..done] {
      if earlier.is_undecided(peaks, limit) { earlier.is_matched_in(contacts(kept)) }
    }

    (a, b) = crossings.sides(link)
    if Int(min(peaks[a], peaks[b])) - crossings.level(link) >= limit { continue }

    pair = (min(a, b), max(a, b))
    ordered = crossings.between(link, pair.0, pair.1)
    prove contacts(links)[done] == contact(link) and contact(ordered).is_one_of(contacts(links))
    edit slot = seen[(Int(pair.0) * 37 + pair.1) % seen.size]
    if slot < kept.size and crossings.sides(kept[slot]) == pair {
      proof crossings.higher_links_are_never_outranked(kept[slot], ordered)
      proof crossings.higher_links_are_never_outranked(ordered, kept[slot])
      kept[slot] = max(kept[slot], ordered)
    } else {
      slot = u32(kept.size)
      kept.push(ordered)
    }
  }

  kept
}
