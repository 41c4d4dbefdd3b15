// Joins a tile's pieces into regions, by the merges that nothing outside the tile could change.
//
// It's the method of merging.stet, in a form that suits a tile's small numbers. In each round every
// region whose own brightest crossing is faint for its *ceiling* merges across it. That's its peak,
// or white if it's open, since the peak that it belongs to may then be in another tile.
import ./crossings { Best, Link }
import ./merging { Limit }
import ./pieces { max_pieces }

// A value for each region. Any u16 is a valid index.
type Table = [u16; 1 << 16]

// Space to work in, which is reused from tile to tile.
pub data Tables {
  best: Best = [0; 1 << 16],
  parents: Table = [0; 1 << 16],
  numbers: Table = [0; 1 << 16],
  ceilings: Table = [0; 1 << 16],
}

// `links` has the brightest crossing between each pair of regions that might still merge, and a few
// that aren't the brightest.
pub data Joined { region_of: List<u16>, peaks: List<u16>, links: List<Link> }

// Piece 0 has no links, and stays region 0. `links` is used up. `tables.best` has to have them
// noted in it, and is left clear.
pub fn join(
  peaks: [u16],
  take ceilings: List<u16>,
  edit links: [Link],
  limit: Limit,
  edit tables: Tables,
) -> Joined {
  var rounds = List<List<u16>>(), link_count = links.size
  loop {
    choose_parents(tables.best[..ceilings.size], ceilings, limit, edit tables.parents)
    tables.best[..ceilings.size].fill(0)
    count = number_roots(ceilings.size, edit tables.parents, edit tables.numbers)
    if count == ceilings.size { break }

    flatten(ceilings.size, edit tables.parents)
    tables.ceilings[..count].fill(0)
    for region, ceiling in ceilings {
      merged = tables.numbers[tables.parents[region]]
      tables.parents[region] = merged
      tables.ceilings[merged] = max(tables.ceilings[merged], ceiling)
    }

    rounds.push(tables.parents[..ceilings.size].list())
    ceilings.truncate(count)
    ceilings.copy_from(tables.ceilings[..count])
    link_count = renumber(edit links[..link_count], tables.parents, edit tables.best)
  }

  var region_of = List.filled_by(ceilings.size, region => u16(region))
  while rounds.pop() is some(numbers) {
    tables.numbers[..region_of.size].copy_from(region_of)
    region_of = numbers
    for edit region in region_of { region = tables.numbers[region] }
  }

  var region_peaks = List<u16>.filled(ceilings.size, 0)
  for piece, region in region_of {
    region_peaks[region] = max(region_peaks[region], peaks[piece])
  }

  undecided = undecided_links(links[..link_count], region_peaks, limit)
  Joined { region_of, peaks: region_peaks, links: undecided }
}

// Points each region that's sure to merge across its brightest crossing, and the others at
// themselves.
simd fn choose_parents(best: [Link], ceilings: [u16], limit: Limit, edit parents: Table) {
  require best.size == ceilings.size, best.size <= max_pieces

  depth_limit = u16(limit)
  for region in 0..best.size {
    (a, b) = crossings.sides(best[region])
    level = crossings.level(best[region])
    merges = (level != 0) & (ceilings[region].saturating_sub(level) < depth_limit)
    parents[region] = if merges { a ^ b ^ u16(region) } else { u16(region) }
  }
}

// Makes the first of two regions that chose each other a root. Numbers the roots in order, and
// returns how many there are.
fn number_roots(size: Int, edit parents: Table, edit numbers: Table) -> Int {
  require size <= max_pieces

  // By the second one's turn, the first already points at itself.
  var count = 0
  for region in 0..size {
    grandparent = parents[parents[region]]
    parents[region] = grandparent
    numbers[region] = u16(count)
    count += Int(grandparent == region)
  }

  count
}

// Points each region at its root. Following one path at a time is slower, since the processor can't
// predict where each ends.
fn flatten(size: Int, edit parents: Table) {
  require size <= max_pieces

  loop {
    for region in reverse 0..size { parents[region] = parents[parents[parents[region]]] }

    var changes: u16 = 0
    for region in 0..size {
      grandparent = parents[parents[region]]
      next = parents[grandparent]
      changes |= grandparent ^ next
      parents[region] = next
    }

    if changes == 0 { return }
  }
}

// Gives the links their regions' new numbers, and finds each region's brightest. Moves those that
// are still between two regions to the front, and returns how many there are.
fn renumber(edit links: [Link], numbers: Table, edit best: Best) -> Int {
  var kept = 0
  for i in 0..links.size {
    (a, b) = crossings.sides(links[i])
    (new_a, new_b) = (numbers[a], numbers[b])
    links[kept] = crossings.between(links[i], new_a, new_b)
    kept += Int(new_a != new_b)
  }

  for link in links[..kept] {
    (a, b) = crossings.sides(link)
    crossings.note_best(edit best, link, a, b)
  }

  kept
}

// Peaks only rise, so a crack that's deep now stays deep. A small cache of the pairs that have been
// seen drops nearly every crossing that has a brighter one beside it.
fn undecided_links(links: [Link], peaks: [u16], limit: Limit) -> List<Link> {
  var kept = List<Link>(), seen = [u32(0); 1024]
  for link in links {
    (a, b) = crossings.sides(link)
    if Int(min(peaks[a], peaks[b])) - crossings.level(link) >= limit { continue }

    pair = (min(a, b), max(a, b))
    ordered = crossings.between(link, pair.0, pair.1)
    edit slot = seen[(Int(pair.0) * 37 + pair.1) % seen.size]
    if slot < kept.size and crossings.sides(kept[slot]) == pair {
      kept[slot] = max(kept[slot], ordered)
    } else {
      slot = u32(kept.size)
      kept.push(ordered)
    }
  }

  kept
}
