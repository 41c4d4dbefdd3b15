import random
import ./merging { Crossing, Regions }

const white = 15

fn as_crossing(link: Link, region_of: [u16]) -> Crossing {
  (a, b) = crossings.sides(link)
  (cell, is_downward) = crossings.place(link)
  rank = merging.rank(crossings.level(link), cell, is_downward)
  Crossing { a: region_of[a], b: region_of[b], rank }
}

fn join_links(peaks: [u16], ceilings: [u16], take links: List<Link>, limit: Limit) -> Joined {
  var tables = Box.of(Tables {})
  for link in links {
    (a, b) = crossings.sides(link)
    crossings.note_best(edit tables.best, link, a, b)
  }

  joined = join(peaks, ceilings, edit links, limit, edit tables)
  expect tables.best[..peaks.size].all(link => link == 0)
  joined
}

// Merges everything, and names each region's group by its first member.
fn groups(peaks: [u16], found: [Crossing], region_of: [u16], limit: Limit) -> List<Int?> {
  between_two = found.filter(crossing => crossing.a != crossing.b)
  var regions = Regions { peaks, is_open: List.filled(peaks.size, false), crossings: between_two }
  merged = regions.merge(limit)
  group_of = region_of.map(region => merged[region])
  group_of.map(group => group_of.find(group))
}

test "joining a part first changes no merge" (seed: u64) {
  var rng = random.new(seed)
  count = 2 + rng.below(60)
  limit = 1 + rng.below(9)
  peaks = List.filled_by(count, _ => u16(8 + rng.below(white - 7)))
  var ceilings = copy peaks, links = List<Link>(), held_back = List<Link>()
  for cell in 0..rng.below(3 * count) {
    a = rng.below(count)
    b = (a + 1 + rng.below(count - 1)) % count
    link = crossings.link(u16(1 + rng.below(9)), u16(cell), false, u16(a), u16(b))
    if rng.below(8) > 0 {
      links.push(link)
    } else {
      held_back.push(link)
      (ceilings[a], ceilings[b]) = (white, white)
    }
  }

  unchanged = List.filled_by(count, region => u16(region))
  all = (links + held_back).map(link => as_crossing(link, unchanged))
  joined = join_links(peaks, ceilings, links, limit)
  rest = joined.links.map(link => as_crossing(link, unchanged))
    + held_back.map(link => as_crossing(link, joined.region_of))
  expect groups(joined.peaks, rest, joined.region_of, limit) == groups(peaks, all, unchanged, limit)
}

test "an open region merges only across a crack that's faint for white" {
  links: List<Link> = [crossings.link(12, 0, false, 1, 2), crossings.link(11, 1, false, 2, 3)]
  joined = join_links([0, 13, 12, 12], [0, white, white, white], links, 4)
  expect joined.region_of == [0, 1, 1, 2]
  expect joined.peaks == [0, 13, 12]
  expect joined.links == [crossings.link(11, 1, false, 1, 2)]
}
