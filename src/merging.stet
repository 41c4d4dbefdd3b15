// Merges regions across faint cracks.
//
// The rule is to go through the crossings from the brightest to the darkest, and to merge two
// regions if the lower of their peaks is less than the limit above the crossing.
//
// This gets the same result with no sort, and a part of the picture at a time. If a region's own
// brightest crossing is faint for its peak, the rule will merge it there whatever else happens.
// Doing so early changes no other decision: the region has no earlier crossing, and its peak is too
// low to make any of its neighbor's earlier crossings deep. So such merges can be made in any
// order, and once none are left, the rule has nothing more to merge.
import ./charts { Chart, Contact }
import ./forests { as_ints }
import ./pictures { Coordinate }

pub type Limit = Int where 1 <= it <= 65_535

// Two pixels that share a side and are in different regions. No two crossings have the same rank.
pub data Crossing { a: u32, b: u32, rank: Rank }

// 0 stands for no crossing.
pub type Rank = u64 where it > 0

// A region is *open* if it may have crossings that aren't listed. It doesn't choose a region to
// merge with, though others may choose it.
pub data Regions { peaks: List<u16>, is_open: List<Bool>, crossings: List<Crossing> }

const place_bits = 34
const last_place = (1 << place_bits) - 1

// Ranks the crossing from a pixel to the one on its right or below it. `level` is the darker of the
// two. A brighter crossing ranks higher, and so does the first in reading order among equals.
pub fn rank(level: u16, pixel: Coordinate, is_downward: Bool) -> u64 {
  claim result > 0 and level_of(result) == level

  u64(Int(level) * (1 << place_bits) + last_place - 2 * pixel - Int(is_downward))
}

pub fn level_of(rank: u64) -> Int { Int(rank >> place_bits) }

// The order of crossings depends on the picture alone, and has no ties.
pub proof fn ranks_are_in_order(
  level: u16,
  pixel: Coordinate,
  is_downward: Bool,
  other_level: u16,
  other_pixel: Coordinate,
  other_is_downward: Bool,
) {
  claim (rank(level, pixel, is_downward) > rank(other_level, other_pixel, other_is_downward))
    == (level > other_level
      or (level == other_level
        and (pixel < other_pixel
          or (pixel == other_pixel and other_is_downward and not is_downward))))
}

fn is_faint(peak: u16, rank: u64, limit: Limit) -> Bool { Int(peak) - level_of(rank) < limit }

pub spec fn Crossing.contact(self) -> Contact {
  Contact { a: @a, b: @b, level: level_of(@rank), place: last_place - @rank % (1 << place_bits) }
}

pub spec fn contacts(crossings: [Crossing]) -> [Contact] {
  crossings.map(crossing => crossing.contact())
}

pub spec fn Regions.chart(self) -> Chart {
  Chart { peaks: @peaks, is_open: @is_open, contacts: contacts(@crossings) }
}

// Makes every merge that's certain, and returns each region's new number.
pub fn Regions.merge(edit self, limit: Limit) -> List<u32> {
  claim charts.is_fair_merge((old self).chart(), @chart(), as_ints(result), limit)
  claim @chart().is_settled(limit)

  var rounds = List<List<u32>>()
  spec start = @chart()
  spec var so_far = range_list(0, @peaks.size)
  while @choose_merges(limit) is some(parents) {
    invariant if start.is_valid() {
      charts.is_fair_merge(start, @chart(), so_far, limit)
    } else {
      @chart() == start
    }

    invariant every region, number in so_far { number == after_rounds(rounds, region) }
    invariant so_far.size == (rounds.first()?.size else @peaks.size)

    spec before = @chart()
    spec choices = as_ints(parents)
    trees = forests.number_trees(parents)
    @combine(trees)
    spec numbers = as_ints(trees.tree_of)
    proof charts.a_round_is_fair(before, @chart(), choices, as_ints(trees.roots), numbers, limit)
    proof charts.two_fair_merges_make_one(start, before, @chart(), so_far, numbers, limit)
    spec so_far = charts.followed_by(so_far, numbers)
    rounds.push(trees.tree_of)
  }

  var final_numbers = List.filled_by(@peaks.size, region => u32(region))
  while rounds.pop() is some(numbers) {
    invariant so_far.size == (rounds.first()?.size else final_numbers.size)
    invariant every region, number in so_far {
      final_numbers.get(after_rounds(rounds, region)) is some(found) and found == number
    }

    final_numbers = numbers.map(next => final_numbers[next])
  }

  final_numbers
}

spec fn after_rounds(rounds: [List<u32>], region: Int) -> Int {
  last = rounds.last() else return region
  if last.get(after_rounds(rounds[..rounds.size - 1], region)) is some(number) {
    number
  } else {
    -1
  }
}

// Returns a forest in which each region that's sure to merge points across its brightest crossing,
// or none if there's no such region.
fn Regions.choose_merges(self, limit: Limit) -> List<u32>? {
  claim @chart().is_valid()
  claim if result is some(parents) {
    parents.size == @peaks.size
      and every region, parent in parents { @chart().may_choose(region, parent, limit) }
  } else {
    @chart().is_settled(limit)
  }

  var chosen = List<u64>.filled(@peaks.size, 0)
  for done, crossing in @crossings {
    invariant every earlier in @crossings[..done] {
      max(earlier.a, earlier.b) < chosen.size
        and earlier.rank <= min(chosen[earlier.a], chosen[earlier.b])
    }

    chosen[crossing.a] = max(chosen[crossing.a], crossing.rank)
    chosen[crossing.b] = max(chosen[crossing.b], crossing.rank)
  }

  spec brightest = chosen
  for region, edit best in chosen {
    invariant every other, rank in chosen {
      waits = other < region
        and (@chart().opens(other) or not is_faint(@peaks[other], brightest[other], limit))
      rank == if waits { 0 } else { brightest[other] }
    }

    if @is_open[region] | (not is_faint(@peaks[region], best, limit)) { best = 0 }
  }

  if chosen.all(best => best == 0) { return none }

  // If both regions chose the same crossing, only one of them may point at the other.
  var parents = List.filled_by(@peaks.size, region => u32(region))
  for crossing in @crossings {
    if chosen[crossing.a] == crossing.rank {
      prove @chart().may_merge(crossing.a, crossing.contact(), limit)
      parents[crossing.a] = crossing.b
    } else if chosen[crossing.b] == crossing.rank {
      prove @chart().may_merge(crossing.b, crossing.contact(), limit)
      parents[crossing.b] = crossing.a
    }
  }

  parents
}

// Makes each tree one region.
fn Regions.combine(edit self, trees: forests.Trees) {
  proved require trees.tree_of.size == @peaks.size
  proved require every tree, root in trees.roots {
    root < trees.tree_of.size and trees.tree_of[root] == tree
  }

  proved require every region, tree in trees.tree_of {
    tree < trees.roots.size and if @chart().opens(region) { trees.roots[tree] == region }
  }

  claim charts.is_merge((old self).chart(), @chart(), as_ints(trees.tree_of))

  spec numbers = as_ints(trees.tree_of)
  var peaks = List<u16>.filled(trees.roots.size, 0)
  for region, tree in trees.tree_of {
    invariant every done in 0..region { @peaks[done] <= peaks[numbers[done]] }
    invariant every number, peak in peaks {
      peak == 0 or charts.has_peak(@peaks, numbers, number, peak)
    }

    peaks[tree] = max(peaks[tree], @peaks[region])
  }

  @peaks = peaks
  @is_open = trees.roots.map(root => @is_open[root])  // An open region is always a root.
  renumber(edit @crossings, trees.tree_of)
  proof charts.renumbering_keeps_contacts(contacts(old @crossings), numbers)
}

// Gives the crossings their regions' new numbers, and drops those that are now inside a region.
fn renumber(edit crossings: List<Crossing>, numbers: [u32]) {
  claim contacts(crossings) == charts.renumbered(contacts(old crossings), as_ints(numbers))

  var kept = 0
  for i in 0..crossings.size {
    invariant every later in i..crossings.size { crossings[later] == (old crossings)[later] }
    invariant contacts(crossings[..kept])
      == charts.renumbered(contacts(old crossings)[..i], as_ints(numbers))

    crossing = crossings[i]
    (a, b) = (numbers[crossing.a], numbers[crossing.b])
    crossings[kept] = Crossing { a, b, rank: crossing.rank }
    kept += Int(a != b)
  }

  crossings.truncate(kept)
}

// Returns the crossings that could still merge two regions: the brightest between each pair, if it
// may still be faint for one of them when its turn comes.
pub fn Regions.undecided_crossings(self, limit: Limit) -> List<Crossing> {
  claim charts.keeps_undecided(contacts(@crossings), contacts(result), @peaks, limit)

  cutoffs = @find_cutoffs(limit)
  var brightest = Map<(u32, u32), Rank>()
  for done, crossing in @crossings {
    invariant every earlier in @crossings[..done] {
      if @may_be_faint(earlier, cutoffs, limit) {
        brightest.get(earlier.sides()) is some(best) and best >= earlier.rank
      }
    }

    invariant every sides, best in brightest { has_crossing(@crossings, sides, best) }

    if not @may_be_faint(crossing, cutoffs, limit) { continue }
    Crossing { a, b, rank } = crossing
    edit best = brightest.get_or_insert((min(a, b), max(a, b)), rank)
    best = max(best, rank)
  }

  kept = brightest.map(((a, b), rank) => Crossing { a, b, rank })

  kept
}

// A region's *cutoff* is the rank of its brightest crossing that's deep for either side, or 0. By
// the end of that one's turn, the region has joined the higher peak or has one of its own, so all
// of its lower crossings are deep for it.
fn Regions.find_cutoffs(self, limit: Limit) -> List<u64> {
  claim result.size == @peaks.size
  claim every region, cutoff in result { cutoff == 0 or @has_deep_crossing(region, cutoff, limit) }

  var cutoffs = List<u64>.filled(@peaks.size, 0)
  for Crossing { a, b, rank } in @crossings {
    if is_faint(max(@peaks[a], @peaks[b]), rank, limit) { continue }
    cutoffs[a] = max(cutoffs[a], rank)
    cutoffs[b] = max(cutoffs[b], rank)
  }

  cutoffs
}

// Peaks only rise, so a crack that's deep now stays deep.
fn Regions.may_be_faint(self, crossing: Crossing, cutoffs: [u64], limit: Limit) -> Bool {
  Crossing { a, b, rank } = crossing
  (is_faint(@peaks[a], rank, limit) and rank >= cutoffs[a])
    or (is_faint(@peaks[b], rank, limit) and rank >= cutoffs[b])
}

spec fn Regions.has_deep_crossing(self, region: Int, rank: u64, limit: Limit) -> Bool {
  any crossing in @crossings {
    crossing.rank == rank
      and crossing.contact().touches(region)
      and crossing.contact().higher_peak(@peaks) - level_of(rank) >= limit
  }
}

spec fn Crossing.sides(self) -> (u32, u32) { (min(@a, @b), max(@a, @b)) }

spec fn has_crossing(crossings: [Crossing], sides: (u32, u32), rank: u64) -> Bool {
  any crossing in crossings { crossing.sides() == sides and crossing.rank == rank }
}
