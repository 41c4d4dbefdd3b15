// Merges regions across faint cracks.
//
// The rule is to go through the crossings from the brightest to the darkest, and to merge two
// regions if the lower of their peaks is less than the limit above the crossing.
//
// This gets the same result with no sort, and a part of the picture at a time. If a region's own
// brightest crossing is faint for its peak, the rule will merge it there whatever else happens.
// Doing so early changes no other decision: the region has no earlier crossing, and its peak is too
// low to make any of its neighbor's earlier crossings deep. So such merges can be made in any
// order, and once none are left, the rule has nothing more to merge.
import ./forests
import ./pictures { Coordinate }

pub type Limit = Int where 1 <= it <= 65_535

// Two pixels that share a side and are in different regions. No two crossings have the same rank.
pub data Crossing { a: u32, b: u32, rank: u64 }

// A region is *open* if it may have crossings that aren't listed. It doesn't choose a region to
// merge with, though others may choose it.
pub data Regions { peaks: List<u16>, is_open: List<Bool>, crossings: List<Crossing> }

const place_bits = 34
const last_place = (1 << place_bits) - 1

// Ranks the crossing from a pixel to the one on its right or below it. `level` is the darker of the
// two. A brighter crossing ranks higher, and so does the first in reading order among equals.
pub fn rank(level: u16, pixel: Coordinate, is_downward: Bool) -> u64 {
  claim result > 0 and level_of(result) == level

  u64(Int(level) * (1 << place_bits) + last_place - 2 * pixel - Int(is_downward))
}

fn level_of(rank: u64) -> Int { Int(rank >> place_bits) }

// The order of crossings depends on the picture alone, and has no ties.
pub proof fn ranks_are_in_order(
  level: u16,
  pixel: Coordinate,
  is_downward: Bool,
  other_level: u16,
  other_pixel: Coordinate,
  other_is_downward: Bool,
) {
  claim (rank(level, pixel, is_downward) > rank(other_level, other_pixel, other_is_downward))
    == (level > other_level
      or (level == other_level
        and (pixel < other_pixel
          or (pixel == other_pixel and other_is_downward and not is_downward))))
}

fn is_faint(peak: u16, rank: u64, limit: Limit) -> Bool { Int(peak) - level_of(rank) < limit }

// Makes every merge that's certain, and returns each region's new number. A region 0 that has no
// crossings stays region 0.
pub fn Regions.merge(edit self, limit: Limit) -> List<u32> {
  var rounds = List<List<u32>>()
  while @choose_merges(limit) is some(parents) {
    trees = forests.number_trees(parents)
    @combine(trees)
    rounds.push(trees.tree_of)
  }

  var final_numbers = List.filled_by(@peaks.size, region => u32(region))
  while rounds.pop() is some(numbers) { final_numbers = numbers.map(next => final_numbers[next]) }
  final_numbers
}

// Returns a forest in which each region that's sure to merge points across its brightest crossing,
// or none if there's no such region.
fn Regions.choose_merges(self, limit: Limit) -> List<u32>? {
  var chosen = List<u64>.filled(@peaks.size, 0)
  for crossing in @crossings {
    chosen[crossing.a] = max(chosen[crossing.a], crossing.rank)
    chosen[crossing.b] = max(chosen[crossing.b], crossing.rank)
  }

  for region, edit best in chosen {
    if @is_open[region] | (not is_faint(@peaks[region], best, limit)) { best = 0 }
  }

  if chosen.all(best => best == 0) { return none }

  // If both regions chose the same crossing, only one of them may point at the other.
  var parents = List.filled_by(@peaks.size, region => u32(region))
  for crossing in @crossings {
    if chosen[crossing.a] == crossing.rank {
      parents[crossing.a] = crossing.b
    } else if chosen[crossing.b] == crossing.rank {
      parents[crossing.b] = crossing.a
    }
  }

  parents
}

// Makes each tree one region.
fn Regions.combine(edit self, trees: forests.Trees) {
  var peaks = List<u16>.filled(trees.roots.size, 0)
  for region, tree in trees.tree_of { peaks[tree] = max(peaks[tree], @peaks[region]) }
  @peaks = peaks
  @is_open = trees.roots.map(root => @is_open[root])  // An open region is always a root.

  var kept = 0
  for i in 0..@crossings.size {
    crossing = @crossings[i]
    (a, b) = (trees.tree_of[crossing.a], trees.tree_of[crossing.b])
    @crossings[kept] = Crossing { a, b, rank: crossing.rank }
    kept += Int(a != b)
  }

  @crossings.truncate(kept)
}

// Returns the crossings that could still merge two regions: the brightest between each pair, if
// it's faint. Peaks only rise, so a crack that's deep now stays deep.
pub fn Regions.undecided_crossings(self, limit: Limit) -> List<Crossing> {
  var brightest = Map<(u32, u32), u64>()
  for Crossing { a, b, rank } in @crossings {
    if not is_faint(min(@peaks[a], @peaks[b]), rank, limit) { continue }
    edit best = brightest.get_or_insert((min(a, b), max(a, b)), rank)
    best = max(best, rank)
  }

  brightest.map(((a, b), rank) => Crossing { a, b, rank })
}
