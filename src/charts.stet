// What any merging of regions has to keep to. The merging in a tile and the merging across seams
// are both proved against it. None of this runs.
part proofs/charts

import ./forests

// Some regions, numbered from 0, and the crossings between them. A region is open if it may be a
// part of one with any peak at all. Those past the end of `is_open` aren't.
pub spec data Chart { peaks: List<u16>, is_open: List<Bool>, contacts: List<Contact> }

// A crossing between two regions. Places rise in reading order.
pub spec data Contact { a: Int, b: Int, level: Int, place: Int }

pub spec fn Chart.has(self, region: Int) -> Bool { 0 <= region < @peaks.size }

pub spec fn Chart.opens(self, region: Int) -> Bool {
  0 <= region < @is_open.size and @is_open[region]
}

pub spec fn Chart.is_valid(self) -> Bool {
  every contact in @contacts { @has(contact.a) and @has(contact.b) }
}

pub spec fn Contact.touches(self, region: Int) -> Bool { @a == region or @b == region }

// Region 0 is the water, as long as it has no crossings.
pub spec fn Chart.has_water(self) -> Bool {
  @has(0) and every contact in @contacts { not contact.touches(0) }
}

// A line around any of the regions, and a level that no crossing over it is above. Where nothing
// but water lies along the line, any level will do, however far below 0.
pub spec data Crack { inside: List<Int>, level: Int }

pub spec fn Crack.divides(self, chart: Chart) -> Bool {
  opaque

  every contact in chart.contacts {
    contact.level <= @level or @inside.has(contact.a) == @inside.has(contact.b)
  }
}

pub spec fn Crack.is_deep_for(self, chart: Chart, region: Int, limit: Int) -> Bool {
  chart.has(region) and (chart.peaks[region] - @level >= limit or chart.opens(region))
}

// `later` is the same crack after a merge, and no region that it's deep for has changed sides.
spec fn Crack.becomes(self, later: Crack, chart: Chart, numbers: [Int], limit: Int) -> Bool {
  opaque

  later.level == @level and every region, number in numbers {
    if @is_deep_for(chart, region, limit) { later.inside.has(number) == @inside.has(region) }
  }
}

spec fn Crack.outlasts(self, before: Chart, after: Chart, numbers: [Int], limit: Int) -> Bool {
  opaque

  any later: Crack {
    later.divides(after) and @becomes(later, before, numbers, limit)
  }
}

spec fn keeps_every_crack(before: Chart, after: Chart, numbers: [Int], limit: Int) -> Bool {
  opaque

  every crack: Crack {
    if crack.divides(before) { crack.outlasts(before, after, numbers, limit) }
  }
}

// Each region is a part of the merged one that has its number, whose peak is the highest of theirs.
pub spec fn keeps_peaks(before: [u16], after: [u16], numbers: [Int]) -> Bool {
  numbers.size == before.size
    and (every region, number in numbers {
      0 <= number < after.size and before[region] <= after[number]
    })
    and (every number in 0..after.size { has_peak(before, numbers, number, after[number]) })
}

pub spec fn has_peak(peaks: [u16], numbers: [Int], number: Int, peak: u16) -> Bool {
  any region in 0..min(peaks.size, numbers.size) {
    numbers[region] == number and peaks[region] == peak
  }
}

pub spec fn Contact.renumbered(self, numbers: [Int]) -> Contact {
  Contact { ..self, a: numbers.get(@a) else -1, b: numbers.get(@b) else -1 }
}

// No crossing is lost, unless it's now inside a region.
pub spec fn loses_no_contact(before: [Contact], after: [Contact], numbers: [Int]) -> Bool {
  opaque

  every contact in before {
    moved = contact.renumbered(numbers)
    moved.a == moved.b or after.has(moved)
  }
}

pub spec fn adds_no_contact(before: [Contact], after: [Contact], numbers: [Int]) -> Bool {
  opaque

  every moved in after {
    any contact in before { contact.renumbered(numbers) == moved }
  }
}

// `numbers` says which region of `after` each region of `before` has become a part of.
pub spec fn is_merge(before: Chart, after: Chart, numbers: [Int]) -> Bool {
  keeps_peaks(before.peaks, after.peaks, numbers)
    and loses_no_contact(before.contacts, after.contacts, numbers)
    and adds_no_contact(before.contacts, after.contacts, numbers)
    and every region, number in numbers {
      if before.opens(region) { after.opens(number) }
    }
}

// Every crack is still there afterward, between the same regions that it was deep for. The next two
// lemmas say what that rules out.
pub spec fn is_fair_merge(before: Chart, after: Chart, numbers: [Int], limit: Int) -> Bool {
  opaque

  before.is_valid()
    and is_merge(before, after, numbers)
    and keeps_every_crack(before, after, numbers, limit)
    and if before.has_water() { numbers[0] == 0 }
}

// Two regions never merge if a deep crack lies between them, whatever chain of faint cracks leads
// from one to the other. Nor do they if only water does, so each merged region is connected.
pub proof fn no_deep_crack_is_bridged(
  before: Chart,
  after: Chart,
  numbers: [Int],
  limit: Int,
  crack: Crack,
  a: Int,
  b: Int,
) {
  require is_fair_merge(before, after, numbers, limit)
  require crack.divides(before), crack.inside.has(a), not crack.inside.has(b)
  require crack.is_deep_for(before, a, limit), crack.is_deep_for(before, b, limit)
  claim numbers.get(a) != numbers.get(b)
}

// The water stays region 0, and no ice joins it.
pub proof fn water_stays_apart(before: Chart, after: Chart, numbers: [Int], limit: Int) {
  require is_fair_merge(before, after, numbers, limit), before.has_water()
  claim every region, number in numbers { (number == 0) == (region == 0) }
  claim after.has_water()

  shore = Crack { inside: [0], level: -limit }
  prove every region in 1..numbers.size { numbers[region] != 0 } by {
    no_deep_crack_is_bridged(before, after, numbers, limit, shore, 0, region)
  }

  prove adds_no_contact(before.contacts, after.contacts, numbers)
}

// Every crack that's left is deep for the regions on both sides of it, unless they're open.
pub spec fn Chart.is_settled(self, limit: Int) -> Bool {
  every contact in @contacts {
    every region, peak in @peaks {
      if contact.touches(region) and not @opens(region) { peak - contact.level >= limit }
    }
  }
}

pub spec fn Contact.outranks(self, other: Contact) -> Bool {
  @level > other.level or (@level == other.level and @place < other.place)
}

// The contact is the first of the region's brightest, and is faint for its peak.
pub spec fn Chart.may_merge(self, region: Int, contact: Contact, limit: Int) -> Bool {
  @has(region)
    and not @opens(region)
    and @peaks[region] - contact.level < limit
    and every other in @contacts {
      if other.touches(region) { not other.outranks(contact) }
    }
}

// A region points at itself, or across a crossing where it may merge.
pub spec fn Chart.may_choose(self, region: Int, parent: Int, limit: Int) -> Bool {
  parent == region or any contact in @contacts {
    contact.touches(region) and contact.touches(parent) and @may_merge(region, contact, limit)
  }
}

// The crack is faint for the lower of the two peaks, so they may yet merge.
pub spec fn Contact.is_undecided(self, peaks: [u16], limit: Int) -> Bool {
  peaks.get(@a) is some(a) and peaks.get(@b) is some(b) and min(a, b) - @level < limit
}

pub spec fn Contact.sides(self) -> (Int, Int) { (min(@a, @b), max(@a, @b)) }

// One of these is between the same two regions, and ranks at least as high.
pub spec fn Contact.is_matched_in(self, contacts: [Contact]) -> Bool {
  any other in contacts { other.sides() == @sides() and not @outranks(other) }
}

// It may be there with its sides swapped.
pub spec fn Contact.is_one_of(self, contacts: [Contact]) -> Bool {
  any other in contacts {
    other.sides() == @sides() and other.level == @level and other.place == @place
  }
}

pub spec fn Contact.higher_peak(self, peaks: [u16]) -> Int {
  max(peaks.get(@a) else 0, peaks.get(@b) else 0)
}

// The crack is deep for the region, or will be once an earlier one of `kept` has had its turn.
pub spec fn Contact.will_be_deep(
  self,
  region: Int,
  kept: [Contact],
  peaks: [u16],
  limit: Int,
) -> Bool {
  (peaks.get(region) else 0) - @level >= limit or any earlier in kept {
    earlier.touches(region)
      and earlier.outranks(self)
      and earlier.higher_peak(peaks) - @level >= limit
  }
}

// `kept` has the best crossing of each pair of regions that may yet merge, and makes none up.
pub spec fn keeps_undecided(all: [Contact], kept: [Contact], peaks: [u16], limit: Int) -> Bool {
  (every contact in all {
    contact.is_matched_in(kept)
      or (contact.will_be_deep(contact.a, kept, peaks, limit)
        and contact.will_be_deep(contact.b, kept, peaks, limit))
  }) and every contact in kept { contact.is_one_of(all) }
}

// After a merge, the crossing is inside a region, or else is deep for both of its sides.
spec fn Contact.is_settled_by(self, numbers: [Int], peaks: [u16], limit: Int) -> Bool {
  moved = @renumbered(numbers)
  moved.a == moved.b or min(peaks.get(moved.a) else 0, peaks.get(moved.b) else 0) - @level >= limit
}

// However the regions go on to merge, once no faint crack is left among the crossings that were
// kept, none is left among those that were dropped.
pub proof fn no_faint_crack_is_forgotten(
  chart: Chart,
  kept: [Contact],
  limit: Int,
  numbers: [Int],
  later_peaks: [u16],
) {
  require chart.is_valid(), keeps_undecided(chart.contacts, kept, chart.peaks, limit)
  require keeps_peaks(chart.peaks, later_peaks, numbers)
  require every contact in kept { contact.is_settled_by(numbers, later_peaks, limit) }
  claim every contact in chart.contacts { contact.is_settled_by(numbers, later_peaks, limit) }
}
