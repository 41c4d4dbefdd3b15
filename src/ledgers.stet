// Gives floes their labels while the rest of the picture is still being divided.
//
// Each region gets an *id* when it's first seen, in the reading order of their first pixels, and
// regions that merge keep the lower id. So the labels go to the ids that are left, in order. Id 0
// is the water.
import ./censuses { Census }
import ./shapes { Shape }

pub type Ledger {
  pub readonly kept: InUse = InUse { oldest: 0, rest: 1 },  // the ids that it hasn't forgotten

  // For each id from `kept.rest` on. Below `labeled` that's its label, and from there on it's the
  // id that it merged with, or its own.
  entries: Deque<u32> = Deque(),
  pub readonly labeled: Size = 1,
  oldest_label: u32 = 0,
  unlabeled_shapes: Deque<Shape> = Deque(),
  census: Census = Census.new(),
  pub readonly given: ProofOnly<List<u32>> = proof_only([0]),  // each id's label, forgotten or not
}
  claim @given.size == @labeled and 1 <= @kept.rest <= @labeled <= @kept.rest + @entries.size
  // The water's label is 0, and every other is that of a floe in the census.
  claim every id, label in @given { (label == 0) == (id == 0) and label <= @census.size }
  // What it remembers is what it gave out.
  claim every id in @kept.rest..@labeled { @entries[id - @kept.rest] == @given[id] }
  claim if @kept.oldest < @kept.rest { @oldest_label == @given[@kept.oldest] }
  claim every id in @labeled..@kept.rest + @entries.size { 1 <= @entries[id - @kept.rest] <= id }
  // A label never changes.
  claim every method { (old @given).is_prefix_of(@given) }

// The ids that were in use at some point: the water's, `oldest`, and those from `rest` on.
pub data InUse { oldest: Size, rest: Size } where oldest <= rest

pub fn InUse.has(self, id: Size) -> Bool { id >= @rest or id == 0 or id == @oldest }

pub spec fn InUse.has_all(self, later: InUse) -> Bool { @has(later.oldest) and @rest <= later.rest }

pub fn Ledger.new() -> Ledger { Ledger {} }

pub fn Ledger.id_count(self) -> Size { @kept.rest + @entries.size }

pub spec fn Ledger.end(self) -> Int { @kept.rest + @entries.size }

// The id that this one will take its label from. It's the water's if the id isn't waiting for one.
pub spec fn Ledger.parent(self, id: Int) -> u32 {
  if @labeled <= id < @end() { @entries[id - @kept.rest] } else { 0 }
}

// No id from `first` on needs the label of one that's out of use.
pub spec fn Ledger.needs_only(self, in_use: InUse, first: Int) -> Bool {
  every id in first..@end() { in_use.has(@parent(id)) }
}

// It has gained only new ids, and merges with the ones in `ids`.
pub spec fn Ledger.extends(self, before: Ledger, ids: [u32]) -> Bool {
  @kept == before.kept and @end() >= before.end() and every id in 0..@end() {
    @parent(id) == before.parent(id)
      or (@parent(id) == id and id >= before.end())
      or ids.has(@parent(id))
  }
}

pub fn Ledger.new_id(edit self) -> u32 {
  claim result == (old self).end() and @extends(old self, [])

  id = u32(@id_count())
  @entries.push_back(id)
  @unlabeled_shapes.push_back(Shape {})
  id
}

// Returns the id of the merged region.
pub fn Ledger.merge(edit self, a: u32, b: u32) -> u32 {
  require max(a, b) >= @labeled
  proved require min(a, b) > 0
  claim result == min(a, b) and @parent(max(a, b)) == result and @extends(old self, [result])

  @entries[max(a, b) - @kept.rest] = min(a, b)
  min(a, b)
}

// Records the shape of a region that can't change any more, and so is a floe.
pub fn Ledger.finish(edit self, id: u32, shape: Shape) {
  proved require @kept.has(id)
  claim @extends(old self, [])

  if id < @labeled {
    @census.fill_in(@label(id) - 1, shape)
  } else {
    @unlabeled_shapes[id - @labeled] = shape
  }
}

// Gives out every label that's certain. `unfinished` has the ids of all the regions that may still
// change. The oldest of those keeps its id whatever happens, so even a floe as tall as the picture
// holds nothing up.
pub fn Ledger.give_labels(edit self, unfinished: [u32]) -> InUse {
  proved require @needs_only(@kept, 0)
  claim are_the_oldest(result, unfinished, @end()) and result.rest <= @labeled
  claim @end() == (old self).end() and @extends(old self, [0])

  // Ids that merged share a label, and any other gets one that's never been given.
  claim every id in old @labeled..@labeled { is_right_label(@given, id, (old self).parent(id)) }

  in_use = find_oldest(unfinished, @id_count())
  while @labeled < in_use.rest {
    invariant every id in @labeled..@end() { @parent(id) == (old self).parent(id) }

    @label_next()
  }

  in_use
}

spec fn is_right_label(given: [u32], id: Int, parent: Int) -> Bool {
  0 <= parent <= id < given.size
    and if parent == id {
      every earlier in 0..id { given[earlier] < given[id] }
    } else {
      given[id] == given[parent]
    }
}

inline fn Ledger.label_next(edit self) {
  proved require @labeled < @end(), @kept.has(@parent(@labeled))
  claim @labeled == old @labeled + 1 and @end() == (old self).end() and @kept == old @kept
  claim every id in @labeled..@end() { @parent(id) == (old self).parent(id) }
  claim is_right_label(@given, old @labeled, (old self).parent(old @labeled))

  shape = @unlabeled_shapes.pop_front() else panic("each id without a label has a shape")
  parent = @entries[@labeled - @kept.rest]
  if parent == @labeled { @census.push(shape) }
  label = if parent == @labeled { u32(@census.size) } else { @label(parent) }
  @entries[@labeled - @kept.rest] = label
  @labeled += 1
  @given = proof_only(@given + [label])
}

// `in_use` has all of these ids, and starts from two of them, or from `end` if there are too few.
pub spec fn are_the_oldest(in_use: InUse, ids: [u32], end: Int) -> Bool {
  (every id in ids { in_use.has(id) })
    and in_use.rest <= end
    and (in_use.oldest == end or any id in ids { id == in_use.oldest })
    and (in_use.rest == end
      or (in_use.oldest < in_use.rest and any id in ids { id == in_use.rest }))
}

fn find_oldest(ids: [u32], end: Size) -> InUse {
  claim are_the_oldest(result, ids, end)

  var oldest = end, rest = end
  for id in ids {
    if id != oldest { rest = min(rest, max(oldest, id)) }
    oldest = min(oldest, id)
  }

  InUse { oldest, rest }
}

pub fn Ledger.label(self, id: u32) -> u32 {
  require id < @labeled, @kept.has(id)

  // Nothing ever asks for an id that's been forgotten. The line above would stop the run if it did.
  proved require @kept.has(id)
  claim result == @given[id]

  if id >= @kept.rest { @entries[id - @kept.rest] } else if id == 0 { 0 } else { @oldest_label }
}

// Forgets the labels of the ids that had gone out of use by then.
pub fn Ledger.keep_only(edit self, in_use: InUse) {
  require in_use.rest <= @labeled
  proved require @kept.has_all(in_use)
  claim @kept == in_use and @labeled == old @labeled and @end() == (old self).end()
  claim every id in 0..@end() { @parent(id) == (old self).parent(id) }

  if in_use.oldest < in_use.rest { @oldest_label = @label(u32(in_use.oldest)) }
  for forgotten in 0..in_use.rest - @kept.rest {
    invariant forgotten <= old @entries.size
      and @entries.items() == (old @entries).items()[forgotten..]

    @entries.pop_front()
  }

  @kept = in_use
}

pub fn Ledger.into_census(take self) -> Census { take @census }
