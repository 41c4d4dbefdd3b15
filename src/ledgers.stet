// Gives floes their labels while the rest of the picture is still being divided.
//
// Each region gets an *id* when it's first seen, in the reading order of their first pixels, and
// regions that merge keep the lower id. So the labels go to the ids that are left, in order. Id 0
// is the water.
import ./censuses { Census }
import ./shapes { Shape }

pub type Ledger {
  // For each id from `first` on. Below `labeled` that's its label, and from there on it's the id
  // that it merged with, or its own.
  entries: Deque<u32> = Deque(),
  first: Size = 1,
  pub readonly labeled: Size = 1,
  oldest_label: u32 = 0,  // of the only id below `first` that's still in use, apart from the water
  unlabeled_shapes: Deque<Shape> = Deque(),
  census: Census = Census.new(),
}

// The ids that were in use at some point: `oldest`, and those from `rest` on.
pub data InUse { oldest: Size, rest: Size }

pub fn Ledger.new() -> Ledger { Ledger {} }

pub fn Ledger.id_count(self) -> Size { @first + @entries.size }

pub fn Ledger.new_id(edit self) -> u32 {
  id = u32(@id_count())
  @entries.push_back(id)
  @unlabeled_shapes.push_back(Shape {})
  id
}

// Returns the id of the merged region.
pub fn Ledger.merge(edit self, a: u32, b: u32) -> u32 {
  require max(a, b) >= @labeled

  @entries[max(a, b) - @first] = min(a, b)
  min(a, b)
}

// Records the shape of a region that can't change any more, and so is a floe.
pub fn Ledger.finish(edit self, id: u32, shape: Shape) {
  if id < @labeled {
    @census.fill_in(@label(id) - 1, shape)
  } else {
    @unlabeled_shapes[id - @labeled] = shape
  }
}

// Gives out every label that's certain. `unfinished` has the ids of all the regions that may still
// change. The oldest of those keeps its id whatever happens, so even a floe as tall as the picture
// holds nothing up.
pub fn Ledger.give_labels(edit self, unfinished: [u32]) -> InUse {
  var oldest = @id_count(), next_oldest = @id_count()
  for id in unfinished {
    next_oldest = min(next_oldest, max(oldest, id))
    oldest = min(oldest, id)
  }

  while @labeled < next_oldest {
    shape = @unlabeled_shapes.pop_front() else panic("each id without a label has a shape")
    parent = @entries[@labeled - @first]
    if parent == @labeled { @census.push(shape) }
    label = if parent == @labeled { u32(@census.size) } else { @label(parent) }
    @entries[@labeled - @first] = label
    @labeled += 1
  }

  InUse { oldest, rest: next_oldest }
}

pub fn Ledger.label(self, id: u32) -> u32 {
  require id < @labeled

  if id >= @first { @entries[id - @first] } else if id == 0 { 0 } else { @oldest_label }
}

// Forgets the labels of the ids that had gone out of use by then.
pub fn Ledger.keep_only(edit self, in_use: InUse) {
  if in_use.oldest < in_use.rest { @oldest_label = @label(u32(in_use.oldest)) }
  while @first < in_use.rest {
    @entries.pop_front()
    @first += 1
  }
}

pub fn Ledger.take_census(edit self) -> Census { replace(edit @census, Census.new()) }
