// Gives floes their labels while the rest of the picture is still being divided.
//
// Each region gets an *id* when it's first seen, in the reading order of their first pixels, and
// regions that merge keep the lower id. So the labels go to the ids that are left, in order. Id 0
// is the water.
import ./censuses { Census }
import ./shapes { Shape }

pub type Ledger {
  // Below `labeled` an id has its label. From there on it has the id that it merged with, or its
  // own.
  entries: List<u32> = [0],
  pub readonly labeled: Size = 1,
  unlabeled_shapes: Deque<Shape> = Deque(),
  census: Census = Census.new(),
}

pub fn Ledger.new() -> Ledger { Ledger {} }

pub fn Ledger.id_count(self) -> Size { @entries.size }

pub fn Ledger.new_id(edit self) -> u32 {
  id = u32(@entries.size)
  @entries.push(id)
  @unlabeled_shapes.push_back(Shape {})
  id
}

// Returns the id of the merged region.
pub fn Ledger.merge(edit self, a: u32, b: u32) -> u32 {
  require max(a, b) >= @labeled

  @entries[max(a, b)] = min(a, b)
  min(a, b)
}

// Records the shape of a region that can't change any more, and so is a floe.
pub fn Ledger.finish(edit self, id: u32, shape: Shape) {
  if id < @labeled {
    @census.fill_in(@entries[id] - 1, shape)
  } else {
    @unlabeled_shapes[id - @labeled] = shape
  }
}

// Gives out every label that's certain. `unfinished` has the ids of all the regions that may still
// change. The oldest of those keeps its id whatever happens, so even a floe as tall as the picture
// holds nothing up.
pub fn Ledger.give_labels(edit self, unfinished: [u32]) {
  var oldest = @id_count(), next_oldest = @id_count()
  for id in unfinished {
    next_oldest = min(next_oldest, max(oldest, id))
    oldest = min(oldest, id)
  }

  while @labeled < next_oldest {
    shape = @unlabeled_shapes.pop_front() else panic("each id without a label has a shape")
    if @entries[@labeled] == @labeled {
      @census.push(shape)
      @entries[@labeled] = u32(@census.size)
    } else {
      @entries[@labeled] = @entries[@entries[@labeled]]
    }

    @labeled += 1
  }
}

pub fn Ledger.label(self, id: u32) -> u32 {
  require id < @labeled

  @entries[id]
}

pub fn Ledger.take_census(edit self) -> Census { replace(edit @census, Census.new()) }
