// Passes the survey from thread to thread, so that it gets the batches in order and nobody waits.
//
// A thread that finishes a batch hands it in. If it's the next one, that thread gets a *turn*: it
// takes the survey away, and adds batches to it for as long as the next has been handed in. So a
// later turn always begins at a later batch.
import ./censuses { Census }
import ./parts { Part }
import ./seams { Survey }

pub type Relay {
  survey: Survey?,                       // none during a turn
  early: Map<Size, List<Part>> = Map(),  // by the number of the batch's first tile
  has_stalled: Bool = false,
}

pub data Turn { survey: Survey, batch: List<Part> }

pub fn Relay.new(take survey: Survey) -> Relay { Relay { survey } }

// A batch that's none couldn't be divided until the plateaus are measured, and stalls the work.
pub fn Relay.hand_in(edit self, first_tile: Size, take batch: List<Part>?) -> Turn? {
  if take batch is some(found) { @early[first_tile] = found } else { @has_stalled = true }
  @hand_back(try @survey.take())
}

// Ends a turn, unless the next batch is ready.
pub fn Relay.hand_back(edit self, take survey: Survey) -> Turn? {
  if @early.swap_remove(survey.tiles_added) is some(batch) { return Turn { survey, batch } }
  @survey = survey
  none
}

pub fn Relay.is_stalled(self) -> Bool { @has_stalled }

// Returns the number of the tile to go on from.
pub fn Relay.resume(edit self) -> Size {
  @early.clear()
  @has_stalled = false
  @survey?.tiles_added else panic("no turn is under way")
}

pub fn Relay.take_census(edit self) -> Census {
  survey = @survey.take() else panic("no turn is under way")
  survey.into_census()
}
