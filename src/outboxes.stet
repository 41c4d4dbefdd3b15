// Holds the bands whose labels are certain, and writes them in order at a steady pace.
import io
import ./bands { Band }

// When a large floe ends, many bands become certain at once, and no thread can get far ahead while
// they're written. So they're written at most this much faster than bands are being divided.
const max_catch_up = 1.4

pub type Outbox<T> {
  output: T,  // what the bands are written to
  keeps_bands: Bool,
  pace: F64,             // how many bands may be written for each batch
  allowance: F64 = 0.0,  // how many may be written now
  waiting: Deque<Band> = Deque(),
  kept: List<Band> = [],
}

// The counts are the whole picture's.
pub fn new<T: Owned>(
  take output: T,
  keeps_bands: Bool,
  band_count: Size,
  batch_count: Size,
) -> Outbox<T> {
  Outbox { output, keeps_bands, pace: max_catch_up * F64(band_count) / F64(batch_count) }
}

// Call this once for each batch, with the bands that it has finished, even if there are none.
pub inline fn Outbox.add<T: Owned>(
  edit self,
  take finished: List<Band>,
  write: fn(edit T, Band) fails io.Error,
) {
  for band in take finished { @waiting.push_back(band) }
  @allowance = min(@allowance + @pace, 1.0 + @pace)
  while @allowance >= 1.0 and @write_next(write) { @allowance -= 1.0 }
}

// Writes all that's still waiting. Returns the bands that were kept, and the output.
pub inline fn Outbox.finish<T: Owned>(
  take self,
  write: fn(edit T, Band) fails io.Error,
) -> (List<Band>, T) {
  var rest = self
  while rest.write_next(write) {}
  (take rest.kept, take rest.output)
}

// Returns false if no band is waiting.
inline fn Outbox.write_next<T: Owned>(edit self, write: fn(edit T, Band) fails io.Error) -> Bool {
  band = @waiting.pop_front() else return false
  write(edit @output, band)
  if @keeps_bands { @kept.push(band) }
  true
}
