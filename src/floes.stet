// Divides a picture into floes. Threads divide its tiles as far as they can be by themselves, and
// the regions that are left are merged across the seams between tiles, from the top down.
import cores
import io
import ./bands { Band }
import ./batches { Batch }
import ./censuses { Census }
import ./interrupts
import ./landscapes { Landscape }
import ./merging { Limit }
import ./outboxes
import ./parts { Part, Workspace }
import ./plateaus
import ./probes
import ./relays { Relay, Turn }
import ./seams { Survey }
import ./slopes { Shortcut }
import ./sources { Source }
import ./tiles { Grid, TileSize }

pub data Settings { crack_limit: Limit, tile_size: TileSize }

// Labels count from 1, in the reading order of each floe's first pixel. Water's label is 0. `bands`
// is empty if they weren't kept.
pub data Floes { grid: Grid, census: Census, bands: List<Band> }

locked port Surveying = Relay { hand_in, hand_back, is_stalled, resume, take_census }

// What a thread needs for a batch. Clearing that much memory is slow, so they're passed around.
data Desk { workspace: Workspace, scratch: landscapes.Scratch }

type SpareDesks { desks: List<Desk> = [] }

locked port Desks = SpareDesks { borrow, give_back }

fn SpareDesks.borrow(edit self) -> Desk? { @desks.pop() }
fn SpareDesks.give_back(edit self, take desk: Desk) { @desks.push(desk) }

// Keeps the whole labeled picture if `keeps_bands` is true.
pub fn separate(landscape: Landscape, settings: Settings, keeps_bands: Bool) -> Floes {
  separate_into(landscape, settings, keeps_bands, (), (_, _) => {}).0
}

// Also calls `write` with each band in order, as soon as its labels are certain. That may be on any
// thread, so what it writes to is passed along as `output`, and returned at the end.
pub inline fn separate_into<T: Owned>(
  landscape: Landscape,
  settings: Settings,
  keeps_bands: Bool,
  take output: T,
  write: concurrent fn(edit T, Band) fails io.Error,
) -> (Floes, T) {
  claim if succeeds { Source.check_unchanged returned _ }

  header = landscape.source.header
  grid = Grid { width: header.width, height: header.height, tile_size: settings.tile_size }
  jobs = batches.cut(grid, probes.reach)
  with Surveying = Relay.new(Survey.new(grid, settings.crack_limit)), Desks = SpareDesks {} {
    var outbox = outboxes.new(output, keeps_bands, grid.rows(), jobs.size)
    var shortcuts: List<List<Shortcut>>? = none

    // The second time round, if there is one, the shortcuts are known and nothing can stall.
    loop {
      next_tile = Surveying.resume()
      outbox = cores.fold(
        jobs[jobs.partition_point(batch => batch.first_tile < next_tile)..],
        :in_order,
        outbox,
        batch => {
          interrupts.check()
          if Surveying.is_stalled() { return List<Band>() }
          survey(batch, divide(landscape, settings.crack_limit, grid, batch, shortcuts))
        },
        (edit so_far, take finished) => so_far.add(finished, write),
      )

      if not Surveying.is_stalled() { break }
      shortcuts = measure_plateaus(landscape, grid, jobs)
    }

    landscape.source.check_unchanged()
    (kept, written) = take outbox.finish(write)
    (Floes { grid, census: Surveying.take_census(), bands: kept }, written)
  }
}

// Hands in a batch, and returns the bands that this completes, which come after any earlier
// batch's.
fn survey(batch: Batch, take found: List<Part>?) -> List<Band> {
  var turn = Surveying.hand_in(batch.first_tile, found), finished = List<Band>()
  while turn.take() is some(taken) {
    Turn { survey: held, batch: next } = take taken
    var adding = held
    for part in take next { adding = adding.with_part(part) }
    while adding.next_band() is some(band) { finished.push(band) }
    turn = Surveying.hand_back(adding)
  }

  finished
}

// Returns each tile's shortcuts.
fn measure_plateaus(landscape: Landscape, grid: Grid, jobs: [Batch]) -> List<List<Shortcut>> {
  found = cores.map(jobs, batch => {
    interrupts.check()
    var planes = Box.of(plateaus.Planes {}), scratch = landscapes.Scratch {}
    landscape.with_window(batch.window, edit scratch, window => {
      List.filled_by(batch.tile_count, i => {
        tile = window.locate(grid.tile(batch.first_tile + i))
        plateaus.find(window.picture, tile, landscape.water, edit planes)
      })
    })
  })

  var all = List<plateaus.Plateaus>()
  for some_tiles in take found { all.append(some_tiles) }
  plateaus.settle(grid, all)
}

fn divide(
  landscape: Landscape,
  crack_limit: Limit,
  grid: Grid,
  batch: Batch,
  shortcuts: List<List<Shortcut>>?,
) -> List<Part>? {
  var desk = Desks.borrow() else Desk { workspace: Workspace.new(), scratch: landscapes.Scratch {} }
  var found = List<Part>()
  landscape.with_window(batch.window, edit desk.scratch, window => {
    for number in batch.first_tile..batch.first_tile + batch.tile_count {
      known: [Shortcut]? = if shortcuts is some(all) { all[number][..] } else { none }
      tile = grid.tile(number)
      part = desk.workspace.divide(window, tile, landscape.water, crack_limit, known) else break
      found.push(part)
    }
  })

  Desks.give_back(desk)
  if found.size == batch.tile_count { found } else { none }
}
