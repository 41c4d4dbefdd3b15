// Divides a picture into floes. Threads divide its tiles as far as they can be by themselves, and
// the regions that are left are merged across the seams between tiles, from the top down.
import cores
import io
import ./bands { Band }
import ./batches { Batch }
import ./cells
import ./merging { Limit }
import ./parts { Part, Workspace }
import ./plateaus
import ./seams { Survey }
import ./shapes { Shape }
import ./slopes { Shortcut }
import ./sources { Source }
import ./tiles { Grid, TileSize }

pub data Settings { water: u16, crack_limit: Limit, tile_size: TileSize }

// Labels count from 1, in the reading order of each floe's first pixel. Water's label is 0.
// `shapes` is in the order of the labels, and `bands` is empty if they weren't kept.
pub data Floes { grid: Grid, shapes: List<Shape>, bands: List<Band> }

// Batches are finished in any order, and wait here for their turn in the survey.
type Progress { survey: Survey, early: Map<Size, List<Part>> = Map() }

locked port Surveying = Progress { hand_in, take_shapes }

// Returns the bands that this batch completes. So those of later batches come later in the picture.
fn Progress.hand_in(edit self, first_tile: Size, take found: List<Part>) -> List<Band> {
  @early[first_tile] = found
  while @early.swap_remove(@survey.tiles_added) is some(next) {
    for part in take next { @survey.add(part) }
  }

  var finished = List<Band>()
  while @survey.next_band() is some(band) { finished.push(band) }
  finished
}

fn Progress.take_shapes(edit self) -> List<Shape> { @survey.take_shapes() }

// Keeps the whole labeled picture if `keeps_bands` is true.
pub fn separate(source: Source, settings: Settings, keeps_bands: Bool) -> Floes {
  separate_into(source, settings, keeps_bands, (), (_, _) => {}).0
}

// Also calls `write` with each band in order, as soon as its labels are certain. That may be on any
// thread, so what it writes to is passed along as `output`, and returned at the end.
pub inline fn separate_into<T: Owned>(
  source: Source,
  settings: Settings,
  keeps_bands: Bool,
  take output: T,
  write: concurrent fn(edit T, Band) fails io.Error,
) -> (Floes, T) {
  grid = Grid {
    width: source.header.width,
    height: source.header.height,
    tile_size: settings.tile_size,
  }

  jobs = batches.cut(grid, cells.margin)
  shortcuts = measure_plateaus(source, settings.water, grid, jobs)
  with Surveying = Progress { survey: Survey.new(grid, settings.crack_limit) } {
    Written { output: written, kept } = take cores.fold(
      jobs,
      :in_order,
      Written { output, kept: [] },
      batch => Surveying.hand_in(
        batch.first_tile,
        divide(source, settings, grid, batch, shortcuts),
      ),
      (edit so_far, take finished) => {
        for band in finished { write(edit so_far.output, band) }
        if keeps_bands { so_far.kept.append(finished) }
      },
    )

    source.check_unchanged()
    (Floes { grid, shapes: Surveying.take_shapes(), bands: kept }, written)
  }
}

data Written<T> { output: T, kept: List<Band> }

// Returns each tile's shortcuts.
fn measure_plateaus(source: Source, water: u16, grid: Grid, jobs: [Batch]) -> List<List<Shortcut>> {
  found = cores.map(jobs, batch => {
    var planes = Box.of(plateaus.Planes {})
    source.with_window(batch.window, window => {
      List.filled_by(batch.tile_count, i => {
        tile = window.locate(grid.tile(batch.first_tile + i))
        plateaus.find(window.picture, tile, water, edit planes)
      })
    })
  })

  var all = List<plateaus.Plateaus>()
  for some_tiles in take found { all.append(some_tiles) }
  plateaus.settle(grid, all)
}

fn divide(
  source: Source,
  settings: Settings,
  grid: Grid,
  batch: Batch,
  shortcuts: [List<Shortcut>],
) -> List<Part> {
  var workspace = Workspace.new()
  source.with_window(batch.window, window => {
    List.filled_by(batch.tile_count, i => {
      number = batch.first_tile + i
      tile = grid.tile(number)
      workspace.divide(window, tile, settings.water, settings.crack_limit, shortcuts[number])
    })
  })
}
