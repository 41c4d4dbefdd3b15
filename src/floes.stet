// Divides a picture into floes. Each tile is divided by itself as far as it can be, and the regions
// that are left are then merged across the seams between tiles.
import parallel
import ./bands { Band }
import ./merging { Limit }
import ./parts { Workspace }
import ./pictures { Picture }
import ./plateaus
import ./seams { Survey }
import ./shapes { Shape }
import ./tiles { Grid, TileSize }

pub data Settings { water: u16, crack_limit: Limit, tile_size: TileSize }

// Labels count from 1, in the reading order of each floe's first pixel. Water's label is 0.
pub data Floes { grid: Grid, shapes: List<Shape>, bands: List<Band> }

const tiles_per_workspace = 32

pub fn separate(picture: Picture, settings: Settings) -> Floes {
  grid = Grid { width: picture.width, height: picture.height, tile_size: settings.tile_size }
  shortcuts = plateaus.measure(picture, settings.water, grid)
  batches = parallel.filled_by(grid.tile_count().ceil_div(tiles_per_workspace), batch => {
    var workspace = Workspace.new()
    first = batch * tiles_per_workspace
    List.filled_by(min(tiles_per_workspace, grid.tile_count() - first), i => {
      tile = grid.tile(first + i)
      workspace.divide(picture, tile, settings.water, settings.crack_limit, shortcuts[first + i])
    })
  })

  var survey = Survey.new(grid, settings.crack_limit), finished = List<Band>()
  for batch in take batches {
    for part in take batch { survey.add(part) }
    while survey.next_band() is some(band) { finished.push(band) }
  }

  Floes { grid, shapes: survey.ledger.shapes, bands: finished }
}
