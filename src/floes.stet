// Divides a picture into floes. Each tile is divided by itself as far as it can be, and the regions
// that are left are then merged across the seams between tiles.
import parallel
import ./cells
import ./crossings
import ./merging { Crossing, Limit, Regions }
import ./pictures { Picture }
import ./parts { Part, Workspace }
import ./plateaus
import ./runs { Runs }
import ./shapes { Shape }
import ./tiles { Grid, Side, TileSize }

pub data Settings { water: u16, crack_limit: Limit, tile_size: TileSize }

// Labels count from 1, in the reading order of each floe's first pixel. Water's label is 0.
pub type Floes {
  pub readonly grid: Grid,
  pub readonly shapes: List<Shape>,  // the first is for label 1
  runs: List<Runs>,                  // for each tile
  label_of: List<List<u32>>,         // for each tile's regions
}

const tiles_per_workspace = 32

pub fn separate(picture: Picture, settings: Settings) -> Floes {
  grid = Grid { width: picture.width, height: picture.height, tile_size: settings.tile_size }

  shortcuts = plateaus.measure(picture, settings.water, grid)
  summaries = parallel
    .filled_by(grid.tile_count().ceil_div(tiles_per_workspace), batch => {
      var workspace = Workspace.new()
      first = batch * tiles_per_workspace
      List.filled_by(min(tiles_per_workspace, grid.tile_count() - first), i => {
        tile = grid.tile(first + i)
        workspace.divide(picture, tile, settings.water, settings.crack_limit, shortcuts[first + i])
      })
    })
    .flatten()

  starts = region_starts(summaries)
  var regions = all_regions(grid, summaries, starts)
  floe_of = regions.merge(settings.crack_limit)
  (label_of_floe, floe_shapes) = label_floes(summaries, starts, floe_of, regions.peaks.size)
  label_of = parallel.filled_by(summaries.size, number => {
    List.filled_by(summaries[number].peaks.size, region => {
      label_of_floe[floe_of[in_picture(starts[number], u32(region))]]
    })
  })

  Floes { grid, shapes: floe_shapes, runs: summaries.map(part => part.runs), label_of }
}

// Fills `labels` with those of one row of the picture.
pub fn Floes.read_row(self, y: Size, edit labels: [u32]) {
  require y < @grid.height, labels.size == @grid.width

  var bytes = List<u8>.filled(4 * (@grid.width + runs.longest), 0)
  first = y / @grid.tile_size * @grid.columns()
  for number in first..first + @grid.columns() {
    tile = @grid.tile(number)
    @runs[number].paint_row(y - tile.top, @label_of[number], edit bytes[4 * tile.left..])
  }

  for x, edit label in labels { label = bytes.load_le32(4 * x) }
}

// Returns how many regions of ice come before each tile's.
fn region_starts(summaries: [Part]) -> List<u32> {
  var starts = List<u32>(), count = 0
  for summary in summaries {
    starts.push(u32(count))
    count += summary.peaks.size - 1
  }

  starts
}

// Turns a region's number in its tile into its number in the whole picture. Water is 0 in both.
fn in_picture(start: u32, region: u32) -> u32 {
  if region == 0 { 0 } else { start + region }
}

fn all_regions(grid: Grid, summaries: [Part], starts: [u32]) -> Regions {
  var peaks: List<u16> = [0], found = List<Crossing>()
  for number, summary in summaries {
    peaks.extend(summary.peaks[1..])
    tile = grid.tile(number)
    for link in summary.links {
      (a, b) = crossings.sides(link)
      (cell, is_downward) = crossings.place(link)
      pixel = (tile.top + cells.y_of(cell)) * grid.width + tile.left + cells.x_of(cell)
      rank = merging.rank(crossings.level(link), pixel, is_downward)
      found.push(Crossing { a: starts[number] + a, b: starts[number] + b, rank })
    }

    add_seam(grid, summaries, starts, number, :right, edit found)
    add_seam(grid, summaries, starts, number, :down, edit found)
  }

  Regions { is_open: List.filled(peaks.size, false), peaks, crossings: found }
}

// Adds the crossings from a tile to the one on its right or below it.
fn add_seam(
  grid: Grid,
  summaries: [Part],
  starts: [u32],
  number: Size,
  side: Side,
  edit found: List<Crossing>,
) {
  neighbor = grid.neighbor(number, side) else return
  tile = grid.tile(number)
  is_downward = side == :down
  far_edge = summaries[neighbor].edges[Int(side.opposite())]
  near_edge = summaries[number].edges[Int(side)]
  for along, near_level in near_edge.levels {
    level = max(near_level, far_edge.levels[along])
    if level == 0 { continue }

    (x, y) = if is_downward { (along, tile.height - 1) } else { (tile.width - 1, along) }
    rank = merging.rank(level, (tile.top + y) * grid.width + tile.left + x, is_downward)
    found.push(Crossing {
      a: starts[number] + near_edge.regions[along],
      b: starts[neighbor] + far_edge.regions[along],
      rank,
    })
  }
}

// Returns the label of each merged region, and the shapes in the order of their labels.
fn label_floes(
  summaries: [Part],
  starts: [u32],
  floe_of: [u32],
  count: Size,
) -> (List<u32>, List<Shape>) {
  var totals = List.filled(count, Shape {})
  for number, summary in summaries {
    for region in 1..summary.shapes.size {
      totals[floe_of[starts[number] + region]].add(summary.shapes[region])
    }
  }

  var order = List.filled_by(count - 1, i => u32(i + 1))
  parallel.sort_by(edit order, floe => (totals[floe].top, totals[floe].first_x))
  var labels = List<u32>.filled(count, 0)
  for i, floe in order { labels[floe] = u32(i + 1) }
  (labels, parallel.map(order, floe => totals[floe]))
}
