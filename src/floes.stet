// Divides a picture into floes. Each tile is divided by itself as far as it can be, and the regions
// that are left are then merged across the seams between tiles.
import parallel
import ./basins
import ./merging { Crossing, Limit, Regions }
import ./pictures { Picture }
import ./plateaus
import ./shapes { Shape }
import ./tiles { Grid, Side, Tile, TileSize }

pub data Settings { water: u16, crack_limit: Limit, tile_size: TileSize }

// Labels count from 1, in the reading order of each floe's first pixel. Water's label is 0.
pub type Floes {
  pub readonly grid: Grid,
  pub readonly shapes: List<Shape>,  // the first is for label 1
  region_of: List<List<u32>>,        // for each tile's cells
  label_of: List<List<u32>>,         // for each tile's regions
}

// What a tile passes on to the merge across seams. Its region 0 is the water.
data Summary {
  peaks: List<u16>,
  shapes: List<Shape>,
  crossings: List<Crossing>,
  edges: List<List<EdgePixel>>,  // for each side
}

data EdgePixel { region: u32, level: u16, steps_out: Bool }

pub fn separate(picture: Picture, settings: Settings) -> Floes {
  grid = Grid { width: picture.width, height: picture.height, tile_size: settings.tile_size }

  // Each tile's distances are overwritten with its regions, since they're most of the memory in
  // use.
  var cells = plateaus.measure(picture, settings.water, grid)
  var summaries =
    List.filled(cells.size, Summary { peaks: [], shapes: [], crossings: [], edges: [] })
  parallel.each_index(cells.size, number => {
    summaries[number] = divide_tile(picture, settings, grid, number, edit cells[number])
  })

  starts = region_starts(summaries)
  var regions = all_regions(grid, summaries, starts)
  floe_of = regions.merge(settings.crack_limit)
  (label_of_floe, floe_shapes) = label_floes(summaries, starts, floe_of, regions.peaks.size)
  label_of = parallel.filled_by(summaries.size, number => {
    List.filled_by(summaries[number].peaks.size, region => {
      label_of_floe[floe_of[in_picture(starts[number], u32(region))]]
    })
  })

  Floes { grid, shapes: floe_shapes, region_of: cells, label_of }
}

// Fills `labels` with those of one row of the picture.
pub fn Floes.read_row(self, y: Size, edit labels: [u32]) {
  require y < @grid.height, labels.size == @grid.width

  first = y / @grid.tile_size * @grid.columns()
  for number in first..first + @grid.columns() {
    tile = @grid.tile(number)
    label_of = @label_of[number]
    regions = @region_of[number][tile.cell(0, y - tile.top)..tile.cell(tile.width, y - tile.top)]
    edit part = labels[tile.left..tile.left + tile.width]
    for x, region in regions { part[x] = label_of[region] }
  }
}

// `cells` has the tile's distances at first, and is left with the region of each cell.
fn divide_tile(
  picture: Picture,
  settings: Settings,
  grid: Grid,
  number: Size,
  edit cells: [u32],
) -> Summary {
  tile = grid.tile(number)
  levels = tile.levels(picture, settings.water)
  pieces = basins.climb(tile, levels, cells)

  var is_open = List.filled(pieces.peaks.size, false)
  for side in Side.all {
    if grid.neighbor(number, side) is none { continue }
    for along in 0..tile.edge_length(side) {
      is_open[pieces.piece_of[tile.edge_cell(side, along)]] = true
    }
  }

  crossings = crossings_inside(tile, picture.width, levels, pieces.piece_of)
  var regions = Regions { peaks: pieces.peaks, is_open, crossings }
  region_of_piece = regions.merge(settings.crack_limit)
  for cell, piece in pieces.piece_of { cells[cell] = region_of_piece[piece] }

  edges = Side.all.map(side => {
    List.filled_by(tile.edge_length(side), along => {
      cell = tile.edge_cell(side, along)
      steps_out = pieces.steps_out[Int(side)][along]
      EdgePixel { region: cells[cell], level: levels[cell], steps_out }
    })
  })

  Summary {
    peaks: regions.peaks,
    shapes: shapes.measure(tile, cells, regions.peaks.size),
    crossings: regions.undecided_crossings(settings.crack_limit),
    edges,
  }
}

// Pieces of one flat peak meet at the peak's own level, so they merge whatever the limit is.
simd fn crossings_inside(
  tile: Tile,
  picture_width: Size,
  levels: [u16],
  piece_of: [u32],
) -> List<Crossing> {
  var crossings = List<Crossing>()
  for y in 0..tile.height {
    first_pixel = (tile.top + y) * picture_width + tile.left
    for is_downward in [false, true] {
      offset = if is_downward { tile.stride() } else { 1 }
      near = levels[tile.cell(0, y)..]
      far = near[offset..]
      tile.search_row(
        piece_of,
        y,
        offset,
        (a, b) => (a != b) & (min(a, b) != 0),
        (x, a, b) => {
          rank = merging.rank(min(near[x], far[x]), first_pixel + x, is_downward)
          crossings.push(Crossing { a, b, rank })
        },
      )
    }
  }

  crossings
}

// Returns how many regions of ice come before each tile's.
fn region_starts(summaries: [Summary]) -> List<u32> {
  var starts = List<u32>(), count = 0
  for summary in summaries {
    starts.push(u32(count))
    count += summary.peaks.size - 1
  }

  starts
}

// Turns a region's number in its tile into its number in the whole picture. Water is 0 in both.
fn in_picture(start: u32, region: u32) -> u32 {
  if region == 0 { 0 } else { start + region }
}

fn all_regions(grid: Grid, summaries: [Summary], starts: [u32]) -> Regions {
  var peaks: List<u16> = [0], crossings = List<Crossing>()
  for number, summary in summaries {
    peaks.extend(summary.peaks[1..])
    for Crossing { a, b, rank } in summary.crossings {
      crossings.push(Crossing { a: starts[number] + a, b: starts[number] + b, rank })
    }

    add_seam(grid, summaries, starts, number, :right, edit crossings)
    add_seam(grid, summaries, starts, number, :down, edit crossings)
  }

  Regions { is_open: List.filled(peaks.size, false), peaks, crossings }
}

// Adds the crossings from a tile to the one on its right or below it.
fn add_seam(
  grid: Grid,
  summaries: [Summary],
  starts: [u32],
  number: Size,
  side: Side,
  edit crossings: List<Crossing>,
) {
  neighbor = grid.neighbor(number, side) else return
  tile = grid.tile(number)
  is_downward = side == :down
  far_edge = summaries[neighbor].edges[Int(side.opposite())]
  for along, near in summaries[number].edges[Int(side)] {
    far = far_edge[along]
    if near.region == 0 or far.region == 0 { continue }

    // Where a path crosses the seam there's no crack at all. No peak is above the highest level, so
    // such pieces always merge, and do so before any crack is judged.
    level = if near.steps_out or far.steps_out {
      u16.max_value()
    } else {
      min(near.level, far.level)
    }

    (x, y) = if is_downward { (along, tile.height - 1) } else { (tile.width - 1, along) }
    rank = merging.rank(level, (tile.top + y) * grid.width + tile.left + x, is_downward)
    crossings.push(Crossing {
      a: starts[number] + near.region,
      b: starts[neighbor] + far.region,
      rank,
    })
  }
}

// Returns the label of each merged region, and the shapes in the order of their labels.
fn label_floes(
  summaries: [Summary],
  starts: [u32],
  floe_of: [u32],
  count: Size,
) -> (List<u32>, List<Shape>) {
  var totals = List.filled(count, Shape {})
  for number, summary in summaries {
    for region in 1..summary.shapes.size {
      totals[floe_of[starts[number] + region]].add(summary.shapes[region])
    }
  }

  var order = List.filled_by(count - 1, i => u32(i + 1))
  parallel.sort_by(edit order, floe => (totals[floe].top, totals[floe].first_x))
  var labels = List<u32>.filled(count, 0)
  for i, floe in order { labels[floe] = u32(i + 1) }
  (labels, parallel.map(order, floe => totals[floe]))
}
