// Merges regions across the seams between tiles, a band at a time from the top.
//
// A region is *unfinished* while it touches the ice below the last band, or might merge with one
// that does. Only those are carried on to the next band.
import ./bands { Band, LabeledTile }
import ./censuses { Census }
import ./crossings
import ./ledgers { InUse, Ledger }
import ./merging { Crossing, Limit, Regions }
import ./parts { Edge, Part }
import ./shapes { Shape }
import ./tiles { Grid, Side, Tile }

pub type Survey {
  grid: Grid,
  limit: Limit,
  pub readonly tiles_added: Size = 0,
  parts: List<Part> = [],  // of the band that's being collected
  unfinished: Unfinished = Unfinished {},
  waiting: Deque<Waiting> = Deque(),
  ledger: Ledger = Ledger.new(),
}

// Region 0 is the water.
data Unfinished {
  regions: Regions = Regions { peaks: [0], is_open: [false], crossings: [] },
  shapes: List<Shape> = [Shape {}],
  ids: List<u32> = [0],
  edges: List<LowerEdge> = [],  // for each column of tiles
}

// `numbers` has the unfinished region that each of the tile's own is a part of.
data LowerEdge { edge: Edge, numbers: List<u32> }

// A band that has ids where its labels will be. They're all below `id_count`, and later bands
// have only those that are `in_use`.
data Waiting { band: Band, id_count: Size, in_use: InUse }

pub fn Survey.new(grid: Grid, limit: Limit) -> Survey { Survey { grid, limit } }

// Takes the tiles in reading order.
pub fn Survey.add(edit self, take part: Part) {
  @parts.push(part)
  @tiles_added += 1
  if @parts.size == @grid.columns() { @merge_band() }
}

// Returns the next band, if all of its labels are certain. After the last tile they all are.
pub fn Survey.next_band(edit self) -> Band? {
  if (try @waiting.first()).id_count > @ledger.labeled { return none }
  next = try @waiting.pop_front()
  var band = take next.band
  for edit tile in band.tiles {
    for edit label in tile.labels { label = @ledger.label(label) }
  }

  @ledger.keep_only(next.in_use)
  band
}

// Call this after the last tile.
pub fn Survey.take_census(edit self) -> Census { @ledger.take_census() }

fn Survey.merge_band(edit self) {
  found = @parts.take()
  var earlier = replace(edit @unfinished, Unfinished {})
  first_tile = @tiles_added - found.size

  // The regions from earlier bands come first, and then each tile's, whose water is left unused.
  var starts = List<u32>()
  for part in found {
    starts.push(u32(earlier.regions.peaks.size))
    earlier.regions.peaks.extend(part.peaks)
  }

  edit regions = earlier.regions
  regions.is_open = List.filled(regions.peaks.size, false)
  for i, part in found {
    tile = @grid.tile(first_tile + i)
    add_links(@grid, tile, part, starts[i], edit regions.crossings)
    if i > 0 {
      left = found[i - 1].edges[Int(Side.right)]
      add_seam(@grid, tile, :left, part, starts[i], left, a => starts[i - 1] + a, edit regions)
    }

    if earlier.edges.get(i) is some(above) {
      add_seam(@grid, tile, :up, part, starts[i], above.edge, a => above.numbers[a], edit regions)
    }

    below = part.edges[Int(Side.down)]
    for x, region in below.regions { regions.is_open[starts[i] + region] |= below.levels[x] != 0 }
  }

  merged = regions.merge(@limit)
  var totals = List.filled(regions.peaks.size, Shape {})
  for region, shape in earlier.shapes { totals[merged[region]].add(shape) }
  for i, part in found {
    for region, shape in part.shapes { totals[merged[starts[i] + region]].add(shape) }
  }

  ids = @assign_ids(earlier.ids, merged, totals)
  numbers = @carry_on(regions, totals, ids)
  in_use = @ledger.give_labels(@unfinished.ids[1..])

  var labeled = List<LabeledTile>()
  for i, part in take found {
    own = merged[starts[i]..starts[i] + part.peaks.size]
    edge = part.edges[Int(Side.down)]
    @unfinished.edges.push(LowerEdge { edge, numbers: own.map(region => numbers[region]) })
    width = @grid.tile(first_tile + i).width
    labeled.push(LabeledTile {
      width,
      runs: take part.runs,
      labels: own.map(region => ids[region]),
    })
  }

  band = Band { height: @grid.tile(first_tile).height, tiles: labeled }
  @waiting.push_back(Waiting { band, id_count: @ledger.id_count(), in_use })
}

// `start` is the number in the band of the tile's region 0.
fn add_links(grid: Grid, tile: Tile, part: Part, start: u32, edit found: List<Crossing>) {
  for link in part.links {
    (a, b) = crossings.sides(link)
    rank = crossings.rank(link, tile, grid.width)
    found.push(Crossing { a: start + a, b: start + b, rank })
  }
}

// Adds the crossings into a tile from the edge above it or on its left, whose regions have the
// numbers that `number_of` gives. Along a stretch between two regions, only the brightest matters.
inline fn add_seam(
  grid: Grid,
  tile: Tile,
  side: Side,
  part: Part,
  start: u32,
  far: Edge,
  number_of: fn(u16) -> u32,
  edit regions: Regions,
) {
  near = part.edges[Int(side)]
  is_downward = side == :up
  (first_pixel, step) = if is_downward {
    ((tile.top - 1) * grid.width + tile.left, 1)
  } else {
    (tile.top * grid.width + tile.left - 1, grid.width)
  }

  for along, region in near.regions {
    level = max(near.levels[along], far.levels[along])
    if level == 0 { continue }

    pair = (number_of(far.regions[along]), start + region)
    rank = merging.rank(level, first_pixel + along * step, is_downward)
    if regions.crossings.last() is some(last) and (last.a, last.b) == pair {
      regions.crossings[regions.crossings.size - 1].rank = max(last.rank, rank)
    } else {
      regions.crossings.push(Crossing { a: pair.0, b: pair.1, rank })
    }
  }
}

// Returns the id of each merged region. Those with no pixels are water.
fn Survey.assign_ids(edit self, earlier: [u32], merged: [u32], totals: [Shape]) -> List<u32> {
  var ids = List<u32>.filled(totals.size, 0)
  for region in 1..earlier.size {
    edit id = ids[merged[region]]
    id = if id == 0 { earlier[region] } else { @ledger.merge(id, earlier[region]) }
  }

  var fresh = List<(Int, Int)>()
  for region, shape in totals {
    if ids[region] == 0 and shape.pixels > 0 {
      fresh.push((Int(shape.top) * @grid.width + shape.first_x, region))
    }
  }

  fresh.sort_by_int(((first_pixel, _)) => first_pixel)
  for (_, region) in fresh { ids[region] = @ledger.new_id() }
  ids
}

// Keeps the unfinished regions, and returns their numbers among those. The rest are floes, and
// get 0.
fn Survey.carry_on(edit self, regions: Regions, totals: [Shape], ids: [u32]) -> List<u32> {
  undecided = regions.undecided_crossings(@limit)
  var is_unfinished = copy regions.is_open
  for crossing in undecided {
    (is_unfinished[crossing.a], is_unfinished[crossing.b]) = (true, true)
  }

  var numbers = List<u32>.filled(ids.size, 0)
  for region, id in ids {
    if is_unfinished[region] {
      numbers[region] = u32(@unfinished.ids.size)
      @unfinished.ids.push(id)
      @unfinished.shapes.push(totals[region])
      @unfinished.regions.peaks.push(regions.peaks[region])
    } else if id != 0 {
      @ledger.finish(id, totals[region])
    }
  }

  @unfinished.regions.crossings = undecided.map(crossing => Crossing {
    ..crossing,
    a: numbers[crossing.a],
    b: numbers[crossing.b],
  })

  numbers
}
