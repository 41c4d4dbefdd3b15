// Merges regions across the seams between tiles, a band at a time from the top.
//
// A region is *unfinished* while it touches the ice below the last band, or might merge with one
// that does. Only those are carried on to the next band.
part proofs/seams

import ./bands { Band, LabeledTile }
import ./censuses { Census }
import ./crossings
import ./ledgers { InUse, Ledger }
import ./merging { Crossing, Limit, Regions }
import ./parts { Edge, Part }
import ./shapes { Shape }
import ./tiles { Grid, Side, Tile }

pub type Survey {
  grid: Grid,
  limit: Limit,
  pub readonly tiles_added: Size = 0,
  parts: List<Part> = [],  // of the band that's being collected
  unfinished: Unfinished = Unfinished {},
  waiting: Deque<Waiting> = Deque(),
  ledger: Ledger = Ledger.new(),
}
  // No id is forgotten, or is due to be, while anything still needs it.
  claim forgets_in_turn(@ledger, @unfinished.ids, @waiting.items())

// Region 0 is the water.
data Unfinished {
  regions: Regions = Regions { peaks: [0], is_open: [false], crossings: [] },
  shapes: List<Shape> = [Shape {}],
  ids: List<u32> = [0],
  edges: List<LowerEdge> = [],  // for each column of tiles
}

// `numbers` has the unfinished region that each of the tile's own is a part of.
data LowerEdge { edge: Edge, numbers: List<u32> }

// A band that has ids where its labels will be. They're all below `id_count`, and later bands
// have only those that are `in_use`.
data Waiting { band: Band, id_count: Size, in_use: InUse }

pub fn Survey.new(grid: Grid, limit: Limit) -> Survey { Survey { grid, limit } }

// Takes the tiles in reading order.
pub fn Survey.add(edit self, take part: Part) {
  @parts.push(part)
  @tiles_added += 1
  if @parts.size < @grid.columns() { return }

  first_tile = @tiles_added - @parts.size
  spec ids = @unfinished.ids
  spec ledger = @ledger
  next = merge_band(@grid, @limit, first_tile, @parts.take(), edit @unfinished, edit @ledger)
  proof a_band_needs_nothing_forgotten(
    ledger,
    @ledger,
    ids,
    @unfinished.ids,
    @waiting.items(),
    next,
  )
  @waiting.push_back(next)
}

// Returns the next band, if all of its labels are certain. After the last tile they all are.
pub fn Survey.next_band(edit self) -> Band? {
  if (try @waiting.first()).id_count > @ledger.labeled { return none }
  spec queue = @waiting.items()
  spec ledger = @ledger
  Waiting { band, in_use, .. } = take try @waiting.pop_front()
  labeled = with_labels(band, @ledger)
  @ledger.keep_only(in_use)
  proof only_the_first_band_needed_them(ledger, @ledger, @unfinished.ids, queue)
  labeled
}

// Replaces each id with its label.
fn with_labels(take band: Band, ledger: Ledger) -> Band {
  proved require uses_only(band, ledger.kept)
  claim result.height == old band.height and result.tiles.size == old band.tiles.size
  claim every i, tile in old band.tiles { is_labeled(tile, result.tiles[i], ledger.given) }

  for i, edit tile in band.tiles {
    invariant every j, before in old band.tiles {
      if j < i { is_labeled(before, band.tiles[j], ledger.given) } else { band.tiles[j] == before }
    }

    give_labels(edit tile.labels, ledger)
  }

  band
}

spec fn is_labeled(before: LabeledTile, after: LabeledTile, given: [u32]) -> Bool {
  after.width == before.width
    and after.runs == before.runs
    and after.labels.size == before.labels.size
    and every region, id in before.labels { after.labels[region] == given.get(id) }
}

inline fn give_labels(edit ids: [u32], ledger: Ledger) {
  proved require every id in ids { ledger.kept.has(id) }
  claim every i, id in old ids { ids[i] == ledger.given.get(id) }

  for edit id in ids { id = ledger.label(id) }
}

// Call this after the last tile.
pub fn Survey.into_census(take self) -> Census { (take @ledger).into_census() }

// Merges a band's regions with each other, and with those that were unfinished above it.
fn merge_band(
  grid: Grid,
  limit: Limit,
  first_tile: Size,
  take found: List<Part>,
  edit unfinished: Unfinished,
  edit ledger: Ledger,
) -> Waiting {
  proved require are_ids(unfinished.ids), every id in unfinished.ids { ledger.kept.has(id) }
  proved require ledger.needs_only(ledger.kept, 0)
  claim follows_on(old ledger, ledger, old unfinished.ids, unfinished.ids, result)

  var earlier = replace(edit unfinished, Unfinished {})
  edit regions = earlier.regions
  starts = add_parts(grid, first_tile, found, earlier.edges, edit regions)
  merged = regions.merge(limit)
  var totals = List.filled(regions.peaks.size, Shape {})
  for region, shape in earlier.shapes { totals[merged[region]].add(shape) }
  for i, part in found {
    for region, shape in part.shapes { totals[merged[starts[i] + region]].add(shape) }
  }

  ids = assign_ids(grid, earlier.ids, merged, totals, edit ledger)
  numbers = carry_on(regions, limit, totals, ids, edit unfinished, edit ledger)
  in_use = ledger.give_labels(unfinished.ids[1..])

  var labeled = List<LabeledTile>()
  for i, part in take found {
    invariant every tile in labeled {
      every id in tile.labels { ids.has(id) }
    }

    own = merged[starts[i]..starts[i] + part.peaks.size]
    edge = part.edges[Int(Side.down)]
    unfinished.edges.push(LowerEdge { edge, numbers: own.map(region => numbers[region]) })
    width = grid.tile(first_tile + i).width
    labeled.push(LabeledTile {
      width,
      runs: take part.runs,
      labels: own.map(region => ids[region]),
    })
  }

  band = Band { height: grid.tile(first_tile).height, tiles: labeled }
  Waiting { band, id_count: ledger.id_count(), in_use }
}

// Adds each tile's regions after those from earlier bands, with their crossings. Returns the number
// that each tile's region 0 gets, which is left unused.
fn add_parts(
  grid: Grid,
  first_tile: Size,
  found: [Part],
  edges: [LowerEdge],
  edit regions: Regions,
) -> List<u32> {
  var starts = List<u32>()
  for part in found {
    starts.push(u32(regions.peaks.size))
    regions.peaks.extend(part.peaks)
  }

  regions.is_open = List.filled(regions.peaks.size, false)
  for i, part in found {
    tile = grid.tile(first_tile + i)
    add_links(grid, tile, part, starts[i], edit regions.crossings)
    if i > 0 {
      left = found[i - 1].edges[Int(Side.right)]
      add_seam(grid, tile, :left, part, starts[i], left, a => starts[i - 1] + a, edit regions)
    }

    if edges.get(i) is some(above) {
      add_seam(grid, tile, :up, part, starts[i], above.edge, a => above.numbers[a], edit regions)
    }

    below = part.edges[Int(Side.down)]
    for x, region in below.regions { regions.is_open[starts[i] + region] |= below.levels[x] != 0 }
  }

  starts
}

// `start` is the number in the band of the tile's region 0.
fn add_links(grid: Grid, tile: Tile, part: Part, start: u32, edit found: List<Crossing>) {
  for link in part.links {
    (a, b) = crossings.sides(link)
    rank = crossings.rank(link, tile, grid.width)
    found.push(Crossing { a: start + a, b: start + b, rank })
  }
}

// Adds the crossings into a tile from the edge above it or on its left, whose regions have the
// numbers that `number_of` gives. Along a stretch between two regions, only the brightest matters.
inline fn add_seam(
  grid: Grid,
  tile: Tile,
  side: Side,
  part: Part,
  start: u32,
  far: Edge,
  number_of: fn(u16) -> u32,
  edit regions: Regions,
) {
  near = part.edges[Int(side)]
  is_downward = side == :up
  (first_pixel, step) = if is_downward {
    ((tile.top - 1) * grid.width + tile.left, 1)
  } else {
    (tile.top * grid.width + tile.left - 1, grid.width)
  }

  for along, region in near.regions {
    level = max(near.levels[along], far.levels[along])
    if level == 0 { continue }

    pair = (number_of(far.regions[along]), start + region)
    rank = merging.rank(level, first_pixel + along * step, is_downward)
    if regions.crossings.last() is some(last) and (last.a, last.b) == pair {
      regions.crossings[regions.crossings.size - 1].rank = max(last.rank, rank)
    } else {
      regions.crossings.push(Crossing { a: pair.0, b: pair.1, rank })
    }
  }
}

// Returns the id of each merged region. Those with no pixels are water.
fn assign_ids(
  grid: Grid,
  earlier: [u32],
  merged: [u32],
  totals: [Shape],
  edit ledger: Ledger,
) -> List<u32> {
  proved require are_ids(earlier)
  claim ledger.extends(old ledger, earlier)
    and are_known_or_new(result, earlier, (old ledger).end())

  var ids = List<u32>.filled(totals.size, 0)
  for region in 1..earlier.size {
    invariant ledger.extends(old ledger, earlier) and every id in ids { earlier.has(id) }

    edit id = ids[merged[region]]
    id = if id == 0 { earlier[region] } else { ledger.merge(id, earlier[region]) }
  }

  var fresh = List<(Int, Int)>()
  for region, shape in totals {
    if ids[region] == 0 and shape.pixels > 0 {
      fresh.push((Int(shape.top) * grid.width + shape.first_x, region))
    }
  }

  fresh.sort_by_int(((first_pixel, _)) => first_pixel)
  for (_, region) in fresh {
    invariant ledger.extends(old ledger, earlier)
      and are_known_or_new(ids, earlier, (old ledger).end())

    ids[region] = ledger.new_id()
  }

  ids
}

// Puts the unfinished regions in `next`, and returns their numbers there. The rest are floes, and
// get 0.
fn carry_on(
  regions: Regions,
  limit: Limit,
  totals: [Shape],
  ids: [u32],
  edit next: Unfinished,
  edit ledger: Ledger,
) -> List<u32> {
  proved require next.ids == [0], every id in ids { ledger.kept.has(id) }
  claim ledger.extends(old ledger, [])
  claim are_ids(next.ids) and every id in next.ids { id == 0 or ids.has(id) }

  undecided = regions.undecided_crossings(limit)
  var is_unfinished = copy regions.is_open
  for crossing in undecided {
    (is_unfinished[crossing.a], is_unfinished[crossing.b]) = (true, true)
  }

  var numbers = List<u32>.filled(ids.size, 0)
  for region, id in ids {
    invariant ledger.extends(old ledger, [])
    invariant are_ids(next.ids) and every kept in next.ids { kept == 0 or ids.has(kept) }

    if id == 0 { continue }
    if is_unfinished[region] {
      numbers[region] = u32(next.ids.size)
      next.ids.push(id)
      next.shapes.push(totals[region])
      next.regions.peaks.push(regions.peaks[region])
    } else {
      ledger.finish(id, totals[region])
    }
  }

  next.regions.crossings = undecided.map(crossing => Crossing {
    ..crossing,
    a: numbers[crossing.a],
    b: numbers[crossing.b],
  })

  numbers
}
