// Merges regions across the seams between tiles, a band at a time from the top.
//
// A region is *unfinished* while it touches the ice below the last band, or might merge with one
// that does. Only those are carried on to the next band.
part proofs/seams

import ./bands { Band, LabeledTile }
import ./censuses { Census }
import ./charts
import ./crossings
import ./forests
import ./interrupts
import ./ledgers { InUse, Ledger }
import ./merging { Crossing, Limit, Regions }
import ./parts { Edge, Part }
import ./shapes { Shape }
import ./tiles { Grid, Side, Tile }

pub type Survey {
  grid: Grid,
  limit: Limit,
  pub readonly tiles_added: Size = 0,
  parts: List<Part> = [],  // of the band that's being collected
  unfinished: Unfinished = Unfinished {},
  waiting: Deque<Waiting> = Deque(),
  ledger: Ledger = Ledger.new(),
}
  // No id is forgotten, or is due to be, while anything still needs it.
  claim @unfinished.is_whole() and forgets_in_turn(@ledger, @unfinished.ids, @waiting.items())
  claim every next in @waiting.items() { next.band.labels_only_ice() }

// Region 0 is the water.
data Unfinished {
  regions: Regions = Regions { peaks: [0], is_open: [false], crossings: [] },
  shapes: List<Shape> = [Shape {}],
  ids: List<u32> = [0],
  edges: List<LowerEdge> = [],  // for each column of tiles
}

// `numbers` has the unfinished region that each of the tile's own is a part of.
data LowerEdge { edge: Edge, numbers: List<u32> }

// A band that has ids where its labels will be. They're all below `id_count`, and later bands
// have only those that are `in_use`.
data Waiting { band: Band, id_count: Size, in_use: InUse }

pub fn Survey.new(grid: Grid, limit: Limit) -> Survey { Survey { grid, limit } }

// Takes the tiles in reading order. If it's interrupted, the survey is lost.
pub fn Survey.with_part(take self, take part: Part) -> Survey {
  @parts.push(part)
  @tiles_added += 1
  if @parts.size < @grid.columns() { return self }

  first_tile = @tiles_added - @parts.size
  spec ids = @unfinished.ids
  spec ledger = @ledger
  next = merge_band(@grid, @limit, first_tile, @parts.take(), edit @unfinished, edit @ledger)
  proof a_band_needs_nothing_forgotten(
    ledger,
    @ledger,
    ids,
    @unfinished.ids,
    @waiting.items(),
    next,
  )
  @waiting.push_back(next)
  self
}

// Returns the next band, if all of its labels are certain. After the last tile they all are.
pub fn Survey.next_band(edit self) -> Band? {
  claim if result is some(band) { band.labels_only_ice() }

  if (try @waiting.first()).id_count > @ledger.labeled { return none }
  Waiting { band, in_use, .. } = take try @waiting.pop_front()
  labeled = with_labels(band, @ledger)
  @ledger.keep_only(in_use)
  labeled
}

// Replaces each id with its label.
fn with_labels(take band: Band, ledger: Ledger) -> Band {
  proved require uses_only(band, ledger.kept)
  claim result.height == old band.height and result.tiles.size == old band.tiles.size
  claim every i, tile in old band.tiles { is_labeled(tile, result.tiles[i], ledger.given) }

  for edit tile in band.tiles { give_labels(edit tile.labels, ledger) }

  band
}

spec fn is_labeled(before: LabeledTile, after: LabeledTile, given: [u32]) -> Bool {
  after.width == before.width
    and after.runs == before.runs
    and after.labels.size == before.labels.size
    and every region, id in before.labels { after.labels[region] == given.get(id) }
}

inline fn give_labels(edit ids: [u32], ledger: Ledger) {
  proved require every id in ids { ledger.kept.has(id) }
  claim every i, id in old ids { ids[i] == ledger.given.get(id) }

  for edit id in ids { id = ledger.label(id) }
}

// Call this after the last tile.
pub fn Survey.into_census(take self) -> Census { (take @ledger).into_census() }

// Merges a band's regions with each other, and with those that were unfinished above it.
fn merge_band(
  grid: Grid,
  limit: Limit,
  first_tile: Size,
  take found: List<Part>,
  edit unfinished: Unfinished,
  edit ledger: Ledger,
) -> Waiting {
  proved require are_ids(unfinished.ids), every id in unfinished.ids { ledger.kept.has(id) }
  proved require ledger.needs_only(ledger.kept, 0), unfinished.is_whole()
  claim if fails { interrupts.check failed _ }
  claim if succeeds {
    follows_on(old ledger, ledger, old unfinished.ids, unfinished.ids, result)
      and unfinished.is_whole()
      and result.band.labels_only_ice()
      and result.band.tiles.size == old found.size
      and every i, part in old found { result.band.tiles[i].runs == part.runs }
  }

  var earlier = replace(edit unfinished, Unfinished {})
  edit regions = earlier.regions
  starts = add_parts(grid, first_tile, found, earlier.edges, edit regions)
  interrupts.check()
  spec chart = regions.chart()
  merged = regions.merge(limit)
  prove every start in starts { is_alone(merged, start) } by {
    unused_water_stays_alone(chart, regions.chart(), merged, limit, start)
  }

  interrupts.check()
  totals = add_up(regions.peaks.size, earlier.shapes, found, starts, merged)
  interrupts.check()
  ids = assign_ids(grid, earlier.ids, merged, totals, edit ledger)
  interrupts.check()
  numbers = carry_on(regions, limit, totals, ids, edit unfinished, edit ledger)
  interrupts.check()
  in_use = ledger.give_labels(unfinished.ids[1..])

  prove every i, part in found {
    every region in 0..part.peaks.size { (ids[merged[starts[i] + region]] == 0) == (region == 0) }
  }

  var labeled = List<LabeledTile>()
  for i, part in take found {
    invariant labeled.size == i and unfinished.is_whole()
    invariant every done, tile in labeled {
      tile.labels_only_ice() and tile.runs == (old found)[done].runs
    }

    interrupts.check()
    own = merged[starts[i]..starts[i] + part.peaks.size]
    edge = part.edges[Int(Side.down)]
    unfinished.edges.push(LowerEdge { edge, numbers: own.map(region => numbers[region]) })
    width = grid.tile(first_tile + i).width
    labeled.push(LabeledTile {
      width,
      runs: take part.runs,
      labels: own.map(region => ids[region]),
    })
  }

  band = Band { height: grid.tile(first_tile).height, tiles: labeled }
  Waiting { band, id_count: ledger.id_count(), in_use }
}

// Returns the shape of each merged region.
fn add_up(
  count: Size,
  earlier: [Shape],
  found: [Part],
  starts: [u32],
  merged: [u32],
) -> List<Shape> {
  proved require are_laid_out(found, starts, earlier.size, merged.size),
    every start in starts { is_alone(merged, start) }
  proved require every number in merged { number < count }
  claim result.size == count
  claim every i, part in found {
    every region in 0..part.shapes.size {
      (result[merged[starts[i] + region]].pixels == 0) == (region == 0)
    }
  }

  var totals = List.filled(count, Shape {})
  add_shapes(earlier, merged, edit totals)
  for i, part in found {
    invariant totals.size == count and every start in starts { totals[merged[start]].pixels == 0 }

    add_shapes(part.shapes, merged[starts[i]..], edit totals)
  }

  totals
}

inline fn add_shapes(shapes: [Shape], numbers: [u32], edit totals: [Shape]) {
  claim were_added(shapes, numbers, old totals, totals)

  for region, shape in shapes { totals[numbers[region]].add(shape) }
}

// Adds each tile's regions after those from earlier bands, with their crossings. Returns the number
// that each tile's region 0 gets, which is left unused.
fn add_parts(
  grid: Grid,
  first_tile: Size,
  found: [Part],
  edges: [LowerEdge],
  edit regions: Regions,
) -> List<u32> {
  proved require are_below(regions.crossings, edges, regions.peaks.size)
  claim are_laid_out(found, result, old regions.peaks.size, regions.peaks.size)
  claim avoid(regions.crossings, result)

  var starts = List<u32>()
  for i, part in found {
    invariant are_laid_out(found[..i], starts, old regions.peaks.size, regions.peaks.size)

    starts.push(u32(regions.peaks.size))
    regions.peaks.extend(part.peaks)
  }

  regions.is_open = List.filled(regions.peaks.size, false)
  for i, part in found {
    tile = grid.tile(first_tile + i)
    add_links(grid, tile, part, starts[i], proof_only(starts), edit regions.crossings)
    if i > 0 {
      left = found[i - 1].edges[Int(Side.right)]
      add_seam(
        grid,
        tile,
        :left,
        part,
        starts[i],
        proof_only(starts),
        left,
        a => starts[i - 1] + a,
        edit regions,
      )
    }

    if edges.get(i) is some(above) {
      add_seam(
        grid,
        tile,
        :up,
        part,
        starts[i],
        proof_only(starts),
        above.edge,
        a => above.numbers[a],
        edit regions,
      )
    }

    below = part.edges[Int(Side.down)]
    for x, region in below.regions { regions.is_open[starts[i] + region] |= below.levels[x] != 0 }
  }

  starts
}

// `start` is the number in the band of the tile's region 0, and `starts` has every tile's.
fn add_links(
  grid: Grid,
  tile: Tile,
  part: Part,
  start: u32,
  starts: ProofOnly<List<u32>>,
  edit found: List<Crossing>,
) {
  proved require avoids_water(starts, start, part), avoid(found, starts)
  claim avoid(found, starts)

  for link in part.links {
    (a, b) = crossings.sides(link)
    rank = crossings.rank(link, tile, grid.width)
    found.push(Crossing { a: start + a, b: start + b, rank })
  }
}

// Adds the crossings into a tile from the edge above it or on its left, whose regions have the
// numbers that `number_of` gives. Along a stretch between two regions, only the brightest matters.
inline fn add_seam(
  grid: Grid,
  tile: Tile,
  side: Side,
  part: Part,
  start: u32,
  starts: ProofOnly<List<u32>>,
  far: Edge,
  number_of: fn(u16) -> u32,
  edit regions: Regions,
) {
  proved require avoids_water(starts, start, part), avoid(regions.crossings, starts)
  proved require every along, region in far.regions {
    if far.levels.get(along) != 0 and number_of(region) returns number { not starts.has(number) }
  }

  claim avoid(regions.crossings, starts)

  near = part.edges[Int(side)]
  is_downward = side == :up
  (first_pixel, step) = if is_downward {
    ((tile.top - 1) * grid.width + tile.left, 1)
  } else {
    (tile.top * grid.width + tile.left - 1, grid.width)
  }

  for along, region in near.regions {
    if near.levels[along] == 0 or far.levels[along] == 0 { continue }

    // The two differ only where one side's path crosses the seam.
    level = max(near.levels[along], far.levels[along])
    pair = (number_of(far.regions[along]), start + region)
    rank = merging.rank(level, first_pixel + along * step, is_downward)
    if regions.crossings.last() is some(last) and (last.a, last.b) == pair {
      regions.crossings[regions.crossings.size - 1].rank = max(last.rank, rank)
    } else {
      regions.crossings.push(Crossing { a: pair.0, b: pair.1, rank })
    }
  }
}

// Returns the id of each merged region. Those with no pixels are water.
fn assign_ids(
  grid: Grid,
  earlier: [u32],
  merged: [u32],
  totals: [Shape],
  edit ledger: Ledger,
) -> List<u32> {
  proved require are_ids(earlier)
  claim ledger.extends(old ledger, earlier)
    and are_known_or_new(result, earlier, (old ledger).end())
  claim result.size == totals.size
  claim every number, id in result {
    if totals[number].pixels > 0 {
      id != 0
    } else {
      id == 0 or is_among(merged, earlier.size, number)
    }
  }

  var ids = List<u32>.filled(totals.size, 0)
  for region in 1..earlier.size {
    invariant ids.size == totals.size
      and every number, id in ids { id == 0 or is_among(merged, earlier.size, number) }
    invariant ledger.extends(old ledger, earlier) and every id in ids { earlier.has(id) }

    edit id = ids[merged[region]]
    id = if id == 0 { earlier[region] } else { ledger.merge(id, earlier[region]) }
  }

  var fresh = List<(Int, Int)>()
  for region, shape in totals {
    invariant every entry in fresh { 0 <= entry.1 < totals.size and totals[entry.1].pixels > 0 }
    invariant every done in 0..region {
      if ids[done] == 0 and totals[done].pixels > 0 { is_fresh(fresh, 0, done) }
    }

    if ids[region] == 0 and shape.pixels > 0 {
      fresh.push((Int(shape.top) * grid.width + shape.first_x, region))
    }
  }

  fresh.sort_by_int(((first_pixel, _)) => first_pixel)
  for i, (_, region) in fresh {
    invariant every number, id in ids {
      if totals[number].pixels > 0 {
        id != 0 or is_fresh(fresh, i, number)
      } else {
        id == 0 or is_among(merged, earlier.size, number)
      }
    }

    ids[region] = ledger.new_id()
  }

  ids
}

// Puts the unfinished regions in `next`, and returns their numbers there. The rest are floes, and
// get 0.
fn carry_on(
  regions: Regions,
  limit: Limit,
  totals: [Shape],
  ids: [u32],
  edit next: Unfinished,
  edit ledger: Ledger,
) -> List<u32> {
  proved require next == Unfinished {}, every id in ids { ledger.kept.has(id) }
  claim ledger.extends(old ledger, [])
  claim next.is_whole() and every number in result { number < next.ids.size }
  claim are_ids(next.ids) and every id in next.ids { id == 0 or ids.has(id) }

  undecided = regions.undecided_crossings(limit)
  var is_unfinished = copy regions.is_open
  for crossing in undecided {
    (is_unfinished[crossing.a], is_unfinished[crossing.b]) = (true, true)
  }

  var numbers = List<u32>.filled(ids.size, 0)
  for region, id in ids {
    invariant next.is_whole() and every number in numbers { number < next.ids.size }

    if id == 0 { continue }
    if is_unfinished[region] {
      numbers[region] = u32(next.ids.size)
      next.ids.push(id)
      next.shapes.push(totals[region])
      next.regions.peaks.push(regions.peaks[region])
    } else {
      ledger.finish(id, totals[region])
    }
  }

  next.regions.crossings = undecided.map(crossing => Crossing {
    ..crossing,
    a: numbers[crossing.a],
    b: numbers[crossing.b],
  })

  numbers
}
