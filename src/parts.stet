// Divides one tile by itself, as far as it can be.
part proofs/parts

import ./cells { Plane, plane_size }
import ./charts { Crack }
import ./pictures
import ./crossings { Link }
import ./joining
import ./merging { Limit }
import ./pieces
import ./probes
import ./runs { Runs }
import ./shapes { Shape }
import ./slopes { Shortcut }
import ./tiles { Side, Tile, Window }

// What a tile passes on to the merge across seams. Its region 0 is the water.
pub type Part {
  pub runs: Runs,
  pub readonly peaks: List<u16>,
  pub readonly shapes: List<Shape>,
  pub readonly links: List<Link>,
  pub readonly edges: List<Edge>,  // for each side
}
  // Every region but the water has pixels, and only those regions have crossings.
  claim @shapes.size == @peaks.size > 0
  claim every region, shape in @shapes { (shape.pixels == 0) == (region == 0) }
  claim every link in @links { is_on_ice(link, @peaks.size) }
  claim every edge in @edges { edge.is_on_ice(@peaks.size) }

spec fn is_on_ice(link: Link, region_count: Int) -> Bool {
  (a, b) = crossings.sides(link)
  0 < min(a, b) and max(a, b) < region_count
}

// Water is in region 0, and ice is in another, whose peak is at least as bright.
spec fn Part.shows(self, x: Int, y: Int, brightness: Int, water: u16) -> Bool {
  region = @runs.region_at(x, y) else return false
  if brightness <= water {
    region == 0
  } else {
    0 < region < @peaks.size and brightness <= @peaks[region]
  }
}

// Whether a cell is in the tile, and its pixel is brighter than this.
spec fn is_above(window: Window, tile: Tile, cell: Int, level: Int) -> Bool {
  (x, y) = cells.coordinates(cell)
  cells.is_inside(tile, cell) and window.pixel(tile.left + x, tile.top + y) > level
}

// Wherever the crack runs between two pixels, one of them is water or no brighter than its level.
spec fn is_crack(window: Window, tile: Tile, water: u16, crack: Crack) -> Bool {
  opaque

  level = max(crack.level, water)
  every a in 0..plane_size {
    every b in 0..plane_size {
      if cells.share_a_side(a, b)
          and is_above(window, tile, a, level)
          and is_above(window, tile, b, level) {
        crack.inside.has(a) == crack.inside.has(b)
      }
    }
  }
}

spec fn Part.region_of(self, cell: Int) -> u16? {
  @runs.region_at(cells.coordinates(cell).0, cells.coordinates(cell).1)
}

// Two ice pixels are in different regions if a crack between them is at least `limit` darker than
// both. A crack that's all water is as dark as you like, so each region is connected.
spec fn Part.bridges_no_deep_crack(
  self,
  window: Window,
  tile: Tile,
  water: u16,
  limit: Limit,
) -> Bool {
  opaque

  every crack: Crack {
    every a in 0..plane_size {
      every b in 0..plane_size {
        if is_crack(window, tile, water, crack)
            and crack.inside.has(a)
            and not crack.inside.has(b)
            and is_above(window, tile, a, max(crack.level + limit - 1, water))
            and is_above(window, tile, b, max(crack.level + limit - 1, water)) {
          @region_of(a) != @region_of(b)
        }
      }
    }
  }
}

// Each pixel's region, and the level of its crossing to the next tile, which is 0 if there's none.
pub data Edge { regions: List<u16>, levels: List<u16> }

spec fn Edge.is_on_ice(self, region_count: Int) -> Bool {
  @regions.size == @levels.size and every along, region in @regions {
    if @levels[along] != 0 { 0 < region < region_count }
  }
}

// Making one of these takes longer than dividing a tile, so it's used for many.
pub type Workspace { planes: Box<Planes>, tables: Box<joining.Tables>, links: List<Link> }
  // No tile's links are left behind for the next.
  claim crossings.is_clear(@tables.best)

data Planes {
  levels: Plane = [0; plane_size],
  steps: Plane = [0; plane_size],
  // To keep the planes in the cache, this one has three jobs in turn. It holds the plateaus' exits,
  // then each cell's piece, and then each cell's region.
  marks: Plane = [0; plane_size],
  scratch: Plane = [0; plane_size],
  more_scratch: Plane = [0; plane_size],
}

pub fn Workspace.new() -> Workspace {
  Workspace { planes: Box.of(Planes {}), tables: Box.of(joining.Tables {}), links: [] }
}

// `known` has the tile's shortcuts, nearest first. Without it they're probed for, and the result is
// none if that fails.
pub fn Workspace.divide(
  edit self,
  window: Window,
  tile: Tile,
  water: u16,
  limit: Limit,
  known: [Shortcut]?,
) -> Part? {
  claim if known is not none { result is not none }
  claim if result is some(part) {
    every y in 0..tile.height {
      every x in 0..tile.width {
        part.shows(x, y, window.pixel(tile.left + x, tile.top + y), water)
      }
    }
  }

  claim if result is some(part) { part.bridges_no_deep_crack(window, tile, water, limit) }

  edit planes = @planes
  in_window = window.locate(tile)
  cells.read_ice_levels(window.picture, in_window, water, edit planes.levels)

  // The marks are the exits, which only this call needs.
  count = slopes.first_steps(
    tile,
    planes.levels,
    edit planes.marks,
    edit planes.steps,
    edit planes.scratch,
  )

  shortcuts = if known is some(found) {
    found.list()
  } else {
    try probes.find_shortcuts(window.picture, in_window, planes.levels, planes.steps)
  }

  slopes.cross_plateaus(
    tile,
    proof_only(planes.levels),
    edit planes.steps,
    edit planes.scratch,
    count,
    shortcuts,
  )
  seams = pieces.cut_out(tile, edit planes.levels, edit planes.steps)

  // From here, the marks are pieces.
  peaks = pieces.find(tile, planes.levels, planes.steps, edit planes.marks, edit planes.scratch)

  ceilings = ceilings_of(tile, planes.marks, peaks, seams, window.picture.white)
  link_count = crossings.find(
    tile,
    planes.levels,
    planes.steps,
    planes.marks,
    edit planes.scratch,
    edit planes.more_scratch,
    edit @links,
    edit @tables.best,
  )

  spec piece_of = planes.marks
  spec links = @links[..link_count]
  spec work = Divided {
    tile,
    levels: planes.levels,
    steps: planes.steps,
    piece_of,
    peaks,
    ceilings,
    links,
  }

  spec chart = joining.chart_of(ceilings, links)
  proof links_are_on_ice(tile, planes.levels, planes.steps, piece_of, peaks, links)
  joined = joining.join(peaks, ceilings, edit @links[..link_count], limit, edit @tables)
  proof charts.water_stays_apart(chart, joined.chart, joining.as_ints(joined.region_of), limit)
  proof regions_cover_the_ice(tile, planes.levels, piece_of, peaks, joined.region_of, joined.peaks)

  // This replaces each piece with its region, so from here the marks are regions.
  (found, shapes) =
    runs.encode(tile, edit planes.marks, joined.region_of, joined.peaks.size, edit planes.scratch)
  proof no_crack_in_the_plane_is_bridged(work, joined.chart, joined.region_of, planes.marks, limit)
  prove every link in joined.links {
    crossings.contacts(joined.links).has(crossings.contact(link))
      and is_on_ice(link, joined.peaks.size)
  }

  edges = edges_of(tile, planes.marks, seams)
  prove every i, edge in edges { edge.is_on_ice(joined.peaks.size) } by {
    prove every along in 0..edge.levels.size {
      cells.is_inside(tile, cells.edge_cell(tile, Side.all[i], along))
    }
  }

  part = Part { runs: found, peaks: joined.peaks, shapes, links: joined.links, edges }
  prove every y in 0..tile.height {
    every x in 0..tile.width {
      part.shows(x, y, window.pixel(tile.left + x, tile.top + y), water)
    }
  } by {
    prove cells.is_inside(tile, cells.cell(x, y))
    prove planes.levels[cells.cell(x, y)]
      == pictures.ice_level(window.picture.pixel(in_window.left + x, in_window.top + y), water)
  }

  proof the_plane_is_the_picture(window, tile, water, planes.levels)
  proof no_crack_in_the_picture_is_bridged(
    part, window, tile, water, limit, planes.levels, planes.marks,
  )
  part
}

// A piece that touches ice in another tile may be part of a basin whose peak is as high as white.
inline fn ceilings_of(
  tile: Tile,
  piece_of: Plane,
  peaks: [u16],
  seams: [List<u16>],
  white: u16,
) -> List<u16> {
  claim result.size == peaks.size and every piece, peak in peaks { peak <= result[piece] }
  claim every side in Side.all {
    opens_pieces(tile, side, seams.get(Int(side)) else [], piece_of, result, white)
  }

  var ceilings = peaks.list()
  for side in Side.all {
    for along, level in seams[Int(side)] {
      edit ceiling = ceilings[piece_of[cells.edge_cell(tile, side, along)]]
      ceiling = max(ceiling, u16(level != 0) * white)
    }
  }

  ceilings
}

spec fn opens_pieces(
  tile: Tile,
  side: Side,
  seam: [u16],
  piece_of: Plane,
  ceilings: [u16],
  white: u16,
) -> Bool {
  every along in 0..min(seam.size, tile.edge_length(side)) {
    if seam[along] != 0 {
      ceilings.get(piece_of[cells.edge_cell(tile, side, along)]) is some(ceiling)
        and ceiling >= white
    }
  }
}

inline fn edges_of(tile: Tile, region_of: Plane, take seams: List<List<u16>>) -> List<Edge> {
  claim result.size == old seams.size
  claim every i, edge in result {
    edge.levels == (old seams)[i] and edge.lies_on(tile, i, region_of)
  }

  var edges = List<Edge>()
  for i, levels in take seams {
    regions =
      List.filled_by(levels.size, along => region_of[cells.edge_cell(tile, Side.all[i], along)])
    edges.push(Edge { regions, levels })
  }

  edges
}

spec fn Edge.lies_on(self, tile: Tile, side_number: Int, region_of: Plane) -> Bool {
  @regions.size == @levels.size and every along, region in @regions {
    Side.all.get(side_number) is some(side)
      and (along >= tile.edge_length(side)
        or region == region_of[cells.edge_cell(tile, side, along)])
  }
}
