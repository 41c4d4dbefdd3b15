// Divides one tile by itself, as far as it can be.
import ./cells { Plane, plane_size }
import ./crossings { Link }
import ./joining
import ./merging { Limit }
import ./pieces
import ./probes
import ./runs { Runs }
import ./shapes { Shape }
import ./slopes { Shortcut }
import ./tiles { Side, Tile, Window }

// What a tile passes on to the merge across seams. Its region 0 is the water.
pub data Part {
  runs: Runs,
  peaks: List<u16>,
  shapes: List<Shape>,
  links: List<Link>,
  edges: List<Edge>,  // for each side
}

// Each pixel's region, and the level of its crossing to the next tile, which is 0 if there's none.
pub data Edge { regions: List<u16>, levels: List<u16> }

// Making one of these takes longer than dividing a tile, so it's used for many.
pub type Workspace { planes: Box<Planes>, tables: Box<joining.Tables>, links: List<Link> }
  // No tile's links are left behind for the next.
  claim crossings.is_clear(@tables.best)

data Planes {
  levels: Plane = [0; plane_size],
  steps: Plane = [0; plane_size],
  piece_of: Plane = [0; plane_size],
  scratch: Plane = [0; plane_size],
  more_scratch: Plane = [0; plane_size],
}

pub fn Workspace.new() -> Workspace {
  Workspace { planes: Box.of(Planes {}), tables: Box.of(joining.Tables {}), links: [] }
}

// `known` has the tile's shortcuts, nearest first. Without it they're probed for, and the result is
// none if that fails.
pub fn Workspace.divide(
  edit self,
  window: Window,
  tile: Tile,
  water: u16,
  limit: Limit,
  known: [Shortcut]?,
) -> Part? {
  edit planes = @planes
  in_window = window.locate(tile)
  cells.read_levels(window.picture, in_window, water, edit planes.levels)
  count = slopes.first_steps(
    tile,
    planes.levels,
    edit planes.piece_of,
    edit planes.steps,
    edit planes.scratch,
  )

  shortcuts = if known is some(found) {
    found.list()
  } else {
    try probes.find_shortcuts(window.picture, in_window, planes.levels, planes.steps)
  }

  slopes.cross_plateaus(
    tile,
    proof_only(planes.levels),
    edit planes.steps,
    edit planes.scratch,
    count,
    shortcuts,
  )
  seams = pieces.cut_out(tile, edit planes.levels, edit planes.steps)
  peaks = pieces.find(tile, planes.levels, planes.steps, edit planes.piece_of, edit planes.scratch)

  var ceilings = copy peaks
  for side in Side.all {
    for along, level in seams[Int(side)] {
      edit ceiling = ceilings[planes.piece_of[cells.edge_cell(tile, side, along)]]
      ceiling = max(ceiling, u16(level != 0) * window.picture.white)
    }
  }

  link_count = crossings.find(
    tile,
    planes.levels,
    planes.steps,
    planes.piece_of,
    edit planes.scratch,
    edit planes.more_scratch,
    edit @links,
    edit @tables.best,
  )

  joined = joining.join(peaks, ceilings, edit @links[..link_count], limit, edit @tables)
  (found, shapes) = runs.encode(
    tile,
    edit planes.piece_of,
    joined.region_of,
    joined.peaks.size,
    edit planes.scratch,
  )
  var edges = List<Edge>()
  for i, levels in take seams {
    regions = List.filled_by(
      levels.size,
      along => planes.piece_of[cells.edge_cell(tile, Side.all[i], along)],
    )
    edges.push(Edge { regions, levels })
  }

  Part { runs: found, peaks: joined.peaks, shapes, links: joined.links, edges }
}
