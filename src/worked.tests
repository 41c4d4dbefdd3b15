// Takes one tile of a scene through the first stages, for the tests of the later ones.
import ./cells { Plane, plane_size }
import ./model
import ./pieces
import ./scenes { Scene }
import ./slopes { Shortcut }
import ./tiles { Side, Tile }

// A plane with something left over in it, as after another tile.
pub fn used_plane() -> Box<Plane> { Box.of([u16(9); plane_size]) }

// Returns the tile's shortcuts by the model's distances, nearest first.
pub fn shortcuts(scene: Scene, to_exit: [Int?], tile: Tile) -> List<Shortcut> {
  var found = List<Shortcut>()
  for side in Side.all {
    for along in 0..tile.edge_length(side) {
      cell = u16(cells.edge_cell(tile, side, along) + cells.offset(side))
      (x, y) = (tile.left + cells.x_of(cell), tile.top + cells.y_of(cell))
      if not (0 <= x < scene.width and 0 <= y < scene.height) { continue }
      if to_exit[y * scene.width + x] is some(distance) and distance > 0 {
        found.push(Shortcut { cell, distance: u32(distance) })
      }
    }
  }

  found.sorted_by(shortcut => shortcut.distance)
}

pub data Sloped { levels: Box<Plane>, steps: Box<Plane> }

// A tile whose first steps are known, and whose plateaus are still to be crossed.
pub data Begun { tile: Tile, levels: Box<Plane>, steps: Box<Plane>, queue: Box<Plane>, count: Int }

pub fn begun(scene: Scene, tile: Tile) -> Begun {
  var levels = used_plane(), exits = used_plane(), steps = used_plane(), queue = used_plane()
  scene.with_picture(picture => cells.read_ice_levels(picture, tile, 0, edit levels))
  count = slopes.first_steps(tile, levels, edit exits, edit steps, edit queue)
  Begun { tile, levels, steps, queue, count }
}

pub fn Begun.crossed(self, found: [Shortcut]) -> Sloped {
  var steps = copy @steps, queue = copy @queue
  slopes.cross_plateaus(@tile, proof_only(@levels), edit steps, edit queue, @count, found)
  Sloped { levels: @levels, steps }
}

pub fn sloped(scene: Scene, tile: Tile) -> Sloped {
  begun(scene, tile).crossed(shortcuts(scene, model.distances(scene, 0), tile))
}

pub data Climbed {
  levels: Box<Plane>,
  steps: Box<Plane>,
  seams: List<List<u16>>,
  piece_of: Box<Plane>,
  peaks: List<u16>,
}

pub fn climbed(scene: Scene, tile: Tile) -> Climbed {
  var work = sloped(scene, tile), piece_of = used_plane(), scratch = used_plane()
  seams = pieces.cut_out(tile, edit work.levels, edit work.steps)
  peaks = pieces.find(tile, work.levels, work.steps, edit piece_of, edit scratch)
  Climbed { levels: work.levels, steps: work.steps, seams, piece_of, peaks }
}
