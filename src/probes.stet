// Finds a tile's shortcuts by looking a little way into its neighbors.
//
// In a noisy picture a plateau is a few pixels, or else it's white, and so has no exit. Then no
// tile has to wait for another. Any other plateau that crosses an edge is left to plateaus.stet.
import ./cells { Plane }
import ./pictures { Picture }
import ./slopes { Shortcut, on_peak }
import ./tiles { Side, Tile }

// How far outside its tile a probe may read.
pub const reach = 24

// A tile gives up after this many pixels, which take about as long as the rest of its work.
const max_visits = 4096

// A plateau is too large to be probed.
type TooLarge {}

// Returns the shortcuts, nearest first, or none if they can't all be found. `picture` has to
// include all of the real one that's within reach, and `steps` is as `slopes.first_steps` left it.
pub fn find_shortcuts(
  picture: Picture,
  tile: Tile,
  levels: Plane,
  steps: Plane,
) -> List<Shortcut>? {
  var shortcuts = List<Shortcut>(), seen = List<u16>(), visits_left = max_visits
  for side in Side.all {
    for along in 0..tile.edge_length(side) {
      cell = cells.edge_cell(tile, side, along)
      beyond = u16(cell + cells.offset(side))
      level = levels[cell]
      if (steps[cell] >= on_peak) & (levels[beyond] == level) & (level != picture.white) {
        (x, y) = (tile.left + cells.x_of(beyond), tile.top + cells.y_of(beyond))
        found = distance_to_exit(picture, x, y, edit seen) catch _ { return none }
        if found is some(distance) { shortcuts.push(Shortcut { cell: beyond, distance }) }
        visits_left -= seen.size
        if visits_left < 0 { return none }
      }
    }
  }

  shortcuts.sort_by(shortcut => shortcut.distance)
  shortcuts
}

// A breadth-first search from a pixel just outside the tile. Returns none if it's on a peak. `seen`
// gets the pixels that it reached, as cells of a plane in which the first is at `center`.
fn distance_to_exit(picture: Picture, x: Int, y: Int, edit seen: List<u16>) -> u32? {
  level = picture.brightness(x, y)
  seen.clear()
  seen.push(center)
  var start = 0
  for distance in 0..reach - 1 {
    end = seen.size
    for i in start..end {
      for side in Side.all {
        cell = u16(seen[i] + cells.offset(side))
        brightness =
          picture.brightness(x + cell % cells.stride - reach, y + cell / cells.stride - reach)
        if brightness > level { return u32(distance) }
        if brightness == level and seen.find_unit(cell) is none { seen.push(cell) }
      }
    }

    if seen.size == end { return none }
    start = end
  }

  fail TooLarge {}
}

const center: u16 = reach * cells.stride + reach
