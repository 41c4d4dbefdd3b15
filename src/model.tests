// A slow and plain version of the program, with no tiles. It shares no code with the real one.
// Pixels are numbered in reading order.
import ./scenes { Scene }

// Returns the ice pixels that share a side with this one, in reading order.
pub fn ice_around(scene: Scene, water: u16, at: Int) -> List<Int> {
  var around = List<Int>()
  if at >= scene.width { around.push(at - scene.width) }
  if at % scene.width > 0 { around.push(at - 1) }
  if at % scene.width < scene.width - 1 { around.push(at + 1) }
  if at + scene.width < scene.brightness.size { around.push(at + scene.width) }
  around.filter(other => scene.brightness[other] > water)
}

// Returns the steps from each pixel, over ice at its own level, to one with a brighter neighbor.
// It's none on a peak, and 0 for water.
pub fn distances(scene: Scene, water: u16) -> List<Int?> {
  levels = scene.brightness
  var found = List<Int?>.filled(levels.size, none), queue = Deque<(Int, Int)>()
  for at, level in levels {
    if level <= water or ice_around(scene, water, at).any(other => levels[other] > level) {
      queue.push_back((at, 0))
    }
  }

  while queue.pop_front() is some((at, distance)) {
    if found[at] is not none { continue }
    found[at] = distance
    for other in ice_around(scene, water, at) {
      if levels[other] == levels[at] { queue.push_back((other, distance + 1)) }
    }
  }

  found
}
