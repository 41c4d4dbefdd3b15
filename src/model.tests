// A slow and plain version of the program, with no tiles. It shares no code with the real one.
// Pixels are numbered in reading order.
import ./scenes { Scene }

// Returns the ice pixels that share a side with this one, in reading order.
pub fn ice_around(scene: Scene, water: u16, at: Int) -> List<Int> {
  var around = List<Int>()
  if at >= scene.width { around.push(at - scene.width) }
  if at % scene.width > 0 { around.push(at - 1) }
  if at % scene.width < scene.width - 1 { around.push(at + 1) }
  if at + scene.width < scene.brightness.size { around.push(at + scene.width) }
  around.filter(other => scene.brightness[other] > water)
}

// Returns the steps from each pixel, over ice at its own level, to one with a brighter neighbor.
// It's none on a peak, and 0 for water.
pub fn distances(scene: Scene, water: u16) -> List<Int?> {
  levels = scene.brightness
  var found = List<Int?>.filled(levels.size, none), queue = Deque<(Int, Int)>()
  for at, level in levels {
    if level <= water or ice_around(scene, water, at).any(other => levels[other] > level) {
      queue.push_back((at, 0))
    }
  }

  while queue.pop_front() is some((at, distance)) {
    if found[at] is not none { continue }
    found[at] = distance
    for other in ice_around(scene, water, at) {
      if levels[other] == levels[at] { queue.push_back((other, distance + 1)) }
    }
  }

  found
}

// Returns each pixel's basin, as the first pixel of the peak that it climbs to. Water has none.
pub fn basins(scene: Scene, water: u16) -> List<Int?> {
  levels = scene.brightness
  to_exit = distances(scene, water)
  var peak_of = List<Int?>.filled(levels.size, none)
  for first in 0..levels.size {
    var stack: List<Int> = [first]
    while stack.pop() is some(at) {
      if to_exit[at] is not none or peak_of[at] is not none { continue }
      peak_of[at] = first
      stack.append(ice_around(scene, water, at).filter(other => levels[other] == levels[at]))
    }
  }

  List<Int?>.filled_by(levels.size, start => {
    var at: Int = start
    while step(scene, water, to_exit, at) is some(next) { at = next }
    peak_of[at]
  })
}

// Returns the pixel that this one climbs to, or none for water or a peak.
pub fn step(scene: Scene, water: u16, to_exit: [Int?], at: Int) -> Int? {
  levels = scene.brightness
  if levels[at] <= water { return none }
  distance = try to_exit[at]
  around = ice_around(scene, water, at)
  if distance == 0 {
    around.filter(other => around.all(rival => levels[rival] <= levels[other]))[0]
  } else {
    around.filter(other => levels[other] == levels[at] and to_exit[other] == distance - 1)[0]
  }
}

// Returns each pixel's label.
pub fn labels(scene: Scene, water: u16, crack_limit: Int) -> List<u32> {
  levels = scene.brightness
  var crossings = List<(Int, Int, Int)>()
  for at, level in levels {
    for other in ice_around(scene, water, at) {
      if level > water and other > at {
        crossings.push((Int(min(level, levels[other])), at, other))
      }
    }
  }

  // A region is named by a pixel of its peak. The sort is stable, so ties stay in reading order.
  var region_of = basins(scene, water)
  for (level, at, other) in crossings.sorted_by(crossing => -crossing.0) {
    (some(a), some(b)) = (region_of[at], region_of[other]) else panic("ice has a basin")
    (lower, higher) = if levels[a] < levels[b] { (a, b) } else { (b, a) }
    if a == b or Int(levels[lower]) - level >= crack_limit { continue }
    for edit region in region_of {
      if region == lower { region = higher }
    }
  }

  var label_of = Map<Int, u32>(), found = List<u32>()
  for region in region_of {
    next_label = u32(label_of.size + 1)
    found.push(if region is some(peak) { label_of.get_or_insert(peak, next_label) } else { 0 })
  }

  found
}

// Lowers each ice pixel that's too far above a neighbor, for as long as there is one.
pub fn landscape(scene: Scene, water: u16, slope: Int) -> Scene {
  var levels = scene.brightness.map(level => Int(max(level, water))), has_changed = true
  while has_changed {
    has_changed = false
    for at in 0..levels.size {
      for (other, rise) in allowed_rises(scene, slope, at) {
        if levels[at] > levels[other] + rise {
          levels[at] = levels[other] + rise
          has_changed = true
        }
      }
    }
  }

  brightness = List.filled_by(levels.size, at => {
    if scene.brightness[at] <= water { scene.brightness[at] } else { u16(levels[at]) }
  })

  Scene { ..scene, brightness }
}

// Returns each pixel that shares a side or a corner with this one, and how far above it this may
// be.
fn allowed_rises(scene: Scene, slope: Int, at: Int) -> List<(Int, Int)> {
  (own_x, own_y) = (at % scene.width, at / scene.width)
  var rises = List<(Int, Int)>()
  for y in max(own_y - 1, 0)..min(own_y + 2, scene.height) {
    for x in max(own_x - 1, 0)..min(own_x + 2, scene.width) {
      is_corner = x != own_x and y != own_y
      rises.push((y * scene.width + x, if is_corner { slope + (slope + 1) / 2 } else { slope }))
    }
  }

  rises
}
