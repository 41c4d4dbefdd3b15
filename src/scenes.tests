// Small pictures for tests.
import random
import ./landscapes { Landscape }
import ./lowering { Slope }
import ./pictures { Picture }
import ./sources { Source }
import ./tiles { Area, Grid, Tile, TileSize }

pub data Scene { width: Size, height: Size, white: u16, brightness: List<u16> }

// A test draws its tile size from a range that suits its scenes. One that goes as far as their
// longest side, or just past it, has every cut from single pixels to one tile. A test that's about
// what passes between tiles stops well short of that, so that most scenes have several.
pub type TileUpTo<largest> = Int where 1 <= it <= largest

// Makes a scene from rows of digits, in which a dot is 0.
pub fn drawn(rows: [Str]) -> Scene {
  brightness = rows.flat_map(row => row.bytes.map(digit => u16(digit.to_digit(10) else 0)))
  Scene { width: rows[0].size, height: rows.size, white: 9, brightness }
}

// Makes a scene that's anywhere from pure noise to a few winding plateaus. It has few levels, so
// that ties are common, and they may be at the top of the 16-bit range.
pub fn generated(seed: u64, max_side: Size) -> Scene {
  var rng = random.new(seed)
  width = 1 + rng.below(max_side)
  height = 1 + rng.below(max_side)
  white = u16([1, 2, 4, 9, 30, 255, 300, 65_535][rng.below(8)])
  darkest_ice = max(Int(white) - [3, 12, 40][rng.below(3)], 1)
  water_percent = [0, 5, 30][rng.below(3)]
  copy_percent = [0, 50, 90][rng.below(3)]

  var brightness = List<u16>()
  for at in 0..width * height {
    earlier = at - [1, width][rng.below(2)]
    level = if earlier >= 0 and rng.below(100) < copy_percent {
      brightness[earlier]
    } else if rng.below(100) < water_percent {
      0
    } else {
      u16(darkest_ice + rng.below(Int(white) - darkest_ice + 1))
    }

    brightness.push(level)
  }

  Scene { width, height, white, brightness }
}

// Makes a scene of up to 40 by 40 pixels, and picks one of its tiles.
pub fn with_one_tile(seed: u64, tile_size: TileSize, choice: u16) -> (Scene, Tile) {
  scene = generated(seed, 40)
  grid = scene.grid(tile_size)
  (scene, grid.tile(choice % grid.tile_count()))
}

// Makes touching domes of ice with sensor noise. A gain of over 100 percent flattens their tops.
pub fn sea_ice(seed: u64, width: Size, height: Size, white: u16, gain: Int) -> Scene {
  var rng = random.new(seed)
  domes = List.filled_by(1 + width * height / 150, _ => {
    (rng.below(width), rng.below(height), 3 + rng.below(12), 190 + rng.below(50))
  })

  noise = Int(white) * (1 + rng.below(10)) / 255
  brightness = List.filled_by(width * height, at => {
    var level = 35
    for (x, y, radius, top) in domes {
      level =
        max(level, top - 90 * ((at % width - x).pow(2) + (at / width - y).pow(2)) / radius.pow(2))
    }

    u16(min(level * gain * white / 25_500 + rng.below(noise + 1), white))
  })

  Scene { width, height, white, brightness }
}

// Makes a long sheet of gray ice with small floes in it, each inside a crack of its own. The sheet
// may be rough, and may have a peak anywhere.
pub fn sheet(seed: u64) -> Scene {
  var rng = random.new(seed)
  (width, height) = (4 + rng.below(8), 3 + rng.below(80))
  roughness = 1 + rng.below(3)
  var brightness = List.filled_by(width * height, _ => u16(15 + rng.below(roughness)))
  brightness[rng.below(brightness.size)] = u16(15 + rng.below(16))
  for _ in 0..width * height / 16 {
    corner = rng.below(height - 2) * width + 1 + rng.below(width - 3)
    crack = u16(7 + rng.below(8))
    for i in 0..9 { brightness[corner + i / 3 * width + i % 3] = crack }
    brightness[corner + width + 1] = u16(15 + rng.below(16))
  }

  Scene { width, height, white: 30, brightness }
}

// Makes 16-bit noise whose levels are spread over the whole range, so that cracks have any depth.
pub fn full_range(seed: u64, max_side: Size) -> Scene {
  scene = generated(seed, max_side)
  var rng = random.new(seed)
  levels = List.filled_by(41, _ => u16([1, 65_535, rng.below(65_536)][min(rng.below(12), 2)]))
  Scene { ..scene, white: 65_535, brightness: scene.brightness.map(level => levels[level % 41]) }
}

pub data Sloping { scene: Scene, water: u16, slope: Int }

// Makes a scene of any of the kinds above, or a sheet with a few dark pixels that are felt far
// away, and picks a water level and a slope that may be anywhere from gentle to sheer.
pub fn sloping(seed: u64, max_side: Size) -> Sloping {
  var rng = random.new(seed +% 1)
  (width, height) = (1 + rng.below(max_side), 1 + rng.below(max_side))
  white = u16([255, 256, 65_535][rng.below(3)])
  scene = match rng.below(4) {
    0 => generated(seed, max_side)
    1 => full_range(seed, max_side)
    2 => sea_ice(seed, width, height, white, [100, 135][rng.below(2)])
    else => {
      var brightness = List.filled(width * height, white)
      for _ in 0..=rng.below(3) {
        brightness[rng.below(width * height)] = u16(rng.below(white))
      }

      Scene { width, height, white, brightness }
    }
  }

  top = Int(scene.white)
  water = u16([0, top / 2, max(top - 8, 0), rng.below(min(top + 3, 65_536))][rng.below(4)])
  steepest = max((top - water) / [1, 3, 10, 40][rng.below(4)], 2)
  Sloping { scene, water, slope: steepest - rng.below(steepest / 2 + 1) }
}

pub fn Scene.transposed(self) -> Scene {
  brightness =
    List.filled_by(@brightness.size, at => @brightness[at % @height * @width + at / @height])
  Scene { ..self, width: @height, height: @width, brightness }
}

pub fn Scene.samples(self) -> List<u8> {
  var samples = List<u8>()
  for level in @brightness {
    if @white > 255 { samples.put_be16(level) } else { samples.push(u8(level)) }
  }

  samples
}

pub fn Scene.cropped(self, area: Area) -> Scene {
  brightness = List.filled_by(area.width * area.height, at => {
    @brightness[(area.top + at / area.width) * @width + area.left + at % area.width]
  })

  Scene { ..self, width: area.width, height: area.height, brightness }
}

pub fn Scene.some_area(self, seed: u64) -> Area {
  var rng = random.new(seed +% 2)
  (left, top) = (rng.below(@width), rng.below(@height))
  Area { left, top, width: 1 + rng.below(@width - left), height: 1 + rng.below(@height - top) }
}

pub fn Scene.grid(self, tile_size: TileSize) -> Grid {
  Grid { width: @width, height: @height, tile_size }
}

pub fn Scene.with_picture<R: Owned>(self, f: fn(Picture) -> R) -> R {
  f(Picture { width: @width, height: @height, white: @white, samples: @samples() })
}

pub fn Scene.source(self) -> Source {
  sources.of_bytes(concat(["P5 {@width} {@height} {@white}\n", @samples()]))
}

pub fn Scene.landscape(self, water: u16 = 0, slope: Slope? = none) -> Landscape {
  Landscape { source: @source(), water, slope }
}
