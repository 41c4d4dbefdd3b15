import ./model
import ./scenes { Scene, Sloping }

// The scratch space has something left over in it, as after another area.
fn lowered_area(scene: Scene, area: Area, water: u16, slope: Slope) -> Scene {
  size = pictures.sample_size(scene.white)
  var kept: List<u16> = [0, 0, 0], samples = List<u8>.filled(area.width * area.height * size, 1)
  scene.with_picture(picture => lower(picture, area, water, slope, edit kept, edit samples))
  brightness = samples.chunks(size).map(sample => sample.be16(0) else u16(sample[0]))
  Scene { ..scene, width: area.width, height: area.height, brightness }
}

fn lowered(scene: Scene, water: u16, slope: Slope) -> Scene {
  lowered_area(
    scene,
    Area { left: 0, top: 0, width: scene.width, height: scene.height },
    water,
    slope,
  )
}

test "ice rises from the water level by the slope, and by half as much again at a corner" {
  expect lowered(scenes.drawn(["9999", "9.99", "9999"]), 1, 3)
    == scenes.drawn(["6469", "4.47", "6469"])
}

test "a dark crack lowers the ice beside it, and the picture's edge lowers nothing" {
  expect lowered(scenes.drawn(["9995999"]), 0, 2) == scenes.drawn(["9975799"])
}

test "a rise at a corner may be too large for 16 bits" {
  scene = Scene { width: 2, height: 2, white: 65_535, brightness: [0, 65_535, 65_535, 65_535] }
  for (slope, corner) in [(43_689, 65_534), (43_691, 65_535), (65_535, 65_535)] {
    expect lowered(scene, 0, slope).brightness == [0, u16(slope), u16(slope), u16(corner)]
  }
}

test gentlest_slope {
  65_535, 32_767 => 33
  1000, 0        => 1
  1001, 0        => 2
  255, 255       => 1
  255, 65_535    => 1
}

test "the landscape matches the model's, whole or in part" (seed: u64) {
  Sloping { scene, water, slope } = scenes.sloping(seed, 20)
  (expected, area) = (model.landscape(scene, water, slope), scene.some_area(seed))
  expect lowered(scene, water, slope) == expected
  expect lowered_area(scene, area, water, slope) == expected.cropped(area)
}

test "ice stays ice, water stays as it was, and nothing gets brighter" (seed: u64) {
  Sloping { scene, water, slope } = scenes.sloping(seed, 50)
  for at, level in lowered(scene, water, slope).brightness {
    before = scene.brightness[at]
    expect if before <= water { level == before } else { water < level <= before }
  }
}
