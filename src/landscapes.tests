import ./model
import ./scenes { Scene, Sloping, TileUpTo }

fn samples_in(scene: Scene, water: u16, slope: Slope?, area: Area) -> List<u8> {
  var scratch = Scratch {}
  scene.landscape(water, slope)
    .with_window(area, edit scratch, window => { window.picture.samples.list() })
}

test "a window is its part of the whole landscape" (seed: u64) {
  Sloping { scene, water, slope } = scenes.sloping(seed, 24)
  area = scene.some_area(seed)
  expect samples_in(scene, water, slope, area)
    == model.landscape(scene, water, slope).cropped(area).samples()
  expect samples_in(scene, water, none, area) == scene.cropped(area).samples()
}

test "a dark pixel is felt as far away as any can be, in each direction" {
  row = Scene {
    width: 2001,
    height: 1,
    white: 2000,
    brightness: List.filled_by(2001, x => if x == 1000 { u16(0) } else { 2000 }),
  }

  for (at, level) in [(0, 2000), (1, 1998), (1999, 1998), (2000, 2000)] {
    expect samples_in(row, 0, 2, Area { left: at, top: 0, width: 1, height: 1 }).be16(0) == level
    expect samples_in(row.transposed(), 0, 2, Area { left: 0, top: at, width: 1, height: 1 })
        .be16(0)
      == level
  }
}

test "the file is the model's landscape, whatever tiles and threads it's made by" (
  seed: u64,
  tile_size: TileUpTo<26>,
) {
  Sloping { scene, water, slope } = scenes.sloping(seed, 24)
  header = "P5\n{scene.width} {scene.height}\n{scene.white}\n"
  expected = concat([header, model.landscape(scene, water, slope).samples()])
  simulate(() => {
    var file = List<u8>()
    scene.landscape(water, slope).write_in_tiles(tile_size, bytes => file.extend(bytes))
    expect file == expected
  })
}
