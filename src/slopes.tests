import ./model
import ./scenes { TileUpTo }
import ./worked

test "a tile's pixels step as the model's do" (seed: u64, tile_size: TileUpTo<40>, choice: u16) {
  (scene, tile) = scenes.with_one_tile(seed, tile_size, choice)
  steps = worked.sloped(scene, tile).steps
  to_exit = model.distances(scene, 0)
  for y in 0..tile.height {
    for x in 0..tile.width {
      at = (tile.top + y) * scene.width + tile.left + x
      step = steps[cells.cell(x, y)]
      if model.step(scene, 0, to_exit, at) is some(next) {
        expect step_up <= step <= step_down
        expect next - at == [-scene.width, -1, 1, scene.width][step - 1]
      } else if scene.brightness[at] == 0 {
        expect step == no_step
      } else {
        is_level_above =
          at >= scene.width and scene.brightness[at - scene.width] == scene.brightness[at]
        expect step == on_peak | (if is_level_above { step_up } else { stay })
      }
    }
  }
}
