import io
import tasks
import ./model
import ./parts { Workspace }
import ./scenes { TileUpTo }
import ./tiles { Window }
import ./worked

type SmallLimit = Int where 1 <= it <= 14

// Each band's work starts from what was carried on, so if that could pile up, a picture would take
// time in the square of its height. The tiles are tiny, since that would take many bands to show.
test "at most two regions are carried on for each that goes on below" (
  seed: u64,
  limit: SmallLimit,
  tile_size: TileUpTo<6>,
) {
  scene = each(scenes.generated(seed, 24), scenes.sheet(seed))
  grid = scene.grid(tile_size)
  to_exit = model.distances(scene, 0)
  var survey = Survey.new(grid, limit), workspace = Workspace.new()
  for number in 0..grid.tile_count() {
    tile = grid.tile(number)
    shortcuts = worked.shortcuts(scene, to_exit, tile)
    part = scene.with_picture(picture => {
      workspace.divide(Window { left: 0, top: 0, picture }, tile, 0, limit, shortcuts[..])
    })

    survey = survey.with_part(part else panic("its shortcuts are known"))
    expect survey.unfinished.ids[1..].size <= 2 * going_on(survey.unfinished).size
  }
}

// The regions that touch the ice below the last band.
fn going_on(unfinished: Unfinished) -> Set<u32> {
  var found = Set<u32>()
  for LowerEdge { edge, numbers } in unfinished.edges {
    for x, region in edge.regions {
      if edge.levels[x] != 0 { found.add(numbers[region]) }
    }
  }

  found
}

// A very wide band takes seconds.
test "merging a band stops if the run is interrupted" {
  scene = scenes.drawn(["9.9"])
  grid = Grid { width: 3, height: 1, tile_size: 3 }
  var workspace = Workspace.new()
  part = scene.with_picture(picture => {
    workspace.divide(Window { left: 0, top: 0, picture }, grid.tile(0), 0, 1, none)
  }) else panic("it has no plateaus")

  _ = tasks.within(0s, () => {
    expect Survey.new(grid, 1).with_part(part) fails io.Error { reason: :canceled, .. }
  })
}
