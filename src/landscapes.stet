// The *landscape* is what the ice climbs: the picture, lowered to a slope if there is one.
//
// It's never held whole. Each window is worked out afresh, from all of the picture that's near
// enough to lower it, so it doesn't depend on which other windows there are.
import cores
import io
import ./batches
import ./lowering { Slope }
import ./pictures { Header, Picture }
import ./sources { Source }
import ./tiles { Area, Grid, TileSize, Window }

// Pixels that are no brighter than `water` are water.
pub data Landscape { source: Source, water: u16, slope: Slope? = none }

// Space to work in, which grows if it has to and is reused from window to window.
pub data Scratch { read: List<u8> = [], kept: List<u16> = [], lowered: List<u8> = [] }

pub inline fn Landscape.with_window<T: Owned>(
  self,
  area: Area,
  edit scratch: Scratch,
  f: fn(Window) -> T,
) -> T {
  slope = @slope else return @source.with_window(area, edit scratch.read, f)

  Header { width, height, white, .. } = @source.header
  size = area.width * area.height * pictures.sample_size(white)
  scratch.lowered.grow_to(size, 0)
  edit samples = scratch.lowered[..size]
  around = area.widened(lowering.reach(white, @water, slope), width, height)
  @source.with_window(around, edit scratch.read, window => {
    inside = Area { ..area, left: area.left - window.left, top: area.top - window.top }
    lowering.lower(window.picture, inside, @water, slope, edit scratch.kept, edit samples)
  })

  picture = Picture { width: area.width, height: area.height, white, samples }
  f(Window { left: area.left, top: area.top, picture })
}

// A row of tiles is held until it's written, so a wide picture's are made small enough to fit this.
const band_pixels = 32 << 20

// Each thread works out about this many batches between one write and the next.
const batches_at_once = 4

// Writes the landscape as a PGM file, and fails at the end if the picture has changed.
pub fn Landscape.write(self, add: fn([u8]) fails io.Error) {
  claim if succeeds { Source.check_unchanged returned _ }

  tile_size = (band_pixels / @source.header.width).clamp(1, tiles.max_tile_size)
  @write_in_tiles(tile_size, add)
  @source.check_unchanged()
}

data Patch { area: Area, samples: List<u8> }

fn Landscape.write_in_tiles(self, tile_size: TileSize, add: fn([u8]) fails io.Error) {
  Header { width, height, white, .. } = @source.header
  add(pictures.header_text(width, height, white))

  jobs = batches.cut(Grid { width, height, tile_size }, 0)
  var band = List<Patch>()
  for group in jobs.chunks(batches_at_once * cores.count()) {
    add([])  // This fails if the run has been interrupted.
    for patch in take cores.map(group, batch => @patch_of(batch.window)) {
      can_be_written = patch.area.left + patch.area.width == width or patch.area.height == 1
      band.push(patch)
      if can_be_written {
        write_side_by_side(band, add)
        band.clear()
      }
    }
  }
}

fn Landscape.patch_of(self, area: Area) -> Patch {
  var scratch = Scratch {}
  @with_window(area, edit scratch, window => {
    Patch { area, samples: window.picture.samples.list() }
  })
}

fn write_side_by_side(patches: [Patch], add: fn([u8]) fails io.Error) {
  if patches is [only] { return add(only.samples) }

  height = patches[0].area.height
  for y in 0..height {
    for patch in patches { add(patch.samples.chunk(y, patch.samples.size / height)) }
  }
}
