// The *landscape* is what the ice climbs: the picture, lowered to a slope if there is one.
//
// It's never held whole. Each window is worked out afresh, from all of the picture that's near
// enough to lower it, so it doesn't depend on which other windows there are.
import ./lowering { Slope }
import ./pictures { Header, Picture }
import ./sources { Source }
import ./tiles { Area, Window }

// Space to work in, which grows if it has to and is reused from window to window.
pub data Scratch { read: List<u8> = [], kept: List<u16> = [], lowered: List<u8> = [] }

pub inline fn with_window<T: Owned>(
  source: Source,
  water: u16,
  slope: Slope?,
  area: Area,
  edit scratch: Scratch,
  f: fn(Window) -> T,
) -> T {
  some(rise) = slope else return source.with_window(area, edit scratch.read, f)

  white = source.header.white
  size = area.width * area.height * pictures.sample_size(white)
  scratch.lowered.grow_to(size, 0)
  edit samples = scratch.lowered[..size]
  around = widened(area, lowering.reach(white, water, rise), source.header)
  source.with_window(around, edit scratch.read, window => {
    inside = Area { ..area, left: area.left - window.left, top: area.top - window.top }
    lowering.lower(window.picture, inside, water, rise, edit scratch.kept, edit samples)
  })

  picture = Picture { width: area.width, height: area.height, white, samples }
  f(Window { left: area.left, top: area.top, picture })
}

// Adds as much of a margin as is in the picture.
fn widened(area: Area, margin: Size, header: Header) -> Area {
  (left, top) = (max(area.left - margin, 0), max(area.top - margin, 0))
  width = min(area.left + area.width + margin, header.width) - left
  height = min(area.top + area.height + margin, header.height) - top
  Area { left, top, width, height }
}
