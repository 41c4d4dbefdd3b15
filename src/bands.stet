// A *band* is a row of tiles. It's the unit in which the labeled picture is finished and written.
import ./runs { Runs }
import ./tiles { TileSize }

// `labels` has one for each of the tile's regions.
pub data LabeledTile { width: TileSize, runs: Runs, labels: List<u32> }
pub data Band { height: TileSize, tiles: List<LabeledTile> }

// The water's label is 0, and no other region's is.
pub spec fn LabeledTile.labels_only_ice(self) -> Bool {
  every region, label in @labels { (label == 0) == (region == 0) }
}

pub spec fn Band.labels_only_ice(self) -> Bool {
  every tile in @tiles { tile.labels_only_ice() }
}

// Pixels are passed on in pieces of this size, which stay in the processor's cache.
const piece_bytes = 256 << 10

// Turns bands into four bytes for each pixel, in reading order.
pub type Painter { bytes: List<u8>, size: Size }

// The output starts with `header`, so that the pieces line up with the pages of a file.
pub fn Painter.new(header: [u8]) -> Painter {
  var bytes = List<u8>.filled(piece_bytes + runs.painting_room, 0)
  bytes[..header.size].copy_from(header)
  Painter { bytes, size: header.size }
}

pub fn Painter.paint<E>(edit self, band: Band, add: fn([u8]) fails E) {
  for y in 0..band.height {
    for tile in band.tiles {
      tile.runs.paint_row(y, tile.labels, edit @bytes[@size..])
      @size += 4 * tile.width
      if @size >= piece_bytes {
        add(@bytes[..piece_bytes])
        @size -= piece_bytes
        @bytes.copy_items(piece_bytes, 0, @size)
      }
    }
  }
}

// The bytes that haven't been passed on yet.
pub fn Painter.rest(self) -> [u8] { @bytes[..@size] }
