// The labeled picture: as a TIFF with an unsigned 32-bit label for each pixel, as a PGM with 8 or
// 16 bits, and in color as a PPM.
import io
import ./bands { Band, Painter }
import ./floes { Floes }
import ./pgm { sample_at }
import ./pictures { Length, max_pixels }

// What a region is painted with, which takes four bytes either way.
type Ink = labels | colors

// Paints the whole picture, from the bands that were kept.
fn paint(found: Floes, take start: Painter, ink: Ink, add: fn([u8]) fails io.Error) {
  var painter = start
  for band in found.bands {
    match ink {
      :labels => painter.paint(band, add)
      :colors => painter.paint(colored(band), add)
    }
  }

  add(painter.rest())
}

pub fn tiff_size(width: Length, height: Length) -> Size { tiff_header_size + 4 * width * height }

// Returns a painter that makes a TIFF of the bands that it's given.
pub fn tiff_painter(width: Length, height: Length) -> Painter {
  Painter.new(tiff_header(width, height))
}

pub fn write_tiff_labels(found: Floes, add: fn([u8]) fails io.Error) {
  paint(found, tiff_painter(found.grid.width, found.grid.height), :labels, add)
}

// There are more floes than a PGM has grays.
pub data TooManyFloes { count: Size }

pub fn pgm_white(floe_count: Size) -> u16 {
  claim fails == (floe_count > 65_535)
  claim if succeeds {
    result == if floe_count == 0 { 1 } else { floe_count }
  }

  u16.of(max(floe_count, 1)) else fail TooManyFloes { count: floe_count }
}

// `white` comes from `pgm_white`, so that a run can be refused before its file is opened.
pub fn write_pgm_labels(found: Floes, white: u16, add: fn([u8]) fails io.Error) {
  require found.census.size <= white

  add(pictures.header_text(found.grid.width, found.grid.height, white))
  paint(found, Painter.new([]), :labels, pixels => add(pgm_samples(pixels, white)))
}

// Narrows the painter's four bytes for each pixel to one or two.
fn pgm_samples(pixels: [u8], white: u16) -> List<u8> {
  // Whoever reads the PGM gets each label back, so no floe is taken for another, or for water.
  claim result.size == pixels.size / 4 * if white < 256 { 1 } else { 2 }
  claim every i in 0..pixels.size / 4 { sample_at(result, white, i) == pixels.load_le32(4 * i) }

  count = pixels.size / 4
  size = pictures.sample_size(white)
  var samples = List<u8>.filled(size * count, 0)
  if size == 1 {
    for i in 0..count { samples[i] = u8(pixels.load_le32(4 * i)) }
  } else {
    for i in 0..count { samples.store_be16(2 * i, u16(pixels.load_le32(4 * i))) }
  }

  samples
}

pub fn write_preview(found: Floes, add: fn([u8]) fails io.Error) {
  add("P6\n{found.grid.width} {found.grid.height}\n255\n")
  paint(found, Painter.new([]), :colors, pixels => add(without_spare_bytes(pixels)))
}

// Replaces each label with its color and a spare byte.
fn colored(band: Band) -> Band {
  var recolored = copy band
  for edit tile in recolored.tiles {
    for edit label in tile.labels { label = u32(color(label).load_le64_padded()) }
  }

  recolored
}

fn without_spare_bytes(pixels: [u8]) -> List<u8> {
  count = pixels.size / 4
  var packed = List<u8>.filled(3 * count + 1, 0)
  for i in 0..count { packed.store_le32(3 * i, pixels.load_le32(4 * i)) }
  packed.truncate(3 * count)
  packed
}

const water_color: [u8; 3] = [10, 22, 40]

// Floes get light colors, scattered by a hash so that neighbors seldom look alike.
fn color(label: u32) -> [u8; 3] {
  // No floe can be mistaken for water.
  claim if label == 0 { result == water_color } else { result.all(channel => channel >= 80) }

  if label == 0 { return water_color }
  product = label *% 0x9e37_79b1
  hash = (product ^ (product >> 15)) *% 0x85eb_ca6b
  [lightened(u8.wrap(hash >> 24)), lightened(u8.wrap(hash >> 16)), lightened(u8.wrap(hash >> 8))]
}

fn lightened(channel: u8) -> u8 { u8(80 + Int(channel) * 11 / 16) }

// The pixels start here, after the header and its padding.
const tiff_header_size = 256

table FieldType | code: u16 {
  short         | 3
  long          | 4
  long8         | 16
}

// Describes one uncompressed strip. A file that's too large for 32-bit offsets is a BigTIFF.
fn tiff_header(width: Length, height: Length) -> List<u8> {
  require width * height <= max_pixels

  strip_size = 4 * width * height
  is_big = tiff_header_size + strip_size > 0xffff_ffff
  offset: FieldType = if is_big { :long8 } else { :long }
  fields: List<(u16, FieldType, Int)> = [
    (256, :long, width),              // ImageWidth
    (257, :long, height),             // ImageLength
    (258, :short, 32),                // BitsPerSample
    (259, :short, 1),                 // Compression: none
    (262, :short, 1),                 // PhotometricInterpretation: black is zero
    (273, offset, tiff_header_size),  // StripOffsets
    (277, :short, 1),                 // SamplesPerPixel
    (278, :long, height),             // RowsPerStrip
    (279, offset, strip_size),        // StripByteCounts
    (339, :short, 1),                 // SampleFormat: unsigned
  ]

  // The byte order and the version, then where the fields are, and how many.
  var header = copy "II".bytes
  if is_big {
    header.extend([43, 0, 8, 0, 0, 0])
    header.put_le64(16)
    header.put_le64(u64(fields.size))
  } else {
    header.put_le16(42)
    header.put_le32(8)
    header.put_le16(u16(fields.size))
  }

  for (tag, kind, value) in fields {
    header.put_le16(tag)
    header.put_le16(kind.code)
    for number in [1, value] {
      if is_big { header.put_le64(u64(number)) } else { header.put_le32(u32(number)) }
    }
  }

  header.grow_to(tiff_header_size, 0)  // The first zeros say that there's no second picture.
  header
}
