// Gray pictures, and the binary PGM files that they're read from.
must not panic

import ./pgm { sample_at }

// Labels and distances have 32 bits.
pub const max_pixels = 0xffff_ffff

pub type Length = Int where 1 <= it <= max_pixels
pub type Coordinate = Int where 0 <= it < max_pixels

// `samples` has the rows from top to bottom. A pixel takes one byte, or two with the high one first
// if `white`, the brightest value allowed, is over 255.
pub data Picture { width: Length, height: Length, white: u16, samples: [u8] }
  where width * height <= max_pixels, samples.size == width * height * sample_size(white)

pub table Damage | message: LogLine {
  not_pgm        | "it isn't a binary PGM picture, which starts with P5"
  bad_header     | "its header needs a width, a height, and a white level from 1 to 65,535"
  too_large      | "it has more than 4,294,967,295 pixels"
  cut_short      | "it ends before its last pixel"
  extra_bytes    | "it has data after its last pixel"
  too_bright     | "it has a pixel that's brighter than its white level"
}

const rows_ahead = 6

const whitespace = ascii_set(" \t\n\r\u{b}\u{c}")
const line_ends = ascii_set("\n\r")
const digits = ascii_set("0123456789")

pub fn sample_size(white: u16) -> Int {
  if white > 255 { 2 } else { 1 }
}

// Anything outside the picture is black.
pub spec fn Picture.pixel(self, x: Int, y: Int) -> Int {
  opaque

  if 0 <= x < @width and 0 <= y < @height { sample_at(@samples, @white, y * @width + x) } else { 0 }
}

pub inline fn Picture.brightness(self, x: Int, y: Int) -> u16 {
  claim result == @pixel(x, y)

  if not (0 <= x < @width and 0 <= y < @height) { return 0 }
  at = y * @width + x
  if sample_size(@white) == 1 { @samples[at] } else { @samples.load_be16(2 * at) }
}

pub spec fn ice_level(brightness: Int, water: u16) -> Int {
  if brightness > water { brightness } else { 0 }
}

// Reads a run of pixels, from the one numbered `first`. Those no brighter than `water` become 0.
pub simd fn Picture.read_ice(self, first: Size, water: u16, edit levels: [u16]) {
  require first + levels.size <= @width * @height
  claim every i, level in levels {
    level == ice_level(sample_at(@samples, @white, first + i), water)
  }

  size = sample_size(@white)

  // The processor can't tell that a tile's next rows are wanted, as they're so far apart.
  ahead = (first + rows_ahead * @width) * size
  for offset in 0..levels.size * size + 64 by 64 { @samples.prefetch(ahead + offset) }

  run = @samples[first * size..(first + levels.size) * size]
  if size == 1 {
    for i in 0..levels.size {
      levels[i] = if run[i] > water { run[i] } else { 0 }
    }
  } else {
    for i in 0..levels.size {
      sample = (u16(run[2 * i]) << 8) | run[2 * i + 1]
      levels[i] = if sample > water { sample } else { 0 }
    }
  }
}

// What a file says before its pixels, which takes `size` bytes.
pub data Header { width: Length, height: Length, white: u16, size: Size }
  where width * height <= max_pixels

// Only the header has to be in `file`. If it isn't all there, this fails with `cut_short`.
pub fn parse_header(file: [u8]) -> Header fails Damage {
  claim never panics
  claim if succeeds { pgm.header(file) == result.declared() } else { pgm.header(file) is none }
  claim (fails :not_pgm) == not pgm.has_magic(file)

  // No more bytes could mend any other damage.
  claim every whole: List<u8> {
    if file.is_prefix_of(whole) and file.size >= 2 and fails and not (fails :cut_short) {
      pgm.header(whole) is none
    }
  }

  if not file.starts_with("P5") { fail :not_pgm }
  (width, after_width) = header_number(file, 2)
  (height, after_height) = header_number(file, after_width)
  (declared_white, after_white) = header_number(file, after_height)
  white = u16.of(declared_white) else fail :bad_header
  if width > max_pixels or height > max_pixels / width { fail :too_large }

  // Just one byte ends the header, since the first pixel may look like a space.
  last = skip_comment(file, after_white)
  if last == file.size { fail :cut_short }
  if not whitespace.has(file[last]) { fail :bad_header }
  Header { width, height, white, size: last + 1 }
}

// What a PGM file that this program writes has before its pixels.
pub fn header_text(width: Length, height: Length, white: u16) -> Text {
  "P5\n{width} {height}\n{white}\n"
}

pub spec fn Header.declared(self) -> pgm.Declared {
  pgm.Declared { width: @width, height: @height, white: @white, size: @size }
}

pub fn Header.file_size(self) -> Int { @size + @width * @height * sample_size(@white) }

pub fn Header.check_file_size(self, file_size: Size) fails Damage {
  claim never panics
  claim succeeds == (file_size == @declared().file_size())

  if file_size < @file_size() { fail :cut_short }
  if file_size > @file_size() { fail :extra_bytes }
}

pub fn may_be_too_bright(white: u16) -> Bool { white != 255 and white != 65_535 }

pub fn check_brightness(samples: [u8], white: u16) fails Damage {
  claim never panics
  claim succeeds == pgm.are_dim_enough(samples, white, 0, samples.size / sample_size(white))

  if may_be_too_bright(white) and has_sample_above(samples, white) { fail :too_bright }
}

// Reads a positive number that follows whitespace or comments. Returns it, and where it ends.
fn header_number(file: [u8], from: Size) -> (Int, Size) fails Damage {
  require from <= file.size
  claim if succeeds { result.0 >= 1 and result.1 < file.size }
  claim if succeeds {
    pgm.number(file, from) == pgm.Number { value: result.0, end: result.1 }
  } else if pgm.number(file, from) is some(number) {
    number.value > max_pixels or number.end == file.size
  }

  claim every whole: List<u8> {
    if file.is_prefix_of(whole) and not (fails :cut_short) {
      if succeeds {
        pgm.number(whole, from) == pgm.number(file, from)
      } else if pgm.number(whole, from) is some(number) {
        number.value > max_pixels
      }
    }
  }

  prove every whole: List<u8> {
    if file.is_prefix_of(whole) {
      every at in 0..file.size + 1 { pgm.scans_alike(file, whole, at) }
    }
  } by {
    prove every at in 0..file.size + 1 { pgm.scans_alike(file, whole, at) } by {
      pgm.scans_stop_alike(file, whole, at)
    }
  }

  var start = skip_comment(file, from)
  if start == file.size { fail :cut_short }
  if not whitespace.has(file[start]) { fail :bad_header }
  while start < file.size and whitespace.has(file[start]) {
    invariant from <= start <= file.size and file.get(start) != '#'
    invariant pgm.gap_end(file, start, false) == pgm.gap_end(file, from, false) > from

    start = skip_comment(file, start + 1)
  }

  end = file.skip(start, digits)
  prove start == pgm.gap_end(file, from, false) and end == pgm.digits_end(file, start)
  if end == file.size { fail :cut_short }
  number = file[start..end].parse_digits(10) else fail :bad_header
  if number < 1 { fail :bad_header }
  (number, end)
}

// If a comment starts here, skips up to the end of its line.
fn skip_comment(file: [u8], at: Size) -> Size {
  require at <= file.size
  claim at <= result <= file.size
  claim file.get(result) != '#'
    and (result == at or result == file.size or whitespace.has(file[result]))
  claim pgm.gap_end(file, result, false) == pgm.gap_end(file, at, false)
  claim pgm.header_end(file, result, false) == pgm.header_end(file, at, false)

  if file.get(at) != '#' { return at }
  end = at + file[at..].find_in_or_end(line_ends)
  prove every i in at + 1..end + 1 { pgm.gap_end(file, i, true) == pgm.gap_end(file, at, false) }

  end
}

// `samples` is any run of whole pixels.
pub simd fn has_sample_above(samples: [u8], white: u16) -> Bool {
  claim result != pgm.are_dim_enough(samples, white, 0, samples.size / sample_size(white))

  var brightest: u16 = 0
  if sample_size(white) == 1 {
    for sample in samples { brightest = max(brightest, sample) }
  } else {
    for i in 0..samples.size / 2 { brightest = max(brightest, samples.load_be16(2 * i)) }
  }

  brightest > white
}
