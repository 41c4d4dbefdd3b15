// Which files are pictures, and what their pixels are. The code that reads them is proved against
// this. None of it runs.

pub spec fn is_picture(file: [u8]) -> Bool {
  declared = header(file) else return false
  file.size == declared.file_size()
    and are_dim_enough(file[declared.size..], declared.white, 0, declared.width * declared.height)
}

// What a header says, and how many bytes it takes.
pub spec data Declared { width: Int, height: Int, white: Int, size: Int }

pub spec fn Declared.file_size(self) -> Int {
  @size + @width * @height * if @white <= 255 { 1 } else { 2 }
}

pub spec fn has_magic(file: [u8]) -> Bool { file.get(0) == 'P' and file.get(1) == '5' }

// "P5", three numbers, perhaps a comment, and one byte of whitespace.
pub spec fn header(file: [u8]) -> Declared? {
  opaque

  claim if result is some(declared) { has_magic(file) and 0 < declared.size <= file.size }

  if not has_magic(file) { return none }
  width = try number(file, 2)
  height = try number(file, width.end)
  white = try number(file, height.end)
  if width.value * height.value >= 1 << 32 or white.value >= 1 << 16 { return none }
  Declared {
    width: width.value,
    height: height.value,
    white: white.value,
    size: try header_end(file, white.end, false),
  }
}

pub spec data Number { value: Int, end: Int }

// A gap, and then a decimal number that's above 0.
pub spec fn number(file: [u8], at: Int) -> Number? {
  opaque

  start = gap_end(file, at, false)
  end = digits_end(file, start)
  if not (0 <= at < start < end) { return none }
  value = value_of_digits(file[start..end], 10)
  if value > 0 { Number { value, end } } else { none }
}

// A *gap* is whitespace and comments, which go from a "#" to the end of its line.
pub spec fn gap_end(file: [u8], at: Int, is_in_comment: Bool) -> Int {
  decreases file.size - at
  claim at <= result <= max(at, file.size)

  byte = file.get(at) else return at
  if is_in_comment or byte == '#' { return gap_end(file, at + 1, not ends_a_line(byte)) }
  if is_whitespace(byte) { gap_end(file, at + 1, false) } else { at }
}

pub spec fn digits_end(file: [u8], at: Int) -> Int {
  decreases file.size - at
  claim at <= result <= max(at, file.size) and file.get(result) is not some('0'..='9')
  claim every i in at..result { file.get(i) is some('0'..='9') }

  if file.get(at) is some('0'..='9') { digits_end(file, at + 1) } else { at }
}

pub spec fn header_end(file: [u8], at: Int, is_in_comment: Bool) -> Int? {
  decreases file.size - at
  claim if result is some(end) { 0 < end <= file.size }

  byte = try file.get(at)
  if (is_in_comment or byte == '#') and not ends_a_line(byte) {
    return header_end(file, at + 1, true)
  }

  if is_whitespace(byte) { at + 1 } else { none }
}

spec fn ends_a_line(byte: u8) -> Bool { byte is '\n' | '\r' }
spec fn is_whitespace(byte: u8) -> Bool { byte is ' ' | '\t'..='\r' }

// The pixel with this number, in any run of whole pixels.
pub spec fn sample_at(samples: [u8], white: Int, number: Int) -> Int {
  if white <= 255 { return samples.get(number) else 0 }
  256 * (samples.get(2 * number) else 0) + (samples.get(2 * number + 1) else 0)
}

// None of the pixels in this range is brighter than white.
pub spec fn are_dim_enough(samples: [u8], white: Int, first: Int, end: Int) -> Bool {
  every number in first..end { sample_at(samples, white, number) <= white }
}

// So a header may be read from the start of a file alone.
pub proof fn later_bytes_leave_the_header_alone(start: [u8], file: [u8]) {
  require start.is_prefix_of(file)
  claim if header(start) is some(declared) { header(file) == declared }

  prove every at in 0..start.size + 1 { scans_alike(start, file, at) } by {
    scans_stop_alike(start, file, at)
  }

  prove every at in 0..start.size {
    if number(start, at) is some(found) and found.end < start.size { number(file, at) == found }
  }
}

pub spec fn scans_alike(start: [u8], file: [u8], at: Int) -> Bool {
  (digits_end(start, at) >= start.size or digits_end(start, at) == digits_end(file, at))
    and every is_in_comment: Bool {
      (gap_end(start, at, is_in_comment) >= start.size
          or gap_end(start, at, is_in_comment) == gap_end(file, at, is_in_comment))
        and (header_end(start, at, is_in_comment) is none
          or header_end(start, at, is_in_comment) == header_end(file, at, is_in_comment))
    }
}

pub proof fn scans_stop_alike(start: [u8], file: [u8], at: Int) {
  require start.is_prefix_of(file), at >= 0
  decreases start.size - at
  claim scans_alike(start, file, at)

  if at < start.size { scans_stop_alike(start, file, at + 1) }
}
