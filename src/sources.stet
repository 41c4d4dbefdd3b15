// Where a picture's pixels come from. A file is read a window at a time, and only a stream is held
// in memory.
part proofs/sources

import cores
import io
import system { Stat }
import ./pgm
import ./pictures { Damage, Header, Picture }
import ./tiles { Area, Window }

pub type Source { pub readonly header: Header, stored: Stored }
  claim if @stored is :memory(bytes) { bytes.size == @header.declared().file_size() }

type Stored = file(io.File, opened: Stat) | memory(List<u8>)

// Nearly every header fits in this.
const first_read_bytes = 4096

const checked_bytes = 256 << 10

// These are the picture's bytes. For a file, every read so far has agreed with them.
pub spec fn Source.holds(self, contents: [u8]) -> Bool {
  match @stored {
    :file(file, _) => io.holds(file.name, contents)
    :memory(bytes) => bytes == contents
  }
}

// Opens a picture, or standard input if there's no path. A damaged one is refused at once.
pub fn open(path: Path?) -> Source {
  claim never panics
  claim never uses files except [files.read]
  claim every contents: List<u8> {
    if succeeds and result.holds(contents) {
      pgm.is_picture(contents) and pgm.header(contents) == result.header.declared()
    }
  }

  // Neither of these refuses a whole picture.
  claim if fails Damage(_) { of_file failed Damage(_) or of_stream failed Damage(_) }

  file = if path is some(name) {
    is_regular = io.stat(name) is some(stat) and stat.kind == :file and stat.size > 0
    if is_regular { io.open(name) } else { none }
  } else {
    io.open_stdin()
  }

  if take file is some(opened) { return of_file(opened) }
  of_stream(io.reader_or_stdin(path))
}

// Reads no more than the header says that there is, since a stream may be huge, or never end.
fn of_stream(take input: io.Reader) -> Source {
  proved require input.position() == 0, input.end == system.no_limit
  claim never panics
  claim every contents: List<u8> {
    if succeeds and result.holds(contents) {
      pgm.is_picture(contents) and pgm.header(contents) == result.header.declared()
    }
  }

  // The only refusal of its own is for more bytes than the header declares.
  claim if fails Damage(_) {
    peek_header failed Damage(_) or of_bytes failed Damage(_) or io.Reader.read_all failed _
  }

  claim before io.Reader.read_all(_, max_bytes) {
    any peek_header returned header { max_bytes == header.declared().file_size() }
  }

  header = peek_header(edit input)
  bytes = input.read_all(max_bytes: header.file_size()) catch io.Error { reason: :too_large, .. } {
    fail Damage.extra_bytes
  }

  of_bytes(bytes)
}

fn peek_header(edit input: io.Reader) -> Header {
  proved require input.position() == 0, input.end == system.no_limit
  claim never panics
  claim every contents: List<u8> {
    if io.holds((old input).name, contents) {
      if succeeds {
        pgm.header(contents) == result.declared()
      } else if fails Damage(_) {
        pgm.header(contents) is none
      }
    }
  }

  var size = first_read_bytes
  loop {
    invariant size >= 2 and input.position() == 0

    has_ended = input.fill(size) < size
    prove every contents: List<u8> {
      if input.buffered().is_prefix_of(contents)
          and pgm.header(input.buffered()) is some(declared) {
        pgm.header(contents) == declared
      }
    } by {
      pgm.later_bytes_leave_the_header_alone(input.buffered(), contents)
    }

    return pictures.parse_header(input.buffered()) catch damage {
      if damage != :cut_short or has_ended { fail damage }
      size = 2 * input.buffered().size
      continue
    }
  }
}

pub fn of_bytes(take file: List<u8>) -> Source {
  claim never panics
  claim succeeds == pgm.is_picture(old file)
  claim if succeeds {
    result.holds(old file) and pgm.header(old file) == result.header.declared()
  }

  header = pictures.parse_header(file)
  header.check_file_size(file.size)
  pictures.check_brightness(file[header.size..], header.white)
  Source { header, stored: :memory(file) }
}

fn of_file(take file: io.File) -> Source {
  claim never panics
  claim if succeeds {
    result.stored is :file(kept, _) and kept.name == (old file).name
  }

  claim every contents: List<u8> {
    if io.holds((old file).name, contents) {
      if succeeds {
        pgm.is_picture(contents) and pgm.header(contents) == result.header.declared()
      } else if fails Damage(_) {
        not pgm.is_picture(contents)
      }
    }
  }

  opened = file.stat()
  size = file.size()
  header = read_header(file, size)
  header.check_file_size(size)
  if pictures.may_be_too_bright(header.white) { check_pixels(file, header, size) }
  Source { header, stored: :file(file, opened) }
}

fn check_pixels(file: io.File, header: Header, file_size: Size) {
  proved require file_size == header.declared().file_size()
  claim never panics
  claim every contents: List<u8> {
    if io.holds(file.name, contents) and contents.size == file_size {
      is_dim =
        pgm.are_dim_enough(contents[header.size..], header.white, 0, header.width * header.height)
      if succeeds { is_dim } else if fails Damage(_) { not is_dim }
    }
  }

  chunks =
    List<u16>.filled_by((file_size - header.size).ceil_div(checked_bytes), chunk => u16(chunk))
  found = cores.map(chunks, chunk => is_too_bright(file, header, chunk))
  prove every contents: List<u8> {
    if io.holds(file.name, contents) and contents.size == file_size {
      every i, chunk in chunks { found.get(i) == not is_dim_chunk(contents, header, chunk) }
    }
  }

  prove every contents: List<u8> {
    if every chunk in chunks { is_dim_chunk(contents, header, chunk) } {
      header.size <= contents.size
        and pgm.are_dim_enough(
          contents[header.size..],
          header.white,
          0,
          header.width * header.height,
        )
    }
  } by {
    chunks_cover_the_picture(contents, header, chunks)
  }

  if found.has(true) { fail Damage.too_bright }
}

fn is_too_bright(file: io.File, header: Header, chunk: u16) -> Bool {
  claim never panics
  claim every contents: List<u8> {
    if io.holds(file.name, contents) and contents.size == header.declared().file_size() {
      if succeeds { result != is_dim_chunk(contents, header, chunk) }
    }
  }

  total = header.width * header.height * pictures.sample_size(header.white)
  start = min(Int(chunk) * checked_bytes, total)
  samples = read_exact(file, header.size + start, min(checked_bytes, total - start))
  pictures.has_sample_above(samples, header.white)
}

spec fn is_dim_chunk(contents: [u8], header: Header, chunk: Int) -> Bool {
  count = if header.white > 255 { checked_bytes / 2 } else { checked_bytes }
  end = min((chunk + 1) * count, header.width * header.height)
  header.size <= contents.size
    and pgm.are_dim_enough(contents[header.size..], header.white, chunk * count, end)
}

// Comments can make a header any length, so one that's cut short may only need more of the file.
fn read_header(file: io.File, file_size: Size) -> Header {
  claim never panics
  claim every contents: List<u8> {
    if io.holds(file.name, contents) and contents.size == file_size {
      if succeeds {
        pgm.header(contents) == result.declared()
      } else if fails Damage(_) {
        pgm.header(contents) is none
      }
    }
  }

  var size = min(first_read_bytes, file_size)
  loop {
    invariant min(first_read_bytes, file_size) <= size <= file_size

    start = read_exact(file, 0, size)
    prove every contents: List<u8> {
      if start.is_prefix_of(contents) and pgm.header(start) is some(declared) {
        pgm.header(contents) == declared
      }
    } by {
      pgm.later_bytes_leave_the_header_alone(start, contents)
    }

    return pictures.parse_header(start) catch damage {
      if damage != :cut_short or size == file_size { fail damage }
      size = min(8 * size, file_size)
      continue
    }
  }
}

fn read_exact(file: io.File, at: Int, size: Size) -> List<u8> {
  file.read_exact(at, size) else fail file.error(:changed)
}

// Fails if the picture has changed since it was opened, as its windows might not fit together.
pub fn Source.check_unchanged(self) {
  :file(file, opened) = @stored else return
  now = file.stat()
  if (now.size, now.modified) != (opened.size, opened.modified) { fail file.error(:changed) }
}

// `buffer` is scratch space, and grows if it has to.
pub inline fn Source.with_window<T: Owned>(
  self,
  area: Area,
  edit buffer: List<u8>,
  f: fn(Window) -> T,
) -> T {
  @read_window(area, edit buffer)
  f(window_in(buffer, area, @header))
}

fn Source.read_window(self, area: Area, edit buffer: List<u8>) {
  require area.left + area.width <= @header.width, area.top + area.height <= @header.height
  claim never panics
  claim never uses files except [files.read]
  claim has_room(buffer, area, @header)
  claim every contents: List<u8> {
    if succeeds and @holds(contents) {
      shows(window_in(buffer, area, @header), area, contents, @header)
    }
  }

  size = area.height * row_bytes(area, @header)
  buffer.grow_to(size, 0)
  @read_area(area, edit buffer[..size])
  prove every contents: List<u8> {
    if has_rows(buffer[..size], area, contents, @header, area.height) {
      shows(window_in(buffer, area, @header), area, contents, @header)
    }
  } by {
    rows_make_a_window(window_in(buffer, area, @header), area, contents, @header)
  }
}

spec fn has_room(buffer: [u8], area: Area, header: Header) -> Bool {
  area.width * area.height <= pictures.max_pixels
    and area.height * row_bytes(area, header) <= buffer.size
}

fn window_in(buffer: [u8], area: Area, header: Header) -> Window {
  proved require has_room(buffer, area, header)
  claim never panics

  samples = buffer[..area.height * row_bytes(area, header)]
  picture = Picture { width: area.width, height: area.height, white: header.white, samples }
  Window { left: area.left, top: area.top, picture }
}

// Throughout the area, the window has the file's pixels.
spec fn shows(window: Window, area: Area, contents: [u8], header: Header) -> Bool {
  header.size <= contents.size and every y in area.top..area.top + area.height {
    every x in area.left..area.left + area.width {
      window.pixel(x, y)
        == pgm.sample_at(contents[header.size..], header.white, y * header.width + x)
    }
  }
}

fn Source.read_area(self, area: Area, edit samples: [u8]) {
  proved require area.left + area.width <= @header.width, area.top + area.height <= @header.height
  proved require samples.size == area.height * row_bytes(area, @header)
  claim never panics
  claim every contents: List<u8> {
    if succeeds and @holds(contents) { has_rows(samples, area, contents, @header, area.height) }
  }

  // Whole rows lie end to end, so one read gets them all.
  if area.width == @header.width {
    @read_at(row_start(area, @header, 0), edit samples)
    return
  }

  size = row_bytes(area, @header)
  for y in 0..area.height {
    @read_at(row_start(area, @header, y), edit samples[y * size..y * size + size])
  }
}

fn row_bytes(area: Area, header: Header) -> Int { area.width * pictures.sample_size(header.white) }

// Where one of the area's rows is in the file.
fn row_start(area: Area, header: Header, y: Int) -> Int {
  header.size + ((area.top + y) * header.width + area.left) * pictures.sample_size(header.white)
}

fn Source.read_at(self, at: Int, edit bytes: [u8]) {
  proved require 0 <= at < at + bytes.size <= @header.declared().file_size()
  claim never panics
  claim every contents: List<u8> {
    if succeeds and @holds(contents) { appears_at(contents, bytes, at) }
  }

  match @stored {
    :file(file, _) => if file.read_at(at, edit bytes) < bytes.size { fail file.error(:changed) }
    :memory(all) => bytes.copy_from(all[at..at + bytes.size])
  }
}
