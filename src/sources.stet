// Where a picture's pixels come from. A file is read a window at a time, and only a stream is held
// in memory.
import cores
import io
import system { Stat }
import ./pictures { Header, Picture }
import ./tiles { Area, Window }

pub type Source { pub readonly header: Header, stored: Stored }

type Stored = file(io.File, opened: Stat) | memory(List<u8>)

// Nearly every header fits in this.
const first_read_bytes = 4096

const checked_bytes = 256 << 10

// Opens a picture, or standard input if there's no path. A damaged one is refused at once.
pub fn open(path: Path?) -> Source {
  file = if path is some(name) {
    is_regular = io.stat(name) is some(stat) and stat.kind == :file and stat.size > 0
    if is_regular { io.open(name) } else { none }
  } else {
    io.open_stdin()
  }

  if take file is some(opened) { return of_file(opened) }
  of_bytes(io.reader_or_stdin(path).read_all())
}

pub fn of_bytes(take file: List<u8>) -> Source {
  header = pictures.parse_header(file)
  header.check_file_size(file.size)
  pictures.check_brightness(file[header.size..], header.white)
  Source { header, stored: :memory(file) }
}

fn of_file(take file: io.File) -> Source {
  opened = file.stat()
  size = opened.size
  header = read_header(file, size)
  header.check_file_size(size)
  if pictures.may_be_too_bright(header.white) {
    chunks = List.filled_by((size - header.size).ceil_div(checked_bytes), chunk => chunk)
    _ = cores.map(chunks, chunk => {
      start = header.size + chunk * checked_bytes
      samples = read_exact(file, start, min(checked_bytes, size - start))
      pictures.check_brightness(samples, header.white)
    })
  }

  Source { header, stored: :file(file, opened) }
}

// Comments can make a header any length, so one that seems damaged may only need more of the file.
fn read_header(file: io.File, file_size: Size) -> Header {
  var size = min(first_read_bytes, file_size)
  loop {
    start = read_exact(file, 0, size)
    return pictures.parse_header(start) catch damage {
      if damage == :not_pgm or size == file_size { fail damage }
      size = min(8 * size, file_size)
      continue
    }
  }
}

fn read_exact(file: io.File, at: Size, size: Size) -> List<u8> {
  file.read_exact(at, size) else fail file.error(:changed)
}

// Fails if the picture has changed since it was opened, as its windows might not fit together.
pub fn Source.check_unchanged(self) {
  :file(file, opened) = @stored else return
  now = file.stat()
  if (now.size, now.modified) != (opened.size, opened.modified) { fail file.error(:changed) }
}

// `buffer` is scratch space, and grows if it has to.
pub inline fn Source.with_window<T: Owned>(
  self,
  area: Area,
  edit buffer: List<u8>,
  f: fn(Window) -> T,
) -> T {
  size = area.width * area.height * pictures.sample_size(@header.white)
  buffer.grow_to(size, 0)
  @read_area(area, edit buffer[..size])
  samples = buffer[..size]
  picture = Picture { width: area.width, height: area.height, white: @header.white, samples }
  f(Window { left: area.left, top: area.top, picture })
}

fn Source.read_area(self, area: Area, edit samples: [u8]) {
  sample_size = pictures.sample_size(@header.white)

  // Whole rows lie end to end, so one read gets them all.
  reads = if area.width == @header.width { 1 } else { area.height }
  for y in 0..reads {
    at = @header.size + ((area.top + y) * @header.width + area.left) * sample_size
    edit row = samples.chunk(y, samples.size / reads)
    match @stored {
      :file(file, _) => if file.read_at(at, edit row) < row.size { fail file.error(:changed) }
      :memory(bytes) => row.copy_from(bytes[at..at + row.size])
    }
  }
}
