import random
import system { FakeDisk, FakeStdin }
import tasks
import ./floes
import ./landscapes { Landscape }

with Fs, Disk, FileInfo, FileControl = FakeDisk.new(), Stdin = FakeStdin.new([])

test "a window has its own part of the file" {
  io.save("in.pgm", "P5 4 3 127\nabcdefghijkl")
  source = of_file(io.open("in.pgm"))
  var buffer = List<u8>()
  for (area, expected) in [
    (Area { left: 0, top: 1, width: 4, height: 2 }, "efghijkl"),
    (Area { left: 1, top: 1, width: 2, height: 2 }, "fgjk"),
  ] {
    expect source.with_window(area, edit buffer, window => window.picture.samples.list())
      == expected.bytes
  }
}

test "a file that changes while it's in use is refused" {
  io.save("in.pgm", "P5 2 1 127\nab")
  source = of_file(io.open("in.pgm"))
  expect source.check_unchanged() succeeds

  io.open_to_write("in.pgm").resize(12)
  expect source.check_unchanged() fails io.Error { reason: :changed, .. }
  var buffer = List<u8>()
  area = Area { left: 0, top: 0, width: 2, height: 1 }
  expect source.with_window(area, edit buffer, _ => 0) fails io.Error { reason: :changed, .. }
}

test "a file that's rewritten at the same size is refused before any floes are returned" {
  io.save("in.pgm", "P5 2 1 127\nab")
  source = of_file(io.open("in.pgm"))
  _ = tasks.sleep(1s)
  io.open_to_write("in.pgm").write_at(11, "z")
  settings = floes.Settings { crack_limit: 1, tile_size: 2 }
  landscape = Landscape { source, water: 0 }
  expect floes.separate(landscape, settings, false) fails io.Error { reason: :changed, .. }
}

test "a file that's rewritten at the same size is refused before its landscape is finished" {
  io.save("in.pgm", "P5 2 1 127\nab")
  source = of_file(io.open("in.pgm"))
  _ = tasks.sleep(1s)
  io.open_to_write("in.pgm").write_at(11, "z")
  landscape = Landscape { source, water: 0, slope: 1 }
  expect landscape.write(_ => {}) fails io.Error { reason: :changed, .. }
}

test "a pixel that's too bright is found at either end of any chunk" {
  count = checked_bytes / 2 + 3
  header = "P5 {count} 1 256\n"
  var file = concat([header, List<u8>.filled(2 * count, 0)])
  at = header.size + 2 * each(0, count - 4, count - 3, count - 1)
  file[at] = 1
  io.save("in.pgm", file)
  expect of_file(io.open("in.pgm")) succeeds

  file[at + 1] = 1
  io.save("in.pgm", file)
  expect of_file(io.open("in.pgm")) fails Damage.too_bright
}

fn bytes_read_from_disk() -> Int {
  Disk.read_at.calls.sum(call => if call.result is :ok(count) { count } else { 0 })
}

test "a picture that's too large is refused without being read" {
  io.save("in.pgm", concat(["P5 70000 70000 255\n", List<u8>.filled(1 << 20, 200)]))
  expect open("in.pgm") fails Damage.too_large
  expect 0 < bytes_read_from_disk() <= first_read_bytes
}

// Each field may be wrong, and may follow a long comment. A header that's right has few pixels.
fn some_header(seed: u64) -> Text {
  var rng = random.new(seed)
  var header = "{["P5", "P5", "P5", "P6"][rng.below(4)]}"
  for _ in 0..3 {
    if rng.below(3) == 0 { header.add("#".repeat(1 + rng.below(3 * first_read_bytes))) }
    header.add("\n{["3", "3", "3", "3", "0", "-3", "3x", "5000000000"][rng.below(8)]}")
  }

  header + "\n"
}

test "a file or a pipe is refused soon after its damage, and for the same reason" (seed: u64) {
  header = some_header(seed)
  file = concat([header, "z\n".repeat(1 << 18)])
  reason = reason_for(() => of_bytes(file))
  expect reason is not none

  io.save("in.pgm", file)
  expect reason_for(() => open("in.pgm")) == reason
  expect bytes_read_from_disk() <= first_read_bytes + 10 * header.size

  with Stdin = FakeStdin.new(file) {
    expect reason_for(() => open(none)) == reason
    expect Stdin.input.size >= file.size / 2
  }
}

fn reason_for(attempt: fn() -> Source fails Damage | io.Error) -> Damage? {
  _ = attempt() catch Damage(damage) { return damage }
  none
}
