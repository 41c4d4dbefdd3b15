import system { FakeDisk }

with Fs, Disk, FileInfo, FileControl = FakeDisk.new()

test "a window has its own part of the file" {
  io.save("in.pgm", "P5 4 3 127\nabcdefghijkl")
  source = of_file(io.open("in.pgm"))
  var buffer = List<u8>()
  for (area, expected) in [
    (Area { left: 0, top: 1, width: 4, height: 2 }, "efghijkl"),
    (Area { left: 1, top: 1, width: 2, height: 2 }, "fgjk"),
  ] {
    expect source.with_window(area, edit buffer, window => window.picture.samples.list())
      == expected.bytes
  }
}

test "a file that changes while it's in use is refused" {
  io.save("in.pgm", "P5 2 1 127\nab")
  source = of_file(io.open("in.pgm"))
  expect source.check_unchanged() succeeds

  io.open_to_write("in.pgm").resize(12)
  expect source.check_unchanged() fails io.Error { reason: :changed, .. }
  var buffer = List<u8>()
  area = Area { left: 0, top: 0, width: 2, height: 1 }
  expect source.with_window(area, edit buffer, _ => 0) fails io.Error { reason: :changed, .. }
}
