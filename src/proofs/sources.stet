part of sources

// `samples` starts with the first `count` of the area's rows.
spec fn has_rows(samples: [u8], area: Area, contents: [u8], header: Header, count: Int) -> Bool {
  every y in 0..count { has_row(samples, area, contents, header, y) }
}

spec fn has_row(samples: [u8], area: Area, contents: [u8], header: Header, y: Int) -> Bool {
  size = row_bytes(area, header)
  at = header.size
    + ((area.top + y) * header.width + area.left) * pictures.sample_size(header.white)
  0 <= y * size
    and y * size + size <= samples.size
    and appears_at(contents, samples[y * size..y * size + size], at)
}

proof fn rows_make_a_window(window: Window, area: Area, contents: [u8], header: Header) {
  require (window.left, window.top, window.picture.white) == (area.left, area.top, header.white)
  require (window.picture.width, window.picture.height) == (area.width, area.height)
  require has_rows(window.picture.samples, area, contents, header, area.height)
  claim shows(window, area, contents, header)

  prove every y in area.top..area.top + area.height {
    every x in area.left..area.left + area.width {
      window.pixel(x, y)
        == pgm.sample_at(contents[header.size..], header.white, y * header.width + x)
    }
  } by {
    prove has_row(window.picture.samples, area, contents, header, y - area.top)
  }
}

proof fn chunks_cover_the_picture(contents: [u8], header: Header, chunks: [u16]) {
  require chunks.size * checked_bytes >= header.declared().file_size() - header.size
  require every i, chunk in chunks { chunk == i and is_dim_chunk(contents, header, chunk) }
  claim header.size <= contents.size
    and pgm.are_dim_enough(contents[header.size..], header.white, 0, header.width * header.height)

  prove every number in 0..header.width * header.height {
    pgm.sample_at(contents[header.size..], header.white, number) <= header.white
  } by {
    prove is_dim_chunk(
      contents,
      header,
      chunks[number * pictures.sample_size(header.white) / checked_bytes],
    )
  }
}
