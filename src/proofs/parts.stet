part of parts

proof fn links_are_on_ice(
  tile: Tile,
  levels: Plane,
  steps: Plane,
  piece_of: Plane,
  peaks: [u16],
  links: [Link],
) {
  require pieces.is_cut_out(tile, levels, steps),
    pieces.cover_the_ice(tile, levels, piece_of, peaks)
  require every link in links { crossings.is_true(link, tile, levels, steps, piece_of) }
  claim joining.are_between(links, peaks.size)
  claim every contact in crossings.contacts(links) { not contact.touches(0) }

  prove every link in links { not crossings.touches(link, 0) }
}

proof fn regions_cover_the_ice(
  tile: Tile,
  levels: Plane,
  piece_of: Plane,
  peaks: [u16],
  region_of: [u16],
  region_peaks: [u16],
) {
  require pieces.cover_the_ice(tile, levels, piece_of, peaks), peaks.size > 0
  require every piece in 1..peaks.size {
    pieces.reaches(tile, levels, piece_of, piece, peaks[piece])
  }

  require charts.keeps_peaks(peaks, region_peaks, joining.as_ints(region_of))
  require every piece, region in joining.as_ints(region_of) { (region == 0) == (piece == 0) }
  claim region_of.size == peaks.size
  claim every piece, region in region_of {
    region < region_peaks.size
      and peaks[piece] <= region_peaks[region]
      and (region == 0) == (piece == 0)
  }

  claim every region in 1..region_peaks.size {
    runs.has_a_pixel(tile, piece_of, region_of, region)
  } by {
    prove charts.has_peak(peaks, joining.as_ints(region_of), region, region_peaks[region])
  }
}
