part of parts

proof fn links_are_on_ice(
  tile: Tile,
  levels: Plane,
  steps: Plane,
  piece_of: Plane,
  peaks: [u16],
  links: [Link],
) {
  require pieces.is_cut_out(tile, levels, steps),
    pieces.cover_the_ice(tile, levels, piece_of, peaks)
  require every link in links { crossings.is_true(link, tile, levels, steps, piece_of) }
  claim joining.are_between(links, peaks.size)
  claim every contact in crossings.contacts(links) { not contact.touches(0) }
}

proof fn regions_cover_the_ice(
  tile: Tile,
  levels: Plane,
  piece_of: Plane,
  peaks: [u16],
  region_of: [u16],
  region_peaks: [u16],
) {
  require pieces.cover_the_ice(tile, levels, piece_of, peaks), peaks.size > 0
  require every piece in 1..peaks.size {
    pieces.reaches(tile, levels, piece_of, piece, peaks[piece])
  }

  require charts.keeps_peaks(peaks, region_peaks, joining.as_ints(region_of))
  require every piece, region in joining.as_ints(region_of) { (region == 0) == (piece == 0) }
  claim region_of.size == peaks.size
  claim every piece, region in region_of {
    region < region_peaks.size
      and peaks[piece] <= region_peaks[region]
      and (region == 0) == (piece == 0)
  }

  claim every region in 1..region_peaks.size { runs.has_a_pixel(tile, piece_of, region_of, region) }
}

// A tile that's ready to have its pieces joined.
spec data Divided {
  tile: Tile,
  levels: Plane,
  steps: Plane,
  piece_of: Plane,
  peaks: List<u16>,
  ceilings: List<u16>,
  links: List<Link>,
}

spec fn Divided.is_sound(self) -> Bool {
  pieces.is_cut_out(@tile, @levels, @steps)
    and pieces.cover_the_ice(@tile, @levels, @piece_of, @peaks)
    and pieces.are_whole(@tile, @levels, @steps, @piece_of, @peaks)
    and (every link in @links { crossings.is_true(link, @tile, @levels, @steps, @piece_of) })
    and @ceilings.size == @peaks.size
    and every piece, peak in @peaks { peak <= @ceilings[piece] }
}

spec fn is_higher(tile: Tile, levels: Plane, cell: Int, level: Int) -> Bool {
  slopes.is_ice(tile, levels, cell) and levels[cell] > level
}

// The part of the piece that's brighter than the crack is inside it.
spec fn Divided.rises_inside(self, crack: Crack, piece: Int) -> Bool {
  opaque

  any cell in 0..plane_size {
    is_higher(@tile, @levels, cell, crack.level)
      and @piece_of[cell] == piece
      and crack.inside.has(cell)
  }
}

proof fn a_piece_is_on_one_side(work: Divided, crack: Crack, cell: Int) {
  require pieces.cover_the_ice(work.tile, work.levels, work.piece_of, work.peaks)
  require pieces.are_whole(work.tile, work.levels, work.steps, work.piece_of, work.peaks)
  require pieces.is_crack(work.tile, work.levels, crack),
    slopes.is_ice(work.tile, work.levels, cell)
  claim if work.levels[cell] > crack.level or work.steps[cell] >= slopes.on_peak {
    work.rises_inside(crack, work.piece_of[cell])
      == (work.levels[cell] > crack.level and crack.inside.has(cell))
  }
}

proof fn a_bright_link_is_on_one_side(work: Divided, crack: Crack, link: Link) {
  require work.is_sound(), pieces.is_crack(work.tile, work.levels, crack)
  require crossings.is_true(link, work.tile, work.levels, work.steps, work.piece_of),
    crossings.level(link) > crack.level
  claim work.rises_inside(crack, crossings.sides(link).0)
    == work.rises_inside(crack, crossings.sides(link).1)

  (cell, is_downward) = crossings.place(link)
  next = Int(cell) + if is_downward { cells.stride } else { 1 }
  prove slopes.is_ice(work.tile, work.levels, cell) and slopes.is_ice(work.tile, work.levels, next)
  prove if min(work.steps[cell], work.steps[next]) >= slopes.on_peak {
    work.levels[cell] == work.levels[next]
  }

  a_piece_is_on_one_side(work, crack, cell)
}

spec fn is_deep_between(
  tile: Tile,
  levels: Plane,
  crack: Crack,
  a: Int,
  b: Int,
  limit: Int,
) -> Bool {
  pieces.is_crack(tile, levels, crack)
    and crack.inside.has(a)
    and not crack.inside.has(b)
    and is_higher(tile, levels, a, crack.level + limit - 1)
    and is_higher(tile, levels, b, crack.level + limit - 1)
}

spec fn keeps_deep_cracks(tile: Tile, levels: Plane, regions: Plane, limit: Int) -> Bool {
  opaque

  every crack: Crack {
    every a in 0..plane_size {
      every b in 0..plane_size {
        if is_deep_between(tile, levels, crack, a, b, limit) { regions[a] != regions[b] }
      }
    }
  }
}

// A crack between pixels is also one between their pieces.
proof fn a_crack_divides_the_pieces(
  work: Divided,
  joined: charts.Chart,
  numbers: [Int],
  limit: Limit,
  crack: Crack,
  a: Int,
  b: Int,
) {
  require work.is_sound(), is_deep_between(work.tile, work.levels, crack, a, b, limit)
  require charts.is_fair_merge(joining.chart_of(work.ceilings, work.links), joined, numbers, limit)
  claim numbers.get(work.piece_of[a]) != numbers.get(work.piece_of[b])

  chart = joining.chart_of(work.ceilings, work.links)
  all = range_list(0, 1 << 16)
  between_pieces = Crack {
    inside: all.filter(piece => work.rises_inside(crack, piece)),
    level: crack.level,
  }

  prove every piece in 0..1 << 16 {
    all[piece] == piece and between_pieces.inside.has(piece) == work.rises_inside(crack, piece)
  }

  prove every link in work.links {
    if crossings.level(link) > crack.level {
      between_pieces.inside.has(crossings.sides(link).0)
        == between_pieces.inside.has(crossings.sides(link).1)
    }
  } by {
    a_bright_link_is_on_one_side(work, crack, link)
  }

  prove between_pieces.divides(chart)
  a_piece_is_on_one_side(work, crack, a)
  charts.no_deep_crack_is_bridged(
    chart,
    joined,
    numbers,
    limit,
    between_pieces,
    work.piece_of[a],
    work.piece_of[b],
  )
}

proof fn no_crack_in_the_plane_is_bridged(
  work: Divided,
  joined: charts.Chart,
  region_of: [u16],
  regions: Plane,
  limit: Limit,
) {
  require work.is_sound()
  require charts.is_fair_merge(
    joining.chart_of(work.ceilings, work.links),
    joined,
    joining.as_ints(region_of),
    limit,
  )
  require every cell in 0..plane_size {
    if cells.is_inside(work.tile, cell) { regions[cell] == region_of.get(work.piece_of[cell]) }
  }

  claim keeps_deep_cracks(work.tile, work.levels, regions, limit)

  prove every crack: Crack {
    every a in 0..plane_size {
      every b in 0..plane_size {
        if is_deep_between(work.tile, work.levels, crack, a, b, limit) { regions[a] != regions[b] }
      }
    }
  } by {
    a_crack_divides_the_pieces(work, joined, joining.as_ints(region_of), limit, crack, a, b)
  }
}

spec fn has_levels(window: Window, tile: Tile, water: u16, levels: Plane) -> Bool {
  every cell in 0..plane_size {
    (x, y) = cells.coordinates(cell)
    if cells.is_inside(tile, cell) {
      levels[cell] == pictures.ice_level(window.pixel(tile.left + x, tile.top + y), water)
    }
  }
}

proof fn the_plane_is_the_picture(window: Window, tile: Tile, water: u16, levels: Plane) {
  require every y in 0..tile.height {
    every x in 0..tile.width {
      levels[cells.cell(x, y)]
        == pictures.ice_level(window.pixel(tile.left + x, tile.top + y), water)
    }
  }

  claim has_levels(window, tile, water, levels)
}

proof fn no_crack_in_the_picture_is_bridged(
  part: Part,
  window: Window,
  tile: Tile,
  water: u16,
  limit: Limit,
  levels: Plane,
  regions: Plane,
) {
  require has_levels(window, tile, water, levels), keeps_deep_cracks(tile, levels, regions, limit)
  require every y in 0..tile.height {
    every x in 0..tile.width { part.runs.region_at(x, y) == regions[cells.cell(x, y)] }
  }

  claim part.bridges_no_deep_crack(window, tile, water, limit)
}
