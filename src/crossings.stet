// Finds the crossings between a tile's pieces that can matter.
//
// The merging rule never merges across the lowest-ranked crossing on a loop: by its turn the rest
// of the loop has either joined both sides, or shown that both are deep. So each square of four
// pixels rules out one of its crossings, which leaves about a third of them.
import masks
import ./cells { Block, Plane, block_size, load, plane_size, row_blocks, stride }
import ./charts { Contact }
import ./merging
import ./pictures { Length }
import ./pieces { max_pieces, no_crack }
import ./slopes { is_ice, on_peak }
import ./tiles { Tile }

// A crossing inside a tile. From the highest bit down it has its level, its place counted
// backward, and the regions on its two sides. So links compare as their crossings rank.
pub type Link = u64

const place_shift = 31
const last_place = 2 * stride * stride - 1
const level_shift = 48

// The crossing goes from `cell` to the one on its right or below it.
pub inline fn link(level: u16, cell: u16, is_downward: Bool, a: u16, b: u16) -> Link {
  claim if a < max_pieces { has_parts(result, level, (cell, is_downward), (a, b)) }

  place = last_place - 2 * Int(cell) - Int(is_downward)
  (u64(level) << level_shift) | (u64(place) << place_shift) | (u64(a) << 16) | u64(b)
}

// Returns the same crossing, with other regions on its sides.
pub inline fn between(link: Link, a: u16, b: u16) -> Link {
  claim if a < max_pieces { has_parts(result, level(link), place(link), (a, b)) }

  (link & ~u64((1 << place_shift) - 1)) | (u64(a) << 16) | u64(b)
}

pub inline fn sides(link: Link) -> (u16, u16) {
  (u16((link >> 16) & (max_pieces - 1)), u16(link & 0xffff))
}

// Each region's brightest crossing.
pub type Best = [Link; 1 << 16]

pub spec fn touches(link: Link, region: Int) -> Bool {
  sides(link).0 == region or sides(link).1 == region
}

// `best` has the highest of each region's links, or 0 if it has none.
pub spec fn are_noted(links: [Link], best: Best) -> Bool {
  (every link in links { link <= best[sides(link).0] and link <= best[sides(link).1] })
    and every region in 0..best.size {
      best[region] == 0 or (touches(best[region], region) and links.has(best[region]))
    }
}

// The same, for links that were noted in a table that wasn't clear.
spec fn were_noted(links: [Link], before: Best, after: Best) -> Bool {
  (every link in links {
    link <= after[sides(link).0] and link <= after[sides(link).1]
  })
    and every region in 0..after.size {
      after[region] == before[region]
        or (after[region] > before[region]
          and touches(after[region], region)
          and links.has(after[region]))
    }
}

pub spec fn is_clear(best: Best) -> Bool {
  every region in 0..best.size { best[region] == 0 }
}

pub inline fn note_best(edit best: Best, link: Link, a: u16, b: u16) {
  best[a] = max(best[a], link)
  best[b] = max(best[b], link)
}

pub inline fn level(link: Link) -> u16 { u16(link >> level_shift) }

// Returns the link's first cell, and whether the second is below it.
pub fn place(link: Link) -> (u16, Bool) {
  number = last_place - Int((link >> place_shift) & last_place)
  (u16(number / 2), number % 2 == 1)
}

spec fn has_parts(link: Link, height: u16, start: (u16, Bool), regions: (u16, u16)) -> Bool {
  level(link) == height and place(link) == start and sides(link) == regions
}

pub spec fn contact(link: Link) -> Contact {
  Contact {
    a: sides(link).0,
    b: sides(link).1,
    level: level(link),
    place: 2 * Int(place(link).0) + Int(place(link).1),
  }
}

pub spec fn contacts(links: [Link]) -> [Contact] { links.map(link => contact(link)) }

pub proof fn higher_links_are_never_outranked(lower: Link, higher: Link) {
  claim if lower <= higher { not contact(lower).outranks(contact(higher)) }
}

// Returns the rank in the whole picture of one of a tile's links.
pub fn rank(link: Link, tile: Tile, picture_width: Length) -> u64 {
  (cell, is_downward) = place(link)
  pixel = (tile.top + cells.y_of(cell)) * picture_width + tile.left + cells.x_of(cell)
  merging.rank(level(link), pixel, is_downward)
}

// A tile takes its crossings in the order that they have in the whole picture, whichever regions
// are on their sides.
pub proof fn links_compare_as_ranks(first: Link, second: Link, tile: Tile, picture_width: Length) {
  require tile.left + tile.width <= picture_width
  require (tile.top + tile.height) * picture_width <= pictures.max_pixels
  require cells.is_inside(tile, place(first).0), cells.is_inside(tile, place(second).0)
  require place(first) != place(second)
  claim (first < second) == (rank(first, tile, picture_width) < rank(second, tile, picture_width))
}

spec fn is_crossing(
  tile: Tile,
  levels: Plane,
  piece_of: Plane,
  cell: Int,
  is_downward: Bool,
) -> Bool {
  next = cell + if is_downward { stride } else { 1 }
  is_ice(tile, levels, cell) and levels[next] != 0 and piece_of[cell] != piece_of[next]
}

// The link has the pieces of two pixels that share a side, and the darker one's level. Only on a
// flat peak does it have no crack.
pub spec fn is_true(link: Link, tile: Tile, levels: Plane, steps: Plane, piece_of: Plane) -> Bool {
  opaque

  (cell, is_downward) = place(link)
  next = Int(cell) + if is_downward { stride } else { 1 }
  is_on_peak = min(steps[cell], steps[next]) >= on_peak
  is_crossing(tile, levels, piece_of, cell, is_downward)
    and sides(link) == (piece_of[cell], piece_of[next])
    and (level(link) == min(levels[cell], levels[next]) or (is_on_peak and level(link) == no_crack))
}

// Puts the links at the start of `links`, which grows if it has to, and returns how many there are.
// It also notes them in `best`. Every side of the tile has to be cut off. `across` and `down` are
// scratch space.
pub fn find(
  tile: Tile,
  levels: Plane,
  steps: Plane,
  piece_of: Plane,
  edit across: Plane,
  edit down: Plane,
  edit links: List<Link>,
  edit best: Best,
) -> Int {
  proved require is_clear(best)
  proved require every cell in 0..plane_size {
    if cells.is_inside(tile, cell) { piece_of[cell] < max_pieces }
  }

  claim 0 <= result <= links.size and are_noted(links[..result], best)
  claim every found in links[..result] { is_true(found, tile, levels, steps, piece_of) }

  (across_count, down_count) = list_candidates(tile, levels, piece_of, edit across, edit down)
  links.grow_to(across_count + down_count, 0)

  add_links(
    proof_only(tile),
    levels,
    steps,
    piece_of,
    across[..across_count],
    false,
    edit links[..across_count],
    edit best,
  )
  count = across_count + down_count
  add_links(
    proof_only(tile),
    levels,
    steps,
    piece_of,
    down[..down_count],
    true,
    edit links[across_count..count],
    edit best,
  )
  count
}

inline fn add_links(
  tile: ProofOnly<Tile>,
  levels: Plane,
  steps: Plane,
  piece_of: Plane,
  from: [u16],
  is_downward: Bool,
  edit links: [Link],
  edit best: Best,
) {
  require links.size == from.size
  proved require every cell in from {
    is_crossing(tile, levels, piece_of, cell, is_downward) and piece_of[cell] < max_pieces
  }

  claim were_noted(links, old best, best)
  claim every found in links { is_true(found, tile, levels, steps, piece_of) }

  for i, cell in from {
    invariant were_noted(links[..i], old best, best)

    next = Int(cell) + if is_downward { stride } else { 1 }
    var height = min(levels[cell], levels[next])

    // Pieces of a flat peak have no crack between them, so they may merge even if they're open. No
    // such crossing is downward, as a flat peak's pixels step up.
    if not is_downward and steps[cell] & steps[next] & on_peak != 0 { height = no_crack }

    (a, b) = (piece_of[cell], piece_of[next])
    found = link(height, cell, is_downward, a, b)
    links[i] = found
    note_best(edit best, found, a, b)
  }
}

spec fn lists_crossings(
  tile: Tile,
  levels: Plane,
  piece_of: Plane,
  list: Plane,
  count: Int,
  is_downward: Bool,
) -> Bool {
  0 <= count <= plane_size
    and every i in 0..count { is_crossing(tile, levels, piece_of, list[i], is_downward) }
}

// Lists the cells whose crossing to the right, and those whose crossing down, isn't ruled out.
// Each lane has the square whose top left corner is its cell.
simd fn list_candidates(
  tile: Tile,
  levels: Plane,
  piece_of: Plane,
  edit across: Plane,
  edit down: Plane,
) -> (Int, Int) {
  claim lists_crossings(tile, levels, piece_of, across, result.0, false)
  claim lists_crossings(tile, levels, piece_of, down, result.1, true)

  inside = cells.column_masks(cells.margin, cells.margin + tile.width)
  var lowest_from_above = [u32(0); row_blocks]
  var lowest_from_left: u32 = 0
  var across_count = 0, down_count = 0
  cells.each_block(tile, 0, at => {
    block = at % stride / block_size
    piece = load(piece_of, at)
    (next_piece, piece_below) = (load(piece_of, at + 1), load(piece_of, at + stride))
    changes_across = masks.bitmask_x32(k => piece[k] != next_piece[k])
    changes_down = masks.bitmask_x32(k => piece[k] != piece_below[k])
    if changes_across | changes_down == 0 {
      (lowest_from_above[block], lowest_from_left) = (0, 0)
      return
    }

    top = side_levels(levels, piece_of, at, at + 1)
    left = side_levels(levels, piece_of, at, at + stride)
    right = side_levels(levels, piece_of, at + 1, at + stride + 1)
    bottom = side_levels(levels, piece_of, at + stride, at + stride + 1)
    var lowest = [u16(0); block_size]
    for k in 0..block_size {
      lowest[k] = min(min(top[k], left[k]), min(right[k], bottom[k]))
    }

    // Among equals, the last in reading order ranks lowest.
    drops_bottom = masks.bitmask_x32(k => bottom[k] == lowest[k])
    drops_right = masks.bitmask_x32(k => right[k] == lowest[k]) & ~drops_bottom
    is_left_lowest = masks.bitmask_x32(k => left[k] == lowest[k])
    drops_left = is_left_lowest & ~(drops_bottom | drops_right)
    keeps_top = is_left_lowest | drops_bottom | drops_right

    crosses_top = changes_across & masks.bitmask_x32(k => top[k] != 0)
    crosses_left = changes_down & masks.bitmask_x32(k => left[k] != 0)
    found_across = crosses_top & keeps_top & ~lowest_from_above[block] & inside[block]
    dropped_down = drops_left | (drops_right <<% 1) | lowest_from_left
    found_down = crosses_left & ~dropped_down & inside[block]
    lowest_from_above[block] = drops_bottom
    lowest_from_left = drops_right >> (block_size - 1)

    prove every k in 0..block_size {
      cells.has_bit(inside[block], k) == cells.is_inside(tile, at + k)
    } by {
      prove (at % stride + k) / block_size == block and (at % stride + k) % block_size == k
    }

    prove every k in 0..block_size {
      if cells.has_bit(found_across, k) { is_crossing(tile, levels, piece_of, at + k, false) }
    }

    prove every k in 0..block_size {
      if cells.has_bit(found_down, k) { is_crossing(tile, levels, piece_of, at + k, true) }
    }

    cells.list_cells(edit across, edit across_count, at, found_across)
    cells.list_cells(edit down, edit down_count, at, found_down)
  })

  (across_count, down_count)
}

// Returns the levels of the crossings between two blocks. Within a piece there's no crack.
inline fn side_levels(levels: Plane, piece_of: Plane, a: Int, b: Int) -> Block {
  claim 0 <= min(a, b) and max(a, b) + block_size <= plane_size
  claim every k in 0..block_size {
    result[k]
      == if piece_of[a + k] == piece_of[b + k] {
        no_crack
      } else {
        min(levels[a + k], levels[b + k])
      }
  }

  (level_a, level_b) = (load(levels, a), load(levels, b))
  (piece_a, piece_b) = (load(piece_of, a), load(piece_of, b))
  var found = [u16(0); block_size]
  for k in 0..block_size {
    found[k] = if piece_a[k] == piece_b[k] { no_crack } else { min(level_a[k], level_b[k]) }
  }

  found
}
