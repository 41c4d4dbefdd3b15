import ./merging
import ./scenes { TileUpTo }
import ./worked

type Region = Int where 0 <= it < max_pieces

test "a link keeps its parts" (height: u16, cell: u16, is_downward: Bool, a: Region, b: Region) {
  made = between(link(height, cell, is_downward, 7, 9), u16(a), u16(b))
  expect (level(made), place(made), sides(made)) == (height, (cell, is_downward), (u16(a), u16(b)))
}

test "links compare as ranks do" (first: (u16, u16, Bool), second: (u16, u16, Bool)) {
  if first == second { return }
  expect (link(first.0, first.1, first.2, 1, 2) < link(second.0, second.1, second.2, 3, 4))
    == (merging.rank(first.0, first.1, first.2) < merging.rank(second.0, second.1, second.2))
}

// Returns the links that join two groups of pieces, when they're taken from the highest down.
fn spanning(links: [Link], piece_count: Int) -> List<Link> {
  var group_of = List.filled_by(piece_count, piece => piece), kept = List<Link>()
  for found in reverse links.sorted() {
    (a, b) = (group_of[sides(found).0], group_of[sides(found).1])
    if a == b { continue }
    kept.push(found)
    group_of = group_of.map(group => if group == b { a } else { group })
  }

  kept
}

test "only crossings that close a loop are left out" (seed: u64, size: TileUpTo<40>, choice: u16) {
  (scene, tile) = scenes.with_one_tile(seed, size, choice)
  work = worked.climbed(scene, tile)

  var all = List<Link>()
  for y in 0..tile.height {
    for x in 0..tile.width {
      cell = cells.cell(x, y)
      for next in [cell + 1, cell + stride] {
        (a, b) = (work.piece_of[cell], work.piece_of[next])
        if a == b or a == 0 or b == 0 { continue }
        is_on_peak = min(work.steps[cell], work.steps[next]) >= on_peak
        height = if is_on_peak { no_crack } else { min(work.levels[cell], work.levels[next]) }
        all.push(link(height, u16(cell), next != cell + 1, a, b))
      }
    }
  }

  var across = worked.used_plane(), down = worked.used_plane(), links = List<Link>()
  var best = Box.of([Link(0); 1 << 16])
  count = find(
    tile,
    work.levels,
    work.steps,
    work.piece_of,
    edit across,
    edit down,
    edit links,
    edit best,
  )
  expect Set.of(all).has_all(Set.of(links[..count]))
  expect spanning(links[..count], work.peaks.size) == spanning(all, work.peaks.size)
}
