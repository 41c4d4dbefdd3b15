// A forest is a list in which each node has its parent's index, and a root has its own.

// `roots` is in rising order, and `tree_of` has the position in it of each node's root.
pub data Trees { roots: List<u32>, tree_of: List<u32> }

pub fn number_trees(take parents: List<u32>) -> Trees {
  flatten(edit parents)

  var roots = List<u32>.filled(parents.size, 0), count = 0
  for node, parent in parents {
    roots[count] = u32(node)
    count += Int(parent == node)
  }

  roots.truncate(count)
  var numbers = List<u32>.filled(parents.size, 0)
  for number, root in roots { numbers[root] = u32(number) }
  for edit parent in parents { parent = numbers[parent] }
  Trees { roots, tree_of: parents }
}

// Points each node at its root. A sweep at least halves every path, and it finishes a path that
// runs against the sweep's direction. Following one path at a time is slower, since the processor
// can't predict where each ends.
fn flatten(edit parents: [u32]) {
  loop {
    for node in 0..parents.size { parents[node] = parents[parents[node]] }

    var changes: u32 = 0
    for node in reverse 0..parents.size {
      parent = parents[node]
      grandparent = parents[parent]
      changes |= parent ^ grandparent
      parents[node] = grandparent
    }

    if changes == 0 { return }
  }
}

expect number_trees([]) == Trees { roots: [], tree_of: [] }

expect number_trees([5, 1, 0, 1, 2, 6, 6])
  == Trees { roots: [1, 6], tree_of: [1, 0, 1, 0, 1, 1, 1] }

expect number_trees([7, 6, 5, 4, 4, 3, 2, 1]).tree_of == [0, 0, 0, 0, 0, 0, 0, 0]
