// A forest is a list in which each node has its parent's index, and a root has its own.

// `roots` is in rising order, and `tree_of` has the position in it of each node's root.
pub data Trees { roots: List<u32>, tree_of: List<u32> }

pub spec data Nodes { members: List<Int> }

// No step to a parent leaves these nodes.
pub spec fn Nodes.is_closed(self, parents: [Int]) -> Bool {
  every node, parent in parents {
    if @members.has(node) { @members.has(parent) }
  }
}

// Some number of steps to a parent lead from one node to the other.
pub spec fn leads_to(parents: [Int], from: Int, to: Int) -> Bool {
  opaque

  every nodes: Nodes {
    if nodes.is_closed(parents) and nodes.members.has(from) { nodes.members.has(to) }
  }
}

pub proof fn each_node_leads_to_its_parent(parents: [Int]) {
  claim every node, parent in parents { leads_to(parents, node, parent) }
}

pub proof fn paths_join(parents: [Int], from: Int, middle: Int, to: Int) {
  claim if leads_to(parents, from, middle) and leads_to(parents, middle, to) {
    leads_to(parents, from, to)
  }
}

pub spec fn as_ints(nodes: [u32]) -> [Int] { nodes.map(node => Int(node)) }

pub fn number_trees(take parents: List<u32>) -> Trees {
  claim result.tree_of.size == old parents.size
  claim every node, tree in result.tree_of {
    tree < result.roots.size
      and leads_to(as_ints(old parents), node, result.roots[tree])
      and if (old parents)[node] == node { result.roots[tree] == node and tree <= node }
  }

  claim every tree, root in result.roots {
    root < result.tree_of.size and result.tree_of[root] == tree
  }

  flatten(edit parents)

  var roots = List<u32>.filled(parents.size, 0), count = 0
  spec var places = List<Int>()
  for node, parent in parents {
    invariant 0 <= count <= node and roots.size == parents.size and places.size == node
    invariant every tree in 0..count {
      roots[tree] < node and parents[roots[tree]] == roots[tree] and places[roots[tree]] == tree
    }

    invariant every root in 0..node {
      if parents[root] == root {
        0 <= places[root] < count and places[root] <= root and roots[places[root]] == root
      }
    }

    spec places = places + [count]
    roots[count] = u32(node)
    count += Int(parent == node)
  }

  roots.truncate(count)
  var numbers = List<u32>.filled(parents.size, 0)
  for number, root in roots {
    invariant every tree in 0..number { numbers[roots[tree]] == tree }

    numbers[root] = u32(number)
  }

  for edit parent in parents { parent = numbers[parent] }
  Trees { roots, tree_of: parents }
}

// Points each node at its root. A sweep at least halves every path, and it finishes a path that
// runs against the sweep's direction. Following one path at a time is slower, since the processor
// can't predict where each ends.
fn flatten(edit parents: [u32]) {
  claim skips_along(old parents, parents)
  claim every parent in parents { parent < parents.size and parents[parent] == parent }

  proof each_node_leads_to_its_parent(as_ints(parents))
  loop {
    invariant skips_along(old parents, parents)

    for node in 0..parents.size {
      grandparent = parents[parents[node]]
      parents[node] = grandparent
    }

    var changes: u32 = 0
    for node in reverse 0..parents.size {
      invariant if changes == 0 {
        every done in node..parents.size {
          parents[done] < parents.size and parents[parents[done]] == parents[done]
        }
      }

      parent = parents[node]
      grandparent = parents[parent]
      changes |= parent ^ grandparent
      parents[node] = grandparent
    }

    if changes == 0 { return }
  }
}

// Each node points further along its own path, and the roots are still roots.
spec fn skips_along(before: [u32], after: [u32]) -> Bool {
  after.size == before.size and every node, parent in after {
    leads_to(as_ints(before), node, parent) and if before[node] == node { parent == node }
  }
}

expect number_trees([]) == Trees { roots: [], tree_of: [] }

expect number_trees([5, 1, 0, 1, 2, 6, 6])
  == Trees { roots: [1, 6], tree_of: [1, 0, 1, 0, 1, 1, 1] }

expect number_trees([7, 6, 5, 4, 4, 3, 2, 1]).tree_of == [0, 0, 0, 0, 0, 0, 0, 0]
