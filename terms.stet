// The words that the claims in weakcut.stet use about a CutTree. None of this is compiled.

part of weakcut

pub spec fn CutTree.is_pair(self, a: Int, b: Int) -> Bool {
  0 <= a < @tree.parents.size and 0 <= b < @tree.parents.size and a != b
}

pub spec fn PairError.is_true_of(self, node_count: Int, a: Int, b: Int) -> Bool {
  match self {
    :unknown_node(node) => (node == a or node == b) and not 0 <= node < node_count
    :same_node(node) => node == a and node == b
  }
}

pub spec fn CutTree.is_least_on_path(self, a: Int, b: Int, value: Int) -> Bool {
  (any link, strength in @strengths { @tree.parts(link, a, b) and strength == value })
    and every link, strength in @strengths {
      if @tree.parts(link, a, b) { strength >= value }
    }
}

// A cut has only edges between its sides, and all of those that aren't dark. Their capacities add
// up to its strength.
pub spec fn CutTree.is_cut(self, cut: Cut) -> Bool {
  cut.side.size == @tree.parents.size
    and are_listed(@network.edges, cut.side, cut.edges)
    and capacity_of(@network.edges, cut.edges) == cut.strength
}

// Each group has just the nodes that hold together at its strength, and two of them have no more.
pub spec fn CutTree.are_groups(self, nested: [NestedGroup]) -> Bool {
  (every at, group in nested {
    every a: Size {
      if has_member(nested, at, a) {
        a < @tree.parents.size and every b in 0..@tree.parents.size {
          has_member(nested, at, b) == holds(@network.edges, a, b, group.strength)
        }
      }
    }
  })
    and every at in 0..nested.size {
      any a in 0..@tree.parents.size {
        any b in 0..@tree.parents.size { @is_last_shared(nested, at, a, b) }
      }
    }
}

// Any two nodes are in a group that has their strength.
pub spec fn CutTree.has_every_group(self, nested: [NestedGroup]) -> Bool {
  every a in 0..@tree.parents.size {
    every b in 0..@tree.parents.size {
      a == b or any at in 0..nested.size { @is_last_shared(nested, at, a, b) }
    }
  }
}

pub spec fn CutTree.is_last_shared(self, nested: [NestedGroup], at: Int, a: Int, b: Int) -> Bool {
  0 <= at < nested.size
    and has_member(nested, at, a)
    and has_member(nested, at, b)
    and is_strength(@network.edges, a, b, nested[at].strength)
}
