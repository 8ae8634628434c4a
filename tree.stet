// The shape of a rooted tree. The link between a node and its parent is named by that node.

pub type Tree {
  // The root is its own parent.
  pub readonly parents: List<Size>,
  // The nodes with each one after its parent, and each node's position in that order.
  pub readonly order: List<Size>,
  pub readonly ranks: List<Size>,
}

// The parents have to form one tree, unless there are none.
pub fn Tree.new(take parents: List<Size>) -> Tree {
  var children = List.filled(parents.size, List<Size>()), order = List<Size>()
  for node, parent in parents {
    if parent == node { order.push(node) } else { children[parent].push(node) }
  }

  var ranks = List.filled(parents.size, Size(0))
  for rank in 0..parents.size {
    node = order[rank]
    ranks[node] = rank
    order.extend(children[node])
  }

  Tree { parents, order, ranks }
}

// The links on the way from a to b, in order.
pub fn Tree.path(self, a: Size, b: Size) -> List<Size> {
  var from_a = List<Size>(), from_b = List<Size>(), above_a = a, above_b = b
  while above_a != above_b {
    // The later of two nodes can't be the other's ancestor, so its link is on the path.
    if @ranks[above_a] > @ranks[above_b] {
      from_a.push(above_a)
      above_a = @parents[above_a]
    } else {
      from_b.push(above_b)
      above_b = @parents[above_b]
    }
  }

  from_b.reverse()
  from_a + from_b
}

// Flags a node and all that's below it, which is what removing its link would cut off.
pub fn Tree.subtree(self, top: Size) -> List<Bool> {
  var is_below = List.filled(@parents.size, false)
  for node in @order { is_below[node] = node == top or is_below[@parents[node]] }
  is_below
}
