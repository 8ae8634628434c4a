// The shape of a rooted tree. The link between a node and its parent is named by that node.

import ./splits { separates, side_of }

pub type Tree {
  // The root is its own parent.
  pub readonly parents: List<Size>,
  // The nodes with each one after its parent, and each node's position in that order.
  pub readonly order: List<Size>,
  pub readonly ranks: List<Size>,
}
  where order.size == parents.size,
    ranks.size == parents.size,
    every rank, node in order { node < ranks.size and ranks[node] == rank },
    every node, rank in ranks { rank < order.size and order[rank] == node },
    every node, parent in parents {
      parent < ranks.size
        and if ranks[node] == 0 { parent == node } else { ranks[parent] < ranks[node] }
    }

// The parents have to form one tree, unless there are none.
pub fn Tree.new(take parents: List<Size>) -> Tree {
  claim result.parents == old parents
  proved require parents.is_empty() or is_tree(parents, root_of(parents))
  claim never panics

  spec root = root_of(parents)
  var children = List.filled(parents.size, List<Size>()), order = List<Size>()
  for node, parent in parents {
    invariant order == if root < node { [root] } else { [] }
    invariant every above, below in children { are_children(parents, node, above, below) }

    if parent == node { order.push(node) } else { children[parent].push(node) }
  }

  var ranks = List.filled(parents.size, Size(0))
  for rank in 0..parents.size {
    invariant ranks.size == parents.size and rank <= order.size
    invariant order.all_distinct(node => node) and every node in order { node < parents.size }
    invariant every done in 0..rank { ranks[order[done]] == done }

    // A node is listed once its parent has been ranked.
    invariant every node, parent in parents {
      order.has(node) == (node == root or order[..rank].has(parent))
    }

    invariant every at in 1..order.size { order[..min(at, rank)].has(parents[order[at]]) }

    prove rank < order.size by {
      if rank == order.size { has_every_node(parents, root, order) }
    }

    node = order[rank]
    prove every child in children[node] { not order.has(child) }
    ranks[node] = rank
    order.extend(children[node])
  }

  proof pigeonhole_in_range(order, node => node, 0, parents.size)
  Tree { parents, order, ranks }
}

// The links on the way from a to b, in order.
pub fn Tree.path(self, a: Size, b: Size) -> List<Size> {
  require a < @parents.size, b < @parents.size

  // It has just the links whose removal would part a from b, once each.
  claim every link in result { link < @parents.size and @parents[link] != link }
  claim every link in 0..@parents.size { result.count_of(link) == Int(@parts(link, a, b)) }

  // It leads all the way, so any split between a and b has one of its links across.
  claim every side: List<Bool> {
    if separates(side, a, b) { @crosses(result, side) }
  }

  var from_a = List<Size>(), from_b = List<Size>(), above_a = a, above_b = b
  while above_a != above_b {
    invariant above_a < @parents.size and above_b < @parents.size
    invariant every link in from_a + from_b { link < @parents.size and @parents[link] != link }
    invariant every link in 0..@parents.size {
      from_a.count_of(link) + from_b.count_of(link) + Int(@parts(link, above_a, above_b))
        == Int(@parts(link, a, b))
    }

    invariant every side: List<Bool> {
      if separates(side, a, above_a) { @crosses(from_a, side) }
    }

    invariant every side: List<Bool> {
      if separates(side, b, above_b) { @crosses(from_b, side) }
    }

    decreases @ranks[above_a] + @ranks[above_b]

    // The later of two nodes can't be the other's ancestor, so its link is on the path.
    if @ranks[above_a] > @ranks[above_b] {
      from_a.push(above_a)
      above_a = @parents[above_a]
    } else {
      from_b.push(above_b)
      above_b = @parents[above_b]
    }
  }

  from_b.reverse()
  from_a + from_b
}

// Flags a node and all that's below it, which is what removing its link would cut off.
pub fn Tree.subtree(self, top: Size) -> List<Bool> {
  require top < @parents.size
  claim result == @side_below(top)

  var side = List.filled(@parents.size, false)
  for done, node in @order {
    invariant every other, flag in side { flag == (@ranks[other] < done and @is_below(other, top)) }

    side[node] = node == top or side[@parents[node]]
  }

  side
}

// Whether a node is `top` or one of its descendants.
pub spec fn Tree.is_below(self, node: Int, top: Int) -> Bool {
  claim if result {
    0 <= node < @parents.size and 0 <= top < @parents.size and @ranks[top] <= @ranks[node]
  }

  decreases if 0 <= node < @ranks.size { @ranks[node] } else { 0 }

  if not 0 <= node < @parents.size { return false }
  node == top or (@ranks[node] > 0 and @is_below(@parents[node], top))
}

// The split that a link stands for.
pub spec fn Tree.side_below(self, link: Int) -> [Bool] {
  claim result.size == @parents.size
  claim every node, flag in result { flag == @is_below(node, link) }

  range_list(0, @parents.size).map(node => @is_below(node, link))
}

// Whether a link is on the path between a and b.
pub spec fn Tree.parts(self, link: Int, a: Int, b: Int) -> Bool {
  @is_below(a, link) != @is_below(b, link)
}

pub spec fn Tree.crosses(self, links: [Size], side: [Bool]) -> Bool {
  any link in links {
    link < @parents.size and separates(side, link, @parents[link])
  }
}

// The first node that's its own parent.
pub spec fn root_of(parents: [Size]) -> Int {
  range_list(0, parents.size).find_where(node => parents[node] == node) else 0
}

// No link is across this split.
pub spec fn is_whole(parents: [Size], side: [Bool]) -> Bool {
  every node, parent in parents { not separates(side, node, parent) }
}

// Only this link is across this split, so it's the one that removing the link leaves.
pub spec fn is_cut_of(parents: [Size], link: Int, side: [Bool]) -> Bool {
  every node, parent in parents { separates(side, node, parent) == (node == link) }
}

// Only the root is its own parent, and the links join every node to it.
pub spec fn is_tree(parents: [Size], root: Int) -> Bool {
  0 <= root < parents.size
    and (every node, parent in parents {
      parent < parents.size and (parent == node) == (node == root)
    })
    and every side: List<Bool> {
      if is_whole(parents, side) {
        every node in 0..parents.size { not separates(side, node, root) }
      }
    }
}

// These are a node's children among the first `count` nodes, once each.
spec fn are_children(parents: [Size], count: Int, above: Int, below: [Size]) -> Bool {
  below.all_distinct(node => node)
    and (every node in below {
      node < count and node < parents.size and node != above and parents[node] == above
    })
    and every node, parent in parents {
      if node < count and node != above and parent == above { below.has(node) }
    }
}

// A list that has the root, and has each other node just if it has its parent, has them all.
proof fn has_every_node(parents: [Size], root: Int, nodes: [Size]) {
  require is_tree(parents, root), nodes.has(root), parents.size <= Size.max_items()
  require every node, parent in parents { nodes.has(node) == nodes.has(parent) }
  claim nodes.size >= parents.size

  prove is_whole(parents, side_of(nodes, parents.size))

  pigeonhole(range_list(0, parents.size), node => node, nodes.map(node => Int(node)))
}
