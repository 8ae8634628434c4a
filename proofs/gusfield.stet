part of gusfield

// The node has no children, and isn't on the same side as its parent.
spec fn can_split(parents: [Size], node: Int, side: [Size]) -> Bool {
  0 <= node < parents.size
    and (every parent in parents { parent < parents.size and parent != node })
    and (every other in side { other < parents.size })
    and not are_together(side, node, parents[node])
}

// What `Draft.split` does to the parents.
spec fn are_split(before: [Size], node: Size, side: [Size], after: [Size]) -> Bool {
  parent = before.get(node) else return false
  grandparent = before.get(parent) else return false
  after.size == before.size and every other, above in after {
    above
      == if other == node {
        if are_together(side, node, grandparent) { grandparent } else { parent }
      } else if other == parent {
        if are_together(side, node, grandparent) { node } else { grandparent }
      } else {
        if before[other] == parent and are_together(side, node, other) {
          node
        } else {
          before[other]
        }
      }
  }
}

// What `Draft.split` does to the strengths.
spec fn strengths_after(before: Draft, node: Size, strength: Int, side: [Size]) -> [Int] {
  require can_split(before.parents.all(), node, side)

  parent = before.parents.all()[node]
  if not are_together(side, node, before.parents.all()[parent]) {
    return before.strengths.with_item_at(node, strength)
  }

  before.strengths.with_item_at(node, before.strengths[parent]).with_item_at(parent, strength)
}

// The node and its parent are still linked, and every other link only moves between those two.
proof fn stays_a_tree(before: [Size], root: Int, node: Size, side: [Size], after: [Size]) {
  require is_tree(before, root), can_split(before, node, side), are_split(before, node, side, after)
  claim is_tree(after, root)
}

// The links of the nodes that are done keep their cuts, and the new link gets one too.
proof fn keeps_cuts(
  before: Draft,
  root: Int,
  done: [Size],
  node: Size,
  strength: Int,
  side: [Size],
  after: Draft,
) {
  require is_tree(before.parents.all(), root),
    every parent in before.parents.all() { done.has(parent) }
  require every link in done {
    link < before.parents.all().size
      and (link == root
        or has_cut(before.network.edges, before.parents.all(), link, before.strengths[link]))
  }

  require can_split(before.parents.all(), node, side), not done.has(node)
  require capacity_across(before.network.edges, side_of(side, before.parents.all().size))
    <= strength
  require are_split(before.parents.all(), node, side, after.parents.all()),
    after.strengths == strengths_after(before, node, strength, side)
  claim every link in done + [node] {
    link == root or has_cut(before.network.edges, after.parents.all(), link, after.strengths[link])
  }

  edges = before.network.edges
  parent = before.parents.all()[node]
  given = side_of(side, before.parents.all().size)

  // If the two change places, the node takes over its parent's link, and the new one is the
  // parent's.
  (new_link, parents_link) = if are_together(side, node, before.parents.all()[parent]) {
    (parent, node)
  } else {
    (node, parent)
  }

  uncross(before.network, before.parents.all(), before.strengths, root, parent, given)
  prove every even: List<Bool> {
    if is_uncrossed(before.parents.all(), parent, given, even) {
      is_cut_of(after.parents.all(), new_link, even)
    }
  }

  prove has_cut(edges, after.parents.all(), new_link, strength)
  prove every link in done {
    every cut: List<Bool> {
      if is_cut_of(before.parents.all(), link, cut) {
        is_cut_of(after.parents.all(), if link == parent { parents_link } else { link }, cut)
      }
    }
  }
}
