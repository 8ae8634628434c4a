part of gusfield

// The node has no children, and the side has the node but not its parent.
spec fn can_split(parents: [Size], node: Int, side: [Size]) -> Bool {
  0 <= node < parents.size
    and (every parent in parents { parent < parents.size and parent != node })
    and (every other in side { other < parents.size })
    and not side.has(parents[node])
}

// What `Links.split` does to the parents.
spec fn are_split(before: [Size], node: Size, side: [Size], after: [Size]) -> Bool {
  parent = before.get(node) else return false
  grandparent = before.get(parent) else return false
  after.size == before.size and every other, above in after {
    above
      == if other == node {
        if side.has(grandparent) { grandparent } else { parent }
      } else if other == parent {
        if side.has(grandparent) { node } else { grandparent }
      } else {
        if before[other] == parent and side.has(other) { node } else { before[other] }
      }
  }
}

// The node and its parent are still linked, and every other link only moves between those two.
proof fn stays_a_tree(before: [Size], root: Int, node: Size, side: [Size], after: [Size]) {
  require is_tree(before, root), can_split(before, node, side), are_split(before, node, side, after)
  claim is_tree(after, root)

  prove every split: List<Bool> {
    if is_whole(after, split) { is_whole(before, split) }
  } by {
    prove not separates(split, node, after[node])
    prove not separates(split, before[node], after[before[node]])
    prove not separates(split, node, before[node])
  }
}
