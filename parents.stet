// Each node's parent, kept so that two nodes can exchange all of their children at once.

// Nodes with the same parent are in one family, and it's the family that names the parent.
pub type Parents {
  families: List<Size>,
  // Each family's head, and the family that each node is the head of.
  heads: List<Size>,
  headed: List<Size>,
}
  claim @heads.size == @families.size and @headed.size == @families.size
  claim every family in @families { family < @heads.size }
  claim every family, head in @heads { head < @headed.size and @headed[head] == family }
  claim every head, family in @headed { family < @heads.size and @heads[family] == head }

// At first, every node has the root as its parent.
pub fn Parents.new(node_count: Size, root: Size) -> Parents {
  proved require node_count == 0 or root < node_count
  claim result.all().size == node_count and every parent in result.all() { parent == root }
  claim never panics

  nodes = List.filled_by(node_count, node => Size(node))
  Parents { families: List.filled(node_count, root), heads: nodes, headed: nodes }
}

pub fn Parents.of(self, node: Size) -> Size {
  proved require node < @all().size
  claim result == @all()[node]
  claim never panics

  @heads[@families[node]]
}

pub fn Parents.list(self) -> List<Size> {
  claim result == @all()
  claim never panics

  List.filled_by(@families.size, node => @heads[@families[node]])
}

pub fn Parents.set(edit self, node: Size, parent: Size) {
  proved require node < @all().size and parent < @all().size
  claim @all() == (old self).all().with_item_at(node, parent)
  claim never panics

  @families[node] = @headed[parent]
}

pub fn Parents.exchange_children(edit self, a: Size, b: Size) {
  proved require a < @all().size and b < @all().size
  claim @all().size == (old self).all().size and every node, parent in (old self).all() {
    @all()[node] == if parent == a { b } else if parent == b { a } else { parent }
  }

  claim never panics

  @heads.swap(@headed[a], @headed[b])
  @headed.swap(a, b)
}

pub spec fn Parents.all(self) -> [Size] {
  claim result.size == @families.size
  claim every node, parent in result { parent == @heads[@families[node]] and parent < result.size }

  range_list(0, @families.size).map(node => @heads[@families[node]])
}
