// A flow out of one node. It can only grow by whole paths that fit their edges' capacities, so
// whichever search proposes the paths, no cut between the source and their ends is below its value.

import ./network { Network }

pub type Flow {
  pub readonly network: read Network,
  pub readonly source: Size,
  pub readonly value: Int,
  // What each edge carries from its node a to its node b, which is negative for the other way.
  pub readonly carried: List<Int>,
  // The last node of each path.
  pub readonly ends: List<Size>,
  // Most flows use few edges, so a restart only clears these.
  used: List<Size>,
}

// An empty flow out of node 0.
pub fn Flow.new(network: Network) -> Flow {
  Flow {
    network,
    source: 0,
    value: 0,
    carried: List.filled(network.edges.size, 0),
    ends: [],
    used: [],
  }
}

pub fn Flow.restart(edit self, source: Size) {
  for edge in @used { @carried[edge] = 0 }
  @used.clear()
  @ends.clear()
  @source = source
  @value = 0
}

// Sends an amount from the source along a path, which is a list of edges' positions.
pub fn Flow.send(edit self, path: [Size], amount: Int) {
  var node = @source
  for at in path {
    edge = @network.edges[at]
    if node != edge.a and node != edge.b { panic("a path's edges have to join up") }
    if @carried[at] == 0 { @used.push(at) }
    @carried[at] += if node == edge.a { amount } else { -amount }
    if @carried[at].abs() > edge.capacity { panic("a path has to have room for its amount") }
    node = if node == edge.a { edge.b } else { edge.a }
  }

  @ends.push(node)
  @value += amount
}
