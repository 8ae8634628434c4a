// Proposes cheapest flows through a network whose edges charge for what they carry, either way.

import ./arcs { Arcs }
import ./cost { Cost, free }
import ./network { Network }
import ./routing { Routing }
import ./simplex { Simplex }

// The positions of the arcs that an edge's flow takes from its node a, and from its node b.
type Lanes { forward: Size, backward: Size }

pub type FlowSolver { node_count: Size, simplex: Simplex, lanes: List<Lanes> }

pub fn FlowSolver.new(network: Network, costs: [Cost], source: Size, sink: Size) -> FlowSolver {
  var simplex = Simplex.new(network.node_count(), source, sink)

  // An edge that can't carry anything gets no arcs, and its two lanes stay the same.
  var lanes = List.filled(network.edges.size, Lanes { forward: 0, backward: 0 })
  arcs = Arcs.new(network)
  for at in neighbors_together(arcs) {
    edge = network.edges[at]
    room = u64(edge.capacity)
    if costs[at] == free {
      // Undoing a free edge's flow is the same as sending some the other way.
      forward = simplex.add(edge.a, edge.b, room, room, free)
      lanes[at] = Lanes { forward, backward: forward + 1 }
    } else {
      forward = simplex.add(edge.a, edge.b, room, 0, costs[at])
      lanes[at] = Lanes { forward, backward: simplex.add(edge.b, edge.a, room, 0, costs[at]) }
    }
  }

  start_with_free_edges(edit simplex, arcs, costs, lanes, sink)
  FlowSolver { node_count: network.node_count(), simplex, lanes }
}

// The edges that can carry anything, in the order of a depth-first search. The simplex tries its
// arcs in order, and it's several times as fast if those that it tries together are near each
// other.
fn neighbors_together(arcs: Arcs) -> List<Size> {
  var is_done = List.filled(arcs.network.node_count(), false), edges = List<Size>()
  var stack = List.filled_by(is_done.size, node => Size(node))
  while stack.pop() is some(node) {
    if replace(edit is_done[node], true) { continue }
    for arc in arcs.out_of(node) {
      if is_done[arc.to] { continue }
      edges.push(arc.edge)
      stack.push(arc.to)
    }
  }

  edges
}

// Without this, the simplex would take a search for each node just to join them all up.
fn start_with_free_edges(
  edit simplex: Simplex,
  arcs: Arcs,
  costs: [Cost],
  lanes: [Lanes],
  sink: Size,
) {
  var is_reached = List.filled(arcs.network.node_count(), false), queue = Deque<Size>()
  for top in [sink] + List.filled_by(is_reached.size, node => Size(node)) {
    if not replace(edit is_reached[top], true) { queue.push_back(top) }
    while queue.pop_front() is some(node) {
      for arc in arcs.out_of(node) {
        if is_reached[arc.to] or costs[arc.edge] != free { continue }
        is_reached[arc.to] = true
        queue.push_back(arc.to)
        simplex.start_with(
          if arc.direction == 1 { lanes[arc.edge].backward } else { lanes[arc.edge].forward }
        )
      }
    }
  }
}

// The network has to have room for the amount.
pub fn FlowSolver.route(edit self, amount: Int) -> Routing {
  @simplex.send(amount)
  var values = List<Cost>()
  for node in 0..@node_count { values.push(free.minus(@simplex.to_root(node))) }
  Routing { carried: @lanes.map(lanes => @carried(lanes)), values }
}

fn FlowSolver.carried(self, lanes: Lanes) -> Int {
  difference = i128(@simplex.room(lanes.backward)) - @simplex.room(lanes.forward)

  // On a free edge, what one lane loses the other gains.
  Int(if lanes.backward == lanes.forward + 1 { difference / 2 } else { difference })
}
