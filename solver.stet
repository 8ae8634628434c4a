// Proposes cheapest flows through a network whose edges charge for what they carry, either way.

import ./arcs { Arcs }
import ./cost { Cost, free }
import ./network { Network }
import ./routing { Routing }
import ./simplex { Simplex }

// The positions of the arcs that an edge's flow takes from its node a, and from its node b.
type Lanes =
  // The edge can't carry anything, so it has no arcs.
  | closed
  // The edge is free. Undoing its flow is the same as sending some the other way, so each of its
  // arcs is the other's reverse.
  | shared(Size, Size)
  // The edge has a price, so each of its arcs has a reverse of its own, which refunds that.
  | separate(Size, Size)

pub type FlowSolver { node_count: Size, simplex: Simplex, lanes: List<Lanes> }

pub fn FlowSolver.new(network: Network, costs: [Cost], source: Size, sink: Size) -> FlowSolver {
  var simplex = Simplex.new(network.node_count(), source, sink)
  var lanes = List.filled(network.edges.size, Lanes.closed)
  arcs = Arcs.new(network)
  for at in neighbors_together(arcs) {
    edge = network.edges[at]
    room = u64(edge.capacity)
    if costs[at] == free {
      forward = simplex.add(edge.a, edge.b, room, room, free)
      lanes[at] = :shared(forward, forward + 1)
    } else {
      forward = simplex.add(edge.a, edge.b, room, 0, costs[at])
      lanes[at] = :separate(forward, simplex.add(edge.b, edge.a, room, 0, costs[at]))
    }
  }

  start_with_free_edges(edit simplex, arcs, lanes, sink)
  FlowSolver { node_count: network.node_count(), simplex, lanes }
}

// The edges that can carry anything, in the order of a depth-first search. The simplex tries its
// arcs in order, and it's several times as fast if those that it tries together are near each
// other.
fn neighbors_together(arcs: Arcs) -> List<Size> {
  var is_done = List.filled(arcs.network.node_count(), false), edges = List<Size>()
  var stack = List.filled_by(is_done.size, node => Size(node))
  while stack.pop() is some(node) {
    if replace(edit is_done[node], true) { continue }
    for arc in arcs.out_of(node) {
      if is_done[arc.to] { continue }
      edges.push(arc.edge)
      stack.push(arc.to)
    }
  }

  edges
}

// Without this, the simplex would take a search for each node just to join them all up.
fn start_with_free_edges(edit simplex: Simplex, arcs: Arcs, lanes: [Lanes], sink: Size) {
  var is_reached = List.filled(arcs.network.node_count(), false), queue = Deque<Size>()
  for top in [sink] + List.filled_by(is_reached.size, node => Size(node)) {
    if not replace(edit is_reached[top], true) { queue.push_back(top) }
    while queue.pop_front() is some(node) {
      for arc in arcs.out_of(node) {
        if is_reached[arc.to] { continue }
        :shared(forward, backward) = lanes[arc.edge] else continue
        is_reached[arc.to] = true
        queue.push_back(arc.to)
        simplex.start_with(if arc.direction == 1 { backward } else { forward })
      }
    }
  }
}

// The network has to have room for the amount.
pub fn FlowSolver.route(edit self, amount: Int) -> Routing {
  @simplex.send(amount)
  var values = List<Cost>()
  for node in 0..@node_count { values.push(free.minus(@simplex.to_root(node))) }
  Routing { carried: @lanes.map(lanes => @carried(lanes)), values }
}

fn FlowSolver.carried(self, lanes: Lanes) -> Int {
  match lanes {
    :closed => 0
    // What one lane loses the other gains, so each unit shows twice.
    :shared(forward, backward) => Int((i128(@simplex.room(backward)) - @simplex.room(forward)) / 2)
    :separate(forward, backward) => Int(i128(@simplex.room(backward)) - @simplex.room(forward))
  }
}
