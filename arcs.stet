// The edges at each node, laid out for the search. Those that can't carry any flow are left out.

import ./flow { Flow, end_of }
import ./network { Edge, Network }

// A node with more arcs than this is a hub. It's well above what a site on a grid or a map has,
// since descents have to pass through those. At 8, a map takes over three times the work, and at
// 4,000, sites on 30 hubs take twice as much.
const hub_threshold = 64

// An edge, as seen from one of its ends. `direction` is 1 from its node a, and -1 from its node b.
pub data Arc { to: Size, edge: Size, capacity: Int, direction: Int }

// The arcs out of a node are all[starts[node]..starts[node + 1]].
pub type Arcs {
  pub readonly network: read Network,
  pub readonly all: List<Arc>,
  pub readonly starts: List<Size>,
}
  claim @starts.size == @network.node_count() + 1 and are_laid_out(@network.edges, @all, @starts)

pub fn Arcs.new(network: Network) -> Arcs {
  claim identical(result.network, network)
  claim never panics

  var arcs_by_node = List.filled(network.node_count(), List<Arc>())
  for at, edge in network.edges {
    invariant every node, arcs in arcs_by_node { are_arcs_from(network.edges, at, node, arcs) }

    if edge.a == edge.b or edge.capacity == 0 { continue }
    arcs_by_node[edge.a].push(Arc { to: edge.b, edge: at, capacity: edge.capacity, direction: 1 })
    arcs_by_node[edge.b].push(Arc { to: edge.a, edge: at, capacity: edge.capacity, direction: -1 })
  }

  var all = List<Arc>(), starts: List<Size> = [0]
  for node, from_node in arcs_by_node {
    invariant starts.size == node + 1 and are_laid_out(network.edges, all, starts)

    all.extend(from_node)
    starts.push(all.size)
  }

  Arcs { network, all, starts }
}

pub fn Arcs.out_of(self, node: Size) -> [Arc] {
  proved require node < @network.node_count()

  @all[@starts[node]..@starts[node + 1]]
}

pub fn Arcs.count_at(self, node: Size) -> Size {
  proved require node < @network.node_count()

  @starts[node + 1] - @starts[node]
}

// A hub has so many arcs that a search should end there, and not go through it.
pub fn Arcs.is_hub(self, node: Size) -> Bool {
  proved require node < @network.node_count()

  @count_at(node) > hub_threshold
}

pub fn Arc.carried(self, flow: Flow) -> Int { flow.carried[@edge] * @direction }

pub fn Arc.has_room(self, flow: Flow) -> Bool { @carried(flow) < @capacity }

// An arc that carries flow backward has room for up to twice its capacity, which may not fit in an
// Int, so the room is only worked out where it's below the limit.
pub fn Arc.room_up_to(self, limit: Int, flow: Flow) -> Int {
  if @carried(flow) > @capacity - limit { @capacity - @carried(flow) } else { limit }
}

// Sends as much along a path as it has room for, and returns the position of the first arc that's
// then full. `edges` is only there to save allocating a list for each path.
pub fn fill_path(path: [Arc], edit flow: Flow, edit edges: List<Size>) -> Size {
  proved require flow.source < flow.network.node_count()
    and is_path(flow.network.edges, flow.source, path)
  proved require path.size > 0 and every arc in path { arc.room(flow) > 0 }
  claim flow.source == old flow.source and identical(flow.network, old flow.network)
  claim flow.value > old flow.value
  claim every end in flow.ends { (old flow.ends).has(end) or end == path[path.size - 1].to }
  claim result < path.size and every arc in path[..result] { arc.room(flow) > 0 }
  claim never panics

  var amount = Int.max_value()
  edges.clear()
  for step, arc in path {
    invariant edges.size == step and every done, edge in edges { edge == path[done].edge }
    invariant amount > 0 and every done in 0..step { amount <= path[done].room(flow) }
    invariant amount == Int.max_value() or any done in 0..step { amount == path[done].room(flow) }

    amount = arc.room_up_to(amount, flow)
    edges.push(arc.edge)
  }

  prove every step in 0..=path.size {
    end_of(flow.network.edges, flow.source, edges[..step]) == node_at(path, flow.source, step)
  }

  // A path that used an edge twice would visit one of its ends twice.
  prove every later in 0..path.size {
    every step in 0..later { edges[step] != edges[later] }
  }

  prove node_at(path, flow.source, 0) != node_at(path, flow.source, path.size)
  flow.send(edges, amount)
  prove every step, arc in path {
    edges[step] == arc.edge and arc.room(flow) == arc.room(old flow) - amount
  }

  prove if amount == Int.max_value() { old flow.value == 0 and path[0].room(flow) == 0 }
  path.find_where(arc => not arc.has_room(flow)) else panic("an arc has filled")
}

pub spec fn Arc.room(self, flow: Flow) -> Int {
  carried = flow.carried.get(@edge) else return 0
  if @direction == 1 { @capacity - carried } else { @capacity + carried }
}

// Where a path is after some of its steps.
pub spec fn node_at(path: [Arc], source: Int, steps: Int) -> Int {
  if 0 < steps <= path.size { path[steps - 1].to } else { source }
}

// Each arc goes on from the one before it, and no node is visited twice.
pub spec fn is_path(edges: [Edge], source: Int, path: [Arc]) -> Bool {
  (every step, arc in path { arc.is_from(edges, node_at(path, source, step)) })
    and every later in 0..=path.size {
      every step in 0..later { node_at(path, source, step) != node_at(path, source, later) }
    }
}

pub spec fn Arc.is_from(self, edges: [Edge], node: Int) -> Bool {
  @edge < edges.size
    and @to != node
    and @capacity == edges[@edge].capacity
    and @capacity > 0
    and ((@direction == 1 and edges[@edge].a == node and edges[@edge].b == @to)
      or (@direction == -1 and edges[@edge].b == node and edges[@edge].a == @to))
}

pub spec fn can_carry_from(edge: Edge, node: Int) -> Bool {
  (edge.a == node) != (edge.b == node) and edge.capacity > 0
}

// These are arcs out of a node, and there's one for each of the first `count` edges that needs one.
spec fn are_arcs_from(edges: [Edge], count: Int, node: Int, arcs: [Arc]) -> Bool {
  (every arc in arcs { arc.is_from(edges, node) }) and every at, edge in edges {
    if at < count and can_carry_from(edge, node) {
      any arc in arcs { arc.edge == at }
    }
  }
}

pub spec fn are_laid_out(edges: [Edge], all: [Arc], starts: [Size]) -> Bool {
  (every start in starts { start <= all.size })
    and starts.size > 0
    and starts[starts.size - 1] == all.size
    and every node in 0..starts.size - 1 {
      starts[node] <= starts[node + 1]
        and (every position in starts[node]..starts[node + 1] {
          all[position].is_from(edges, node)
        })
        and every at, edge in edges {
          if can_carry_from(edge, node) {
            any position in starts[node]..starts[node + 1] { all[position].edge == at }
          }
        }
    }
}
