// Finds a maximum flow by Dinic's algorithm. A search only touches the nodes that it reaches, so a
// flow between close nodes costs little however large the network is.

import ./flow { Flow }
import ./network { Network }

// An edge, as seen from one of its ends. `direction` is 1 from its node a, and -1 from its node b.
type Arc { to: Size, edge: Size, capacity: Int, direction: Int }

const unreached = -1

pub type Search {
  // The arcs out of a node are arcs[starts[node]..starts[node + 1]].
  arcs: List<Arc>,
  starts: List<Size>,
  // The nodes that the latest pass reached, nearest first, and each node's distance in arcs.
  pub readonly reached: List<Size>,
  levels: List<Int>,
  // For each node that was reached, its first arc that may still lead to a sink.
  next_arcs: List<Size>,
}

pub fn Search.new(network: Network) -> Search {
  var arcs_by_node = List.filled(network.node_count(), List<Arc>())
  for at, edge in network.edges {
    if edge.a == edge.b or edge.capacity == 0 { continue }
    arcs_by_node[edge.a].push(Arc { to: edge.b, edge: at, capacity: edge.capacity, direction: 1 })
    arcs_by_node[edge.b].push(Arc { to: edge.a, edge: at, capacity: edge.capacity, direction: -1 })
  }

  var arcs = List<Arc>(), starts: List<Size> = [0]
  for from_node in arcs_by_node {
    arcs.extend(from_node)
    starts.push(arcs.size)
  }

  Search {
    arcs,
    starts,
    reached: [],
    levels: List.filled(network.node_count(), unreached),
    next_arcs: List.filled(network.node_count(), Size(0)),
  }
}

// Adds to the flow until no more can reach a sink. The nodes that are then reached are the source's
// side of a weakest cut between it and the sinks. The source mustn't be a sink.
pub fn Search.maximize(edit self, edit flow: Flow, is_sink: fn(Size) -> Bool) {
  while @measure_levels(flow, is_sink) { @fill_levels(edit flow, is_sink) }
}

pub fn Search.has_reached(self, node: Size) -> Bool { @levels[node] != unreached }

// Searches breadth first along the arcs that have room, as far as the nearest sinks, and says
// whether it found any.
fn Search.measure_levels(edit self, flow: Flow, is_sink: fn(Size) -> Bool) -> Bool {
  for node in @reached { @levels[node] = unreached }
  @reached.clear()
  @reach(flow.source, 0)

  var at = 0
  while at < @reached.size {
    node = @reached[at]
    if is_sink(node) { return true }
    for position in @starts[node]..@starts[node + 1] {
      arc = @arcs[position]
      if not @has_reached(arc.to) and arc.has_room(flow) { @reach(arc.to, @levels[node] + 1) }
    }

    at += 1
  }

  false
}

fn Search.reach(edit self, node: Size, level: Int) {
  @reached.push(node)
  @levels[node] = level
  @next_arcs[node] = @starts[node]
}

// Sends flow along paths that go one level further at each step, until none of them has room.
fn Search.fill_levels(edit self, edit flow: Flow, is_sink: fn(Size) -> Bool) {
  var path = List<Arc>(), edges = List<Size>()
  loop {
    node = path.last()?.to else flow.source
    if is_sink(node) {
      var amount = Int.max_value()
      edges.clear()
      for arc in path {
        amount = arc.room_up_to(amount, flow)
        edges.push(arc.edge)
      }

      flow.send(edges, amount)
      path.truncate(path.find_where(arc => not arc.has_room(flow)) else panic("an arc has filled"))
    } else if @next_step(node, flow) is some(arc) {
      path.push(arc)
    } else {
      // This node is a dead end, so the arc that led to it isn't tried again.
      if path.pop() is none { return }
      @next_arcs[path.last()?.to else flow.source] += 1
    }
  }
}

fn Search.next_step(edit self, node: Size, flow: Flow) -> Arc? {
  while @next_arcs[node] < @starts[node + 1] {
    arc = @arcs[@next_arcs[node]]
    if @levels[arc.to] == @levels[node] + 1 and arc.has_room(flow) { return arc }
    @next_arcs[node] += 1
  }

  none
}

fn Arc.carried(self, flow: Flow) -> Int { flow.carried[@edge] * @direction }

fn Arc.has_room(self, flow: Flow) -> Bool { @carried(flow) < @capacity }

// An arc that carries flow backward has room for up to twice its capacity, which may not fit in an
// Int, so the room is only worked out where it's below the limit.
fn Arc.room_up_to(self, limit: Int, flow: Flow) -> Int {
  if @carried(flow) > @capacity - limit { @capacity - @carried(flow) } else { limit }
}
