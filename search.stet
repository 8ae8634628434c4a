// Finds a maximum flow, and the cut that blocks it. gusfield.stet says where this fits in a build.
//
// It works in rounds, as Dinic's algorithm does. Each round gives levels to the nodes around both
// ends of the flow until it finds a path, and then fills the paths that follow those levels. If it
// had to go far, a Descent adds more paths before the next. Only a round can find that no path is
// left, so a descent needn't find them all.
//
// A search only touches the nodes that it reaches, so a flow between close nodes costs little
// however large the network is.

part proofs/search

import ./arcs { Arc, Arcs, node_at }
import ./descent { Descent }
import ./flow { Flow }
import ./network { Network }
import ./splits { are_together }

// A breadth-first search from one end of the flow.
type Front {
  // This is 1 for the search from the source, and -1 for the one that goes backward from the sink.
  sign: Int,
  // The nodes that it has reached, nearest first. It has followed the arcs of those before `next`.
  nodes: List<Size> = [],
  next: Size = 0,
  // How many arcs those nodes have, which is its work so far and that of its next step.
  arc_count: Size = 0,
}

const from_source = 0
const from_sink = 1
const unreached = 0

// A round of no more arcs than this is so cheap that a descent saves little. At ten times as many,
// grids and maps take a quarter to a half more work.
const small_round = 2000

// A round's levels are thin if under one in this many of its arcs are at its fronts' last levels.
// With no such test, descents among hubs can multiply the work by 70. At one in 16, grids and maps
// miss descents that pay, and take a quarter more.
const thinness = 4

pub type Search {
  pub readonly arcs: Arcs,
  fronts: [Front; 2],
  // Levels count up from 1 at the source, and down from -1 at the sink.
  levels: List<Int>,
  // For each node that was reached, its first arc that may still lead to a sink.
  next_arcs: List<Size>,
  descent: Descent,
}
  claim @levels.size == @arcs.network.node_count() and @next_arcs.size == @levels.size
  claim @descent.node_count() == @levels.size
  claim @fronts[from_source].sign == 1 and @fronts[from_sink].sign == -1
  claim @fronts[from_source].agrees_with(@levels, @arcs.starts)
    and @fronts[from_sink].agrees_with(@levels, @arcs.starts)
  claim every node, position in @next_arcs { position <= @arcs.starts[node + 1] }

pub fn Search.new(network: Network) -> Search {
  claim identical(result.arcs.network, network)
  claim never panics

  Search {
    arcs: Arcs.new(network),
    fronts: [Front { sign: 1 }, Front { sign: -1 }],
    levels: List.filled(network.node_count(), unreached),
    next_arcs: List.filled(network.node_count(), Size(0)),
    descent: Descent.new(network.node_count()),
  }
}

// Adds to the flow until a cut between its source and the sink is full, and returns the nodes on
// one side of that cut. That's the side that's found first, so it's the smaller or not much larger.
//
// A path may end at any node that passes `is_sink`. The sink has to pass, and the source mustn't.
// The cut never has more capacity than the flow's value. If only the sink passes, it's a weakest
// cut. If others do, the flow may be larger than the pair's strength, and it's for the caller to
// work out what that shows, as a Cutter does.
pub fn Search.maximize(
  edit self,
  edit flow: Flow,
  sink: Size,
  is_sink: fn(Size) -> Bool,
) -> List<Size> {
  proved require identical(@arcs.network, flow.network)
    and flow.source < @levels.size
    and sink < @levels.size
  proved require is_sink(sink) and not is_sink(flow.source)
  claim flow.source == old flow.source and identical(flow.network, old flow.network)
  claim identical(@arcs, old @arcs)
  claim flow.is_blocked_by(result) and not are_together(result, flow.source, sink)
  claim every end in flow.ends { (old flow.ends).has(end) or is_sink(end) }
  claim never panics
  claim terminates

  loop {
    // Each round adds to the flow.
    decreases Int.max_value() - flow.value

    @clear()
    @reach(from_source, flow.source, 1)
    @reach(from_sink, sink, -1)

    // One side of a cut is usually tiny. Taking turns finds it without searching the other side.
    loop {
      invariant identical(@arcs, old @arcs) and @has_levels(flow, sink)

      // Neither front has missed an arc with room, so one that's stuck is a side of a full cut.
      invariant @has_followed(from_source, @fronts[from_source].next, flow)
        and @has_followed(from_sink, @fronts[from_sink].next, flow)
      decreases 2 * @levels.size - @fronts[from_source].next - @fronts[from_sink].next

      turn = if @fronts[from_source].arc_count <= @fronts[from_sink].arc_count {
        from_source
      } else {
        from_sink
      }

      if @fronts[turn].next == @fronts[turn].nodes.size {
        // Without this step the proof is near the prover's limit, and can fail for an importer.
        proof stuck_front_blocks(self, flow, sink, turn)
        return @fronts[turn].nodes
      }

      if @advance(turn, flow, proof_only(sink), is_sink) { break }
    }

    @fill_levels(edit flow, proof_only(sink), is_sink)
    has_more = flow.value < flow.network.degrees[flow.source]
    if has_more and @has_gone_far() and flow.ends.last() is some(goal) {
      @descent.send(@arcs, edit flow, goal, @arc_count(), is_sink)
    }
  }
}

// Whether the round has covered a large area in many thin levels, as on a grid or a map. Among hubs
// or random edges, most of a front's arcs are at its last level, and a few rounds are enough.
fn Search.has_gone_far(self) -> Bool {
  claim never panics

  if @arc_count() <= small_round { return false }
  var unfollowed = 0
  for front in @fronts {
    for node in front.nodes[front.next..] {
      unfollowed += @arcs.count_at(node)
      if unfollowed >= @arc_count() / thinness { return false }
    }
  }

  true
}

fn Search.arc_count(self) -> Int {
  @fronts[from_source].arc_count + @fronts[from_sink].arc_count
}

// Forgets the nodes that have been reached, in time that doesn't depend on the others.
fn Search.clear(edit self) {
  claim identical(@arcs, old @arcs)
  claim every level in @levels { level == unreached }
  claim @fronts[from_source].next == 0 and @fronts[from_sink].next == 0
  claim never panics

  @fronts[from_source].clear(edit @levels)
  @fronts[from_sink].clear(edit @levels)
}

fn Front.clear(edit self, edit levels: List<Int>) {
  proved require every node in @nodes { node < levels.size }
  claim identical(self, Front { sign: old @sign }) and levels.size == old levels.size
  claim every node, level in levels {
    level == if (old @nodes).has(node) { unreached } else { (old levels)[node] }
  }

  for node in @nodes { levels[node] = unreached }
  @nodes.clear()
  (@next, @arc_count) = (0, 0)
}

// Takes a front one level further along the arcs that have room, and says whether there's now a
// path from the source to a sink.
fn Search.advance(
  edit self,
  turn: Size,
  flow: Flow,
  sink: ProofOnly<Size>,
  is_sink: fn(Size) -> Bool,
) -> Bool {
  proved require turn < 2 and @has_levels(flow, sink)
  proved require @has_followed(from_source, @fronts[from_source].next, flow)
    and @has_followed(from_sink, @fronts[from_sink].next, flow)
  claim identical(@arcs, old @arcs) and @has_levels(flow, sink)
  claim @fronts[turn].next == old @fronts[turn].nodes.size
    and identical(@fronts[1 - turn], old @fronts[1 - turn])
  claim if result {
    @has_path(flow, is_sink)
  } else {
    @has_followed(from_source, @fronts[from_source].next, flow)
      and @has_followed(from_sink, @fronts[from_sink].next, flow)
  }

  claim never panics

  sign = @fronts[turn].sign
  level_end = @fronts[turn].nodes.size
  var has_path = false
  for at in @fronts[turn].next..level_end {
    invariant @has_grown_from(old self, turn) and @has_levels(flow, sink)
    invariant if has_path { @has_path(flow, is_sink) } else { @has_followed(turn, at, flow) }

    node = @fronts[turn].nodes[at]
    for position in @arcs.starts[node]..@arcs.starts[node + 1] {
      invariant @has_grown_from(old self, turn) and @has_levels(flow, sink)
      invariant if has_path { @has_path(flow, is_sink) } else { @has_followed(turn, at, flow) }
      invariant has_path or every done in @arcs.starts[node]..position {
        @fronts[turn].has(@levels[@arcs.all[done].to])
          or not @fronts[turn].can_follow(@arcs.all[done].edge, node, @arcs.all[done].to, flow)
      }

      arc = @arcs.all[position]
      prove (arc.carried(flow) * sign < arc.capacity)
        == @fronts[turn].can_follow(arc.edge, node, arc.to, flow)
      if @levels[arc.to] * sign > 0 or arc.carried(flow) * sign >= arc.capacity { continue }
      if @levels[arc.to] == unreached {
        @reach(turn, arc.to, @levels[node] + sign)
        if turn == from_source and is_sink(arc.to) { has_path = true }
      } else {
        has_path = true  // The two fronts have met.
      }
    }
  }

  @fronts[turn].next = level_end
  has_path
}

fn Search.reach(edit self, turn: Size, node: Size, level: Int) {
  proved require turn < 2 and node < @levels.size and @levels[node] == unreached
  proved require @fronts[turn].has(level) and level.abs() <= @fronts[turn].nodes.size + 1
  claim @has_grown_from(old self, turn) and @levels == (old @levels).with_item_at(node, level)
  claim @fronts[turn].nodes == old @fronts[turn].nodes + [node]
  claim @next_arcs == (old @next_arcs).with_item_at(node, @arcs.starts[node])
  claim never panics

  proof fit_in_network(@fronts[turn].nodes + [node], @arcs)
  @fronts[turn].nodes.push(node)
  @fronts[turn].arc_count += @arcs.count_at(node)
  @levels[node] = level
  @next_arcs[node] = @arcs.starts[node]
}

// Sends flow along paths that go one level further at each step, until none of them has room.
fn Search.fill_levels(
  edit self,
  edit flow: Flow,
  sink: ProofOnly<Size>,
  is_sink: fn(Size) -> Bool,
) {
  proved require @has_levels(flow, sink) and is_sink(sink) and not is_sink(flow.source)
  proved require @has_path(flow, is_sink)
  claim flow.value > old flow.value
  claim identical(@arcs, old @arcs)
  claim flow.source == old flow.source and identical(flow.network, old flow.network)
  claim every end in flow.ends { (old flow.ends).has(end) or is_sink(end) }
  claim never panics
  claim terminates

  var path = List<Arc>(), edges = List<Size>()
  loop {
    invariant identical(@arcs, old @arcs) and @levels == old @levels
    invariant flow.source == old flow.source and identical(flow.network, old flow.network)
    invariant every end in flow.ends { (old flow.ends).has(end) or is_sink(end) }
    invariant every node, level in @levels {
      level == unreached or @arcs.starts[node] <= @next_arcs[node]
    }

    invariant @climbs(path, flow.source) and @is_trying(path, flow.source)
    invariant every arc in path { arc.room(flow) > 0 }
    invariant every step in 0..path.size { not is_sink(node_at(path, flow.source, step)) }
    invariant flow.value > old flow.value
      or (identical(flow, old flow) and @has_skipped_only_dead_ends(flow, is_sink))

    // Each pass sends some flow, gives up on an arc, or takes the path a level further.
    decreases (
      Int.max_value() - flow.value,
      @untried(),
      2 * @levels.size + 1 - @stage(node_at(path, flow.source, path.size)),
    )

    node = path.last()?.to else flow.source
    prove node == node_at(path, flow.source, path.size)
      and node < @levels.size
      and @levels[node] != unreached
    if is_sink(node) {
      path.truncate(arcs.fill_path(path, edit flow, edit edges))
    } else if @next_step(node, flow) is some(arc) {
      prove @levels[node] != -1
      prove @stage(node) < @stage(arc.to)
      spec before = path
      path.push(arc)
      prove every step in 0..=before.size {
        node_at(path, flow.source, step) == node_at(before, flow.source, step)
      }
    } else {
      // This node is a dead end, so the arc that led to it isn't tried again.
      prove flow.value > old flow.value or node != flow.source by {
        if flow.value == old flow.value { source_is_alive(old self, self, flow, sink, is_sink) }
      }

      if path.pop() is none { return }
      @next_arcs[path.last()?.to else flow.source] += 1
    }
  }
}

// The first of a node's arcs that a path can still take. Those before it aren't tried again.
fn Search.next_step(edit self, node: Size, flow: Flow) -> Arc? {
  proved require identical(@arcs.network, flow.network) and node < @levels.size
  proved require @arcs.starts[node] <= @next_arcs[node]
  claim identical(@arcs, old @arcs) and @levels == old @levels
  claim @next_arcs == (old @next_arcs).with_item_at(node, @next_arcs[node])
    and @next_arcs[node] >= (old @next_arcs)[node]
  claim (result is none) == (@next_arcs[node] == @arcs.starts[node + 1])
  claim if result is some(arc) {
    arc == @arcs.all[@next_arcs[node]]
      and arc.is_from(flow.network.edges, node)
      and @can_step(node, arc, flow)
  }

  claim every skipped in (old @next_arcs)[node]..@next_arcs[node] {
    not @can_step(node, @arcs.all[skipped], flow)
  }

  claim never panics

  while @next_arcs[node] < @arcs.starts[node + 1] {
    invariant @next_arcs == (old @next_arcs).with_item_at(node, @next_arcs[node])
      and (old @next_arcs)[node] <= @next_arcs[node] <= @arcs.starts[node + 1]

    decreases @arcs.starts[node + 1] - @next_arcs[node]

    arc = @arcs.all[@next_arcs[node]]
    if is_next_level(@levels[node], @levels[arc.to]) and arc.has_room(flow) { return arc }
    @next_arcs[node] += 1
  }

  none
}

// A path climbs the source's levels, crosses to the sink's, and climbs those.
fn is_next_level(from: Int, to: Int) -> Bool { to == from + 1 or to < 0 < from }
