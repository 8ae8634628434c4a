// A quicker way to add to a flow whose paths are long, as on a grid or a map.
//
// There, nearly every path has a length of its own, so Dinic's algorithm searches the whole area
// for each. This searches it once, to give each node a height above the goal. Paths then run
// downhill, and a node with no way down is raised until it has one. The ground falls faster than a
// node is raised, so a path goes round a full edge without disturbing the heights far from it.
//
// It gives up when that stops paying, and promises nothing about how much it sends.

import ./arcs { Arc, Arcs, fill_path, node_at }
import ./flow { Flow }

// The difference in height between neighbors, to begin with. A node is raised by 1.
const slope = 3

// How far above the edge of the surveyed area a node is raised before it's taken for a dead end.
const headroom = 20 * slope

// A survey may cover this many times the arcs of the round before it. It goes all the way from one
// end, where a round's fronts meet in the middle, and it's wasted if it stops short of the source.
// At 2, a map takes half as much work again.
const survey_allowance = 8

// The paths may take this many times that round's arcs in all. The limit is there so that a descent
// ends, and is loose enough that raising it saves no work on a grid or a map.
const paths_allowance = 16

const unsurveyed = 0

pub type Descent {
  heights: List<Int>,
  // The nodes that have been given a height, so that clearing doesn't visit the others.
  touched: List<Size> = [],
  // The height of all the nodes that are unsurveyed.
  rim: Int = 0,
}
  claim every node in @touched { node < @heights.size }
  claim 0 <= @rim <= 1 << 60

pub fn Descent.new(node_count: Size) -> Descent {
  claim result.node_count() == node_count

  Descent { heights: List.filled(node_count, unsurveyed) }
}

pub fn Descent.node_count(self) -> Size { @heights.size }

// Adds paths that head for the goal, and end at the first sink that they meet. Its work is in
// proportion to `effort`, which is a number of arcs.
pub fn Descent.send(
  edit self,
  arcs: Arcs,
  edit flow: Flow,
  goal: Size,
  effort: Int,
  is_sink: fn(Size) -> Bool,
) {
  proved require @can_search(arcs, flow) and goal < @node_count() and 0 <= effort <= 1 << 57
  proved require not is_sink(flow.source)
  claim @node_count() == (old self).node_count()
  claim flow.source == old flow.source and identical(flow.network, old flow.network)
  claim flow.value >= old flow.value
  claim every end in flow.ends { (old flow.ends).has(end) or is_sink(end) }
  claim never panics
  claim terminates

  if not @survey(arcs, flow, goal, survey_allowance * effort) { return }
  var path = List<Arc>(), edges = List<Size>()

  // No one path is worth more work than another round of the search.
  var work_left = paths_allowance * effort, patience = effort
  while work_left > 0 and patience > 0 {
    invariant @node_count() == (old self).node_count() and flow.value >= old flow.value

    // The path only goes down, so it never meets itself, and all of it has room.
    invariant @descends(path, flow) and every arc in path { arc.room(flow) > 0 }
    decreases work_left

    node = path.last()?.to else flow.source
    prove node == node_at(path, flow.source, path.size) and node < @node_count()
    if is_sink(node) {
      work_left -= path.size
      patience = effort
      path.truncate(fill_path(path, edit flow, edit edges))
      continue
    }

    // Each step looks at all of a node's arcs, which would be too much work for each of a hub's
    // paths.
    if arcs.is_hub(node) { return }
    work_left -= arcs.count_at(node) + 1
    patience -= arcs.count_at(node) + 1
    if @step_down(arcs, flow, node) is some(arc) {
      path.push(arc)
    } else if path.pop() is none and @height(node) >= @rim + headroom {
      return
    }
  }
}

// Gives heights to the nodes that can pass flow to the goal, out as far as the source. It returns
// false if that would take more than a limit on the number of arcs.
fn Descent.survey(edit self, arcs: Arcs, flow: Flow, goal: Size, limit: Int) -> Bool {
  proved require @can_search(arcs, flow) and goal < @node_count() and 0 <= limit <= 1 << 60
  claim @node_count() == (old self).node_count()
  claim never panics
  claim terminates

  for node in @touched { @heights[node] = unsurveyed }
  @touched.clear()
  @set_height(goal, 1)

  // The nodes before `height_end` are lower than `height`, and those that they reach are given it.
  var next = 0, height_end = 0, height = 1, work = 0
  while @heights[flow.source] == unsurveyed {
    invariant @node_count() == (old self).node_count()
    invariant 0 <= next <= 1 << 56 and 0 <= height <= 1 + slope * next and 0 <= work <= limit
    decreases limit - work

    node = @touched.get(next) else return false
    if next == height_end { (height_end, height) = (@touched.size, height + slope) }
    next += 1
    work += arcs.count_at(node) + 1
    if work > limit { return false }

    for arc in arcs.out_of(node) {
      if @heights[arc.to] == unsurveyed and -arc.carried(flow) < arc.capacity {
        @set_height(arc.to, height)
      }
    }
  }

  @rim = height + slope
  true
}

// The roomiest arc that leads down from a node. If there's none, the node is raised.
fn Descent.step_down(edit self, arcs: Arcs, flow: Flow, node: Size) -> Arc? {
  proved require @can_search(arcs, flow) and node < @node_count()
  claim @node_count() == (old self).node_count()
  claim every other in 0..@node_count() {
    (other == node and result is none) or @height_or_zero(other) == (old self).height_or_zero(other)
  }

  claim if result is some(arc) {
    arc.is_from(flow.network.edges, node)
      and arc.room(flow) > 0
      and @height_or_zero(arc.to) < @height_or_zero(node)
  }

  claim never panics

  height = @height(node)
  var best = 0, most_room = 0, lowest = @rim + headroom - 1
  for position in arcs.starts[node]..arcs.starts[node + 1] {
    invariant most_room == 0
      or (arcs.starts[node] <= best < position
        and arcs.all[best].room(flow) > 0
        and @height_or_zero(arcs.all[best].to) < height)

    arc = arcs.all[position]
    room = arc.room_up_to(Int.max_value(), flow)
    below = @height(arc.to)
    lowest = min(lowest, if room > 0 { below } else { lowest })
    usable = if below < height { room } else { 0 }
    best = if usable > most_room { position } else { best }
    most_room = max(most_room, usable)
  }

  if most_room > 0 { return arcs.all[best] }
  @set_height(node, lowest + 1)
  none
}

fn Descent.height(self, node: Size) -> Int {
  if @heights[node] == unsurveyed { @rim } else { @heights[node] }
}

fn Descent.set_height(edit self, node: Size, height: Int) {
  if @heights[node] == unsurveyed { @touched.push(node) }
  @heights[node] = height
}

spec fn Descent.can_search(self, arcs: Arcs, flow: Flow) -> Bool {
  identical(arcs.network, flow.network)
    and @heights.size == flow.network.degrees.size
    and flow.source < @heights.size
}

// A node's height, or 0 for a number that isn't a node.
spec fn Descent.height_or_zero(self, node: Int) -> Int {
  height = @heights.get(node) else return 0
  if height == unsurveyed { @rim } else { height }
}

// Each arc goes on from the one before it, to a lower node than any so far.
spec fn Descent.descends(self, path: [Arc], flow: Flow) -> Bool {
  (every step, arc in path {
    arc.is_from(flow.network.edges, node_at(path, flow.source, step))
  })
    and every later in 0..=path.size {
      every step in 0..later {
        @height_or_zero(node_at(path, flow.source, later))
          < @height_or_zero(node_at(path, flow.source, step))
      }
    }
}
