// A quicker way to add to a flow whose paths are long, as on a grid or a map.
//
// There, nearly every path has a length of its own, so Dinic's algorithm searches the whole area
// for each. This searches it once, to give each node a height above the goal. Paths then run
// downhill, and a node with no way down is raised until it has one. The ground falls faster than a
// node is raised, so a path goes round a full edge without disturbing the heights far from it.
//
// It gives up when that stops paying, and promises nothing about how much it sends.

import ./arcs { Arc, Arcs, fill, is_path, node_at }
import ./flow { Flow }

// The difference in height between neighbors, to begin with. A node is raised by 1.
const slope = 3

// How far above the edge of the surveyed area a node is raised before it's taken for a dead end.
const headroom = 20 * slope

const unsurveyed = 0

pub type Descent {
  heights: List<Size>,
  // The nodes that have been given a height, so that clearing doesn't visit the others.
  touched: List<Size> = [],
  // The height of all the nodes that are unsurveyed.
  rim: Size = 0,
}
  claim every node in @touched { node < @heights.size }

pub fn Descent.new(node_count: Size) -> Descent {
  Descent { heights: List.filled(node_count, Size(unsurveyed)) }
}

// Adds paths that head for the goal, and end at the first sink that they meet. Its work is in
// proportion to `effort`, which is a number of arcs.
pub fn Descent.send(
  edit self,
  arcs: Arcs,
  edit flow: Flow,
  goal: Size,
  effort: Int,
  is_sink: fn(Size) -> Bool,
) {
  if not @survey(arcs, flow, goal, 8 * effort) { return }
  var path = List<Arc>(), edges = List<Size>()

  // No one path is worth more work than another round of the search.
  var work_left = 16 * effort, patience = effort
  while work_left > 0 and patience > 0 {
    node = path.last()?.to else flow.source
    if is_sink(node) {
      work_left -= path.size
      patience = effort
      path.truncate(fill(path, edit flow, edit edges))
      continue
    }

    work_left -= arcs.count_at(node) + 1
    patience -= arcs.count_at(node) + 1
    if @step_down(arcs, flow, node) is some(arc) {
      path.push(arc)
    } else if path.pop() is none and @height(node) >= @rim + headroom {
      return
    }
  }
}

// Gives heights to the nodes that can pass flow to the goal, out as far as the source. It returns
// false if that would take more than a limit on the number of arcs.
fn Descent.survey(edit self, arcs: Arcs, flow: Flow, goal: Size, limit: Int) -> Bool {
  for node in @touched { @heights[node] = unsurveyed }
  @touched.clear()
  @set_height(goal, 1)

  var next = 0, work = 0
  while @heights[flow.source] == unsurveyed {
    node = @touched.get(next) else return false
    next += 1
    work += arcs.count_at(node) + 1
    if work > limit { return false }

    height = @heights[node] + slope
    for arc in arcs.all[arcs.starts[node]..arcs.starts[node + 1]] {
      if @heights[arc.to] == unsurveyed and -arc.carried(flow) < arc.capacity {
        @set_height(arc.to, height)
      }
    }
  }

  @rim = @heights[flow.source] + slope
  true
}

// The roomiest arc that leads down from a node. If there's none, the node is raised.
fn Descent.step_down(edit self, arcs: Arcs, flow: Flow, node: Size) -> Arc? {
  height = @height(node)
  var best = 0, most_room = 0, lowest = @rim + headroom - 1
  for position in arcs.starts[node]..arcs.starts[node + 1] {
    arc = arcs.all[position]
    room = arc.room_up_to(Int.max_value(), flow)
    below = @height(arc.to)
    lowest = min(lowest, if room > 0 { below } else { lowest })
    usable = if below < height { room } else { 0 }
    best = if usable > most_room { position } else { best }
    most_room = max(most_room, usable)
  }

  if most_room > 0 { return arcs.all[best] }
  @set_height(node, lowest + 1)
  none
}

fn Descent.height(self, node: Size) -> Size {
  if @heights[node] == unsurveyed { @rim } else { @heights[node] }
}

fn Descent.set_height(edit self, node: Size, height: Size) {
  if @heights[node] == unsurveyed { @touched.push(node) }
  @heights[node] = height
}
