// Finds the cheapest way to send an amount between two nodes, by the network simplex method.
//
// It keeps a spanning tree of arcs. Any other arc closes a cycle with the tree, and flow is sent
// around each cycle that saves money until none does. Adding one cheapest path at a time is
// simpler, but it searches most of the network for each path, and a meshed core needs many
// thousands.

import ./cost { Cost, free }

// Arcs come in pairs, and what's sent along arc n makes room on arc n ^ 1, which undoes it.
type Arc { from: Size, to: Size, room: u64, cost: Cost }

type Node {
  // The arc to the node's parent. It always has room, which stops the method going round in
  // circles.
  up: Size,
  // The length and the cost of the tree's path to the root, as of version `version` of the tree.
  depth: Size = 0,
  to_root: Cost = free,
  version: Int = -1,
}

// More than any route through the network costs.
const prohibitive = Cost { price: 1 << 120, units: 0 }

// How many arcs are compared before the best of them is taken.
const block_size = 64

// How many blocks are tried in order before it looks further off, and how many far ones it recalls.
const nearby_blocks = 8
const most_fruitful = 16

pub type Simplex {
  arcs: List<Arc> = [],
  // The arcs before this one hang each node from the root to begin with, and never carry anything.
  // The next two pairs are detours from the source to the sink and back, at a prohibitive cost.
  detours: Size,
  // The last is the root, which isn't a node of the network.
  nodes: List<Node> = [],
  amount: Int = 0,
  // This counts the tree's changes. Paths to the root are only worked out again when they're
  // needed.
  version: Int = 0,
  next_block: Size = 0,
  // The far blocks where savings have been found, with the latest last.
  fruitful: List<Size> = [],
  // This is only here to save allocating a list for each path.
  path: List<Size> = [],
}

pub fn Simplex.new(node_count: Size, source: Size, sink: Size) -> Simplex {
  var simplex = Simplex { detours: 2 * node_count }
  for node in 0..node_count {
    up = simplex.add(node, node_count, 1, 0, free)
    simplex.nodes.push(Node { up })
  }

  simplex.nodes.push(Node { up: 0 })
  _ = simplex.add(source, sink, u64.max_value(), 0, prohibitive)
  _ = simplex.add(sink, source, u64.max_value(), 0, prohibitive)
  simplex
}

// Adds an arc with some room each way, and returns its position. Its reverse is at the next one,
// and what goes back along that earns its cost.
pub fn Simplex.add(edit self, from: Size, to: Size, room: u64, room_back: u64, cost: Cost) -> Size {
  @arcs.push(Arc { from, to, room, cost })
  @arcs.push(Arc { from: to, to: from, room: room_back, cost: free.minus(cost) })
  @arcs.size - 2
}

// Makes an arc the one from its node to that node's parent, before anything is sent. It has to have
// room, and mustn't close a cycle.
pub fn Simplex.start_with(edit self, arc: Size) { @nodes[@arcs[arc].from].up = arc }

pub fn Simplex.room(self, arc: Size) -> u64 { @arcs[arc].room }

// Changes the flow to the cheapest one of this amount, which the arcs must have room for. It starts
// from the last flow, so a small change takes little work.
pub fn Simplex.send(edit self, amount: Int) {
  // The difference takes a detour at first, and then any real route saves money.
  @push(if amount > @amount { @detours } else { @detours + 2 }, u64((amount - @amount).abs()))
  @amount = amount
  while @saving_arc() is some(arc) { @pivot(arc) }
}

// The cost of the tree's path from a node to the root. After `send`, no arc that has room costs
// less than the fall in this between its ends.
pub fn Simplex.to_root(edit self, node: Size) -> Cost {
  if @nodes[node].version != @version { @refresh(node) }
  @nodes[node].to_root
}

fn Simplex.refresh(edit self, start: Size) {
  @nodes[@nodes.size - 1].version = @version
  var above = start
  while @nodes[above].version != @version {
    @path.push(above)
    above = @parent(above)
  }

  while @path.pop() is some(node) {
    up = @nodes[node].up
    to_root = @arcs[up].cost.plus(@nodes[above].to_root)
    @nodes[node] = Node { up, depth: @nodes[above].depth + 1, to_root, version: @version }
    above = node
  }
}

fn Simplex.parent(self, node: Size) -> Size { @arcs[@nodes[node].up].to }

// An arc with room whose cycle saves money, if there is one.
//
// The next blocks in order are the cheapest to try. But among hubs, each pivot can move the savings
// to the sites of another pair of hubs, whose arcs are all together and far away. So it then tries
// where it found some before, and last, all the blocks in an order that soon samples each stretch.
fn Simplex.saving_arc(edit self) -> Size? {
  block_count = (@arcs.size - @detours).ceil_div(block_size)
  for _ in 0..min(nearby_blocks, block_count) {
    block = @next_block
    @next_block = (block + 1) % block_count
    if @best_in(block) is some(arc) { return arc }
  }

  for at in reverse 0..@fruitful.size {
    arc = @best_in(@fruitful[at]) else continue
    @fruitful.push(@fruitful.remove(at))
    return arc
  }

  // A leap by the golden ratio spreads out best, and one with no common factor misses no block.
  var leap = block_count * 5 / 13, block = @next_block
  while leap.gcd(block_count) > 1 { leap += 1 }
  for _ in 0..block_count {
    block = (block + leap) % block_count
    arc = @best_in(block) else continue
    @next_block = (block + 1) % block_count
    @fruitful.push(block)
    if @fruitful.size > most_fruitful { _ = @fruitful.remove(0) }
    return arc
  }

  none
}

// The arc in a block whose cycle saves the most for each unit, if any saves anything.
fn Simplex.best_in(edit self, block: Size) -> Size? {
  var best: Size? = none, least = free
  start = @detours + block * block_size
  for at in start..min(start + block_size, @arcs.size) {
    if @arcs[at].room == 0 { continue }
    fall = @to_root(@arcs[at].from).minus(@to_root(@arcs[at].to))
    around = @arcs[at].cost.minus(fall)
    if around.is_below(least) { (best, least) = (at, around) }
  }

  best
}

// Sends all that fits around an arc's cycle, and puts the arc in the tree in place of one that
// fills.
fn Simplex.pivot(edit self, entering: Size) {
  (from, to) = (@arcs[entering].from, @arcs[entering].to)

  // The cycle goes down the tree to `from`, along the arc, and up the tree from `to`. If several
  // arcs fill, the last of them in that order has to leave, so that every arc to a parent keeps
  // some room.
  var amount = @arcs[entering].room, leaving = entering, is_on_way_up = false
  var down = from, up = to
  while down != up {
    if @nodes[down].depth > @nodes[up].depth {
      arc = @nodes[down].up ^ 1
      if @arcs[arc].room < amount {
        (amount, leaving, is_on_way_up) = (@arcs[arc].room, arc, false)
      }

      @path.push(arc)
      down = @parent(down)
    } else {
      arc = @nodes[up].up
      if @arcs[arc].room <= amount {
        (amount, leaving, is_on_way_up) = (@arcs[arc].room, arc, true)
      }

      @path.push(arc)
      up = @parent(up)
    }
  }

  @push(entering, amount)
  while @path.pop() is some(arc) { @push(arc, amount) }

  if leaving == entering { return }
  if is_on_way_up { @hang(entering ^ 1, leaving) } else { @hang(entering, leaving ^ 1) }
}

fn Simplex.push(edit self, arc: Size, amount: u64) {
  @arcs[arc].room -= amount
  @arcs[arc ^ 1].room += amount
}

// Hangs the branch that's below one arc from another, by turning round the path between the two.
fn Simplex.hang(edit self, new_up: Size, old_up: Size) {
  var arc = new_up
  loop {
    replaced = replace(edit @nodes[@arcs[arc].from].up, arc)
    if replaced == old_up { break }
    arc = replaced ^ 1
  }

  @version += 1
}
