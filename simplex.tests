import graph
import random

fn priced(price: Int) -> Cost { Cost { price, units: 1 } }

// What each of these one-way arcs carries.
fn Simplex.carried(self, arcs: [Size]) -> List<Int> { arcs.map(arc => Int(@room(arc + 1))) }

test "a larger flow can take back part of a smaller one, and a smaller one can follow it" {
  var simplex = Simplex.new(4, 0, 3)
  arcs = [(0, 1, 1), (1, 2, 1), (2, 3, 1), (0, 2, 3), (1, 3, 3)].map(((from, to, price)) => {
    simplex.add(from, to, 1, 0, priced(price))
  })

  for amount in [1, 2, 0, 2, 1] {
    simplex.send(amount)
    expect simplex.carried(arcs) == [[0, 0, 0, 0, 0], [1, 1, 1, 0, 0], [1, 0, 1, 1, 1]][amount]
  }
}

test "an amount can be as large as an Int, along a route whose price is larger" {
  most = Int.max_value()
  var simplex = Simplex.new(4, 0, 3)
  arcs = List.filled_by(3, node => simplex.add(node, node + 1, u64(most), 0, priced(most)))
  for amount in [most, 0, most] {
    simplex.send(amount)
    expect simplex.carried(arcs) == [amount, amount, amount]
  }
}

test "each of a series of flows costs as little as the graph library's" (seed: Int) {
  var rng = random.new(seed)
  node_count = rng.between(2, 40)
  ends = List.filled_by(5 * node_count, _ => (rng.below(node_count), rng.below(node_count)))
  rooms = ends.map(_ => u32(rng.below(5)))
  prices = ends.map(_ => u32(rng.below(5)))
  reference = try graph.Network.from_edges(node_count, ends)

  var simplex = Simplex.new(node_count, 0, 1), arcs = List<Size>()
  for at, (from, to) in ends {
    arcs.push(simplex.add(from, to, rooms[at], 0, priced(prices[at])))
  }

  for _ in 0..5 {
    expected = reference.min_cost_flow(0, 1, rooms, prices, rng.below(12))
    simplex.send(expected.total)
    var price = 0
    for at, amount in simplex.carried(arcs) { price += amount * prices[at] }
    expect price == expected.cost(prices)

    // The tree's arcs keep their room, however many arcs filled at once.
    expect simplex.nodes[..node_count].all(node => simplex.room(node.up) > 0)
  }
}
