import random
import ./model { edges_of }
import ./shapes { Capacities, MediumCount, Shape, shaped }

test "free edges fill first, and an edge carries flow from either of its ends" {
  network = Network.new(3, edges_of([(1, 0, 3), (1, 2, 9), (2, 0, 9), (1, 1, 9)]))
  var solver = FlowSolver.new(network, [free, free, Cost { price: 0, units: 1 }, free], 0, 2)
  expect solver.route(2).carried == [-2, 2, 0, 0]
  expect solver.route(7).carried == [-3, 3, -4, 0]
}

test "each of a series of flows passes the check, whatever the shape, capacities and prices" (
  seed: Int,
  node_count: MediumCount,
  shape: Shape,
  capacities: Capacities,
) {
  given = shaped(seed, node_count, shape, capacities)
  network = Network.new(node_count, given.edges)
  var rng = random.new(seed)
  dearest = [1, 3, 1000, Int.max_value()][rng.below(4)]
  costs = given.edges.map(_ => {
    if rng.chance(0.3) { free } else { Cost { price: dearest / rng.between(1, 9), units: 1 } }
  })

  most = Int(given.max_flow(0, 1))
  var solver = FlowSolver.new(network, costs, 0, 1)
  for amount in [most / 2, most, most / 3, 0, most, most - most / 5] {
    expect solver.route(amount).is_cheapest(network, costs, 0, 1, amount)
  }
}
