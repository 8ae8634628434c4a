import ./model { edges_of }

fn priced(price: Int, units: Int) -> Cost { Cost { price, units } }

// Node 0 reaches node 2 by a free edge and then one at price 2, or directly at some price.
fn passes(direct_price: Int, amount: Int, carried: List<Int>, values: [Cost]) -> Bool {
  network = Network.new(3, edges_of([(0, 1, 3), (2, 1, 9), (0, 2, 9)])) catch _ { return false }
  costs = [free, priced(2, 1), priced(direct_price, 1)]
  Routing { carried, values: copy values }.is_cheapest(network, costs, 0, 2, amount)
}

test "the cheapest flow passes" {
  expect passes(5, 2, [2, -2, 0], [free, free, priced(2, 1)])
  expect passes(5, 4, [3, -3, 1], [free, priced(3, 0), priced(5, 1)])
}

test "a flow that's dearer, too wide, leaky or of another amount fails, whatever the values" {
  values = [free, priced(each(-1..7), each(0..3)), priced(each(-1..7), each(0..3))]
  expect not passes(5, 4, [2, -2, 2], values)
  expect not passes(5, 4, [4, -4, 0], values)
  expect not passes(5, 4, [3, -2, 1], values)
  expect not passes(5, 5, [3, -3, 1], values)
  expect not passes(0, 1, [-1, 1, 2], values)
}

test "a flow that takes more units than it needs fails, though they're free" {
  network = Network.new(2, edges_of([(0, 1, 3), (0, 1, 3)]))
  (costs, values) = ([free, priced(0, 1)], [free, priced(0, each(0..3))])
  expect not Routing { carried: [2, 2], values }.is_cheapest(network, costs, 0, 1, 4)
  expect Routing { carried: [3, 1], values }.is_cheapest(network, costs, 0, 1, 4)
    == (values[1].units == 1)
}
