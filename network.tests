import ./model { edges_of }

fn network_of(node_count: Size, triples: [(Int, Int, Int)]) -> Network {
  Network.new(node_count, edges_of(triples))
}

test "a degree adds up parallel edges, and leaves out an edge from a node to itself" {
  network = network_of(3, [(0, 1, 2), (1, 0, 3), (1, 1, 50)])
  expect network.degrees == [5, 5, 0]
}

test "an edge has to end at nodes of the network" {
  stranger = each(-1, 2, Int.min_value(), Int.max_value())
  expect network_of(2, [(0, 1, 1), (0, stranger, 1)]) fails :unknown_node(1)
  expect network_of(2, [(stranger, 1, 1)]) fails :unknown_node(0)
  expect network_of(2, [(stranger, stranger, 1)]) fails :unknown_node(0)
}

test "a capacity can be 0 but not negative" {
  expect network_of(2, [(0, 1, 0), (0, each(0, 1), -1)]) fails :negative_capacity(1)
}

test "only the capacities at one node have to fit in an Int" {
  most = Int.max_value()
  expect network_of(4, [(0, 1, most), (2, 3, most)]).degrees == [most, most, most, most]
  expect network_of(3, [(0, 1, most), (2, 1, 1)]) fails :too_much_capacity(1)
}

test "a network with several faults is refused for the first, taking its edges in order" {
  full = (0, 1, Int.max_value())
  negative = (0, 1, -5)
  stray = (0, 9, 1)
  expect network_of(2, [full, (0, 1, 1), negative]) fails :too_much_capacity(0)
  expect network_of(2, [full, negative, full]) fails :negative_capacity(1)
  expect network_of(2, [full, stray, negative]) fails :unknown_node(1)
}

test "a refusal names what to mend" {
  expect "{NetworkError.unknown_node(3)}" == "edge 3 ends at a node that isn't in the network"
  expect "{NetworkError.negative_capacity(3)}" == "edge 3 has a negative capacity"
  expect "{NetworkError.too_much_capacity(3)}"
    == "the capacities at node 3 add up to more than an Int holds"
}
