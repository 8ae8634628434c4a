fn edge(a: Int, b: Int, capacity: Int) -> Edge { Edge { a, b, capacity } }

test "a degree adds up parallel edges, and leaves out an edge from a node to itself" {
  network = Network.new(3, [edge(0, 1, 2), edge(1, 0, 3), edge(1, 1, 50)])
  expect network.degrees == [5, 5, 0]
}

test "an edge has to end at nodes of the network" {
  stranger = each(-1, 2, Int.min_value(), Int.max_value())
  expect Network.new(2, [edge(0, 1, 1), edge(0, stranger, 1)]) fails :unknown_node(1)
  expect Network.new(2, [edge(stranger, 1, 1)]) fails :unknown_node(0)
  expect Network.new(2, [edge(stranger, stranger, 1)]) fails :unknown_node(0)
}

test "a capacity can be 0 but not negative" {
  expect Network.new(2, [edge(0, 1, 0), edge(0, each(0, 1), -1)]) fails :negative_capacity(1)
}

test "only the capacities at one node have to fit in an Int" {
  most = Int.max_value()
  expect Network.new(4, [edge(0, 1, most), edge(2, 3, most)]).degrees == [most, most, most, most]
  expect Network.new(3, [edge(0, 1, most), edge(2, 1, 1)]) fails :too_much_capacity(1)
}

test "a network with several faults is refused for the first, taking its edges in order" {
  (full, negative, stray) = (edge(0, 1, Int.max_value()), edge(0, 1, -5), edge(0, 9, 1))
  expect Network.new(2, [full, edge(0, 1, 1), negative]) fails :too_much_capacity(0)
  expect Network.new(2, [full, negative, full]) fails :negative_capacity(1)
  expect Network.new(2, [full, stray, negative]) fails :unknown_node(1)
}

test "a refusal names what to mend" {
  expect "{NetworkError.unknown_node(3)}" == "edge 3 ends at a node that isn't in the network"
  expect "{NetworkError.negative_capacity(3)}" == "edge 3 has a negative capacity"
  expect "{NetworkError.too_much_capacity(3)}"
    == "the capacities at node 3 add up to more than an Int holds"
}
