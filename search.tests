import ./model { edges_of, sample }

test "a flow is as large as the weakest cut, and what it still reaches is one side of that cut" {
  given = sample(each(0..200), 7)
  network = Network.new(given.node_count, given.edges)

  // The same search and flow serve every source, as they do when a tree is built.
  var search = Search.new(network), flow = Flow.new(network)
  for source in 1..given.node_count {
    flow.restart(source)
    search.maximize(edit flow, node => node == 0)
    expect flow.value == given.strength(source, 0)
    expect search.has_reached(source) and not search.has_reached(0)
    expect given.capacity_leaving(node => search.reached.has(node)) == flow.value
  }
}

// The shortest path, 0-1-2-3, blocks both of the longer ones until its middle edge is reversed.
test "flow is turned back along an edge, even one whose room doesn't fit in an Int" {
  middle = each(1, Int.max_value() - 3)
  short = edges_of([(0, 1, 1), (1, 2, middle), (2, 3, 1)])
  detours = edges_of([(0, 4, 2), (4, 5, 2), (5, 2, 2), (1, 6, 2), (6, 7, 2), (7, 3, 2)])
  network = Network.new(8, short + detours)
  var search = Search.new(network), flow = Flow.new(network)
  search.maximize(edit flow, node => node == 3)
  expect flow.value == 3 and flow.carried[1] == -1
}

test "a flow can end at several sinks" {
  network = Network.new(4, edges_of([(0, 1, 2), (0, 2, 9), (2, 3, 4)]))
  var search = Search.new(network), flow = Flow.new(network)
  search.maximize(edit flow, node => node == 1 or node == 3)
  expect flow.value == 6 and search.reached == [0, 2]
}
