import ./model { edges_of, sample }

test "a flow is as large as the weakest cut, and the search returns a side of that cut" {
  given = sample(each(0..200), 7)
  network = Network.new(given.node_count, given.edges)

  // The same search and flow serve every source, as they do when a tree is built.
  var search = Search.new(network), flow = Flow.new(network)
  for source in 1..given.node_count {
    flow.restart(source)
    side = search.maximize(edit flow, 0, node => node == 0)
    expect flow.value == given.strength(source, 0)
    expect side.has(source) != side.has(0)
    expect given.capacity_leaving(node => side.has(node)) == flow.value
  }
}

// The shortest path, 0-1-2-3, blocks both of the longer ones until its middle edge is reversed.
test "flow is turned back along an edge, even one whose room doesn't fit in an Int" {
  middle = each(1, Int.max_value() - 3)
  short = edges_of([(0, 1, 1), (1, 2, middle), (2, 3, 1)])
  detours = edges_of([(0, 4, 2), (4, 5, 2), (5, 2, 2), (1, 6, 2), (6, 7, 2), (7, 3, 2)])
  network = Network.new(8, short + detours)
  var search = Search.new(network), flow = Flow.new(network)
  _ = search.maximize(edit flow, 3, node => node == 3)
  expect flow.value == 3 and flow.carried[1] == -1
}

test "a flow can end at any node that passes for a sink" {
  network = Network.new(5, edges_of([(0, 1, 2), (0, 2, 9), (2, 3, 4), (1, 4, 20), (4, 3, 20)]))
  var search = Search.new(network), flow = Flow.new(network)
  side = search.maximize(edit flow, 3, node => node == 1 or node == 3)
  expect flow.value == 6 and side == [0, 2] and flow.ends == [1, 3]
}

test "a cut beside the sink is found without searching the rest of the network" {
  chain = List.filled_by(100, node => (node, node + 1, if node == 0 { 1 } else { 5 }))
  network = Network.new(101, edges_of(chain))
  var search = Search.new(network), flow = Flow.new(network)
  flow.restart(1)
  expect search.maximize(edit flow, 0, node => node == 0) == [0]
  expect search.levels.count(level => level != unreached) == 2
}
