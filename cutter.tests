import ./model { edges_of, sample }

test "each of a series of cuts is a weakest one, whichever pairs came before it" {
  given = sample(each(0..300), 8)
  network = Network.new(given.node_count, given.edges)
  var cutter = Cutter.new(network)
  for (a, b) in given.pairs() {
    found = cutter.weakest(a, b)
    expect found.strength == given.strength(a, b)
    expect found.side.has(a) != found.side.has(b)
    expect given.capacity_leaving(node => found.side.has(node)) == found.strength
  }
}

// Nodes 2 and 3 are one site, and the long way between them is through the hubs 0 and 1.
test "two nodes in a district are cut without a flow outside it, whichever has the thinner line" {
  (first, second) = each((4, 7), (7, 4))
  site = edges_of([(2, 3, 100), (2, 0, first), (3, 1, second)])
  network = Network.new(5, edges_of([(0, 4, 500), (4, 1, 500)]) + site)
  var cutter = Cutter.new(network)
  expect cutter.weakest(2, 0) == Parting { side: [2, 3], strength: 11 }
  expect cutter.weakest(3, 2).strength == 104
  expect cutter.flow.carried[..2] == [0, 0]
}

// Node 2 has a wide edge to a dead end. Its way to node 0 is through node 1, which is tied to that.
test "a flow ends at a node that's tied by enough for it, though by less than its source's degree" {
  network = Network.new(4, edges_of([(0, 1, 9), (1, 2, 5), (2, 3, 400)]))
  var cutter = Cutter.new(network)
  expect cutter.weakest(1, 0).strength == 9
  expect cutter.weakest(2, 0).strength == 5 and cutter.flow.ends == [1]
}
