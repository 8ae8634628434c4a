import ./model { edges_of, sample }

test "a piece takes in edges of no capacity, and ends at those that were removed" {
  network = Network.new(5, edges_of([(0, 1, 3), (2, 1, 0), (2, 3, 9), (4, 4, 1)]))
  expect piece_of(network, [], 0) == [true, true, true, true, false]
  expect piece_of(network, [2], 0) == [true, true, true, false, false]
  expect piece_of(network, [1, 0], 1) == [false, true, false, false, false]
}

test "a piece has just the nodes that the model reaches" {
  given = sample(each(0..100), 12)
  network = Network.new(given.node_count, given.edges)
  spacing = each(1, 2, 5)
  removed = List.filled_by(given.edges.size / spacing, at => Size(at * spacing))
  for start in 0..given.node_count {
    expect piece_of(network, removed, start) == given.reached_without(removed, start)
  }
}
