import ./model { edges_of }

test "a chain is numbered from one end to the other, and then come the other pieces" {
  network = Network.new(5, edges_of([(1, 4, 7), (2, 2, 9), (3, 0, 5), (4, 3, 6)]))
  layout = Layout.new(Arcs.new(network))
  expect layout.places == [0, 3, 4, 1, 2]
  expect layout.network.edges == edges_of([(1, 0, 5), (2, 1, 6), (3, 2, 7), (4, 4, 9)])
  expect layout.restored(
    Parting { side: [2, 3], strength: 6 },
    proof_only(Size(4)),
    proof_only(Size(3)),
  ).side == [4, 1]
}
