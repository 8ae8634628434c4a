import ./network { Edge }

// A square 0-1-3-2, with a diagonal from 1 to 2.
fn square() -> Network {
  ends = [(0, 1), (0, 2), (1, 2), (3, 1), (3, 2)]
  Network.new(4, ends.map(((a, b)) => Edge { a, b, capacity: 5 }))
}

test "a later path can take back what an earlier one sent through an edge" {
  network = square()
  var flow = Flow.new(network)
  flow.send([0, 2, 4], 5)
  flow.send([1, 2, 3], 4)
  expect flow.value == 9 and flow.ends == [3, 3]
  expect flow.carried == [5, 4, 1, -4, -5]
}

test "a restart leaves nothing of the last flow" {
  network = square()
  var flow = Flow.new(network)
  flow.send([0, 2, 4], 5)
  flow.restart(3)
  expect flow.value == 0 and flow.ends == [] and flow.carried == [0, 0, 0, 0, 0]
  flow.send([3], 2)
  expect flow.ends == [1] and flow.carried == [0, 0, 0, 2, 0]
}
