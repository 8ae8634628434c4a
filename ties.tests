import ./model { Sample, sample }

// The claims only say that tied nodes really hold together, which tying nothing would satisfy.
test "two nodes are tied just if the links so far that meet the threshold lead between them" {
  given = sample(each(0..100), 10)
  network = Network.new(given.node_count, given.edges)
  var ties = Ties.new(network)

  // An edge is a true link, since any cut between its ends has at least its capacity. Links come in
  // as the threshold falls, so some are above it already and some have to wait.
  for done, threshold in given.edges.map(edge => edge.capacity).sorted().reversed() {
    edge = given.edges[done]
    ties.add(Link { a: edge.a, b: edge.b, strength: edge.capacity })
    ties.lower_to(threshold)

    strong = Sample {
      node_count: given.node_count,
      edges: given.edges[..=done].filter(other => other.capacity >= threshold),
    }

    for a in 0..given.node_count {
      for b, is_reached in strong.reached_without([], a) {
        expect ties.are_tied(a, b) == is_reached
      }
    }
  }
}
