import ./model { Sample, sample }

// The claims only say that tied nodes really hold together, which tying nothing would satisfy.
test "two nodes are tied just if the links so far that meet the threshold lead between them" {
  given = sample(each(0..100), 10)
  network = Network.new(given.node_count, given.edges)
  var ties = Ties.new(network)

  // An edge is a true link, since any cut between its ends has at least its capacity.
  for done, edge in given.edges {
    ties.add(Link { a: edge.a, b: edge.b, strength: edge.capacity })
    for threshold in Set.of(given.edges.map(other => other.capacity)) {
      strong = Sample {
        node_count: given.node_count,
        edges: given.edges[..=done].filter(other => other.capacity >= threshold),
      }

      for a in 0..given.node_count {
        for b, is_reached in strong.reached_without([], a) {
          expect (ties.leader(a, threshold) == ties.leader(b, threshold)) == is_reached
        }
      }
    }
  }
}
