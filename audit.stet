// Checks a finished tree against the network, without using anything that the search worked out on
// the way. The check is proved always to pass, and runs anyway.

import ./network { Network }
import ./splits { capacity_across }
import ./tree { Tree }

pub fn check_strengths(network: Network, shape: Tree, strengths: [Int]) {
  require shape.parents.size == network.node_count(), strengths.size == shape.parents.size
  proved require every link, strength in strengths {
    capacity_across(network.edges, shape.side_below(link)) == strength
  }

  claim never panics

  if cut_capacities(network, shape) != strengths {
    panic("each link's strength has to be the capacity of its cut")
  }
}

// The capacity of each link's cut. An edge is in the cuts of the links on the path between its
// ends.
fn cut_capacities(network: Network, shape: Tree) -> List<Int> {
  require shape.parents.size == network.node_count()
  proved require every link in 0..shape.parents.size {
    capacity_across(network.edges, shape.side_below(link)) <= Int.max_value()
  }

  claim never panics
  claim result.size == shape.parents.size
  claim every link, capacity in result {
    capacity == capacity_across(network.edges, shape.side_below(link))
  }

  var capacities = List.filled(shape.parents.size, 0)
  for at, edge in network.edges {
    // Each link has the capacity of its cut among the edges so far.
    invariant every link, capacity in capacities {
      capacity == capacity_across(network.edges[..at], shape.side_below(link))
    }

    if edge.capacity == 0 { continue }
    prove every link in 0..shape.parents.size {
      capacity_across(network.edges[..at + 1], shape.side_below(link))
        <= capacity_across(network.edges, shape.side_below(link))
    }

    spec before = capacities
    path = shape.path(edge.a, edge.b)
    for done, link in path {
      invariant every other, capacity in capacities {
        capacity == before[other] + path[..done].count_of(other) * edge.capacity
      }

      capacities[link] += edge.capacity
    }
  }

  capacities
}
