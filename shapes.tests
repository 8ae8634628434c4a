// Networks that are too large to try every split of. Each shape strains the search in its own way.

import random { Rng }
import ./fixtures/wiring { Wiring, grid, random_numbering, with_capacities, with_numbering }
import ./model { Sample }
import ./network { Edge }

pub type Shape = scattered | clusters | hubs | grid | ring_with_chords | layers

// `at_the_limit` uses up many nodes' whole allowance, and `tied_at_the_limit` does so with ties.
pub type Capacities = equal | few_values | any_size | at_the_limit | tied_at_the_limit

// A number of nodes for a test to generate, at which plain flows are still quick.
pub type MediumCount = Int where 2 <= it <= 80

// The nodes are numbered at random, so that no shape is met in the order that it was made.
pub fn shaped(seed: Int, node_count: Size, shape: Shape, capacities: Capacities) -> Sample {
  var rng = random.new(seed)
  numbers = random_numbering(node_count, edit rng)
  edges = capacities.given_to(shape.wired(node_count, edit rng), node_count, edit rng)
  Sample { node_count, edges: with_numbering(edges, numbers) }
}

fn Shape.wired(self, node_count: Size, edit rng: Rng) -> Wiring {
  var ends = Wiring()
  match self {
    :scattered => for node in 1..node_count {
      for _ in 0..rng.below(4) { ends.push((node, rng.below(node_count))) }
    }
    // The weakest cuts between clusters have many nodes on both sides.
    :clusters => for node in 1..node_count {
      width = node_count.isqrt()
      for _ in 0..3 { ends.push((node, node - rng.below(node % width + 1))) }
      if rng.below(width) < 2 { ends.push((node, rng.below(node_count))) }
    }
    :hubs => for node in 1..node_count {
      for _ in 0..rng.between(1, 3) { ends.push((node, rng.below(rng.below(node) + 1))) }
    }
    :grid => ends = grid(node_count)
    :ring_with_chords => for node in 1..node_count {
      ends.push((node, node - 1))
      if node == node_count - 1 or rng.chance(0.1) { ends.push((node, rng.below(node))) }
    }
    // Paths cross each other here, so later ones have to turn earlier ones back.
    :layers => for node in 4..node_count {
      for _ in 0..2 { ends.push((node, node - node % 4 - 1 - rng.below(4))) }
    }
  }

  ends
}

fn Capacities.given_to(self, ends: Wiring, node_count: Size, edit rng: Rng) -> List<Edge> {
  var room = List.filled(node_count, Int.max_value())
  with_capacities(ends, (a, b) => {
    most = min(room[a], room[b])
    wanted = match self {
      :equal => 1
      :few_values => rng.below(4)
      :any_size => rng.below(1 << rng.below(62))
      :at_the_limit => most / rng.between(1, 4)
      :tied_at_the_limit => Int.max_value() / 7 * rng.between(1, 3)
    }

    capacity = min(wanted, most)
    if a != b {
      (room[a], room[b]) = (room[a] - capacity, room[b] - capacity)
    }

    capacity
  })
}
