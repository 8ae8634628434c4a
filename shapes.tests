// Networks that are too large to try every split of. Each shape strains the search in its own way.

import random { Rng }
import ./model { Sample }
import ./network { Edge }

pub type Shape = scattered | clusters | hubs | grid | ring_with_chords | layers

// `at_the_limit` uses up many nodes' whole allowance, and `tied_at_the_limit` does so with ties.
pub type Capacities = equal | few_values | any_size | at_the_limit | tied_at_the_limit

// A number of nodes for a test to generate, at which plain flows are still quick.
pub type MediumCount = Int where 2 <= it <= 80

// The nodes are numbered at random, so that no shape is met in the order that it was made.
pub fn shaped(seed: Int, node_count: Size, shape: Shape, capacities: Capacities) -> Sample {
  var rng = random.new(seed), names = List.filled_by(node_count, node => node)
  rng.shuffle(edit names)
  ends = ends_of(shape, node_count, edit rng).map(((a, b)) => (names[a], names[b]))
  Sample { node_count, edges: with_capacities(node_count, ends, capacities, edit rng) }
}

fn ends_of(shape: Shape, node_count: Size, edit rng: Rng) -> List<(Int, Int)> {
  var ends = List<(Int, Int)>()
  width = node_count.isqrt()
  for node in 1..node_count {
    match shape {
      :scattered => for _ in 0..rng.below(4) { ends.push((node, rng.below(node_count))) }
      // The weakest cuts between clusters have many nodes on both sides.
      :clusters => {
        for _ in 0..3 { ends.push((node, node - rng.below(node % width + 1))) }
        if rng.below(width) < 2 { ends.push((node, rng.below(node_count))) }
      }
      :hubs => for _ in 0..rng.between(1, 3) { ends.push((node, rng.below(rng.below(node) + 1))) }
      :grid => {
        if node % width > 0 { ends.push((node, node - 1)) }
        if node >= width { ends.push((node, node - width)) }
      }
      :ring_with_chords => {
        ends.push((node, node - 1))
        if node == node_count - 1 or rng.chance(0.1) { ends.push((node, rng.below(node))) }
      }
      // Paths cross each other here, so later ones have to turn earlier ones back.
      :layers => if node >= 4 {
        for _ in 0..2 { ends.push((node, node - node % 4 - 1 - rng.below(4))) }
      }
    }
  }

  ends
}

fn with_capacities(
  node_count: Size,
  ends: [(Int, Int)],
  capacities: Capacities,
  edit rng: Rng,
) -> List<Edge> {
  var room = List.filled(node_count, Int.max_value()), edges = List<Edge>()
  for (a, b) in ends {
    most = min(room[a], room[b])
    wanted = match capacities {
      :equal => 1
      :few_values => rng.below(4)
      :any_size => rng.below(1 << rng.below(62))
      :at_the_limit => most / rng.between(1, 4)
      :tied_at_the_limit => Int.max_value() / 7 * rng.between(1, 3)
    }

    capacity = min(wanted, most)
    edges.push(Edge { a, b, capacity })
    if a != b {
      (room[a], room[b]) = (room[a] - capacity, room[b] - capacity)
    }
  }

  edges
}

// The first nodes are hubs, and each of the others is a site with edges to some of them. A backbone
// that's wider than all the sites' edges lines the hubs up, so that they're far apart in the tree.
pub fn sites_on_hubs(
  node_count: Size,
  hub_count: Size,
  edges_per_site: Size,
  has_backbone: Bool,
) -> Sample {
  var rng = random.new(1), edges = List<Edge>()
  for site in hub_count..node_count {
    for _ in 0..edges_per_site {
      edges.push(Edge { a: site, b: rng.below(hub_count), capacity: rng.between(1, 100) })
    }
  }

  if has_backbone {
    for hub in 1..hub_count { edges.push(Edge { a: hub - 1, b: hub, capacity: 1 << 40 }) }
  }

  Sample { node_count, edges }
}

// The first nodes are hubs, and the others are the routers of sites. A site's routers are in a
// line, with edges of up to `inner`, and each has a thin edge to some hub.
pub fn routers_on_hubs(node_count: Size, hub_count: Size, routers: Size, inner: Int) -> Sample {
  var rng = random.new(1), edges = List<Edge>()
  for node in hub_count..node_count {
    edges.push(Edge { a: node, b: rng.below(hub_count), capacity: rng.between(1, 100) })
    if (node - hub_count) % routers > 0 {
      edges.push(Edge { a: node, b: node - 1, capacity: rng.between(inner / 2, inner) })
    }
  }

  Sample { node_count, edges }
}

// Nodes 0 and 1 are hubs, and the other nodes are planned sites on dark edges. Of each three, one
// hangs from each hub, and the third is a way from one hub to the other.
pub fn planned_sites(node_count: Size) -> Sample {
  var edges: List<Edge> = [Edge { a: 0, b: 1, capacity: 5 }]
  for site in 2..node_count {
    if site % 3 != 1 { edges.push(Edge { a: site, b: 0, capacity: 0 }) }
    if site % 3 != 0 { edges.push(Edge { a: site, b: 1, capacity: 0 }) }
  }

  Sample { node_count, edges }
}
