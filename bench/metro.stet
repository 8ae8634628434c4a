// Networks of 20,000 sites in a meshed core, metro rings and spurs, with capacities in bits per
// second.
import random { Rng }
import ../weakcut { Edge, Offer }

pub const site_count = 20_000
const first_spur = 14_000
const gigabit = 1_000_000_000

// Each core site has edges to `reach` others, and each ring runs from one core site to another.
pub table Core | size: Int | reach: Int | ring_size: Int {
  four_hubs    | 4         | 3          | 20
  full_mesh    | 200       | 199        | 20
  long_rings   | 200       | 4          | 200
  sparse_mesh  | 2000      | 4          | 10
  grid         | 2025      | 2          | 10
}

fn edge(a: Int, b: Int, least_gigabits: Int, edit rng: Rng) -> Edge {
  Edge { a, b, capacity: rng.between(least_gigabits * gigabit, 10 * least_gigabits * gigabit) }
}

// The edges are in no order, as a caller's may be.
pub fn edges_of(core: Core, edit rng: Rng) -> List<Edge> {
  var edges = List<Edge>()
  for site in 1..core.size {
    for step in 1..=min(core.reach, site) {
      other = match core {
        :four_hubs | :full_mesh => site - step
        :long_rings | :sparse_mesh => rng.below(site)
        :grid => if step == 1 { site - 1 } else { max(site - core.size.isqrt(), 0) }
      }

      edges.push(edge(site, other, 40, edit rng))
    }
  }

  for site in core.size..first_spur {
    place = (site - core.size) % core.ring_size
    edges.push(edge(site, if place == 0 { rng.below(core.size) } else { site - 1 }, 10, edit rng))
    if place == core.ring_size - 1 { edges.push(edge(site, rng.below(core.size), 10, edit rng)) }
  }

  for site in first_spur..site_count {
    edges.push(edge(site, rng.between(core.size, site - 1), 1, edit rng))
  }

  rng.shuffle(edit edges)
  edges
}

pub fn offer_on_each(edges: [Edge], edit rng: Rng) -> List<Offer> {
  List.filled_by(edges.size, at => Offer {
    work: :widen(at),
    price: rng.between(1, 100),
    limit: 100 * edges[at].capacity,
  })
}
