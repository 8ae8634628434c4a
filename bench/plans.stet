// Times plans on networks of 20,000 sites in a meshed core, metro rings and spurs, with an offer on
// every edge and capacities in bits per second.
import random { Rng }
import ../weakcut { CutTree, Edge, Offer }

const site_count = 20_000
const first_spur = 14_000
const gigabit = 1_000_000_000

// Each core site has edges to `reach` others, and each ring runs from one core site to another.
table Core    | size: Int | reach: Int | ring_size: Int {
  four_hubs   | 4         | 3          | 20
  full_mesh   | 200       | 199        | 20
  long_rings  | 200       | 4          | 200
  sparse_mesh | 2000      | 4          | 10
  grid        | 2025      | 2          | 10
}

fn edge(a: Int, b: Int, least_gigabits: Int, edit rng: Rng) -> Edge {
  Edge { a, b, capacity: rng.between(least_gigabits * gigabit, 10 * least_gigabits * gigabit) }
}

// The edges are in no order, as a caller's may be.
fn metro(core: Core, edit rng: Rng) -> List<Edge> {
  var edges = List<Edge>()
  for site in 1..core.size {
    for step in 1..=min(core.reach, site) {
      other = match core {
        :four_hubs | :full_mesh => site - step
        :long_rings | :sparse_mesh => rng.below(site)
        :grid => if step == 1 { site - 1 } else { max(site - core.size.isqrt(), 0) }
      }

      edges.push(edge(site, other, 40, edit rng))
    }
  }

  for site in core.size..first_spur {
    place = (site - core.size) % core.ring_size
    edges.push(edge(site, if place == 0 { rng.below(core.size) } else { site - 1 }, 10, edit rng))
    if place == core.ring_size - 1 { edges.push(edge(site, rng.below(core.size), 10, edit rng)) }
  }

  for site in first_spur..site_count {
    edges.push(edge(site, rng.between(core.size, site - 1), 1, edit rng))
  }

  rng.shuffle(edit edges)
  edges
}

// It times a target of some multiple of the pair's strength, and a budget of that plan's price.
fn time(title: Str, tree: CutTree, a: Int, b: Int, offers: [Offer], multiple: Int) {
  start = Clock.monotonic()
  plan = tree.plan_for_target(a, b, offers, multiple * tree.strength(a, b))
  planned = Clock.monotonic()
  _ = tree.plan_for_budget(a, b, offers, plan.price)
  times = "target {(planned - start).ms()} ms, budget {(Clock.monotonic() - planned).ms()} ms"
  Console.print(
    "  {title}, {multiple} times: {plan.bought.count(units => units > 0)} offers, {times}"
  )
}

fn main() {
  for core in Core.all {
    var rng = random.new(1)
    edges = metro(core, edit rng)
    tree = CutTree.new(site_count, edges)
    offers = List.filled_by(edges.size, at => Offer {
      work: :widen(at),
      price: rng.between(1, 100),
      limit: 100 * edges[at].capacity,
    })

    Console.print("{core.name}: {edges.size} edges")
    for multiple in [2, 50] {
      time("Two spurs", tree, site_count - 1, site_count - 2, offers, multiple)
      time("Two core sites", tree, core.size / 4, core.size - 1, offers, multiple)
    }
  }
}
