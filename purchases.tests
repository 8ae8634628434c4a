// Small sets of offers to test with, and slow answers about them that try every purchase.

import random
import ./model { Sample, sample }
import ./network { Edge }
import ./offers { Offer }

pub fn widen(edge: Int, price: Int, limit: Int) -> Offer {
  Offer { work: :widen(edge), price, limit }
}

pub fn lay(a: Int, b: Int, price: Int, limit: Int) -> Offer {
  Offer { work: :lay(a, b), price, limit }
}

// A network of up to five nodes with up to five offers. Prices are often free or tied, and are
// sometimes so high that a few units don't fit in an Int.
pub fn small_market(seed: Int) -> (Sample, List<Offer>) {
  var rng = random.new(seed), given = sample(seed, 5)
  for edit edge in given.edges { edge.capacity %= 4 }
  scale = [1, 1, 1, Int.max_value() / 4][rng.below(4)]
  offers = List.filled_by(rng.below(6), _ => {
    (price, limit) = (rng.below(5) * scale, rng.below(4))
    if given.edges.is_empty() or rng.chance(0.5) {
      lay(rng.below(given.node_count), rng.below(given.node_count), price, limit)
    } else {
      widen(rng.below(given.edges.size), price, limit)
    }
  })

  (given, offers)
}

pub fn after_buying(given: Sample, offers: [Offer], bought: [Int]) -> Sample {
  var edges = List<Edge>()
  for position, edge in given.edges {
    var capacity = edge.capacity
    for at, offer in offers {
      if offer.work == :widen(position) { capacity += bought[at] }
    }

    edges.push(Edge { ..edge, capacity })
  }

  for at, offer in offers {
    if offer.work is :lay(a, b) and bought[at] > 0 {
      edges.push(Edge { a, b, capacity: bought[at] })
    }
  }

  Sample { ..given, edges }
}

pub data Outcome { bought: List<Int>, price: i128, strength: Int }

// Tries every purchase, and every split for the strength of each. The last one buys everything.
pub fn outcomes(given: Sample, offers: [Offer], a: Int, b: Int) -> List<Outcome> {
  var purchases: List<List<Int>> = [[]]
  for offer in offers {
    purchases =
      purchases.flat_map(start => List.filled_by(offer.limit + 1, units => start + [units]))
  }

  purchases.map(bought => {
    var price: i128 = 0
    for at, offer in offers { price += i128(offer.price) * bought[at] }
    Outcome { bought, price, strength: after_buying(given, offers, bought).strength(a, b) }
  })
}

// All those that reach the target at the lowest price, and then with the fewest units.
pub fn best_for(all: [Outcome], target: Int) -> List<Outcome> {
  enough = all.filter(outcome => outcome.strength >= target)
  least = enough.map(outcome => (outcome.price, outcome.bought.sum())).min()
  enough.filter(outcome => least == (outcome.price, outcome.bought.sum()))
}
