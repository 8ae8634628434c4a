// What the package's claims mean by a purchase and its effect. None of this is compiled, and none
// of it depends on how a plan is found.
//
// A purchase is a number of units for each offer.

import ./network { Edge, degree }
import ./offers { Offer }
import ./splits { capacity_across, separates }

pub spec fn item(numbers: [Int], at: Int) -> Int { numbers.get(at) else 0 }

// The two nodes that an offer adds capacity between.
pub spec fn ends_of(offer: Offer, edges: [Edge]) -> (Int, Int) {
  match offer.work {
    :widen(at) => if 0 <= at < edges.size { (edges[at].a, edges[at].b) } else { (-1, -1) }
    :lay(a, b) => (a, b)
  }
}

pub spec fn is_loop(offer: Offer, edges: [Edge]) -> Bool {
  ends_of(offer, edges).0 == ends_of(offer, edges).1
}

pub spec fn crosses(offer: Offer, edges: [Edge], side: [Bool]) -> Bool {
  separates(side, ends_of(offer, edges).0, ends_of(offer, edges).1)
}

pub spec fn is_valid_offer(offer: Offer, node_count: Int, edges: [Edge]) -> Bool {
  offer.price >= 0 and offer.limit >= 0 and match offer.work {
    :widen(at) => 0 <= at < edges.size
    :lay(a, b) => 0 <= a < node_count and 0 <= b < node_count
  }
}

// A node's capacities with every offer bought in full.
pub spec fn full_degree(edges: [Edge], offers: [Offer], node: Int) -> Int {
  degree(edges, node) + offers.sum(offer => {
    if (ends_of(offer, edges).0 == node) != (ends_of(offer, edges).1 == node) {
      offer.limit
    } else {
      0
    }
  })
}

pub spec fn are_acceptable(offers: [Offer], node_count: Int, edges: [Edge]) -> Bool {
  (every offer in offers { is_valid_offer(offer, node_count, edges) })
    and every node in 0..node_count { full_degree(edges, offers, node) <= Int.max_value() }
}

pub spec fn is_purchase(offers: [Offer], bought: [Int]) -> Bool {
  bought.size == offers.size and every at, offer in offers { 0 <= bought[at] <= offer.limit }
}

pub spec fn everything(offers: [Offer]) -> [Int] { offers.map(offer => offer.limit) }

pub spec fn total_price(offers: [Offer], bought: [Int]) -> Int {
  range_list(0, offers.size).sum(at => offers[at].price * item(bought, at))
}

// The capacity across a split after a purchase.
pub spec fn capacity_after(edges: [Edge], offers: [Offer], bought: [Int], side: [Bool]) -> Int {
  capacity_across(edges, side) + range_list(0, offers.size).sum(at => {
    if crosses(offers[at], edges, side) { item(bought, at) } else { 0 }
  })
}

// This is a purchase within the offers, after which a and b have at least that strength.
pub spec fn reaches(
  edges: [Edge],
  offers: [Offer],
  bought: [Int],
  a: Int,
  b: Int,
  strength: Int,
) -> Bool {
  is_purchase(offers, bought) and every side: List<Bool> {
    if separates(side, a, b) { capacity_after(edges, offers, bought, side) >= strength }
  }
}

pub spec fn can_afford(
  edges: [Edge],
  offers: [Offer],
  a: Int,
  b: Int,
  strength: Int,
  budget: Int,
) -> Bool {
  any bought: List<Int> {
    reaches(edges, offers, bought, a, b, strength) and total_price(offers, bought) <= budget
  }
}

// A purchase reaches the strength, and none does so for less, or for as much with fewer units.
pub spec fn is_cheapest(
  edges: [Edge],
  offers: [Offer],
  bought: [Int],
  a: Int,
  b: Int,
  strength: Int,
) -> Bool {
  reaches(edges, offers, bought, a, b, strength) and every other: List<Int> {
    if reaches(edges, offers, other, a, b, strength) {
      total_price(offers, bought) < total_price(offers, other)
        or (total_price(offers, bought) == total_price(offers, other)
          and bought.sum() <= other.sum())
    }
  }
}

// Old edges keep their places and ends, and gain what was bought for them. The new edges that were
// bought follow in the offers' order.
pub spec fn is_upgrade(edges: [Edge], offers: [Offer], bought: [Int], after: [Edge]) -> Bool {
  is_upgrade_by(edges, offers, bought, offers.size, after)
}

// The same, for just the first `count` offers.
pub spec fn is_upgrade_by(
  edges: [Edge],
  offers: [Offer],
  bought: [Int],
  count: Int,
  after: [Edge],
) -> Bool {
  after.size == edges.size + new_edges(offers, bought, count)
    and (every at, edge in edges {
      after[at].a == edge.a
        and after[at].b == edge.b
        and after[at].capacity == edge.capacity + widening(offers, bought, count, at)
    })
    and every at, offer in offers {
      if at < count and adds_edge(offers, bought, at) {
        after.get(edges.size + new_edges(offers, bought, at)) is some(edge)
          and (edge.a, edge.b) == ends_of(offer, edges)
          and edge.capacity == item(bought, at)
      }
    }
}

pub spec fn adds_edge(offers: [Offer], bought: [Int], at: Int) -> Bool {
  0 <= at < offers.size and offers[at].work is :lay(_, _) and item(bought, at) != 0
}

pub spec fn new_edges(offers: [Offer], bought: [Int], count: Int) -> Int {
  range_list(0, count).count(at => adds_edge(offers, bought, at))
}

pub spec fn widening(offers: [Offer], bought: [Int], count: Int, position: Int) -> Int {
  range_list(0, count).sum(at => {
    if at < offers.size and offers[at].work is :widen(edge) and edge == position {
      item(bought, at)
    } else {
      0
    }
  })
}
