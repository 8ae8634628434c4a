// The capacity that a caller can buy, once its numbers have been checked.

part proofs/offers

import ./network { Edge, Network, degree, is_acceptable, is_degree, is_valid }
import ./splits { capacity_across, separates, side_of }
import ./upgrades {
  are_acceptable, capacity_after, ends_of, full_degree, is_loop, is_purchase, is_upgrade,
  is_upgrade_by, is_valid_offer, item, total_price,
}

// Where an offer adds capacity: to the edge at a position, or on a new edge between two nodes.
pub type Work = widen(Int) | lay(Int, Int)

// Any whole number of units of capacity up to the limit can be bought, each at the price.
pub data Offer { work: Work, price: Int, limit: Int }

// Why a list of offers was refused. An offer is named by its position in that list.
pub type OfferError =
  | unknown_edge(Size)
  | unknown_node(Size)
  | negative_price(Size)
  | negative_limit(Size)
  | too_much_capacity(Size)

OfferError is Shown {
  fn text(self) -> Text {
    match self {
      :unknown_edge(offer) => "offer {offer} widens an edge that isn't in the network"
      :unknown_node(offer) => "offer {offer} ends at a node that isn't in the network"
      :negative_price(offer) => "offer {offer} has a negative price"
      :negative_limit(offer) => "offer {offer} has a negative limit"
      :too_much_capacity(node) =>
        "with every offer bought, the capacities at node {node} add up to more than an Int holds"
    }
  }
}

pub type Market {
  pub readonly network: read Network,
  pub readonly offers: List<Offer>,
  // The network with everything bought. After its own edges comes one for each offer, since
  // widening an edge adds the same to every cut as laying another beside it.
  pub readonly full: Network,
}
  claim @full.node_count() == @network.node_count()
  claim every offer in @offers { is_valid_offer(offer, @network.node_count(), @network.edges) }
  claim has_offer_edges(@network.edges, @offers, @full.edges)

pub fn Market.new(network: Network, offers: [Offer]) -> Market fails OfferError {
  claim succeeds == are_acceptable(offers, network.node_count(), network.edges)
  claim if succeeds {
    identical(result.network, network) and result.offers == offers
  }

  claim if fails OfferError(reason) {
    reason.is_true_of(offers, network.node_count(), network.edges)
  }

  claim never panics

  var edges = copy network.edges
  for at, offer in offers {
    // Each offer so far has its edge.
    invariant has_offer_edges(network.edges, offers[..at], edges)

    // A bad one would have been refused.
    invariant every done in offers[..at] {
      is_valid_offer(done, network.node_count(), network.edges)
    }

    invariant every edge in edges { is_valid(edge, network.node_count()) }
    invariant every node in 0..network.node_count() {
      degree(edges, node) == full_degree(network.edges, offers[..at], node)
    }

    (a, b) = match offer.work {
      :widen(position) => {
        edge = network.edges.get(position) else fail :unknown_edge(at)
        (edge.a, edge.b)
      }
      :lay(from, to) => (from, to)
    }

    if not (0 <= a < network.node_count() and 0 <= b < network.node_count()) {
      fail :unknown_node(at)
    }

    if offer.price < 0 { fail :negative_price(at) }
    if offer.limit < 0 { fail :negative_limit(at) }
    edges.push(Edge { a, b, capacity: offer.limit })
  }

  full = Network.new(network.node_count(), edges) catch e {
    :too_much_capacity(node) = e else panic("every edge has been checked")
    prove every at in 0..edges.size { degree(edges[..at + 1], node) <= degree(edges, node) }
    fail OfferError.too_much_capacity(node)
  }

  Market { network, offers: copy offers, full }
}

// The total price of some units of each offer, or none if it doesn't fit in an Int.
pub fn Market.price_of(self, bought: [Int]) -> Int? {
  proved require is_purchase(@offers, bought)
  claim (result is none) == (total_price(@offers, bought) > Int.max_value())
  claim if result is some(price) { price == total_price(@offers, bought) }
  claim never panics

  var total = 0
  for at, offer in @offers {
    invariant total == total_price(@offers[..at], bought) and total >= 0

    proof price_grows(@offers, bought, at + 1)
    total = try total.checked_add(try offer.price.checked_mul(bought[at]))
  }

  total
}

// The network's edges once some units of each offer have been bought.
pub fn Market.upgraded(self, bought: [Int]) -> List<Edge> {
  proved require @is_sensible(bought)
  claim is_upgrade(@network.edges, @offers, bought, result)
  claim is_acceptable(@network.node_count(), result)
  claim every side: List<Bool> {
    capacity_across(result, side) == capacity_after(@network.edges, @offers, bought, side)
  }

  claim never panics

  var edges = copy @network.edges
  for at, offer in @offers {
    invariant is_upgrade_by(@network.edges, @offers, bought, at, edges)
    invariant every edge in edges { is_valid(edge, @network.node_count()) }
    invariant every side: List<Bool> {
      capacity_across(edges, side) == capacity_after(@network.edges, @offers[..at], bought, side)
    }

    if bought[at] == 0 { continue }
    proof has_room(self, bought, at, edges)
    match offer.work {
      :widen(position) => edges[position].capacity += bought[at]
      :lay(a, b) => edges.push(Edge { a, b, capacity: bought[at] })
    }
  }

  prove every node in 0..@network.node_count() { degree(edges, node) <= Int.max_value() } by {
    degree_fits(self, bought, @offers.size, edges, node)
  }

  edges
}

// A purchase with nothing from a node to itself, which no limit would keep within an Int.
pub spec fn Market.is_sensible(self, bought: [Int]) -> Bool {
  is_purchase(@offers, bought) and every at, offer in @offers {
    if is_loop(offer, @network.edges) { bought[at] == 0 }
  }
}

// After the network's own edges comes one for each offer, which is as wide as its limit.
pub spec fn has_offer_edges(edges: [Edge], offers: [Offer], full: [Edge]) -> Bool {
  full.size == edges.size + offers.size
    and (every at, edge in edges { full[at] == edge })
    and every at, offer in offers {
      full[edges.size + at].a == ends_of(offer, edges).0
        and full[edges.size + at].b == ends_of(offer, edges).1
        and full[edges.size + at].capacity == offer.limit
    }
}

// A refusal names an offer or a node that really has that fault.
pub spec fn OfferError.is_true_of(self, offers: [Offer], node_count: Int, edges: [Edge]) -> Bool {
  match self {
    :unknown_edge(at) =>
      offers.get(at) is some(offer) and offer.work is :widen(edge) and not 0 <= edge < edges.size
    :unknown_node(at) => offers.get(at) is some(offer)
      and offer.work is :lay(a, b)
      and not (0 <= a < node_count and 0 <= b < node_count)
    :negative_price(at) => offers.get(at) is some(offer) and offer.price < 0
    :negative_limit(at) => offers.get(at) is some(offer) and offer.limit < 0
    :too_much_capacity(node) =>
      node < node_count and full_degree(edges, offers, node) > Int.max_value()
  }
}
