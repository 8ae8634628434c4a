// The capacity that a caller can buy, once its numbers have been checked.

import ./network { Edge, Network }

// Where an offer adds capacity: to the edge at a position, or on a new edge between two nodes.
pub type Work = widen(Int) | lay(Int, Int)

// Any whole number of units of capacity up to the limit can be bought, each at the price.
pub data Offer { work: Work, price: Int, limit: Int }

// Why a list of offers was refused. An offer is named by its position in that list.
pub type OfferError =
  | unknown_edge(Size)
  | unknown_node(Size)
  | negative_price(Size)
  | negative_limit(Size)
  | too_much_capacity(Size)

OfferError is Shown {
  fn text(self) -> Text {
    match self {
      :unknown_edge(offer) => "offer {offer} widens an edge that isn't in the network"
      :unknown_node(offer) => "offer {offer} ends at a node that isn't in the network"
      :negative_price(offer) => "offer {offer} has a negative price"
      :negative_limit(offer) => "offer {offer} has a negative limit"
      :too_much_capacity(node) =>
        "with every offer bought, the capacities at node {node} add up to more than an Int holds"
    }
  }
}

pub type Market {
  pub readonly network: read Network,
  pub readonly offers: List<Offer>,
  // The network with everything bought. After its own edges comes one for each offer, since
  // widening an edge adds the same to every cut as laying another beside it.
  pub readonly full: Network,
}

pub fn Market.new(network: Network, offers: [Offer]) -> Market fails OfferError {
  var edges = copy network.edges
  for at, offer in offers {
    (a, b) = match offer.work {
      :widen(position) => {
        edge = network.edges.get(position) else fail :unknown_edge(at)
        (edge.a, edge.b)
      }
      :lay(from, to) => (from, to)
    }

    if not (0 <= a < network.node_count() and 0 <= b < network.node_count()) {
      fail :unknown_node(at)
    }

    if offer.price < 0 { fail :negative_price(at) }
    if offer.limit < 0 { fail :negative_limit(at) }
    edges.push(Edge { a, b, capacity: offer.limit })
  }

  full = Network.new(network.node_count(), edges) catch e {
    :too_much_capacity(node) = e else panic("every edge has been checked")
    fail OfferError.too_much_capacity(node)
  }

  Market { network, offers: copy offers, full }
}

// The total price of some units of each offer, or none if it doesn't fit in an Int.
pub fn Market.price_of(self, bought: [Int]) -> Int? {
  var total = 0
  for at, offer in @offers {
    total = try total.checked_add(try offer.price.checked_mul(bought[at]))
  }

  total
}

// The network's edges once some units of each offer have been bought.
pub fn Market.upgraded(self, bought: [Int]) -> List<Edge> {
  var edges = copy @network.edges
  for at, offer in @offers {
    if bought[at] == 0 { continue }
    match offer.work {
      :widen(position) => edges[position].capacity += bought[at]
      :lay(a, b) => edges.push(Edge { a, b, capacity: bought[at] })
    }
  }

  edges
}
