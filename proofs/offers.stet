part of offers

proof fn price_grows(offers: [Offer], bought: [Int], count: Int) {
  require is_purchase(offers, bought), 0 <= count <= offers.size
  require every offer in offers { offer.price >= 0 }
  claim total_price(offers[..count], bought) <= total_price(offers, bought)
}

// The network with everything bought has each offer's limit across just the splits that it crosses.
pub proof fn full_capacity(
  edges: [Edge],
  offers: [Offer],
  full: [Edge],
  limits: [Int],
  side: [Bool],
) {
  require has_offer_edges(edges, offers, full)
  require every at, offer in offers { item(limits, at) == offer.limit }
  claim capacity_across(full, side) == capacity_after(edges, offers, limits, side)
  decreases offers.size

  if offers.size > 0 {
    full_capacity(edges, offers[..offers.size - 1], full[..full.size - 1], limits, side)
  }
}

// No part of any purchase puts more across a split than buying everything does.
pub proof fn is_within_full(market: Market, bought: [Int], count: Int, side: [Bool]) {
  require is_purchase(market.offers, bought), 0 <= count <= market.offers.size
  claim capacity_after(market.network.edges, market.offers[..count], bought, side)
    <= capacity_across(market.full.edges, side)

  limits = market.offers.map(offer => offer.limit)
  full_capacity(market.network.edges, market.offers, market.full.edges, limits, side)
  prove capacity_after(market.network.edges, market.offers[..count], bought, side)
    <= capacity_after(market.network.edges, market.offers, bought, side)
}

proof fn degree_fits(market: Market, bought: [Int], count: Int, edges: [Edge], node: Size) {
  require is_purchase(market.offers, bought), 0 <= count <= market.offers.size
  require node < market.network.node_count()
  require every side: List<Bool> {
    capacity_across(edges, side)
      == capacity_after(market.network.edges, market.offers[..count], bought, side)
  }

  claim degree(edges, node) <= Int.max_value()

  alone = side_of([node], market.network.node_count())
  is_within_full(market, bought, count, alone)
  is_degree(market.full.edges, market.network.node_count(), node)
}

// A widened edge is no wider than the capacities at one of its ends, with everything bought.
proof fn has_room(market: Market, bought: [Int], at: Int, edges: [Edge]) {
  require market.is_sensible(bought), 0 <= at < market.offers.size, bought[at] != 0
  require is_upgrade_by(market.network.edges, market.offers, bought, at, edges)
  require every edge in edges { is_valid(edge, market.network.node_count()) }
  require every side: List<Bool> {
    capacity_across(edges, side)
      == capacity_after(market.network.edges, market.offers[..at], bought, side)
  }

  claim if market.offers[at].work is :widen(position) {
    edges[position].capacity + bought[at] <= Int.max_value()
  }

  if market.offers[at].work is :widen(position) {
    node = edges[position].a
    alone = side_of([node], market.network.node_count())
    prove separates(alone, edges[position].a, edges[position].b)
    prove capacity_after(market.network.edges, market.offers[..at + 1], bought, alone)
      == capacity_across(edges, alone) + bought[at]
    is_within_full(market, bought, at + 1, alone)
    is_degree(market.full.edges, market.network.node_count(), node)
  }
}
