part of plans

spec fn are_costs_in(market: Market, costs: [Cost]) -> Bool {
  costs.size == market.full.edges.size and every at, cost in costs {
    if at < market.network.edges.size {
      cost.price == 0 and cost.units == 0
    } else {
      cost.price == market.offers[at - market.network.edges.size].price and cost.units == 1
    }
  }
}

// How wide a purchase makes each edge of the network with everything bought.
spec fn are_widths(edges: [Edge], offered: [Offer], bought: [Int], widths: [Int]) -> Bool {
  (every at, edge in edges { item(widths, at) == edge.capacity })
    and every at in 0..offered.size { item(widths, edges.size + at) == item(bought, at) }
}

proof fn same_across(
  edges: [Edge],
  offered: [Offer],
  full: [Edge],
  bought: [Int],
  widths: [Int],
  side: [Bool],
) {
  require has_offer_edges(edges, offered, full), are_widths(edges, offered, bought, widths)
  claim width_across(full, widths, side) == capacity_after(edges, offered, bought, side)
  decreases offered.size

  if offered.size > 0 {
    same_across(edges, offered[..offered.size - 1], full[..full.size - 1], bought, widths, side)
  } else {
    prove full == edges
    own_edges_across(edges, widths, side)
  }
}

proof fn own_edges_across(edges: [Edge], widths: [Int], side: [Bool]) {
  require every at, edge in edges { item(widths, at) == edge.capacity }
  claim width_across(edges, widths, side) == capacity_across(edges, side)
  decreases edges.size

  if edges.size > 0 { own_edges_across(edges[..edges.size - 1], widths, side) }
}

// A purchase's weight orders it by its price, and then by its units.
proof fn weighs(market: Market, costs: [Cost], bought: [Int], widths: [Int], count: Int) {
  require are_costs_in(market, costs), is_purchase(market.offers, bought)
  require 0 <= count <= market.offers.size
  require every at, units in bought { item(widths, market.network.edges.size + at) == units }
  claim total_weight(costs[..market.network.edges.size + count], widths)
    == total_price(market.offers[..count], bought) * (1 << 120) + bought[..count].sum()
  claim 0 <= bought[..count].sum() <= count * Int.max_value()
  decreases count

  if count > 0 {
    weighs(market, costs, bought, widths, count - 1)
    last = market.network.edges.size + count - 1
    prove costs[last].weight() * item(widths, last)
      == market.offers[count - 1].price * bought[count - 1] * (1 << 120) + bought[count - 1]
  } else {
    prove every cost in costs[..market.network.edges.size] { cost.weight() == 0 }
  }
}

// A purchase reaches a strength just if the edges are then wide enough for a flow of that amount.
proof fn widths_of(market: Market, bought: [Int], widths: [Int], a: Int, b: Int, strength: Int) {
  require is_purchase(market.offers, bought)
  require widths == market.network.edges.map(edge => edge.capacity) + bought
  claim every at, edge in market.full.edges { 0 <= item(widths, at) <= edge.capacity }
  claim is_wide_enough(market.full.edges, widths, a, b, strength)
    == reaches(market.network.edges, market.offers, bought, a, b, strength)

  prove every side: List<Bool> {
    width_across(market.full.edges, widths, side)
      == capacity_after(market.network.edges, market.offers, bought, side)
  } by {
    same_across(market.network.edges, market.offers, market.full.edges, bought, widths, side)
  }
}

proof fn buys_the_cheapest(
  market: Market,
  costs: [Cost],
  found: Routing,
  a: Size,
  b: Size,
  strength: Int,
  bought: [Int],
) {
  require are_costs_in(market, costs), strength >= 0
  require a < market.network.node_count(), b < market.network.node_count()
  require found.is_optimal(market.full.edges, market.full.node_count(), costs, a, b, strength)
  require bought == found.carried[market.network.edges.size..].map(amount => amount.abs())
  claim market.is_sensible(bought)
  claim is_cheapest(market.network.edges, market.offers, bought, a, b, strength)

  own = market.network.edges.map(edge => edge.capacity)
  used = found.carried.map(amount => amount.abs())
  widths_of(market, bought, own + bought, a, b, strength)
  is_enough(found, market.full, costs, a, b, strength, own + bought)
  weighs(market, costs, bought, used, bought.size)
  prove every other: List<Int> {
    if reaches(market.network.edges, market.offers, other, a, b, strength) {
      total_price(market.offers, bought) * (1 << 120) + bought.sum()
          <= total_price(market.offers, other) * (1 << 120) + other.sum()
        and other.sum() < 1 << 120
    }
  } by {
    widths_of(market, other, own + other, a, b, strength)
    costs_least(found, market.full, costs, a, b, strength, own + other)
    weighs(market, costs, other, own + other, other.size)
  }
}

// No purchase gives more than the weakest cut with everything bought.
proof fn is_the_most(market: Market, a: Size, b: Size, best: Bottleneck) {
  require a < best.side.size, b < best.side.size, best.side.size == market.network.node_count()
  require best.side[a], not best.side[b], holds(market.full.edges, a, b, best.strength)
  require capacity_across(market.full.edges, best.side) == best.strength
  claim best.is_limit_of(market.network.node_count(), market.network.edges, market.offers, a, b)

  limits = everything(market.offers)
  prove every side: List<Bool> {
    capacity_across(market.full.edges, side)
      == capacity_after(market.network.edges, market.offers, limits, side)
  } by {
    full_capacity(market.network.edges, market.offers, market.full.edges, limits, side)
  }

  prove every bought: List<Int> {
    if is_purchase(market.offers, bought) {
      capacity_after(market.network.edges, market.offers, bought, best.side) <= best.strength
    }
  }
}

// Every purchase reaches a strength of 0, so a target below that asks no less.
proof fn reaches_zero(market: Market, a: Size, b: Size, target: Int) {
  claim every bought: List<Int> {
    reaches(market.network.edges, market.offers, bought, a, b, target)
      == reaches(market.network.edges, market.offers, bought, a, b, max(target, 0))
  }
}

proof fn buying_nothing(market: Market, a: Size, b: Size, strength: Int, budget: Int) {
  require holds(market.network.edges, a, b, strength), budget >= 0
  claim can_afford(market.network.edges, market.offers, a, b, strength, budget)

  nothing = market.offers.map(_ => 0)
  prove reaches(market.network.edges, market.offers, nothing, a, b, strength)
  prove total_price(market.offers, nothing) == 0
}
