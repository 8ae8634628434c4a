// Plans the cheapest upgrade of a pair's strength.
//
// A pair has a strength just if that much can flow between them. So the cheapest purchase is what
// the cheapest such flow uses, if the network's own edges are free and each offer has its price.

part proofs/plans

import ./cost { Cost, free }
import ./cutter { Cutter }
import ./network { Edge, Network, is_acceptable }
import ./offers { Market, Offer, has_offer_edges, full_capacity }
import ./solver { FlowSolver }
import ./routing { Routing, costs_least, is_enough, is_wide_enough, total_weight, width_across }
import ./splits { capacity_across, holds, is_strength, separates, side_of }
import ./upgrades {
  can_afford, capacity_after, everything, is_cheapest, is_loop, is_purchase, is_upgrade, item,
  reaches, total_price,
}

// A budget's next guess adds up to this many times the strength that it's known to buy. That gets
// from 1 to billions of bits per second in eight guesses, where doubling would take thirty, and
// still keeps each guess in proportion to the answer.
const guess_growth = 16

pub data Plan {
  // The units of each offer, in the offers' order.
  bought: List<Int>,
  price: Int,
  // The pair's strength afterward.
  strength: Int,
  // The old edges in their places, and then the new ones that were bought, in the offers' order.
  edges: List<Edge>,
}

// A pair's weakest cut. `side` has a flag for each node, which is true on the first node's side.
pub data Bottleneck { strength: Int, side: List<Bool> }

// Why a target or a budget got no plan. The bottleneck is what's left with every offer bought.
pub type PlanError = out_of_reach(Bottleneck) | price_too_large | negative_budget

PlanError is Shown {
  fn text(self) -> Text {
    match self {
      :out_of_reach(best) => "with every offer bought, the strength is only {best.strength}"
      :price_too_large => "the cheapest plan's price is more than an Int holds"
      :negative_budget => "the budget is negative"
    }
  }
}

pub fn for_target(market: Market, a: Size, b: Size, target: Int) -> Plan fails PlanError {
  require a < market.network.node_count(), b < market.network.node_count(), a != b
  claim if succeeds {
    result.is_sound(market.network.node_count(), market.network.edges, market.offers, a, b)
      and result.strength >= target
      and is_cheapest(market.network.edges, market.offers, result.bought, a, b, target)
  }

  claim if fails PlanError(reason) {
    reason.is_true_of(
      market.network.node_count(),
      market.network.edges,
      market.offers,
      a,
      b,
      target,
    )
  }

  best = bottleneck(market.full, a, b)
  proof is_the_most(market, a, b, best)
  if target > best.strength { fail :out_of_reach(best) }

  costs = costs_in(market)
  var solver = FlowSolver.new(market.full, costs, a, b)
  bought = cheapest(market, costs, edit solver, a, b, max(target, 0))
  proof reaches_zero(market, a, b, target)
  prove is_cheapest(market.network.edges, market.offers, bought, a, b, target)
  price = market.price_of(bought) else fail :price_too_large
  carry_out(market, a, b, bought, price)
}

// `current` is the pair's strength with nothing bought.
pub fn for_budget(market: Market, a: Size, b: Size, current: Int, budget: Int) -> Plan
    fails PlanError {
  require a < market.network.node_count(), b < market.network.node_count(), a != b, current >= 0
  proved require holds(market.network.edges, a, b, current)
  claim fails == (budget < 0)
  claim if fails PlanError(reason) { reason is :negative_budget }
  claim if succeeds {
    result.is_sound(market.network.node_count(), market.network.edges, market.offers, a, b)
      and result.price <= budget
      and not can_afford(market.network.edges, market.offers, a, b, result.strength + 1, budget)
  }

  if budget < 0 { fail :negative_budget }

  costs = costs_in(market)
  var solver = FlowSolver.new(market.full, costs, a, b)
  best = bottleneck(market.full, a, b)
  proof is_the_most(market, a, b, best)
  proof buying_nothing(market, a, b, current, budget)
  var low = current, high = best.strength
  while low < high {
    invariant can_afford(market.network.edges, market.offers, a, b, low, budget)
    invariant not can_afford(market.network.edges, market.offers, a, b, high + 1, budget)
    decreases high - low

    // A flow far beyond the budget can take much longer. So a guess at most doubles the strength,
    // and adds no more than `guess_growth` times what the budget is known to buy.
    step = min((high - low - 1) / 2, low)
    gained = low - current
    guess = low + 1 + if step / guess_growth > gained { guess_growth * gained } else { step }
    price = market.price_of(cheapest(market, costs, edit solver, a, b, guess))
    if price is some(total) and total <= budget { low = guess } else { high = guess - 1 }
  }

  // This starts afresh, so that the guesses don't decide which of several tied plans is taken.
  for_target(market, a, b, low)
}

// What a unit costs on each edge of the network with everything bought.
fn costs_in(market: Market) -> List<Cost> {
  claim are_costs_in(market, result)

  List.filled(market.network.edges.size, free)
    + market.offers.map(offer => Cost { price: offer.price, units: 1 })
}

// The units of each offer in the cheapest purchase that reaches a strength, which some purchase
// must.
fn cheapest(
  market: Market,
  costs: [Cost],
  edit solver: FlowSolver,
  a: Size,
  b: Size,
  strength: Int,
) -> List<Int> {
  require a < market.network.node_count(), b < market.network.node_count(), strength >= 0
  proved require are_costs_in(market, costs)
  claim market.is_sensible(result)
  claim is_cheapest(market.network.edges, market.offers, result, a, b, strength)

  routing = solver.route(strength)
  if not routing.is_cheapest(market.full, costs, a, b, strength) {
    panic("the solver has to find a cheapest flow")
  }

  bought = routing.carried[market.network.edges.size..].map(amount => amount.abs())
  proof buys_the_cheapest(market, costs, routing, a, b, strength, bought)
  bought
}

fn carry_out(market: Market, a: Size, b: Size, take bought: List<Int>, price: Int) -> Plan {
  require a < market.network.node_count(), b < market.network.node_count(), a != b
  proved require market.is_sensible(bought)
  claim never panics

  edges = market.upgraded(bought)
  after = Network.new(market.network.node_count(), edges) catch _ {
    panic("a purchase leaves no more capacity than buying everything does")
  }

  Plan { bought, price, strength: bottleneck(after, a, b).strength, edges }
}

// This takes one maximum flow, where a tree would take one for each node.
fn bottleneck(network: Network, a: Size, b: Size) -> Bottleneck {
  require a < network.node_count(), b < network.node_count(), a != b
  claim is_strength(network.edges, a, b, result.strength) and result.strength >= 0
  claim result.side.size == network.node_count() and result.side[a] and not result.side[b]
  claim capacity_across(network.edges, result.side) == result.strength
  claim never panics
  claim terminates

  var cutter = Cutter.new(network)
  found = cutter.weakest(a, b)
  has_a = found.side.has(a)
  var side = List.filled(network.node_count(), not has_a)
  for at, node in found.side {
    invariant every other, flag in side { flag == (found.side[..at].has(other) == has_a) }

    side[node] = has_a
  }

  prove every edge in network.edges {
    separates(side, edge.a, edge.b)
      == separates(side_of(found.side, network.node_count()), edge.a, edge.b)
  }

  Bottleneck { strength: found.strength, side }
}

// All that a plan states is true, its edges get a tree, and its strength can't be had for less.
pub spec fn Plan.is_sound(
  self,
  node_count: Int,
  before: [Edge],
  offered: [Offer],
  a: Int,
  b: Int,
) -> Bool {
  @price == total_price(offered, @bought)
    and is_upgrade(before, offered, @bought, @edges)
    and is_acceptable(node_count, @edges)
    and is_strength(@edges, a, b, @strength)
    and is_cheapest(before, offered, @bought, a, b, @strength)
    and every at, offer in offered {
      if is_loop(offer, before) { item(@bought, at) == 0 }
    }
}

// A target is refused only if no purchase reaches it, or if each one that does costs too much.
pub spec fn PlanError.is_true_of(
  self,
  node_count: Int,
  before: [Edge],
  offered: [Offer],
  a: Int,
  b: Int,
  target: Int,
) -> Bool {
  match self {
    :out_of_reach(best) =>
      best.strength < target and best.is_limit_of(node_count, before, offered, a, b)
    :price_too_large => reaches(before, offered, everything(offered), a, b, target)
      and not can_afford(before, offered, a, b, target, Int.max_value())
    :negative_budget => false
  }
}

// Buying everything gives this strength and this weakest cut, and no purchase gives more.
pub spec fn Bottleneck.is_limit_of(
  self,
  node_count: Int,
  before: [Edge],
  offered: [Offer],
  a: Int,
  b: Int,
) -> Bool {
  @side.size == node_count
    and @side.get(a) == true
    and @side.get(b) == false
    and capacity_after(before, offered, everything(offered), @side) == @strength
    and reaches(before, offered, everything(offered), a, b, @strength)
    and every bought: List<Int> { not reaches(before, offered, bought, a, b, @strength + 1) }
}
