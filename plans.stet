// Plans the cheapest upgrade of a pair's strength.
//
// A pair has a strength just if that much can flow between them. So the cheapest purchase is what
// the cheapest such flow uses, if the network's own edges are free and each offer has its price.

import ./cost { Cost, free }
import ./flow { Flow }
import ./network { Edge, Network }
import ./offers { Market }
import ./router { Router }
import ./search { Search }

pub data Plan {
  // The units of each offer, in the offers' order.
  bought: List<Int>,
  price: Int,
  // The pair's strength afterward.
  strength: Int,
  // The old edges in their places, and then the new ones that were bought, in the offers' order.
  edges: List<Edge>,
}

// A pair's weakest cut. `side` has a flag for each node, which is true on the first node's side.
pub data Bottleneck { strength: Int, side: List<Bool> }

// Why a target or a budget got no plan. The bottleneck is what's left with every offer bought.
pub type PlanError = out_of_reach(Bottleneck) | price_too_large | negative_budget

PlanError is Shown {
  fn text(self) -> Text {
    match self {
      :out_of_reach(best) => "with every offer bought, the strength is only {best.strength}"
      :price_too_large => "the cheapest plan's price is more than an Int holds"
      :negative_budget => "the budget is negative"
    }
  }
}

pub fn for_target(market: Market, a: Size, b: Size, target: Int) -> Plan fails PlanError {
  best = bottleneck(market.full, a, b)
  if target > best.strength { fail :out_of_reach(best) }

  costs = costs_in(market)
  var router = Router.new(market.full, costs, a, b)
  bought = cheapest(market, costs, edit router, a, b, max(target, 0))
  price = market.price_of(bought) else fail :price_too_large
  edges = market.upgraded(bought)
  after = Network.new(market.network.node_count(), edges) catch _ {
    panic("a purchase leaves no more capacity than buying everything does")
  }

  Plan { bought, price, strength: bottleneck(after, a, b).strength, edges }
}

// `current` is the pair's strength with nothing bought.
pub fn for_budget(market: Market, a: Size, b: Size, current: Int, budget: Int) -> Plan
    fails PlanError {
  if budget < 0 { fail :negative_budget }

  costs = costs_in(market)
  var router = Router.new(market.full, costs, a, b)
  var low = current, high = bottleneck(market.full, a, b).strength
  while low < high {
    // A guess at most doubles the strength, since a flow far beyond the budget can take much
    // longer.
    guess = low + 1 + min((high - low - 1) / 2, low)
    price = market.price_of(cheapest(market, costs, edit router, a, b, guess))
    if price is some(total) and total <= budget { low = guess } else { high = guess - 1 }
  }

  // This starts afresh, so that the guesses don't decide which of several tied plans is taken.
  for_target(market, a, b, low)
}

// What a unit costs on each edge of the network with everything bought.
fn costs_in(market: Market) -> List<Cost> {
  List.filled(market.network.edges.size, free)
    + market.offers.map(offer => Cost { price: offer.price, units: 1 })
}

// The units of each offer in the cheapest purchase that reaches a strength, which some purchase
// must.
fn cheapest(
  market: Market,
  costs: [Cost],
  edit router: Router,
  a: Size,
  b: Size,
  strength: Int,
) -> List<Int> {
  routing = router.route(strength)
  if not routing.is_cheapest(market.full, costs, a, b, strength) {
    panic("the router has to find a cheapest flow")
  }

  routing.carried[market.network.edges.size..].map(amount => amount.abs())
}

// This takes one maximum flow, where a tree would take one for each node.
fn bottleneck(network: Network, a: Size, b: Size) -> Bottleneck {
  var search = Search.new(network), flow = Flow.new(network)
  flow.restart(a)
  var side = List.filled(network.node_count(), false)
  for node in search.maximize(edit flow, b, other => other == b) { side[node] = true }
  Bottleneck { strength: flow.value, side }
}
