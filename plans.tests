// These ask for plans as a caller does.

import random
import ./helpers { tree_of }
import ./model { Sample, edges_of }
import ./network { Edge }
import ./offers { Offer, OfferError }
import ./purchases { Outcome, after_buying, best_for, lay, outcomes, small_market, widen }
import ./shapes { Capacities, MediumCount, Shape, shaped }
import ./weakcut { CutTree, PairError }

fn chain() -> CutTree { CutTree.new(3, edges_of([(0, 1, 10), (1, 2, 10)])) }

fn plan(bought: List<Int>, price: Int, strength: Int, edges: [(Int, Int, Int)]) -> Plan {
  Plan { bought, price, strength, edges: edges_of(edges) }
}

fn Plan.summary(self) -> (List<Int>, Int, Int) { (@bought, @price, @strength) }

test "cuts that tie are widened together, and a target that's met buys nothing" {
  (tree, offers) = (chain(), [widen(0, 3, 20), widen(1, 4, 20), lay(0, 2, 9, 5)])
  expect tree.plan_for_target(0, 2, offers, 15) == plan([5, 5, 0], 35, 15, [(0, 1, 15), (1, 2, 15)])
  expect tree.plan_for_target(0, 2, offers, each(10, 4, 0, -1, Int.min_value()))
    == plan([0, 0, 0], 0, 10, [(0, 1, 10), (1, 2, 10)])
  expect tree.strength(0, 2) == 10
}

test "a new edge is bought as far as it's cheaper, and a budget may leave money over" {
  offers = [widen(0, 3, 20), widen(1, 4, 20), lay(0, 2, 6, 2)]
  expect chain().plan_for_target(0, 2, offers, 15)
    == plan([3, 3, 2], 33, 15, [(0, 1, 13), (1, 2, 13), (0, 2, 2)])
  expect chain().plan_for_budget(0, 2, offers, 32).summary() == ([2, 2, 2], 26, 14)
  expect chain().plan_for_budget(0, 2, offers, 5).summary() == ([0, 0, 0], 0, 10)
}

test "a second bottleneck is widened too, and a target out of reach shows the last" {
  tree = CutTree.new(4, edges_of([(0, 1, 10), (1, 2, 10), (2, 0, 10), (1, 3, 1), (2, 3, 2)]))
  offers = [widen(3, 5, 30), widen(4, 2, 4), widen(0, 1, 50)]
  expect tree.plan_for_target(0, 3, offers, 25).summary() == ([18, 4, 5], 103, 25)
  expect tree.plan_for_target(0, 3, offers, 37).summary() == ([30, 4, 17], 175, 37)
  expect tree.plan_for_target(0, 3, offers, each(38, Int.max_value())) fails PlanError.out_of_reach(
    Bottleneck { strength: 37, side: [true, true, true, false] }
  )
  expect tree.plan_for_target(3, 0, offers, 38) fails PlanError.out_of_reach(Bottleneck {
    strength: 37,
    side: [false, false, false, true],
  })
}

test "a larger plan needn't contain a smaller one" {
  tree = CutTree.new(4, [])
  offers = [lay(0, 1, 1, 1), lay(1, 2, 1, 1), lay(2, 3, 1, 1), lay(0, 2, 3, 1), lay(1, 3, 3, 1)]
  small = plan([1, 1, 1, 0, 0], 3, 1, [(0, 1, 1), (1, 2, 1), (2, 3, 1)])
  large = plan([1, 0, 1, 1, 1], 8, 2, [(0, 1, 1), (2, 3, 1), (0, 2, 1), (1, 3, 1)])
  expect tree.plan_for_target(0, 3, offers, 1) == small
  expect tree.plan_for_target(0, 3, offers, 2) == large
  expect tree.plan_for_budget(0, 3, offers, 7) == small
  expect tree.plan_for_budget(0, 3, offers, 1000) == large
}

test "free capacity isn't ordered needlessly" {
  offers = [widen(0, 0, 5), widen(1, 0, 5), lay(0, 2, 0, 5), lay(1, 1, 0, 5)]
  expect chain().plan_for_target(0, 2, offers, 12).summary() == ([0, 0, 2, 0], 0, 12)
  expect chain().plan_for_budget(0, 2, offers, 0).summary() == ([5, 5, 5, 0], 0, 20)
}

test "only the price of the plan itself has to fit in an Int" {
  (tree, huge) = (CutTree.new(2, edges_of([(0, 1, 0)])), 1_000_000_000_000_000_000)
  offers = [widen(0, 4, 4 * huge), widen(0, Int.max_value(), 1)]
  expect tree.plan_for_target(0, 1, offers, huge).summary() == ([huge, 0], 4 * huge, huge)
  expect tree.plan_for_target(0, 1, offers, 3 * huge) fails PlanError.price_too_large
  expect tree.plan_for_target(0, 1, offers, 5 * huge) fails PlanError.out_of_reach(Bottleneck {
    strength: 4 * huge + 1,
    side: [true, false],
  })

  expect tree.plan_for_budget(0, 1, offers, Int.max_value()).summary()
    == ([2_305_843_009_213_693_951, 0], 9_223_372_036_854_775_804, 2_305_843_009_213_693_951)
}

test "a bad pair or offer is refused, even if nothing needs buying" {
  (tree, good) = (chain(), widen(0, 1, 1))
  too_wide = lay(0, 2, 1, Int.max_value() - 10)
  expect tree.plan_for_target(0, 2, [good, widen(2, 1, 1)], 5) fails OfferError.unknown_edge(1)
  expect tree.plan_for_target(0, 2, [good, lay(0, 3, 1, 1)], 5) fails OfferError.unknown_node(1)
  expect tree.plan_for_target(0, 2, [good, widen(0, -1, 1)], 5) fails OfferError.negative_price(1)
  expect tree.plan_for_target(0, 2, [good, widen(0, 1, -1)], 5) fails OfferError.negative_limit(1)
  expect tree.plan_for_target(0, 2, [good, too_wide], 5) fails OfferError.too_much_capacity(0)
  expect tree.plan_for_target(2, 2, [good, too_wide], 5) fails PairError.same_node(2)
  expect tree.plan_for_target(1, 1, [good], 5) fails PairError.same_node(1)
  expect tree.plan_for_target(0, 3, [good], 5) fails PairError.unknown_node(3)
}

test "a negative budget is refused, after the pair and the offers" {
  (tree, good, budget) = (chain(), widen(0, 1, 1), each(-1, Int.min_value()))
  expect tree.plan_for_budget(0, 2, [good], budget) fails PlanError.negative_budget
  expect tree.plan_for_budget(0, 2, [good, widen(2, 1, 1)], budget) fails OfferError.unknown_edge(1)
  expect tree.plan_for_budget(1, 1, [good], budget) fails PairError.same_node(1)
  expect tree.plan_for_budget(0, 3, [good], budget) fails PairError.unknown_node(3)
}

test "of two offers on one edge, the cheaper is bought first" {
  (tree, offers) = (CutTree.new(2, edges_of([(0, 1, 10)])), [widen(0, 5, 10), widen(0, 2, 3)])
  expect tree.plan_for_target(0, 1, offers, 15) == plan([2, 3], 16, 15, [(0, 1, 15)])
  expect tree.plan_for_budget(0, 1, offers, 15).summary() == ([1, 3], 11, 14)
}

test "with no offers, a plan keeps the network as it is, and any more is out of reach" {
  tree = CutTree.new(3, edges_of([(0, 1, 10), (1, 2, 20)]))
  nothing = plan([], 0, 10, [(0, 1, 10), (1, 2, 20)])
  expect tree.plan_for_target(0, 2, [], 10) == nothing
  expect tree.plan_for_budget(0, 2, [], 100) == nothing
  expect tree.plan_for_target(0, 2, [], 11) fails PlanError.out_of_reach(Bottleneck {
    strength: 10,
    side: [true, false, false],
  })
}

test "an edge from a node to itself isn't widened, even for free and without limit" {
  tree = CutTree.new(2, edges_of([(0, 1, 10), (1, 1, 7)]))
  offers = [widen(1, 0, Int.max_value()), widen(0, 1, 5)]
  expect tree.plan_for_budget(0, 1, offers, 3) == plan([0, 3], 3, 13, [(0, 1, 13), (1, 1, 7)])
}

test "an edge that one plan lays can be widened by the next" {
  first = chain().plan_for_target(0, 2, [lay(2, 0, 6, 2)], 12)
  expect first == plan([2], 12, 12, [(0, 1, 10), (1, 2, 10), (2, 0, 2)])
  next = CutTree.new(3, first.edges).plan_for_target(0, 2, [widen(2, 1, 5)], 15)
  expect next == plan([3], 3, 15, [(0, 1, 10), (1, 2, 10), (2, 0, 5)])
}

test "a plan can take a strength to the limit of an Int, and its units in all beyond it" {
  most = Int.max_value()
  (half, rest) = (most / 2, most - most / 2)
  offers = [lay(0, 1, 0, half), lay(1, 2, 0, half), lay(2, 3, 0, half), lay(3, 0, 1, rest)]
  found = CutTree.new(4, []).plan_for_target(0, 3, offers, most)
  expect found.summary() == ([half, half, half, rest], rest, most)
  expect CutTree.new(4, found.edges).strength(0, 3) == most
  expect CutTree.new(4, []).plan_for_budget(0, 3, offers, each(rest, most)) == found
}

test "a refusal says why there's no plan" {
  expect "{PlanError.out_of_reach(Bottleneck { strength: 37, side: [] })}"
    == "with every offer bought, the strength is only 37"
  expect "{PlanError.price_too_large}" == "the cheapest plan's price is more than an Int holds"
  expect "{PlanError.negative_budget}" == "the budget is negative"
}

fn Plan.outcome(self) -> Outcome {
  Outcome { bought: @bought, price: @price, strength: @strength }
}

test "each target gets one of the best of all purchases, or is rightly refused" {
  (given, offers) = small_market(each(0..400))
  tree = tree_of(given)
  all = outcomes(given, offers, 1, 0)
  everything = try all.last()
  for target in -1..=everything.strength + 1 {
    best = best_for(all, target)
    found = tree.plan_for_target(1, 0, offers, target) catch PlanError(reason) {
      if reason is :out_of_reach(cut) {
        expect best.is_empty() and cut.strength == everything.strength
        expect cut.side[1] and not cut.side[0] and cut.side.size == given.node_count
        expect after_buying(given, offers, everything.bought)
            .capacity_leaving(node => cut.side[node])
          == cut.strength
      } else {
        expect reason == :price_too_large and best[0].price > Int.max_value()
      }

      continue
    }

    expect best.has(found.outcome())
    expect found.edges == after_buying(given, offers, found.bought).edges
    expect CutTree.new(given.node_count, found.edges).strength(1, 0) == found.strength
  }
}

test "each budget gets the best plan for the highest strength that it can buy" {
  (given, offers) = small_market(each(0..400))
  tree = tree_of(given)
  all = outcomes(given, offers, 0, 1)
  prices = all.map(outcome => outcome.price).filter(price => price <= Int.max_value())
  for budget in Set.of(prices + prices.map(price => max(price - 1, 0)) + [Int.max_value()]) {
    most = try all.filter(outcome => outcome.price <= budget).map(outcome => outcome.strength).max()
    found = tree.plan_for_budget(0, 1, offers, Int(budget))
    expect best_for(all, most).has(found.outcome())
    expect found == tree.plan_for_target(0, 1, offers, most)
  }
}

// Part or all of each edge is taken away and offered back, so buying everything restores the
// network.
test "in larger networks, a budget's plan works and one more unit of strength is too dear" (
  seed: Int,
  node_count: MediumCount,
  shape: Shape,
  capacities: Capacities,
) {
  whole = shaped(seed, node_count, shape, capacities)
  var rng = random.new(seed), edges = List<Edge>(), offers = List<Offer>()
  dearest = 1 << rng.below(63)
  for edge in whole.edges {
    (price, limit) = (rng.between(0, dearest), edge.capacity / rng.between(1, 3))
    offers.push(
      if rng.chance(0.5) {
        widen(edges.size, price, limit)
      } else {
        lay(edge.b, edge.a, price, limit)
      }
    )
    edges.push(Edge { ..edge, capacity: edge.capacity - limit })
  }

  (tree, budget) = (CutTree.new(node_count, edges), Int.max_value() >> rng.below(64))
  found = tree.plan_for_budget(0, 1, offers, budget)
  expect found.price <= budget
  expect Sample { node_count, edges: found.edges }.max_flow(0, 1) == found.strength
  if found.strength < whole.max_flow(0, 1) {
    next = tree.plan_for_target(0, 1, offers, found.strength + 1) catch PlanError.price_too_large {
      return
    }

    expect next.price > budget
  }
}
