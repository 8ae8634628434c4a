// Plans upgrades of 20,000 sites with an offer on every edge, and carries them out.
import random
import ../fixtures/everyday { sites_on_two_hubs }
import ../fixtures/metro { Core, metro_around, site_count }
import ../fixtures/wiring { offers_on }
import ../weakcut { CutTree, OfferError, PairError, Plan, PlanError }

// The slowest call takes about a second, so a busy machine stays well within this.
const time_limit = 30s

data Failed { rule: Text }

fn confirm(rule: Str, holds: Bool) {
  if not holds { fail Failed { rule } }
}

fn check(core: Core, a: Int, b: Int) {
  var rng = random.new(1)
  edges = metro_around(core, edit rng)
  offers = offers_on(edges, 100, rng)
  tree = CutTree.new(site_count, edges)
  target = 50 * tree.strength(a, b)

  start = Clock.monotonic()
  plan = tree.plan_for_target(a, b, offers, target)
  short = tree.plan_for_budget(a, b, offers, plan.price - 1)
  confirm("plans take seconds", Clock.monotonic() - start < time_limit)
  confirm("the plan states the target", plan.strength == target)
  confirm("the plan works", CutTree.new(site_count, plan.edges).strength(a, b) == target)
  confirm("less money buys less", short.strength == target - 1 and short.price < plan.price)
}

fn quickly(ask: fn() -> Plan fails PairError | OfferError | PlanError) -> Plan {
  start = Clock.monotonic()
  plan = ask()
  confirm("a plan for two hubs takes seconds", Clock.monotonic() - start < 10s)
  plan
}

fn check_three_hubs() {
  edges = sites_on_two_hubs(site_count, 3, 1)
  (tree, offers) = (CutTree.new(site_count, edges), offers_on(edges, 1, random.new(1)))
  nothing = quickly(() => tree.plan_for_budget(0, 1, offers, 0))
  confirm("0 buys nothing", nothing.edges == edges and nothing.strength == 450_576_000_000_000)
  small = quickly(() => tree.plan_for_budget(0, 1, offers, 1_000_000_000_000))
  confirm(
    "it's all spent",
    (small.price, small.strength) == (1_000_000_000_000, 451_576_000_000_000),
  )
}

fn check_six_hubs() {
  edges = sites_on_two_hubs(site_count, 6, 1)
  (tree, offers) = (CutTree.new(site_count, edges), offers_on(edges, 1, random.new(1)))
  nothing = quickly(() => tree.plan_for_budget(0, 3, offers, 0))
  confirm("0 buys nothing", nothing.edges == edges and nothing.strength == 223_372_000_000_000)
  doubled = quickly(() => tree.plan_for_target(0, 3, offers, 446_744_000_000_000))
  confirm(
    "it's doubled",
    (doubled.price, doubled.strength) == (630_020_000_000_000, 446_744_000_000_000),
  )
  same = quickly(() => tree.plan_for_budget(0, 3, offers, doubled.price))
  confirm("its price buys the same plan", same == doubled)
}

fn main() {
  check_three_hubs()
  check_six_hubs()
  check(:four_hubs, 0, 3)
  check(:sparse_mesh, 0, 1)
  check(:long_rings, site_count - 1, site_count - 2)
}
