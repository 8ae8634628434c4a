// Plans upgrades of 20,000 sites with an offer on every edge, and carries them out.
import random
import ../bench/metro { Core, edges_of, offer_on_each, site_count }
import ../weakcut { CutTree }

// The slowest call takes about a second, so a busy machine stays well within this.
const time_limit = 30s

data Failed { rule: Text }

fn confirm(rule: Str, holds: Bool) {
  if not holds { fail Failed { rule } }
}

fn check(core: Core, a: Int, b: Int) {
  var rng = random.new(1)
  edges = edges_of(core, edit rng)
  offers = offer_on_each(edges, edit rng)
  tree = CutTree.new(site_count, edges)
  target = 50 * tree.strength(a, b)

  start = Clock.monotonic()
  plan = tree.plan_for_target(a, b, offers, target)
  short = tree.plan_for_budget(a, b, offers, plan.price - 1)
  confirm("plans take seconds", Clock.monotonic() - start < time_limit)
  confirm("the plan states the target", plan.strength == target)
  confirm("the plan works", CutTree.new(site_count, plan.edges).strength(a, b) == target)
  confirm("less money buys less", short.strength == target - 1 and short.price < plan.price)
}

fn main() {
  check(:four_hubs, 0, 3)
  check(:sparse_mesh, 0, 1)
  check(:long_rings, site_count - 1, site_count - 2)
}
