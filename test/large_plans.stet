// Plans upgrades of 20,000 sites with an offer on every edge, and carries them out.
import random
import ../fixtures/checks { confirm, timed }
import ../fixtures/everyday { sites_on_two_hubs }
import ../fixtures/metro { Core, metro_around, site_count }
import ../fixtures/wiring { offers_on }
import ../weakcut { CutTree, Offer }

// The slowest call takes about a second, so a busy machine stays well within this for two of them.
const metro_limit = 30s

// This is for each call.
const hubs_limit = 10s

fn check_metro(core: Core, a: Int, b: Int) {
  var rng = random.new(1)
  edges = metro_around(core, edit rng)
  offers = offers_on(edges, 100, edit rng)
  tree = CutTree.new(site_count, edges)
  target = 50 * tree.strength(a, b)

  (plan, short) = timed("{core.name}, a target and a budget", metro_limit, () => {
    full = tree.plan_for_target(a, b, offers, target)
    (full, tree.plan_for_budget(a, b, offers, full.price - 1))
  })

  confirm("the plan states the target", plan.strength == target)
  confirm("the plan works", CutTree.new(site_count, plan.edges).strength(a, b) == target)
  confirm("less money buys less", short.strength == target - 1 and short.price < plan.price)
}

// Sites on hubs, with an offer at a price of 1 on each edge. It first checks that a budget of 0
// leaves hub 0 and the one opposite at the strength that they have.
fn checked_hubs(hub_count: Size, strength: Int) -> (CutTree, List<Offer>) {
  var rng = random.new(1)
  edges = sites_on_two_hubs(site_count, hub_count, 1)
  (tree, offers) = (CutTree.new(site_count, edges), offers_on(edges, 1, edit rng))
  nothing = timed("{hub_count} hubs, a budget of 0", hubs_limit, () => {
    tree.plan_for_budget(0, hub_count / 2, offers, 0)
  })

  confirm("0 buys nothing", nothing.edges == edges and nothing.strength == strength)
  (tree, offers)
}

fn check_three_hubs() {
  (tree, offers) = checked_hubs(3, 450_576_000_000_000)
  budget = 1_000_000_000_000
  small = timed("3 hubs, a budget", hubs_limit, () => tree.plan_for_budget(0, 1, offers, budget))
  confirm("it's all spent", (small.price, small.strength) == (budget, 451_576_000_000_000))
}

fn check_six_hubs() {
  (tree, offers) = checked_hubs(6, 223_372_000_000_000)
  (target, price) = (446_744_000_000_000, 630_020_000_000_000)
  doubled = timed("6 hubs, a target", hubs_limit, () => tree.plan_for_target(0, 3, offers, target))
  confirm("it's doubled", (doubled.price, doubled.strength) == (price, target))
  same = timed("6 hubs, a budget", hubs_limit, () => tree.plan_for_budget(0, 3, offers, price))
  confirm("its price buys the same plan", same == doubled)
}

fn main() {
  check_three_hubs()
  check_six_hubs()
  check_metro(:four_hubs, 0, 3)
  check_metro(:sparse_mesh, 0, 1)
  check_metro(:long_rings, site_count - 1, site_count - 2)
}
