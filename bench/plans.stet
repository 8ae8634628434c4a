// Times plans on large networks with an offer on every edge.
import random
import ../weakcut { CutTree, Offer }
import ../fixtures/metro { Core, metro_around, site_count }
import ../fixtures/wiring { offers_on }

// It times a target of some multiple of the pair's strength, and a budget of that plan's price.
fn time(title: Str, tree: CutTree, a: Int, b: Int, offers: [Offer], multiple: Int) {
  start = Clock.monotonic()
  plan = tree.plan_for_target(a, b, offers, multiple * tree.strength(a, b))
  planned = Clock.monotonic()
  _ = tree.plan_for_budget(a, b, offers, plan.price)
  times = "target {(planned - start).ms()} ms, budget {(Clock.monotonic() - planned).ms()} ms"
  Console.print(
    "  {title}, {multiple} times: {plan.bought.count(units => units > 0)} offers, {times}"
  )
}

fn main() {
  for core in Core.all {
    var rng = random.new(1)
    edges = metro_around(core, edit rng)
    tree = CutTree.new(site_count, edges)
    offers = offers_on(edges, 100, edit rng)
    Console.print("{core.name}: {edges.size} edges")
    for multiple in [2, 50] {
      time("Two spurs", tree, site_count - 1, site_count - 2, offers, multiple)
      time("Two core sites", tree, core.size / 4, core.size - 1, offers, multiple)
    }
  }
}
