// A program that uses the package. It finds the weak spots of a small backbone network, and plans
// what to buy for one of them.
import ../weakcut { Cut, CutTree, Edge, Hierarchy, Offer, Plan, PlanError }

// The package numbers its nodes, so a site's number is its position in this table.
table Site  | title: Str {
  london    | "London"
  paris     | "Paris"
  amsterdam | "Amsterdam"
  frankfurt | "Frankfurt"
  new_york  | "New York"
  ashburn   | "Ashburn"
  chicago   | "Chicago"
  reykjavik | "Reykjavik"
}

const cables: List<Edge> = [
  cable(:london, :paris, 400),
  cable(:london, :amsterdam, 400),
  cable(:paris, :frankfurt, 400),
  cable(:amsterdam, :frankfurt, 800),
  cable(:new_york, :ashburn, 800),
  cable(:new_york, :chicago, 200),
  cable(:ashburn, :chicago, 200),
  cable(:london, :new_york, 100),
  cable(:paris, :ashburn, 60),
  cable(:reykjavik, :london, 20),
  cable(:reykjavik, :new_york, 10),
]

// Prices are in dollars for each Gb/s.
const offers: List<Offer> = [
  Offer { work: :widen(7), price: 900, limit: 100 },
  Offer { work: :widen(8), price: 700, limit: 140 },
  Offer { work: :widen(5), price: 200, limit: 200 },
  Offer { work: :lay(Int(Site.amsterdam), Int(Site.ashburn)), price: 1000, limit: 400 },
]

fn cable(a: Site, b: Site, gigabits: Int) -> Edge {
  Edge { a: Int(a), b: Int(b), capacity: gigabits }
}

fn title(node: Int) -> Str { Site.all[node].title }

fn titles(nodes: [Size]) -> Text { nodes.map(node => title(node)).join(", ") }

fn print_cut(heading: Str, cut: Cut) {
  Console.print("{heading}: {cut.strength} Gb/s")
  for at in cut.edges {
    Console.print("  {title(cables[at].a)} to {title(cables[at].b)}, {cables[at].capacity}")
  }
}

// allow(may-not-terminate): a subgroup is smaller than its parent, and there are only a few sites.
fn print_group(nested: Hierarchy, at: Size, indent: Str) {
  Console.print("{indent}{nested.groups[at].strength} Gb/s: {titles(nested.members(at))}")
  for subgroup in nested.groups[at].subgroups { print_group(nested, subgroup, "{indent}  ") }
}

fn print_plan(heading: Str, plan: Plan) {
  Console.print("{heading}: {plan.strength} Gb/s for ${plan.price.with_commas()}")
  for at, gigabits in plan.bought {
    if gigabits == 0 { continue }
    Console.print(match offers[at].work {
      :widen(edge) => "  Widen {title(cables[edge].a)} to {title(cables[edge].b)} by {gigabits}"
      :lay(a, b) => "  Lay {title(a)} to {title(b)}, {gigabits}"
    })
  }
}

fn print_upgrade(tree: CutTree, a: Int, b: Int, target: Int) {
  plan = tree.plan_for_target(a, b, offers, target) catch PlanError.out_of_reach(best) {
    Console.print(
      "{target} Gb/s is out of reach. The most is {best.strength}, without more offers to:"
    )
    for node, is_near in best.side {
      if not is_near { Console.print("  {title(node)}") }
    }

    return
  }

  print_plan("The cheapest upgrade", plan)
}

fn main() {
  tree = CutTree.new(Site.all.size, cables)
  print_cut("Between Frankfurt and Chicago", tree.cut(Int(Site.frankfurt), Int(Site.chicago)))
  if tree.weakest_cut() is some(cut) { print_cut("The weakest cut overall", cut) }

  Console.print("Groups that stay in touch unless 500 Gb/s or more fails:")
  for members in tree.groups(500).members { Console.print("  {titles(members)}") }

  Console.print("What it takes to split each group:")
  print_group(tree.hierarchy(), 0, "  ")

  Console.print("Between Frankfurt and Chicago again:")
  (a, b) = (Int(Site.frankfurt), Int(Site.chicago))
  print_upgrade(tree, a, b, 500)
  print_plan("The most for $100,000", tree.plan_for_budget(a, b, offers, 100_000))
  print_upgrade(tree, a, b, 700)
}
