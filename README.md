# weakcut
How much link capacity has to fail before two sites lose touch? That number is their *strength*.
This Stet package takes an undirected network with integer capacities, and builds one Gomory-Hu tree
that holds the strength and a weakest cut of every pair. The tree also gives the weakest cut overall,
and the nested groups that hold together at each strength. For a pair that's too weak, it plans the
cheapest upgrade.

## Using it
These commands make a project, and add the package to it:

```sh
stet new example tool empty
cd example
stet add PATH/TO/THIS/FOLDER net/weakcut
```

Save this program as src/main.stet, and run it with `stet run src/main.stet`. It prints what's in the
comments beside its `print` calls. Nodes are numbered from 0, and an edge is named by its position in
your list.

```stet
import net/weakcut { CutTree, Edge, Offer }

fn main() {
  // A triangle 0-1-2, and a node 3 that hangs from it by two thin edges.
  edges = [
    Edge { a: 0, b: 1, capacity: 10 },
    Edge { a: 1, b: 2, capacity: 10 },
    Edge { a: 2, b: 0, capacity: 10 },
    Edge { a: 1, b: 3, capacity: 1 },
    Edge { a: 2, b: 3, capacity: 2 },
  ]

  tree = CutTree.new(4, edges)
  Console.print("{tree.strength(1, 2)}")  // 21
  Console.print("{tree.cut(0, 3).edges}")  // [3, 4]
  Console.print("{tree.groups(5).members}")  // [[0, 1, 2], [3]]

  // What's the cheapest way to a strength of 25 between 0 and 3? And what would 20 buy?
  offers = [
    Offer { work: :widen(3), price: 5, limit: 30 },
    Offer { work: :widen(4), price: 2, limit: 4 },
    Offer { work: :lay(0, 1), price: 1, limit: 50 },
  ]

  plan = tree.plan_for_target(0, 3, offers, 25)
  Console.print("{plan.bought} for {plan.price}")  // [18, 4, 5] for 103
  Console.print("{CutTree.new(4, plan.edges).strength(0, 3)}")  // 25
  Console.print("{tree.plan_for_budget(0, 3, offers, 20).strength}")  // 9
}
```

## What you can rely on
**The tree's answers are proved.** Every valid network gets its tree, and an invalid one is refused
with a true reason. A strength is exactly the least capacity that separates its pair. Removing a cut's
edges leaves no route between the pair, and their capacities add up to the strength. Two nodes share a
group exactly when their strength meets the threshold.

**Plans are checked on every call.** Any plan that you get is proved to give the strength that it
states, at the lowest price. That rests on a check of the search's answer, and the call panics if the
check fails. That the search always ends and passes it is only tested.

**Speed is only tested.** Everyday networks of 100,000 nodes build in seconds, and plans for 20,000
sites take seconds too. Some shapes take minutes, such as a long ring, and no call has a time limit.

The rest of this page is the detail: [the calls](#the-calls), [cuts](#which-edges-a-cut-lists),
[plans](#plans), [speed](#speed), [what's proved](#whats-proved) and
[what's only tested](#whats-only-tested). NOTES.md has the finer rules, and AGENTS.md is a guide to the
code.

## The calls
| Call | What it returns |
|-|-|
| `CutTree.new(node_count, edges)` | The tree. It fails if an edge has an unknown node or a negative capacity, or one node's capacities add up to more than an Int holds. |
| `strength(a, b)` | The least capacity whose failure separates a from b. It fails unless they're two different nodes of the network. |
| `cut(a, b)` | A weakest cut between them: its `strength`, its `edges` (see below), and a `side` flag for each node, which is true on a's side. `cut(b, a)` is the same cut, with the flags reversed. It fails as `strength` does. |
| `weakest_cut()` | The weakest cut of all, or none if there are fewer than two nodes. |
| `groups(threshold)` | The groups whose members have at least that strength with each other, as `members` lists and each node's `group_of`. |
| `hierarchy()` | The `groups` of every threshold at once, each with its strength, parent and subgroups. Its `members(group)` lists a group's nodes, and panics if there's no such group. |
| `links()` | The tree's own links, each with its two nodes and their strength. |
| `plan_for_target(a, b, offers, target)` | The cheapest plan that gives the pair at least that strength. A target that's already met buys nothing. |
| `plan_for_budget(a, b, offers, budget)` | The cheapest plan for the highest strength that the budget can buy. Money may be left over. |

demo/main.stet is a whole program, which finds the weak spots of a backbone with named sites and plans
an upgrade. Build it with `stet build demo/main.stet -o tmp/demo`, and run `tmp/demo`.

Your project's first `stet prove` proves part of this package again, which takes about a minute.

## Which edges a cut lists
A cut lists every edge between its two sides that has some capacity, by its position in your list and
in ascending order. A *dark* edge, one of capacity 0, is left out, so a planned site on one dark edge
never turns up in a cut between other sites. A list may be empty. A dark edge is still part of the
network: it keeps its position, an offer can widen it, and a plan's edges have it.

**A dark edge is listed if the cut wouldn't separate without it.** Removing a cut's edges always leaves
no route between the pair, and a dark edge counts as a route. So the cut between a planned site and
the site that it hangs from lists their edge, and if dark edges offer a way round a cut, it lists
enough of them to close that. Each one that's listed would reconnect the pair if it were put back. The
weakest cut overall lists one only if putting it back would leave the network in one piece. If you
want just the edges in service, use `cut.edges.filter(at => edges[at].capacity > 0)`.

## Plans
An `Offer` either widens the edge at a position, or lays a new edge between two nodes. Any whole number
of units up to its `limit` can be bought, each at its `price`. Offers are independent, even for the
same edge. One from a node to itself is never bought. Among equally cheap plans, you get one with the
fewest units in all. If plans still tie, which one you get can depend on the order of the pair. A
budget gets the very plan that its strength would get as a target. The tree doesn't change, so build a
new one from the plan's edges.

| A `Plan`'s field | What it holds |
|-|-|
| `bought` | The units of each offer, in the offers' order. |
| `price` | The total price. |
| `strength` | The pair's exact strength afterward. |
| `edges` | The old edges in their places, with what was bought added, and then the new edges that were bought, in the offers' order. |

| A refusal | When |
|-|-|
| `PairError` | `strength` would refuse the pair. |
| `OfferError.unknown_edge`, `unknown_node`, `negative_price`, `negative_limit` | The offer at the position that it names has that fault, even if nothing needs buying. |
| `OfferError.too_much_capacity` | With every offer bought in full, the capacities at the node that it names would add up to more than an Int holds. |
| `PlanError.out_of_reach` | Buying everything misses the target. It has the highest `strength`, and the `side` flags of a weakest cut with everything bought, which are true on a's side. Another offer is needed across that cut. |
| `PlanError.price_too_large` | The target can be reached, but its cheapest price is more than an Int holds. |
| `PlanError.negative_budget` | The budget is below 0. |

## Speed
Building takes one or two maximum flows for each node. That's quick if most of them stay near their source,
which depends on the network's shape and capacities. A strength takes time in proportion to the
pair's path in the tree, and a cut to the size of the network, however many edges are dark. For
100,000 nodes and 200,000 edges, a cut takes about 0.5 ms, or up to 50 ms if a dark edge is between
its sides. These times are for 100,000 nodes on one core, from bench/main.stet and
test/large_builds.stet:

| Network | Edges | To build | A strength |
|-|-:|-:|-:|
| Each site on two of three hubs | 200,000 | 0.2 s | 0.1 µs |
| Two routers at each site, on two hubs | 150,000 | 0.2 s | 0.1 µs |
| A random tree | 100,000 | 0.3 s | 0.3 µs |
| Hubs of many sizes | 200,000 | 1 s | 0.2 µs |
| A grid, with capacities from 1 to 100 | 200,000 | 2 s | 0.1 µs |
| Random and sparse | 150,000 | 2 s | 0.1 µs |
| Random | 500,000 | 3 s | 0.1 µs |
| A grid, at line rates of 1, 10, 40, 100 and 400 | 200,000 | 5 s | 0.1 µs |
| Sites on a map, each linked to the seven or so nearby | 350,000 | 7 s | 0.1 µs |
| One long chain of rings | 110,000 | 17 s | 30 µs |

The grid at line rates, the map and the sites with two routers are each promised to build in 10 seconds
or less on one core, at 100,000 nodes and however they're numbered.

**Some networks take far longer.** The time can grow with the square or the cube of their size, and
a build has no limit on it. These are the slow ones that are known, and they may stay slow:

| Network | Nodes | To build |
|-|-:|-:|
| A chain | 20,000 | 6 s, and 23 s for twice as many |
| A ring, with capacities from 1 to 100 | 100,000 | 7 s |
| A ring, with a capacity of 10 on every edge | 20,000 | 11 s, and 281 s for five times as many |
| Metro rings on a core that's a circle of 3,000 sites | 21,000 | 20 s, and 3 s for half as many |
| A ring whose sites each have a thin edge to one hub | 2,000 | 16 s |
| 300 hubs in a ring, with each site on two that are neighbors | 20,000 | 50 s |
| A grid, with capacities from 1 to 2^29 | 20,000 | 5 s |
| A map like the one above, but at line rates | 100,000 | 22 s |
| A map that's barely connected, with five edges at a site | 100,000 | 35 s |

A plan for a target takes one cheapest flow, and a budget takes a series of them. bench/plans.stet
times five networks of 20,000 sites in a meshed core, metro rings and spurs, with an offer on every
edge and capacities in bits per second:

| The plan | For a target | For a budget |
|-|-:|-:|
| Doubles a pair's strength | up to 0.1 s | up to 0.7 s |
| Multiplies it by 50 | up to 0.4 s | up to 1.5 s |

Between two hubs, with 20,000 sites that hang directly from them and from up to 140 others, a target
takes up to 1 s and a budget up to 5 s.

A plan for 20,000 sites and up to 50,000 edges is promised to take seconds at most, even with an offer
on every edge and capacities in bits per second. The sites may be in a meshed core, metro rings and
spurs, or hang directly from hubs. That promise leaves out the plans that are listed below.

**Some plans take longer,** above all where they buy along very long routes, and they have no limit on
their time either. These are the slow ones that are known, and they may stay slow:

| The plan | For a target | For a budget |
|-|-:|-:|
| Multiplies a strength by 10 across a grid or a ring of 20,000 nodes | 4 s | 13 s |
| Lights a chain of 20,000 dark edges | 8 s | 18 s |
| Multiplies a strength by 50 across the ring of 300 hubs | 5 s | 12 s |
| Multiplies a strength by 50 in a full mesh of 1,000 core sites, with 520,000 edges | 8 s | 38 s |

## What's proved
A *split* is any way to put the nodes on two sides, and its capacity is that of the edges between them.
terms.stet, splits.stet, links.stet and upgrades.stet have the definitions.
- Every valid network gets its tree. `CutTree.new` ends without a panic, whatever the network's shape,
  and even with capacities at the limit of an Int.
- A strength is exactly the least capacity of any split that separates the pair.
- `links()` is a tree on all the nodes. The smallest value on its path between two nodes is their
  strength, and removing a link leaves the two sides of a weakest cut between its ends.
- A cut's `side` flags are a weakest split. It lists only edges between the two sides, and all of those
  that aren't dark. They're in ascending order, and their capacities add up to the strength.
- No route between a pair is left once their cut's edges are removed, even by dark edges. Putting back
  any dark edge that it lists would reconnect them. A site's only edge, if it's dark, is never in a cut
  between two other nodes.
- The weakest cut overall has nodes on both sides, and no such split has less capacity. Removing its
  edges separates some node on one side from some node on the other, and putting back any dark edge
  that it lists would leave the network in one piece.
- The same list of edges always gives the same cuts, even where several tie. A pair gets the same
  strength and the same list whichever of its nodes is named first, with every side flag reversed.
- Two nodes share a group exactly when their strength meets the threshold, so raising the threshold
  only splits groups. No group is empty or has a node twice, and groups and members are in order.
- The hierarchy has every group of two or more nodes that some threshold gives, once each, and no
  others. A group's strength is the least between two of its members. They're weakest first, and each
  but the first is inside a weaker parent that lists it. `members` lists a group's nodes in ascending
  order.
- A network or a question is refused only for the reasons in the table of calls, and always for those.
  The edge or node that a refusal names really has that fault. Plans are covered below.
- Every question but a plan ends without a panic, unless it asks for the members of a group that isn't
  there, or for the hierarchy of more than 2^32 nodes.

**That leaves two things open about dark edges.** Removing a cut's edges needn't part its two sides
completely, since dark edges that it doesn't list may still join them. So `side` doesn't say which nodes
can still reach each other. And though each dark edge that's listed is needed, another choice of them
may be shorter.

**Plans are checked on every call.** The search for a cheapest flow isn't proved. Each flow that it
finds goes through a check, and the call panics if that fails. Given that check, these are proved of
every plan and refusal that's returned:
- A plan buys within the offers' limits, and nothing from a node to itself. Its price and its edges are
  those of what it buys. Those edges get a tree, which has exactly the strength that the plan states.
- No purchase within the offers reaches that strength for less, or for the same price with fewer units.
- A target's plan meets the target, and no purchase that meets it is cheaper, or as cheap with fewer
  units. A target that's already met buys nothing.
- A budget's plan is within the budget, and no purchase within the budget gives more strength.
- No purchase reaches a target that was called out of reach. Buying everything gives the strength that
  the refusal states, and its sides are those of a weakest cut then.
- A plan is refused only for the reasons in its table, and never given when one of them holds. The
  offer or node that a refusal names really has that fault. Checking the pair and the offers never
  panics.
- The same question always gets the same plan, even where several tie.

**Where the proofs stop.** They assume that memory doesn't run out, and say that a call ends but not
how soon. They rely on the claims of Stet's std and graph libraries, which are proved separately.

**Two things are checked at run time too.** Each path that the search finds is checked against the capacities, and
each finished link against the capacity of its own cut. Unlike a plan's check, these are proved always to pass.

## What's only tested
It's only tested that the search for a plan ends without a panic and passes its check, and that a
budget gets the same one of several tied plans as its strength does. So are the wording of refusals,
which of several faults is named, and the demo.

**Speed is only tested, and on a few shapes.** test/growth.sh checks that the work keeps in step with
the number of sites: to build a network whose sites, of one router or several, hang from hubs, for a
plan between two hubs, and for a cut among planned sites. It also limits the work for grids and maps of
10,000 nodes. test/large_builds.stet times four networks of 100,000 nodes, and test/large_plans.stet
times plans on five of 20,000. Other shapes can take minutes.

The tests also try the rules above without the claims' definitions. They compare small networks with a
model that tries every split, and those of up to 500 nodes with plain flows, in six shapes and with
capacities up to the limit of an Int. Small plans are compared with a model that tries every purchase.
test/large.stet builds networks of 20,000 nodes.

CI doesn't run the two checks in slow/. importer.sh adds the package to a new project, and runs and
proves the example above there. ten_seconds.stet holds grids, maps and routers to 10 s with other draws
and numberings.
