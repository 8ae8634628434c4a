# Reviews

## 2027-01-07, of df26fae
I found no wrong answer and no panic. The three bugs are all about time.

### What I tried
- 20,000 random networks of up to 25 nodes, with dark edges, loops, parallel edges, many ties, and
  capacities, prices and budgets up to the limit of an Int. Cuts either way round, groups, plans and
  refusals of targets all agreed with NetworkX's flows and a separate check of what stays connected.
  Each weakest cut overall left its network in pieces. Networks of no nodes and of one node work too.
- Builds of 21 shapes, at 20,000 and 100,000 nodes. Where the build finished, cuts, groups and the
  hierarchy each took under 0.1 s, even with every edge dark.
- Budgets on 54 networks of 20,000 sites in a core, rings and spurs, with equal, free and varied
  prices, and equal, varied and dark edges. All took under 4 s. I also timed larger cores, longer
  rings, ten offers on each edge, and 100,000 offers on one.
- slow/importer.sh, which passes.

### Bugs
Times are from `stet build`, on four cores with up to three runs at once. README.md warns that builds
can be slow, but the owner has only accepted the shapes that it lists, and 1 and 2 aren't among them.

**1. A grid with ordinary link speeds takes 12 minutes to build.**
```stet
var rng = random.new(1), edges = List<Edge>()
speeds = [1, 10, 40, 100, 400]
for node in 1..width * width {
  for step in [1, width] {
    if node < step or (step == 1 and node % width == 0) { continue }
    edges.push(Edge { a: node, b: node - step, capacity: speeds[rng.below(5)] })
  }
}

tree = CutTree.new(width * width, edges)
```
- Right: seconds. README.md gives 3 s for a grid of 100,000 nodes with capacities from 1 to 100, and
  this one takes 2.4 s at a width of 316 with `rng.between(1, 100)`. The only grid that it calls slow
  has capacities up to 2^29.
- Seen: 4 s at a width of 100, 11 s at 141, 79 s at 200, and 738 s at 316 (99,856 nodes).

**2. Sites with two routers each, on two hubs, take minutes to build.** Nodes 0 and 1 are the hubs.
For each even s from 2 up, the edges are (s, s + 1, 1000), (s, 0, 1 + s % 97) and (s + 1, 1, 1 + s % 89).
- Right: seconds. No site is more than an edge from a hub, and the sites don't touch each other.
  README.md gives 0.2 s for 100,000 sites on two of three hubs, and this network takes 0.1 s with 0 in
  place of the 1000.
- Seen: 6 s for 25,000 nodes, 22 s for 50,000 and 96 s for 100,000. I stopped 200,000 after 500 s.
  With capacities of 100, 10 and 10 at every site and (0, 1, 400) between the hubs, 100,000 took 44 s.

**3. A budget for 20,000 sites takes over a minute if the meshed core is large.** In bench/metro.stet,
give `full_mesh` a size of 1000 and a reach of 999, which makes 519,150 edges. Run bench/plans.stet.
- Right: "seconds at most", which NOTES.md promises for 20,000 sites in a meshed core, metro rings and
  spurs, with no limit on the core. README.md only warns of plans that buy along very long routes.
- Seen: for two core sites, doubling the strength took 14 s as a target and 38 s as a budget, though it
  buys just 20 offers. Multiplying it by 50 took 13 s and 68 s. On a like network with a core of 500, a
  budget took up to 18 s. Few real cores are this dense, so the owner may prefer to limit the promise.

### For the owner to decide
These follow NOTES.md or README.md, but could hurt a user. An edge is (node, node, capacity). The first
three would go, or change, with an answer to the open question in NOTES.md.
- **Planned sites still turn up in other sites' cuts,** though the ticket asks for no dark edges. With
  (0, 1, 5), (0, 2, 0) and (1, 2, 0), the cut between 0 and 1 lists edges 0 and 2. And with just
  (0, 1, 5) and (1, 2, 0), the weakest cut overall is the planned site's dark edge, at strength 0. So
  one planned site hides the weakest cut of the network that's in service.
- **A cut can list more dark edges than it has to.** Take (0, 1, 5), (0, 2, 0), and dark edges from 2 to
  each of 3, 4 and 5, and from each of those to 1. The cut between 0 and 1 lists the last three, where
  (0, 2, 0) alone would do.
- **Removing a cut's edges needn't part its two sides.** With four nodes and the edges (0, 1, 5) and
  (1, 2, 0), the weakest cut overall has node 2 alone on one side, and lists nothing. Node 2 is still on
  its dark edge, which counts as a route. The node that's really cut off is 3, and nothing says so.
- **Nothing limits a call's time.** A ring or a chain of 100,000 nodes didn't build in 100 s. On a chain
  of 20,000 nodes whose dark edges each have an offer, a budget of 0 takes 20 s to buy nothing. With
  100,000 offers on one edge, a budget took 53 s.

## 2027-01-07, of 05598c6
This review looked where the one above didn't. I found no wrong answer and no panic, but three more
cases that take minutes. The code hasn't changed, so the findings above still stand.

### What I tried
- About 11,000 plans on 2,000 networks of 30 to 300 nodes, with many ties, and with free and huge
  prices. Their strengths, prices and numbers of units agreed with NetworkX's cheapest flows.
- Rules that are only tested, and all held. A budget got the very plan of its target in each of those
  networks, and a split got the same list either way round. On 50,000 small networks, many with several
  faults in the edges or the request, each refusal named the fault that NOTES.md puts first.
- Plans on about 150 networks of 20,000 sites, with cores of 2 to 2,025, rings of 1 to 50, unlimited
  budgets, price tiers, and up to 100,000 offers to lay edges. Most took a few seconds or less.
- Builds of 12 shapes at up to 50,000 nodes, such as fat trees, leaves and spines, and hypercubes.
- A new project that imports the package and asks one tree questions from 64 tasks at once. The answers
  were the same as one at a time. Its `stet release` passes, and gives those answers too.

### Bugs
Times are from `stet build`, on four cores with up to four runs at once.

**1. A budget for two hubs takes minutes, even a budget of 0.** Each site is on two hubs, and each edge
has an offer. With three hubs, this is the shape that README.md lists as quickest to build.
```stet
var rng = random.new(1), edges = List<Edge>(), offers = List<Offer>()
for site in 1..n {
  for hub in 0..min(site, hubs) {
    if site >= hubs and hub != site % hubs and hub != (site + 1) % hubs { continue }
    capacity = rng.between(1, 100) * 1_000_000_000
    price = rng.between(1, top_price)
    offers.push(Offer { work: :widen(edges.size), price, limit: 100 * capacity })
    edges.push(Edge { a: site, b: hub, capacity })
  }
}

plan = CutTree.new(n, edges).plan_for_budget(0, hubs / 2, offers, budget)
```
- Right: seconds at most. Each tree builds in under a second, and no offer is free, so a budget of 0
  buys nothing. README.md only warns of plans along very long routes, and here no two nodes are more
  than three edges apart. NOTES.md promises seconds for 20,000 sites in a meshed core and metro rings,
  which this is if a ring may have one site.
- Seen, with a `top_price` of 1:

  | n | hubs | A budget of 0 | A target of twice the strength | That plan's price as a budget |
  |-:|-:|-:|-:|-:|
  | 20,000 | 3 | 18 s | 0.5 s | 1.5 s |
  | 100,000 | 3 | 524 s | not run | not run |
  | 20,000 | 6 | 31 s | 13 to 20 s | 30 to 46 s |
  | 40,000 | 6 | 119 s | 67 s | 167 s |

  A budget of 10^12 at 20,000 nodes took 21 s with three hubs and 26 s with six. With a `top_price` of
  100, a budget of 0 took 3 s and 8 s.

**2. Sites on a map, each linked to those nearby, take minutes to build.** A site has about seven edges.
```stet
var rng = random.new(1), edges = List<Edge>(), spots = List<(Int, Int)>()
for _ in 0..n { spots.push((rng.below(1000 * n.isqrt()), rng.below(1000 * n.isqrt()))) }
for a, (x, y) in spots {
  for b, (u, v) in spots[..a] {
    if (x - u) * (x - u) + (y - v) * (y - v) > 1500 * 1500 { continue }
    edges.push(Edge { a, b, capacity: rng.between(1, 100) })
  }
}

tree = CutTree.new(n, edges)
```
- Right: seconds. With these capacities and 100,000 nodes, README.md gives 3 s for a grid and 3 s for a
  random network with more edges. This is an ordinary shape, and isn't one that the owner accepted as slow.
- Seen, for `CutTree.new` alone: 11 s for 25,000 nodes, 24 s for 50,000, 99 s for 100,000 and 283 s for
  200,000. Linking each of 50,000 sites to its four nearest took over 60 s, where I stopped it.

**3. 21,000 sites in a core and metro rings take three minutes to build, if the core's edges are local.**
Each core site has edges to the next three round a circle, and each ring joins two neighbors.
```stet
var rng = random.new(1), edges = List<Edge>(), n = core
for site in 0..core {
  for step in 1..=3 {
    edges.push(Edge { a: site, b: (site + step) % core, capacity: rng.between(40, 400) })
  }
}

for _ in 0..3 * core {
  home = rng.below(core)
  for (a, b) in [(home, n), (n, n + 1), (n + 1, (home + 1) % core)] {
    edges.push(Edge { a, b, capacity: rng.between(10, 100) })
  }

  n += 2
}

tree = CutTree.new(n, edges)
```
- Right: seconds, as for my networks of 20,000 sites with a random or a grid core, which took 1.3 s at
  most. The owner may count this among the rings that may stay slow, but README.md gives 19 s for a
  plain ring of 20,000, and this circle has only 3,000.
- Seen: 0.8 s for a core of 500, 7 s for 1,000, 48 s for 2,000 and 186 s for 3,000.

### For the owner to decide
- **A pair can get a different cut when it's asked the other way round.** With the edges (0, 1, 10) and
  (1, 2, 10), `cut(0, 2)` lists edge 0 and `cut(2, 0)` lists edge 1. The sides differed for 22% of
  20,000 pairs in my networks, which have many ties. Both cuts are right, but two people could send
  crews to different links. NOTES.md says that a tie gives "always the same one for the same list of
  edges", and README.md says much the same. That only holds for the same order of the two nodes.
