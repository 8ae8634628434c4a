# Reviews

## 2027-01-07, of df26fae
I found no wrong answer and no panic. The three bugs are all about time.

### What I tried
- 20,000 random networks of up to 25 nodes, with dark edges, loops, parallel edges, many ties, and
  capacities, prices and budgets up to the limit of an Int. Cuts either way round, groups, plans and
  refusals of targets all agreed with NetworkX's flows and a separate check of what stays connected.
  Each weakest cut overall left its network in pieces. Networks of no nodes and of one node work too.
- Builds of 21 shapes, at 20,000 and 100,000 nodes. Where the build finished, cuts, groups and the
  hierarchy each took under 0.1 s, even with every edge dark.
- Budgets on 54 networks of 20,000 sites in a core, rings and spurs, with equal, free and varied
  prices, and equal, varied and dark edges. All took under 4 s. I also timed larger cores, longer
  rings, ten offers on each edge, and 100,000 offers on one.
- slow/importer.sh, which passes.

### Bugs
Times are from `stet build`, on four cores with up to three runs at once. README.md warns that builds
can be slow, but the owner has only accepted the shapes that it lists, and 1 and 2 aren't among them.

**1. A grid with ordinary link speeds takes 12 minutes to build.**
```stet
var rng = random.new(1), edges = List<Edge>()
speeds = [1, 10, 40, 100, 400]
for node in 1..width * width {
  for step in [1, width] {
    if node < step or (step == 1 and node % width == 0) { continue }
    edges.push(Edge { a: node, b: node - step, capacity: speeds[rng.below(5)] })
  }
}

tree = CutTree.new(width * width, edges)
```
- Right: seconds. README.md gives 3 s for a grid of 100,000 nodes with capacities from 1 to 100, and
  this one takes 2.4 s at a width of 316 with `rng.between(1, 100)`. The only grid that it calls slow
  has capacities up to 2^29.
- Seen: 4 s at a width of 100, 11 s at 141, 79 s at 200, and 738 s at 316 (99,856 nodes).

**2. Sites with two routers each, on two hubs, take minutes to build.** Nodes 0 and 1 are the hubs.
For each even s from 2 up, the edges are (s, s + 1, 1000), (s, 0, 1 + s % 97) and (s + 1, 1, 1 + s % 89).
- Right: seconds. No site is more than an edge from a hub, and the sites don't touch each other.
  README.md gives 0.2 s for 100,000 sites on two of three hubs, and this network takes 0.1 s with 0 in
  place of the 1000.
- Seen: 6 s for 25,000 nodes, 22 s for 50,000 and 96 s for 100,000. I stopped 200,000 after 500 s.
  With capacities of 100, 10 and 10 at every site and (0, 1, 400) between the hubs, 100,000 took 44 s.

**3. A budget for 20,000 sites takes over a minute if the meshed core is large.** In bench/metro.stet,
give `full_mesh` a size of 1000 and a reach of 999, which makes 519,150 edges. Run bench/plans.stet.
- Right: "seconds at most", which NOTES.md promises for 20,000 sites in a meshed core, metro rings and
  spurs, with no limit on the core. README.md only warns of plans that buy along very long routes.
- Seen: for two core sites, doubling the strength took 14 s as a target and 38 s as a budget, though it
  buys just 20 offers. Multiplying it by 50 took 13 s and 68 s. On a like network with a core of 500, a
  budget took up to 18 s. Few real cores are this dense, so the owner may prefer to limit the promise.

### For the owner to decide
These follow NOTES.md or README.md, but could hurt a user. An edge is (node, node, capacity). The first
three would go, or change, with an answer to the open question in NOTES.md.
- **Planned sites still turn up in other sites' cuts,** though the ticket asks for no dark edges. With
  (0, 1, 5), (0, 2, 0) and (1, 2, 0), the cut between 0 and 1 lists edges 0 and 2. And with just
  (0, 1, 5) and (1, 2, 0), the weakest cut overall is the planned site's dark edge, at strength 0. So
  one planned site hides the weakest cut of the network that's in service.
- **A cut can list more dark edges than it has to.** Take (0, 1, 5), (0, 2, 0), and dark edges from 2 to
  each of 3, 4 and 5, and from each of those to 1. The cut between 0 and 1 lists the last three, where
  (0, 2, 0) alone would do.
- **Removing a cut's edges needn't part its two sides.** With four nodes and the edges (0, 1, 5) and
  (1, 2, 0), the weakest cut overall has node 2 alone on one side, and lists nothing. Node 2 is still on
  its dark edge, which counts as a route. The node that's really cut off is 3, and nothing says so.
- **Nothing limits a call's time.** A ring or a chain of 100,000 nodes didn't build in 100 s. On a chain
  of 20,000 nodes whose dark edges each have an offer, a budget of 0 takes 20 s to buy nothing. With
  100,000 offers on one edge, a budget took 53 s.
