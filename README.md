# weakcut
How much link capacity has to fail before two sites lose touch? That number is their *strength*.
This Stet package takes an undirected network with integer capacities, and builds one Gomory-Hu tree
that holds the strength and a weakest cut of every pair. The tree also gives the weakest cut overall,
and the nested groups that hold together at each strength.

## Using it
Add it to your project with `stet add PATH/TO/THIS/FOLDER net/weakcut`. Nodes are numbered from 0, and
an edge is named by its position in your list.

```stet
import net/weakcut { CutTree, Edge }

fn main() {
  // A triangle 0-1-2, and a node 3 that hangs from it by two thin edges.
  edges = [
    Edge { a: 0, b: 1, capacity: 10 },
    Edge { a: 1, b: 2, capacity: 10 },
    Edge { a: 2, b: 0, capacity: 10 },
    Edge { a: 1, b: 3, capacity: 1 },
    Edge { a: 2, b: 3, capacity: 2 },
  ]

  tree = CutTree.new(4, edges)
  Console.print("{tree.strength(1, 2)}")  // 21
  Console.print("{tree.cut(0, 3).edges}")  // [3, 4]
  Console.print("{tree.groups(5).members}")  // [[0, 1, 2], [3]]
}
```

| Call | What it returns |
|-|-|
| `CutTree.new(node_count, edges)` | The tree. It fails if an edge has an unknown node or a negative capacity, or one node's capacities add up to more than an Int holds. |
| `strength(a, b)` | The least capacity whose failure separates a from b. It fails unless they're two different nodes of the network. |
| `cut(a, b)` | A weakest cut between them: its `strength`, its `edges`, and a `side` flag for each node, which is true on a's side. It fails as `strength` does. |
| `weakest_cut()` | The weakest cut of all, or none if there are fewer than two nodes. |
| `groups(threshold)` | The groups whose members have at least that strength with each other, as `members` lists and each node's `group_of`. |
| `hierarchy()` | The `groups` of every threshold at once, each with its strength, parent and subgroups. Its `members(group)` lists a group's nodes. |
| `links()` | The tree's own links, each with its two nodes and their strength. |

demo/main.stet is a whole program, which finds the weak spots of a backbone with named sites. Build it
with `stet build demo/main.stet -o tmp/demo`, and run `tmp/demo`.

Your project's first `stet prove` proves part of this package again, which takes about a minute.

## Speed
Building takes one maximum flow for each node. That's quick if most of them stay near their source,
which depends on the network's shape and capacities. A strength takes time in proportion to the
pair's path in the tree, and a cut to the size of the network. These times are for 100,000 nodes on
one core, from bench/main.stet:

| Network | Edges | To build | A strength |
|-|-:|-:|-:|
| Each site on two of three hubs | 200,000 | 0.2 s | 0.1 µs |
| Hubs of many sizes | 200,000 | 1 s | 0.1 µs |
| A grid, with capacities from 1 to 100 | 200,000 | 3 s | 0.1 µs |
| Random | 500,000 | 3 s | 0.1 µs |
| Random and sparse | 150,000 | 4 s | 0.1 µs |
| One long chain of rings | 110,000 | 23 s | 30 µs |

**Some networks take far longer.** The time can grow with the square or the cube of their size, and
a build has no limit on it. These are the slow ones that are known:

| Network | Nodes | To build | For twice the nodes |
|-|-:|-:|-:|
| A random tree | 200,000 | 11 s | 4 times as long |
| A chain | 20,000 | 6 s | 4 times |
| A ring | 20,000 | 19 s | 4 times |
| A grid, with capacities from 1 to 2^29 | 20,000 | 24 s | over 2 times |
| A ring whose sites each have a thin edge to one hub | 2,000 | 94 s | 8 times |

## What's proved
A *split* is any way to put the nodes on two sides. splits.stet and links.stet have the definitions.
- Every valid network gets its tree. `CutTree.new` ends without a panic, whatever the network's shape,
  and even with capacities at the limit of an Int.
- A strength is exactly the least capacity across any split that separates the pair.
- `links()` is a tree on all the nodes. The smallest value on its path between two nodes is their
  strength, and removing a link leaves the two sides of a weakest cut between its ends.
- A pair's cut has just the edges across a weakest split, in ascending order, and their capacities add
  up to the strength. No route between the two is left once those edges are removed.
- The weakest cut overall has nodes on both sides, and no such split has less capacity.
- The same list of edges always gives the same cuts, even where several tie.
- Two nodes share a group exactly when their strength meets the threshold, so raising the threshold
  only splits groups. No group is empty or has a node twice, and groups and members are in order.
- The hierarchy has just the groups of two or more nodes that any threshold gives, each once and with
  its least strength. They're weakest first, and each but the first is inside a weaker parent that
  lists it. `members` lists a group's nodes in ascending order.
- A network or a question is refused only for the reasons in the table, and always for those. The
  edge or node that a refusal names really has that fault.
- Every question ends without a panic, unless it asks for the members of a group that isn't there, or
  for the hierarchy of more than 2^32 nodes.

**Where the proofs stop.** They assume that memory doesn't run out, and say that a call ends but not
how soon. They rely on the claims of Stet's std and graph libraries, which are proved separately.

**Checked at run time too.** Each path that the search finds is checked against the capacities, each
link that moves against the cut that moves it, and each finished link against the capacity of its own
cut. It's proved that these checks always pass.

**Only tested:** the wording of refusals, which of several faults is named, and the demo. So is speed:
test/growth.sh checks that the work for sites around 1 to 30 hubs keeps in step with their number, and
other shapes are only measured, by bench/main.stet.

The tests also try the rules above without the claims' definitions. They compare small networks with a
model that tries every split, and those of up to 500 nodes with plain flows, in six shapes and with
capacities up to the limit of an Int. test/large.stet builds networks of 20,000 nodes.
slow/importer.sh, which CI doesn't run, adds the package to a new project and proves it there.
