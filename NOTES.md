# Notes

## Rules that must always hold
1. A strength is never overstated: no cheaper failure of edges separates the two nodes. It's the
   smallest value on their path in the tree.
2. A cut lists every edge with some capacity that's between its sides. Removing its edges really
   separates the pair, and their capacities add up to the strength.
3. A pair's cut is the same whichever of its nodes is named first, with every side flag reversed.
4. No pair of nodes is easier to separate than by the weakest cut overall, and removing its edges
   leaves the network in pieces.
5. Two nodes share a group exactly when their strength meets the threshold, so raising the
   threshold only ever splits groups.
6. Every valid network gets its tree, and so does a plan's list of edges. An invalid one is refused
   with a reason, and never gets a wrong answer.
7. Carrying out a plan gives exactly the strength that it states. No purchase within the offers
   reaches that strength for less, gets more from a budget than its plan, or reaches a target that
   was called out of reach.
8. Asking for a plan changes no other answer.

## Other rules
- No number stands for an edge that can't fail. So `Int.max_value()` beside any other capacity at the
  same node is refused, even if every strength would fit.
- Parallel edges count separately, in a cut's list too.
- An edge from a node to itself is allowed, and is never in a cut. An offer to lay or widen one is
  still checked for faults. Neither counts toward the limit on a node's capacities.
- Of several faults, the first that's met is named. A network's edges are taken in order, so a node
  can have too much capacity even if a negative one comes later. A question goes by its pair (the
  first node, the second, and whether they're the same), each offer in order (its edge or nodes, its
  price, its limit), a node's capacities, and then the budget or the target.
- A network in pieces still gets one tree, whose pieces are joined by links of strength 0. So all
  nodes share a group at a threshold of 0 or less, even if nothing connects them.
- Groups are numbered in the order of their lowest nodes, and list their members in ascending order.
- `groups` includes groups of one node, and the hierarchy lists those as `lone_nodes`.
