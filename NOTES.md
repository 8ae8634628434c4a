# Notes

## Rules that must always hold
1. A strength is never overstated: no cheaper failure of edges separates the two nodes.
2. Removing the edges of a cut really separates the pair, and their capacities add up to the
   strength.
3. The strength between two nodes is the smallest value on their path in the tree.
4. No pair of nodes is easier to separate than by the weakest cut overall.
5. Two nodes share a group exactly when their strength meets the threshold, so raising the
   threshold only ever splits groups.
6. Every valid network gets its tree. An invalid one is refused with a reason, and never gets a
   wrong answer.
7. Carrying out a plan gives exactly the strength that it states, and no purchase within the offers
   reaches that strength for less.
8. No purchase reaches a target that was called out of reach, or gets more strength from a budget
   than its plan.
9. A plan's list of edges always gets a tree, and asking for a plan changes no other answer.
10. A cut lists every edge with some capacity that's between its sides.
11. A pair's cut is the same whichever of its nodes is named first, with every side flag reversed.

## Other rules
- All nodes share a group at a threshold of 0 or less, even if nothing connects them.
- No number stands for an edge that can't fail. So `Int.max_value()` beside any other capacity at the
  same node is refused, even if every strength would fit.
- A grid at ordinary line rates, sites on a map, and sites with two routers on two hubs each build in
  10 seconds or less on one core, at 100,000 nodes and however they're numbered.
- A call has no limit on its time. The builds and plans that README.md lists as slow may stay slow.
- Parallel edges count separately, in a cut's list too. An edge from a node to itself is allowed,
  is never in a cut, and doesn't count toward the limit on a node's capacities.
- A network with several faults is refused for the first that's met, taking its edges in order. So a
  node can have too much capacity even if a negative one comes later.
- A dark edge counts as a route. A pair's cut lists one only if putting it back, with the rest of
  the list removed, would reconnect the pair. If several choices of dark edges would do, any may be
  listed, and not always the shortest.
- The weakest cut overall names no pair, so rule 2 asks that removing its edges leaves the network in
  pieces. It lists a dark edge only if putting that back would make the network whole again.
- A network in pieces still gets one tree, whose pieces are joined by links of strength 0.
- If several cuts tie, any one may be returned, but always the same one for the same list of edges.
- A cut lists its edges in ascending order. Groups are numbered in the order of their lowest nodes,
  and list their members in ascending order.
- `groups` includes groups of one node. The hierarchy has only groups of two or more, each once and
  weakest first, and lists the others as `lone_nodes`.
- Asking the hierarchy for the members of a group that it doesn't have is a caller's bug, and panics.
- A plan for 20,000 sites and up to 50,000 edges, with an offer on every edge, takes seconds at most,
  even with capacities in bits per second. The sites may be in a meshed core, metro rings and spurs, or
  hang directly from hubs. That promise leaves out the plans that README.md lists as slow.
- Among equally cheap plans, one with the fewest units in all is taken. If they still tie, any may be
  returned, but always the same one for the same input, which includes the order of the pair. A budget
  gets the very plan that its strength would get as a target.
- An offer to widen an edge from a node to itself is treated like one to lay such an edge. It's
  checked for faults, is never bought, and doesn't count toward the limit on a node's capacities.
- Bad offers are refused even if nothing needs buying. A request with several faults is refused for
  the first of these: the pair, each offer in order (its edge or nodes, its price, its limit), a
  node's capacities, and then the budget or the target.
