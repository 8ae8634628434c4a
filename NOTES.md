# Notes

## Open questions about the spec
- **Do two nodes have a group in common at a threshold of 0 if nothing connects them?** Yes. Their
  strength is 0, which meets the threshold, so all nodes are in one group at 0 and below.
- **What is a node's strength with itself?** No cut separates a node from itself, so asking fails.
- **Is a negative capacity an "integer capacity"?** No. Such an edge is refused, since a tree can't
  hold the weakest cuts of a network that has one.
- **How large a network has to be quick?** The spec doesn't say. Most shapes take seconds for 100,000
  nodes, but README.md lists some whose time grows with the square or the cube of their size. Cutting
  the network at its bridges first should mend chains and trees. The cube needs another kind of flow
  search than whole paths, with new proofs.
- **May a very large capacity stand for an edge that can't fail?** Only while each node's capacities
  add up to an Int. So `Int.max_value()` beside any other capacity is refused, even if every strength
  would fit. Counting in 128 bits would accept it, but each edge would take more memory.

## Rules that must always hold
1. A strength is never overstated: no cheaper failure of edges separates the two nodes.
2. Removing the edges of a cut really separates the pair, and their capacities add up to the
   strength.
3. The strength between two nodes is the smallest value on their path in the tree.
4. No pair of nodes is easier to separate than by the weakest cut overall.
5. Two nodes share a group exactly when their strength meets the threshold, so raising the
   threshold only ever splits groups.
6. Every valid network gets its tree. An invalid one is refused with a reason, and never gets a
   wrong answer.

## Other rules
- Parallel edges count separately, and a cut lists each. An edge from a node to itself is allowed,
  is never in a cut, and doesn't count toward the limit on a node's capacities.
- A network with several faults is refused for the first that's met, taking its edges in order. So a
  node can have too much capacity even if a negative one comes later.
- An edge of capacity 0 still connects its ends, so a cut lists it if it's between the two sides.
- A network in pieces still gets one tree, whose pieces are joined by links of strength 0.
- If several cuts tie, any one may be returned, but always the same one for the same list of edges.
- A cut lists its edges in ascending order. Groups are numbered in the order of their lowest nodes,
  and list their members in ascending order.
- `groups` includes groups of one node. The hierarchy has only groups of two or more, each once and
  weakest first, and lists the others as `lone_nodes`.
- Asking the hierarchy for the members of a group that it doesn't have is a caller's bug, and panics.
