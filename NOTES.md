# Notes

## Open questions about the spec
- **Do two nodes have a group in common at a threshold of 0 if nothing connects them?** Yes. Their
  strength is 0, which meets the threshold, so all nodes are in one group at 0 and below.
- **What is a node's strength with itself?** No cut separates a node from itself, so asking fails.
- **Is a negative capacity an "integer capacity"?** No. Such an edge is refused, since a tree can't
  hold the weakest cuts of a network that has one.

## Rules that must always hold
1. A strength is never overstated: no cheaper failure of edges separates the two nodes.
2. Removing the edges of a cut really separates the pair, and their capacities add up to the
   strength.
3. The strength between two nodes is the smallest value on their path in the tree.
4. No pair of nodes is easier to separate than by the weakest cut overall.
5. Two nodes share a group exactly when their strength meets the threshold, so raising the
   threshold only ever splits groups.
6. Every valid network gets its tree. An invalid one is refused with a reason, and never gets a
   wrong answer.
