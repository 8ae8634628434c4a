#!/bin/sh
# Checks that the work of building a tree, of a cut among dark edges and of a plan for two hubs keeps
# in step with the network's size. It counts work and doesn't time it, so a busy machine can't change
# the verdict.
set -e

# The work of some code, which can use the networks of fixtures/everyday.stet.
cost() {
  stet eval fixtures/everyday.stet --cost "$1" |
    sed -n '/=> ok$/,$s/.*cost: \([0-9]*\) units of work.*/\1/p'
}

# The work for a network of $1 nodes, whose edges $2 makes from `node_count`. If there's a $3, it's a
# call to make on the tree.
work() { cost "node_count = $1; _ = weakcut.CutTree.new(node_count, $2)$3"; }

# Four times the nodes take 4 times the work if it's linear, and 16 times if it's quadratic.
compare() {
  echo "$1: $2 units of work for 2,000 nodes, and $3 for 8,000"
  [ "$3" -lt $((6 * $2)) ] || status=1
}

check() { compare "$1$2" "$(work 2000 "$1" "$2")" "$(work 8000 "$1" "$2")"; }

# The work of the call $4 for $1 nodes on $2 hubs, with prices from 1 to $3.
plan_work() {
  edges="edges = sites_on_two_hubs($1, $2, 2)"
  offers="var rng = random.new(1); offers = wiring.offers_on(edges, $3, edit rng)"
  cost "$edges; $offers; tree = weakcut.CutTree.new($1, edges); _ = tree.$4"
}

status=0
for hubs in 1 2 3 5 12 30; do
  for edges_per_site in 1 2 4; do
    for has_backbone in false true; do
      check "sites_on_random_hubs(node_count, $hubs, $edges_per_site, $has_backbone)"
    done
  done
done

# The edges inside a site may be like its others, much wider, or wider than all of a hub's together.
for hubs in 2 5; do
  for routers in 2 3 8; do
    for inner in 100 1000 1000000000; do
      check "routers_on_hubs(node_count, $hubs, $routers, $inner)"
    done
  done
done

check "planned_sites(node_count)" ".cut(0, 1)"
check "planned_sites(node_count)" ".weakest_cut()"

for hubs in 3 4 6; do
  for dearest in 1 100; do
    pair="0, $((hubs / 2))"
    for call in "plan_for_budget($pair, offers, 0)" \
      "plan_for_target($pair, offers, 2 * tree.strength($pair))"; do
      compare "$hubs hubs, prices to $dearest, $call" \
        "$(plan_work 2000 $hubs $dearest "$call")" "$(plan_work 8000 $hubs $dearest "$call")"
    done
  done
done

# On a grid or a map, each flow has to spread out before it finds its sinks. That's more work for
# each node, but it mustn't depend much on the draw or the numbering.
for kind in line_rate_grid sites_on_map; do
  for edges in "$kind(10000, 2)" "$kind(10000, 3)" "shuffled(10000, $kind(10000, 4))"; do
    units=$(work 10000 "$edges")
    echo "$edges: $units units of work"
    [ "$units" -lt 1800000000 ] || status=1
  done
done

exit $status
