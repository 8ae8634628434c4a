#!/bin/sh
# Checks that the work of building a tree, and of a cut among dark edges, keeps in step with the
# network's size. It counts work and doesn't time it, so a busy machine can't change the verdict.
set -e

# The work for a network of $1 nodes, which a helper in shapes.tests makes from `node_count`. If
# there's a $3, it's a call to make on the tree.
work() {
  stet eval weakcut.stet --cost "node_count = $1; _ = tree_of(shapes.$2)$3" |
    sed -n '/=> ok$/,$s/.*cost: \([0-9]*\) units of work.*/\1/p'
}

# Four times the nodes take 4 times the work if it's linear, and 16 times if it's quadratic.
check() {
  small=$(work 2000 "$1" "$2")
  large=$(work 8000 "$1" "$2")
  echo "$1$2: $small units of work for 2,000 nodes, and $large for 8,000"
  [ "$large" -lt $((6 * small)) ] || status=1
}

status=0
for hubs in 1 2 3 5 12 30; do
  for edges_per_site in 1 2 4; do
    for has_backbone in false true; do
      check "sites_on_hubs(node_count, $hubs, $edges_per_site, $has_backbone)"
    done
  done
done

# The edges inside a site may be like its others, much wider, or wider than all of a hub's together.
for hubs in 2 5; do
  for routers in 2 3 8; do
    for inner in 100 1000 1000000000; do
      check "routers_on_hubs(node_count, $hubs, $routers, $inner)"
    done
  done
done

check "planned_sites(node_count)" ".cut(0, 1)"
check "planned_sites(node_count)" ".weakest_cut()"

exit $status
