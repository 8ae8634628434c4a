// Builds the trees of everyday networks of 100,000 nodes, which has to take seconds.
import ../fixtures/checks { confirm, timed_build }
import ../fixtures/everyday { line_rate_grid, sites_on_map, two_routers }
import ../weakcut { Edge }

// Each of the answers is a pair and its strength.
fn check(
  network: Str,
  node_count: Size,
  edges: [Edge],
  limit: Duration,
  answers: [(Int, Int, Int)],
) {
  tree = timed_build(network, limit, node_count, edges)
  for (a, b, strength) in answers {
    found = tree.strength(a, b)
    confirm("{network}: {a} and {b} have {strength}, and got {found}", found == strength)
  }
}

fn check_two_routers() {
  varied = two_routers(100_000, 1000, (site, hub) => 1 + site % [97, 89][hub])
  check("two routers", 100_000, varied, 10s, [(0, 1, 1_568_968), (0, 99_999, 141)])
  equal = two_routers(100_000, 100, (_, _) => 10) + [Edge { a: 0, b: 1, capacity: 400 }]
  check("two routers, equal lines", 100_000, equal, 10s, [(0, 1, 500_390), (0, 99_999, 20)])
}

// These two take a few seconds each, and their limit leaves room for a busy machine.
fn check_grid_and_map() {
  grid = [(0, 99_855, 11), (25_000, 75_000, 151), (50_000, 50_001, 121)]
  check("map", 100_000, sites_on_map(100_000, 1), 30s, [(0, 1, 259), (0, 99_999, 250)])
  check("grid", 99_856, line_rate_grid(99_856, 1), 30s, grid)
}

fn main() {
  check_two_routers()
  check_grid_and_map()
}
