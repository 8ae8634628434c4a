// Checks that everyday networks of 100,000 nodes each build in 10 seconds, with other draws and
// numberings than the tests have. It takes two minutes, and needs a quiet machine:
// stet build slow/ten_seconds.stet -o tmp/ten_seconds && tmp/ten_seconds
import random
import ../fixtures/checks { confirm, timed_build }
import ../fixtures/everyday { line_rate_grid, shuffled, sites_on_map, two_routers }
import ../weakcut { Edge }

const size = 100_000

// The strengths of the tree's links, which don't depend on how the nodes are numbered.
fn strengths_of(network: Str, edges: [Edge]) -> List<Int> {
  timed_build(network, 10s, size, edges).links().map(link => link.strength).sorted()
}

fn check(network: Str, edges: [Edge]) {
  confirm(
    "{network} has the same strengths in any numbering",
    strengths_of(network, edges) == strengths_of("{network}, shuffled", shuffled(size, edges)),
  )
}

fn main() {
  for seed in 2..=5 {
    var rng = random.new(seed)
    between = [10, 100, 1000, 1 << 40][seed - 2]
    check("two routers {seed}", two_routers(size, between, (_, _) => rng.between(1, 100)))
    check("grid {seed}", line_rate_grid(size, seed))
    check("map {seed}", sites_on_map(size, seed))
  }
}
