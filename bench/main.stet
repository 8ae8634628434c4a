// Times the package on networks of several shapes. Its arguments are the number of nodes, and the
// name of a shape if just one is wanted.
import random { Rng }
import ../fixtures/wiring { Wiring, grid, sites_on_hubs, two_neighboring_hubs, with_capacities }
import ../weakcut { CutTree, Edge }

const query_count = 100_000

// A slow shape is only timed if it's named, since it can take minutes or days.
table Shape         | is_slow: Bool {
  random_dense      | false
  random_sparse     | false
  hubs              | false
  two_of_three_hubs | false
  tree              | false
  grid              | false
  even_grid         | false
  chain_of_rings    | false
  uneven_grid       | true
  chain             | true
  ring              | true
  ring_with_backups | true
}

fn Shape.wired(self, node_count: Size, edit rng: Rng) -> Wiring {
  var ends = Wiring()
  match self {
    :random_dense => for node in 1..node_count {
      for _ in 0..5 { ends.push((node, rng.below(node_count))) }
    }
    :random_sparse => for node in 1..node_count {
      ends.push((node, rng.below(node)))
      if rng.chance(0.5) { ends.push((node, rng.below(node_count))) }
    }
    // A node is likelier to get another edge the more that it has.
    :hubs => for node in 1..node_count {
      for _ in 0..rng.between(1, 3) {
        (a, b) = rng.choice(ends) else (0, 0)
        ends.push((node, if rng.chance(0.5) { a } else { b }))
      }
    }
    :two_of_three_hubs => ends = sites_on_hubs(node_count, 3, site => two_neighboring_hubs(site, 3))
    :grid | :even_grid | :uneven_grid => ends = grid(node_count)
    :chain_of_rings => for node in 1..node_count {
      ends.push((node, node - 1))
      if node % 10 == 0 { ends.push((node, node - 10)) }
    }
    :tree => for node in 1..node_count { ends.push((node, rng.below(node))) }
    :chain => for node in 1..node_count { ends.push((node, node - 1)) }
    :ring => for node in 1..node_count {
      ends.push((node, node - 1))
      if node == 1 { ends.push((0, node_count - 1)) }
    }
    // Node 0 is a hub, which each site of the ring has a thin edge to.
    :ring_with_backups => for node in 1..node_count {
      ends.extend([(node, node % (node_count - 1) + 1), (node, 0)])
    }
  }

  ends
}

fn Shape.edges(self, node_count: Size, edit rng: Rng) -> List<Edge> {
  ends = @wired(node_count, edit rng)
  with_capacities(ends, (_, b) => match self {
    :even_grid => 1
    :uneven_grid => 1 << rng.below(30)
    :ring_with_backups => if b == 0 { 1 } else { 1000 * rng.between(1, 100) }
    else => rng.between(1, 100)
  })
}

fn usage() -> u8 {
  Log.line("usage: bench NODES [SHAPE], where NODES is at least 2")
  2
}

fn main() -> u8 {
  arguments = Env.args()
  node_count = arguments.first()?.to_int() else return usage()
  shapes = Shape.all.filter(shape => match arguments {
    [_] => not shape.is_slow
    [_, name] => name == shape.name
    else => false
  })

  if node_count < 2 or shapes.is_empty() { return usage() }

  for shape in shapes {
    var rng = random.new(1)
    edges = shape.edges(node_count, edit rng)
    start = Clock.monotonic()
    tree = CutTree.new(node_count, edges)
    built = Clock.monotonic()

    // The total is printed so that two versions of the package can be compared.
    var total = 0
    for _ in 0..query_count {
      a = rng.below(node_count)
      total += tree.strength(a, (a + rng.between(1, node_count - 1)) % node_count)
    }

    Console.print("{shape.name}: {edges.size} edges, built in {(built - start).ms()} ms")
    Console.print(
      "  {query_count} strengths total {total}, in {(Clock.monotonic() - built).ms()} ms"
    )
  }

  0
}
