// Times the package on networks of several shapes. Its argument is the number of nodes.
import random { Rng }
import ../weakcut { CutTree, Edge }

const query_count = 100_000

type Shape = random_dense | random_sparse | hubs | grid | even_grid | chain_of_rings

fn edges_of(shape: Shape, node_count: Size, edit rng: Rng) -> List<Edge> {
  var ends = List<(Int, Int)>()
  width = node_count.isqrt()
  for node in 1..node_count {
    match shape {
      :random_dense => for _ in 0..5 { ends.push((node, rng.below(node_count))) }
      :random_sparse => {
        ends.push((node, rng.below(node)))
        if rng.chance(0.5) { ends.push((node, rng.below(node_count))) }
      }
      // A node is likelier to get another edge the more that it has.
      :hubs => for _ in 0..rng.between(1, 3) {
        (a, b) = rng.choice(ends) else (0, 0)
        ends.push((node, if rng.chance(0.5) { a } else { b }))
      }
      :grid | :even_grid => {
        if node % width > 0 { ends.push((node, node - 1)) }
        if node >= width { ends.push((node, node - width)) }
      }
      :chain_of_rings => {
        ends.push((node, node - 1))
        if node % 10 == 0 { ends.push((node, node - 10)) }
      }
    }
  }

  ends.map(((a, b)) => Edge {
    a,
    b,
    capacity: if shape is :even_grid { 1 } else { rng.between(1, 100) },
  })
}

fn usage() -> u8 {
  Log.line("usage: bench NODES, where NODES is at least 2")
  2
}

fn main() -> u8 {
  [argument] = Env.args() else return usage()
  node_count = argument.to_int() else return usage()
  if node_count < 2 { return usage() }

  for shape in Shape.all {
    var rng = random.new(1)
    edges = edges_of(shape, node_count, edit rng)
    start = Clock.monotonic()
    tree = CutTree.new(node_count, edges)
    built = Clock.monotonic()

    // The total is printed so that two versions of the package can be compared.
    var total = 0
    for _ in 0..query_count {
      a = rng.below(node_count)
      total += tree.strength(a, (a + rng.between(1, node_count - 1)) % node_count)
    }

    Console.print("{shape.name}: {edges.size} edges, built in {(built - start).ms()} ms")
    Console.print(
      "  {query_count} strengths total {total}, in {(Clock.monotonic() - built).ms()} ms"
    )
  }

  0
}
