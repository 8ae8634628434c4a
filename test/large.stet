// Builds the trees of large networks whose answers are known by their shape, or from each other.
import random
import ../fixtures/checks { confirm }
import ../weakcut { CutTree, Edge }

const size = 20_000

// Its tree and its hierarchy are as deep as they can be.
fn check_chain() {
  edges = List.filled_by(size - 1, node => Edge { a: node, b: node + 1, capacity: node + 1 })
  tree = CutTree.new(size, edges)
  nested = tree.hierarchy()
  confirm("chain", tree.cut(size - 1, 7).edges == [7] and tree.groups(100).members.size == 100)
  confirm("chain", nested.groups.size == size - 1 and nested.members(0).size == size)
}

// Every site has an edge to each of two hubs.
fn check_two_hubs() {
  edges = List.filled_by(2 * size, at => Edge { a: at % 2, b: 2 + at / 2, capacity: 3 + at % 2 })
  tree = CutTree.new(size + 2, edges)
  confirm("two hubs", tree.strength(0, 1) == 3 * size and tree.strength(2, size) == 7)
}

// On a grid that wraps around, every pair has four separate routes.
fn check_torus() {
  width = size.isqrt()
  var edges = List<Edge>()
  for node in 0..width * width {
    edges.push(Edge { a: node, b: node - node % width + (node + 1) % width, capacity: 1 })
    edges.push(Edge { a: node, b: (node + width) % (width * width), capacity: 1 })
  }

  confirm("torus", CutTree.new(width * width, edges).links().all(link => link.strength == 4))
}

fn check_pieces() {
  edges = List.filled_by(size / 4, at => Edge { a: 2 * at, b: 2 * at + 1, capacity: at + 1 })
  tree = CutTree.new(size, edges)
  confirm("pieces", tree.groups(1).members.size == size - edges.size)
  confirm("pieces", tree.weakest_cut()?.strength == 0)
}

// Two hubs each have a long chain of planned sites, whose far ends may meet.
fn check_dark_chains() {
  var edges = List.filled_by(size - 2, node => Edge { a: node, b: node + 2, capacity: 0 })
  edges.push(Edge { a: 0, b: 1, capacity: 5 })
  confirm("dark chains", CutTree.new(size, edges).cut(0, 1).edges == [size - 2])
  confirm("dark chains", CutTree.new(size + 1, edges).weakest_cut()?.edges.size == 0)

  edges.push(Edge { a: size - 2, b: size - 1, capacity: 0 })
  tree = CutTree.new(size, edges)
  confirm("dark ring", tree.cut(0, 1).edges.size == 2 and tree.weakest_cut()?.edges.size == 2)
}

// Multiplying every capacity multiplies every strength, even if that takes a node to its limit.
fn check_scaled_to_the_limit() {
  var rng = random.new(1), edges = List<Edge>(), degrees = List.filled(size, 0)
  for _ in 0..2 * size {
    edge = Edge { a: rng.below(size), b: rng.below(size), capacity: rng.between(1, 5) }
    edges.push(edge)
    for end in [edge.a, edge.b] { degrees[end] += edge.capacity }
  }

  factor = Int.max_value() / (degrees.max() else panic("there are nodes"))
  small = CutTree.new(size, edges)
  huge = CutTree.new(size, edges.map(edge => Edge { ..edge, capacity: edge.capacity * factor }))
  confirm(
    "scaled",
    small.links().all(link => huge.strength(link.a, link.b) == link.strength * factor),
  )
}

fn main() {
  check_chain()
  check_two_hubs()
  check_torus()
  check_pieces()
  check_dark_chains()
  check_scaled_to_the_limit()
}
