import ./model { edges_of }
import ./network { Network }
import ./shapes { Capacities, Shape, shaped }

// The flow from node 0 that one descent sends to a goal.
fn sent(network: Network, goal: Size, effort: Int) -> Int {
  var descent = Descent.new(network.node_count()), flow = Flow.new(network)
  descent.send(Arcs.new(network), edit flow, goal, effort, node => node == goal)
  flow.value
}

// Nodes 0 to 19 are a wide chain, but for one thin edge in the middle, which 20 and 21 go round.
fn detour() -> Network {
  chain = List.filled_by(19, node => (node, node + 1, if node == 9 { 2 } else { 50 }))
  Network.new(22, edges_of(chain + [(9, 20, 7), (20, 21, 7), (21, 10, 7)]))
}

test "paths of different lengths are found from one survey" { expect sent(detour(), 19, 100) == 9 }

test "nothing is sent to a goal that's too far for the effort, or can't be reached" {
  expect sent(detour(), 19, 5) == 0
  expect sent(Network.new(3, edges_of([(0, 1, 5)])), 2, 100) == 0
}

test "a descent finds a path if there is one, whatever the shape and capacities" {
  given = shaped(each(0..5), 200, each(Shape.all), each(Capacities.all))
  (amount, most) = (sent(Network.new(200, given.edges), 1, 2000), given.max_flow(0, 1))
  expect amount <= most and (amount > 0) == (most > 0)
}
