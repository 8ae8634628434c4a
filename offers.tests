import ./model { edges_of }
import ./purchases { lay, widen }

// A chain of three nodes, whose last also has an edge to itself.
fn chain() -> Network {
  Network.new(3, edges_of([(0, 1, 10), (1, 2, 10), (2, 2, 7)]))
}

fn check(offers: [Offer]) {
  network = chain()
  _ = Market.new(network, offers)
}

test "with everything bought, each offer is an edge after the network's own" {
  network = chain()
  market = Market.new(network, [lay(2, 0, 9, 5), widen(1, 4, 20), widen(1, 0, 0)])
  expect market.full.edges == network.edges + edges_of([(2, 0, 5), (1, 2, 20), (1, 2, 0)])
}

test "a bad offer is named by its position" {
  (good, stranger) = (widen(0, 1, 1), each(-1, 3, Int.min_value(), Int.max_value()))
  expect check([good, widen(stranger, 1, 1)]) fails OfferError.unknown_edge(1)
  expect check([good, lay(0, stranger, 1, 1)]) fails OfferError.unknown_node(1)
  expect check([good, lay(stranger, 0, 1, 0)]) fails OfferError.unknown_node(1)
  expect check([good, lay(stranger, stranger, 1, 1)]) fails OfferError.unknown_node(1)
  expect check([good, lay(1, 1, -1, 1)]) fails OfferError.negative_price(1)
  expect check([good, widen(2, 1, -1)]) fails OfferError.negative_limit(1)
}

test "a node's capacities have to fit with everything bought, apart from its edges to itself" {
  most = Int.max_value()
  expect check([lay(0, 2, 1, most - 10), lay(0, 0, 1, most), widen(2, 1, most)]) succeeds
  expect check([widen(0, 1, 1), lay(0, 2, 1, most - 10)]) fails OfferError.too_much_capacity(0)
  expect check([widen(1, 1, most - 19)]) fails OfferError.too_much_capacity(1)
}

test "the first bad offer is refused for its first fault, before any node's capacities" {
  huge = widen(0, 1, Int.max_value())
  expect check([huge, widen(9, -1, -1)]) fails OfferError.unknown_edge(1)
  expect check([huge, widen(0, -1, -1), widen(9, 1, 1)]) fails OfferError.negative_price(1)
}

test "a refusal names what to mend" {
  expect "{OfferError.unknown_edge(3)}" == "offer 3 widens an edge that isn't in the network"
  expect "{OfferError.unknown_node(3)}" == "offer 3 ends at a node that isn't in the network"
  expect "{OfferError.negative_price(3)}" == "offer 3 has a negative price"
  expect "{OfferError.negative_limit(3)}" == "offer 3 has a negative limit"
  expect "{OfferError.too_much_capacity(3)}"
    == "with every offer bought, the capacities at node 3 add up to more than an Int holds"
}

test "old edges keep their places, and the new ones that were bought follow in order" {
  network = chain()
  offers = [lay(2, 0, 1, 9), widen(1, 1, 9), lay(0, 1, 1, 9), widen(1, 1, 9), lay(1, 0, 1, 9)]
  market = Market.new(network, offers)
  expect market.upgraded([0, 0, 0, 0, 0]) == network.edges
  expect market.upgraded([1, 2, 0, 3, 4])
    == edges_of([(0, 1, 10), (1, 2, 15), (2, 2, 7), (2, 0, 1), (1, 0, 4)])
}

test "a purchase has a price unless one offer's part or the total doesn't fit" {
  (network, most) = (chain(), Int.max_value())
  market = Market.new(network, [widen(0, 3, 9), widen(1, most, 9)])
  expect market.price_of([5, 0]) == 15 and market.price_of([0, 1]) == most
  expect market.price_of([0, 2]) is none and market.price_of([1, 1]) is none
}
