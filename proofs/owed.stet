// Somebody who owns nothing at the top of the owed nodes owns nothing of any of them. The equations
// alone don't say that of a circle with no way out, so this shows that no such circle has routes.

part of network

// The node is marked, or else it only stands for nodes that are, as a pool does.
spec fn is_inside(marks: [Bool], routes: [Split?], node: Int) -> Bool {
  marks.get(node) == true
    or (0 <= node < routes.size and routes[node] is some(route) and are_marked(marks, route))
}

spec fn ends_inside(marks: [Bool], routes: [Split?], split: Split) -> Bool {
  every stake in split.stakes { is_inside(marks, routes, stake.owner) }
}

spec fn routes_stay_inside(marks: [Bool], routes: [Split?]) -> Bool {
  every node, known in routes {
    if marks.get(node) == true and known is some(route) { ends_inside(marks, routes, route) }
  }
}

spec fn is_all_inside(marks: [Bool], routes: [Split?], flow: Flow) -> Bool {
  every node, amount in flow.amounts { amount == 0 or is_inside(marks, routes, node) }
}

// If marked nodes own all of each other and all have routes, none is in the order from `first` on.
proof fn no_circle_has_routes(network: Network, marks: [Bool], first: Int) {
  require 0 <= first <= network.order.size
  require marks.size == network.owners.size, is_closed(marks, network.owners)
  require every node, is_marked in marks { not is_marked or network.passes_on(node) }
  claim every at in first..network.order.size {
    not is_inside(marks, network.routes, network.order[at])
  }

  decreases network.order.size - first

  if first < network.order.size {
    no_circle_has_routes(network, marks, first + 1)

    // The marks are closed, so the network's claim about routes applies to them.
    prove routes_stay_inside(marks, network.routes)
    spec node = network.order[first]
    if is_inside(marks, network.routes, node) and network.routes[node] is some(route) {
      // Its route would lead to another such node, which would have to come later.
      spec next = route.stakes[0].owner
      prove is_inside(marks, network.routes, next) and sends(network.routes, node, next)
    }
  }
}

// The owed nodes of which they own the most would have to own all of each other.
pub proof fn owns_nothing_owed(network: Network, truth: Truth, most: Int) {
  require solves(truth, network.owners), most >= 0
  require every node, is_owed in network.is_owed {
    not is_owed or truth.of(node) <= if network.passes_on(node) { most } else { 0 }
  }

  claim every node, is_owed in network.is_owed { not is_owed or truth.of(node) == 0 }
  decreases most

  if most > 0 {
    spec marks = owned_exactly(network.is_owed, truth, most)
    prove every node, known in network.owners {
      if marks.get(node) == true and known is some(split) { are_marked(marks, split) }
    } by {
      if known is some(split) { an_average_at_its_limit(truth, most, split.stakes) }
    }

    no_circle_has_routes(network, marks, 0)

    // So there are none, and the limit can come down.
    prove every node, is_marked in marks { not is_marked }
    owns_nothing_owed(network, truth, most - 1)
  }
}

spec fn owned_exactly(marks: [Bool], truth: Truth, owned: Int) -> [Bool] {
  claim result.size == marks.size
  claim every node, is_marked in marks { result[node] == (is_marked and truth.of(node) == owned) }

  range_list(0, marks.size).map(node => marks[node] and truth.of(node) == owned)
}

proof fn an_average_at_its_limit(truth: Truth, most: Int, stakes: [Stake]) {
  require every stake in stakes { truth.of(stake.owner) <= most }

  spec limit = stakes.sum(stake => stake.weight) * most

  claim truth.through(stakes) <= limit
  claim truth.through(stakes) < limit or every stake in stakes { truth.of(stake.owner) == most }

  if not stakes.is_empty() {
    an_average_at_its_limit(truth, most, stakes[..stakes.size - 1])
  }
}
