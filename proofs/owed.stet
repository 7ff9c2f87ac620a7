// Somebody who owns nothing at the top of the owed nodes owns nothing of any of them. The equations
// alone don't say that of a circle with no way out, so this shows that no such circle has routes.

part of network

// The node is in the set, or else it only stands for nodes that are, as a pool does.
spec fn is_inside(in_set: [Bool], owners: [Split?], routes: Routes, node: Int) -> Bool {
  in_set.get(node) == true
    or (routes.has(node)
      and node < owners.size
      and owners[node] is some(split)
      and includes_owners(in_set, split))
}

spec fn ends_inside(in_set: [Bool], owners: [Split?], routes: Routes, split: Split) -> Bool {
  every stake in split.stakes { is_inside(in_set, owners, routes, stake.owner) }
}

spec fn routes_stay_inside(in_set: [Bool], owners: [Split?], routes: Routes) -> Bool {
  every node, known in routes.splits {
    if is_inside(in_set, owners, routes, node) and known is some(route) {
      ends_inside(in_set, owners, routes, route)
    }
  }
}

spec fn all_inside(in_set: [Bool], owners: [Split?], routes: Routes) -> [Bool] {
  claim result.size == owners.size
  claim every node in 0..owners.size { result[node] == is_inside(in_set, owners, routes, node) }

  range_list(0, owners.size).map(node => is_inside(in_set, owners, routes, node))
}

// A company's new route, and any others that changed with it, lead only where the owners do.
proof fn new_route_stays_inside(
  in_set: [Bool],
  known: [Split?],
  earlier: Routes,
  later: Routes,
  company: Size,
  owners: Split,
  pooled: Split,
) {
  require company < known.size == earlier.splits.size and known[company] is none
  require not earlier.has(company) and later.are_after(earlier, company, pooled)
  require every stake in pooled.stakes { stake.owner < known.size }
  require if includes_all_above(in_set, known) { routes_stay_inside(in_set, known, earlier) }
  require if includes_owners(in_set, owners) { ends_inside(in_set, known, earlier, pooled) }

  spec after = known.with_item_at(company, owners)

  claim if includes_all_above(in_set, after) { routes_stay_inside(in_set, after, later) }

  if includes_all_above(in_set, after) {
    // No earlier route leaves the nodes that are now inside, so no new one does.
    spec inside = all_inside(in_set, after, later)
    prove includes_all_above(inside, earlier.splits)
  }
}

// If a set's nodes own all of each other and all have routes, none is in the order from `first` on.
proof fn no_circle_has_routes(network: Network, in_set: [Bool], first: Int) {
  spec routes = network.routes

  require 0 <= first <= routes.order.size
  require in_set.size == network.owners.size, includes_all_above(in_set, network.owners)
  require every node, is_in in in_set { not is_in or network.passes_on(node) }

  claim every at in first..routes.order.size {
    not is_inside(in_set, network.owners, routes, routes.order[at])
  }

  decreases routes.order.size - first

  if first < routes.order.size {
    no_circle_has_routes(network, in_set, first + 1)

    // The set includes all that's above it, so the network's claim about routes applies to it.
    prove routes_stay_inside(in_set, network.owners, routes)
    spec node = routes.order[first]
    if is_inside(in_set, network.owners, routes, node) and routes.splits[node] is some(route) {
      // Its route would lead to another such node, which would have to come later.
      spec next = route.stakes[0].owner
      prove is_inside(in_set, network.owners, routes, next) and sends(routes.splits, node, next)
    }
  }
}

// The owed nodes of which they own the most would have to own all of each other.
pub proof fn owns_nothing_owed(network: Network, truth: Truth, most: Int) {
  require solves(truth, network.owners), most >= 0
  require every node, is_owed in network.is_owed {
    not is_owed or truth.of(node) <= if network.passes_on(node) { most } else { 0 }
  }

  claim every node, is_owed in network.is_owed { not is_owed or truth.of(node) == 0 }
  decreases most

  if most > 0 {
    spec most_owned = owned_exactly(network.is_owed, truth, most)
    prove every node, known in network.owners {
      if most_owned.get(node) == true and known is some(split) {
        includes_owners(most_owned, split)
      }
    } by {
      if known is some(split) { an_average_at_its_limit(truth, most, split.stakes) }
    }

    no_circle_has_routes(network, most_owned, 0)

    // So there are none, and the limit can come down.
    prove every node, is_most in most_owned { not is_most }
    owns_nothing_owed(network, truth, most - 1)
  }
}

spec fn owned_exactly(is_owed: [Bool], truth: Truth, owned: Int) -> [Bool] {
  claim result.size == is_owed.size
  claim every node in 0..is_owed.size {
    result[node] == (is_owed[node] and truth.of(node) == owned)
  }

  range_list(0, is_owed.size).map(node => is_owed[node] and truth.of(node) == owned)
}

proof fn an_average_at_its_limit(truth: Truth, most: Int, stakes: [Stake]) {
  require every stake in stakes { truth.of(stake.owner) <= most }

  spec limit = stakes.sum(stake => stake.weight) * most

  claim truth.through(stakes) <= limit
  claim truth.through(stakes) < limit or every stake in stakes { truth.of(stake.owner) == most }

  if not stakes.is_empty() {
    an_average_at_its_limit(truth, most, stakes[..stakes.size - 1])
  }
}
