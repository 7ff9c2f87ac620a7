// Carries a business's shares up through the companies whose owners are known.
//
// The route of a company that closes a loop lists every exit. A pool is a node that stands for many
// owners who can't be in a loop, and makes them a single exit.

part proofs/owed

import ./flow { Flow, Scale, Split, Stake, Truth, is_subset }
import ./routes {
  Routes, includes_owners, fits, includes_all_above, push_along, sends, stays_within,
}
import ./shares { whole }

// The node where the whole starts.
pub const business = 0

pub type Network {
  // Each node's direct owners, if they're known.
  pub readonly owners: List<Split?>,
  pub readonly routes: Routes,
  pub readonly flow: Flow,
  // The nodes that rounding has left short, and all who are known to own any part of them.
  pub readonly is_owed: List<Bool>,
}
  claim business < @owners.size
    and @owners.size == @routes.splits.size == @flow.amounts.size == @is_owed.size
  // Nothing is left behind at a node that has a route.
  claim every node, route in @routes.splits {
    route is none or (@flow.amounts[node] == 0 and @owners[node] is not none)
  }

  claim stays_within(@owners)
  claim every known in @owners {
    if known is some(split) { split.is_complete() }
  }

  // Whatever the truth is, if it solves the known owners' equations, the flow credits nobody with
  // more.
  claim every truth: Truth {
    if solves(truth, @owners) {
      fits(truth, @routes.splits) and truth.share_of(@flow.amounts) <= whole * truth.of(business)
    }
  }

  // Nor does it if the rounding is credited to somebody who owns all of the nodes that are short.
  claim every truth: Truth, scale: Scale {
    if solves(truth, @owners) and truth.has_all_of(@flow.is_short, scale.all) {
      @flow.with_rounding(truth, scale.all) <= whole * truth.of(business)
    }
  }

  claim is_subset(@flow.is_short, @is_owed) and includes_all_above(@is_owed, @owners)
  // Every route leads only where the known owners do.
  claim every in_set: List<Bool> {
    if includes_all_above(in_set, @owners) { routes_stay_inside(in_set, @owners, @routes) }
  }

// The truth solves the ownership equation of every node whose owners are known.
pub spec fn solves(truth: Truth, splits: [Split?]) -> Bool {
  every node, known in splits {
    if known is some(split) { truth.through(split.stakes) == split.total * truth.of(node) }
  }
}

// Whether a node sends on all that reaches it, so that it holds nothing.
pub spec fn Network.passes_on(self, node: Int) -> Bool {
  claim if result { 0 <= node < @flow.amounts.size and @flow.amounts[node] == 0 }

  @routes.has(node)
}

// Everybody owns as much through the one split as through the other, and both lead to the same
// nodes.
pub spec fn Network.stands_for(self, pooled: Split, owners: Split) -> Bool {
  pooled.total == owners.total
    and (every stake in pooled.stakes { stake.owner < @owners.size })
    and (every in_set: List<Bool> {
      if includes_owners(in_set, owners) { ends_inside(in_set, @owners, @routes, pooled) }
    })
    and every truth: Truth {
      if solves(truth, @owners) { truth.through(pooled.stakes) == truth.through(owners.stakes) }
    }
}

pub fn Network.new() -> Network {
  claim result.owners == [none]
    and result.flow.amounts == [whole]
    and not result.passes_on(business)

  var routes = Routes.new()
  routes.add_node()
  Network { owners: [none], routes, flow: Flow.starting_at(business, 1), is_owed: [false] }
}

pub fn Network.add_node(edit self) -> Size {
  claim result == old @owners.size and @owners == old @owners + [none]
  claim @flow.amounts == old @flow.amounts + [0] and @flow.rounding == old @flow.rounding
  claim @is_owed == old @is_owed + [false]
  claim every node: Int { @passes_on(node) == (old self).passes_on(node) }

  @owners.push(none)
  @routes.add_node()
  @flow.add_node()
  @is_owed.push(false)
  @owners.size - 1
}

// Adds a node that passes what reaches it to these people, and returns it.
pub fn Network.add_pool(edit self, people: Split) -> Size {
  proved require people.is_complete()
    and every stake in people.stakes { stake.owner < @owners.size }
  claim result == old @owners.size and @owners == old @owners + [people]
  claim @routes.splits == old @routes.splits + [people]
  claim @flow.amounts == old @flow.amounts + [0] and @flow.rounding == old @flow.rounding
  claim @is_owed == old @is_owed + [false]
  claim every node: Int {
    @passes_on(node) == (node == result or (old self).passes_on(node))
  }

  @owners.push(people)
  @routes.add_routed_node(people)
  @flow.add_node()
  @is_owed.push(false)
  @owners.size - 1
}

// In a closed loop, companies own all of each other, so the shares have nowhere to go.
pub type Outcome = passed_on | closed_loop

// Records a company's owners, and pushes what has reached it as far up as it can go. It goes by
// `pooled`, which is the same split, though a pool may stand for some of the owners.
pub fn Network.connect(edit self, company: Size, owners: Split, pooled: Split) -> Outcome {
  require @owners[company] is none
  proved require owners.is_complete()
    and every stake in owners.stakes { stake.owner < @owners.size }
  proved require @stands_for(pooled, owners)
  claim @owners == (old @owners).with_item_at(company, owners)
  claim every node in 0..@owners.size {
    @passes_on(node)
      == if node == company { result == :passed_on } else { (old self).passes_on(node) }
  }

  // A node that keeps what reaches it never loses any, and nor does rounding.
  claim @flow.rounding >= old @flow.rounding and is_subset(old @is_owed, @is_owed)
  claim every node, amount in @flow.amounts {
    @passes_on(node) or amount >= (old @flow.amounts)[node]
  }

  @owners[company] = owners
  if @is_owed[company] {
    spread_owed(@owners, owners.stakes.map(stake => stake.owner), edit @is_owed)
  }

  spec before = @routes
  if not @routes.add(company, pooled) { return :closed_loop }
  prove every in_set: List<Bool> {
    if includes_all_above(in_set, @owners) { routes_stay_inside(in_set, @owners, @routes) }
  } by {
    new_route_stays_inside(in_set, old @owners, before, @routes, company, owners, pooled)
  }

  push_along(@routes.splits, @routes.order, edit @flow)
  for node, is_short in @flow.is_short {
    invariant is_subset(old @is_owed, @is_owed) and includes_all_above(@is_owed, @owners)
    invariant every earlier in 0..node { not @flow.is_short[earlier] or @is_owed[earlier] }

    if is_short and not @is_owed[node] { spread_owed(@owners, [node], edit @is_owed) }
  }

  :passed_on
}

// Makes these nodes owed, and all that's above them. It needn't go past one that's owed already.
fn spread_owed(owners: [Split?], take pending: List<Size>, edit is_owed: [Bool]) {
  proved require is_owed.size == owners.size and stays_within(owners)
  proved require every node in pending { node < is_owed.size }
  proved require is_spread_but_for(is_owed, owners, pending)
  claim is_subset(old is_owed, is_owed) and includes_all_above(is_owed, owners)
  claim every node in old pending { is_owed[node] }

  while pending.pop() is some(node) {
    invariant is_subset(old is_owed, is_owed) and is_spread_but_for(is_owed, owners, pending)
    invariant every each in old pending { is_owed[each] or pending.has(each) }
    decreases (is_owed.count(owed => not owed), pending.size)

    if is_owed[node] { continue }

    is_owed[node] = true
    if owners[node] is some(split) { pending.append(split.stakes.map(stake => stake.owner)) }
  }
}

// Each known owner of an owed node is owed too, or is about to be.
spec fn is_spread_but_for(is_owed: [Bool], owners: [Split?], pending: [Size]) -> Bool {
  every node, known in owners {
    if is_owed.get(node) == true and known is some(split) {
      every stake in split.stakes { is_owed.get(stake.owner) == true or pending.has(stake.owner) }
    }
  }
}
