// Carries a business's shares up through the companies whose owners are known.
//
// Pushing shares round a loop until they drain away can take billions of laps, or never end. So
// when a company closes a loop, one trial lap measures where its shares leave the loop, and those
// exits become its route. That adds up every lap at once, and keeps the routes free of loops.
//
// A route lists every exit, so each loop through a company would copy its whole register. A pool
// is a node that stands for many owners who can't be in a loop, and makes them a single exit.

part proofs/network, proofs/owed

import ./flow { Flow, Scale, Split, Stake, Truth, keeps_marks }
import ./shares { whole }

// The node where the whole starts.
pub const business = 0

pub type Network {
  // Each node's direct owners, if they're known.
  pub readonly owners: List<Split?>,
  // Where each node sends what reaches it. A node with no route keeps it.
  pub readonly routes: List<Split?>,
  // The nodes that have routes, each before those that it sends to.
  order: List<Size>,
  pub readonly flow: Flow,
  // Marks the nodes that rounding has left short, and all who are known to own any part of them.
  pub readonly is_owed: List<Bool>,
}
  claim business < @owners.size
    and @owners.size == @routes.size == @flow.amounts.size == @is_owed.size
  // Nothing is left behind at a node that has a route.
  claim every node, route in @routes {
    route is none or (@flow.amounts[node] == 0 and @owners[node] is not none and @order.has(node))
  }

  claim every node in @order { node < @routes.size and @routes[node] is not none }
  claim goes_one_way(@routes, @order)
  claim stays_within(@owners) and stays_within(@routes)
  claim every known in @owners {
    if known is some(split) { split.is_complete() }
  }

  // Whatever the truth is, if it solves the known owners' equations, the flow credits nobody with
  // more.
  claim every truth: Truth {
    if solves(truth, @owners) {
      fits(truth, @routes) and truth.share_of(@flow.amounts) <= whole * truth.of(business)
    }
  }

  // Nor does it if the rounding is credited to somebody who owns all of the nodes that are short.
  claim every truth: Truth, scale: Scale {
    if solves(truth, @owners) and truth.has_all_of(@flow.is_short, scale.all) {
      @flow.with_rounding(truth, scale.all) <= whole * truth.of(business)
    }
  }

  claim keeps_marks(@flow.is_short, @is_owed) and is_closed(@is_owed, @owners)
  // Every route leads somewhere, and only where the known owners do.
  claim every known in @routes {
    if known is some(route) { not route.stakes.is_empty() }
  }

  claim every marks: List<Bool> {
    if is_closed(marks, @owners) { routes_stay_inside(marks, @routes) }
  }

// The marks include every known owner of each marked node.
pub spec fn is_closed(marks: [Bool], owners: [Split?]) -> Bool {
  every node, known in owners {
    if marks.get(node) == true and known is some(split) { are_marked(marks, split) }
  }
}

pub spec fn are_marked(marks: [Bool], split: Split) -> Bool {
  every stake in split.stakes { marks.get(stake.owner) == true }
}

pub spec fn solves(truth: Truth, splits: [Split?]) -> Bool {
  every node, known in splits {
    if known is some(split) { truth.through(split.stakes) == split.total * truth.of(node) }
  }
}

spec fn fits(truth: Truth, splits: [Split?]) -> Bool {
  every node, known in splits {
    if known is some(split) { truth.allows(node, split) }
  }
}

// Every owner in these splits is one of their nodes.
pub spec fn stays_within(splits: [Split?]) -> Bool {
  every known in splits {
    if known is some(split) {
      every stake in split.stakes { stake.owner < splits.size }
    }
  }
}

spec fn sends(routes: [Split?], from: Int, to: Int) -> Bool {
  0 <= from < routes.size and routes[from] is some(route) and route.sends_to(to)
}

// None of the nodes sends to itself, or to one that comes before it.
spec fn goes_one_way(routes: [Split?], nodes: [Size]) -> Bool {
  every later in 0..nodes.size {
    every earlier in 0..=later { not sends(routes, nodes[later], nodes[earlier]) }
  }
}

// Whether a node sends on all that reaches it, so that it holds nothing.
pub spec fn Network.passes_on(self, node: Int) -> Bool {
  claim if result { 0 <= node < @flow.amounts.size and @flow.amounts[node] == 0 }

  0 <= node < @routes.size and @routes[node] is not none
}

// Everybody owns as much through the one split as through the other, and both lead to the same
// nodes.
pub spec fn Network.stands_for(self, pooled: Split, owners: Split) -> Bool {
  pooled.total == owners.total
    and (every stake in pooled.stakes { stake.owner < @owners.size })
    and (every marks: List<Bool> {
      if are_marked(marks, owners) { ends_inside(marks, @routes, pooled) }
    })
    and every truth: Truth {
      if solves(truth, @owners) { truth.through(pooled.stakes) == truth.through(owners.stakes) }
    }
}

pub fn Network.new() -> Network {
  claim result.owners == [none]
    and result.flow.amounts == [whole]
    and not result.passes_on(business)

  Network {
    owners: [none],
    routes: [none],
    order: [],
    flow: Flow.starting_at(business, 1),
    is_owed: [false],
  }
}

pub fn Network.add_node(edit self) -> Size {
  claim result == old @owners.size and @owners == old @owners + [none]
  claim @flow.amounts == old @flow.amounts + [0] and @flow.rounding == old @flow.rounding
  claim @is_owed == old @is_owed + [false]
  claim every node: Int { @passes_on(node) == (old self).passes_on(node) }

  @owners.push(none)
  @routes.push(none)
  @flow.add_node()
  @is_owed.push(false)
  @routes.size - 1
}

// Adds a node that passes what reaches it to these members, and returns it.
pub fn Network.add_pool(edit self, members: Split) -> Size {
  proved require members.is_complete()
    and every stake in members.stakes { stake.owner < @owners.size }
  claim result == old @owners.size and @owners == old @owners + [members]
  claim @routes == old @routes + [members]
  claim @flow.amounts == old @flow.amounts + [0] and @flow.rounding == old @flow.rounding
  claim @is_owed == old @is_owed + [false]
  claim every node: Int {
    @passes_on(node) == (node == result or (old self).passes_on(node))
  }

  pool = @add_node()
  @owners[pool] = members
  @routes[pool] = members
  @order.insert(0, pool)
  pool
}

// In a closed loop, companies own all of each other, so the shares have nowhere to go.
pub type Outcome = passed_on | closed_loop

// Records a company's owners, and pushes what has reached it as far up as it can go. It goes by
// `pooled`, which is the same split, though a pool may stand for some of the owners.
pub fn Network.connect(edit self, company: Size, owners: Split, pooled: Split) -> Outcome {
  require @owners[company] is none
  proved require owners.is_complete()
    and every stake in owners.stakes { stake.owner < @owners.size }
  proved require @stands_for(pooled, owners)
  claim @owners == (old @owners).with_item_at(company, owners)
  claim every node in 0..@owners.size {
    @passes_on(node)
      == if node == company { result == :passed_on } else { (old self).passes_on(node) }
  }

  // A node that keeps what reaches it never loses any, and nor does rounding.
  claim @flow.rounding >= old @flow.rounding and keeps_marks(old @is_owed, @is_owed)
  claim every node, amount in @flow.amounts {
    @passes_on(node) or amount >= (old @flow.amounts)[node]
  }

  @owners[company] = owners
  if @is_owed[company] {
    mark_upward(@owners, owners.stakes.map(stake => stake.owner), edit @is_owed)
  }

  leads_back = @leading_back(company)
  proof both_parts_go_one_way(@routes, @order, leads_back)
  below = @order.filter(node => leads_back[node])
  onward = [company] + @order.filter(node => not leads_back[node])
  route = @route_around_loops(company, pooled, leads_back, below) else return :closed_loop
  proof new_order_goes_one_way(@routes, @order, company, route, leads_back)
  @routes[company] = route
  @order = below + onward
  push_along(@routes, onward, edit @flow)
  for node, is_short in @flow.is_short {
    invariant keeps_marks(old @is_owed, @is_owed) and is_closed(@is_owed, @owners)
    invariant every earlier in 0..node { not @flow.is_short[earlier] or @is_owed[earlier] }

    if is_short and not @is_owed[node] { mark_upward(@owners, [node], edit @is_owed) }
  }

  :passed_on
}

// Marks these nodes and all that's above them. It needn't go past a node that's already marked.
fn mark_upward(owners: [Split?], take pending: List<Size>, edit marks: [Bool]) {
  proved require marks.size == owners.size and stays_within(owners)
  proved require every node in pending { node < marks.size }
  proved require is_closed_but_for(marks, owners, pending)
  claim keeps_marks(old marks, marks) and is_closed(marks, owners)
  claim every node in old pending { marks[node] }

  while pending.pop() is some(node) {
    invariant keeps_marks(old marks, marks) and is_closed_but_for(marks, owners, pending)
    invariant every each in old pending { marks[each] or pending.has(each) }
    decreases (marks.count(is_marked => not is_marked), pending.size)

    if marks[node] { continue }

    marks[node] = true
    if owners[node] is some(split) { pending.append(split.stakes.map(stake => stake.owner)) }
  }
}

spec fn is_closed_but_for(marks: [Bool], owners: [Split?], pending: [Size]) -> Bool {
  every node, known in owners {
    if marks.get(node) == true and known is some(split) {
      every stake in split.stakes { marks.get(stake.owner) == true or pending.has(stake.owner) }
    }
  }
}

// Returns where the company's shares go once they've left every loop that leads back to it.
fn Network.route_around_loops(
  self,
  company: Size,
  owners: Split,
  leads_back: [Bool],
  below: [Size],
) -> Split? {
  proved require company < @routes.size == leads_back.size
  proved require every stake in owners.stakes { stake.owner < @routes.size }
  proved require every node, is_marked in leads_back {
    not is_marked or node == company or below.has(node)
  }

  proved require goes_one_way(@routes, below) and every node in below { @passes_on(node) }

  claim if result is some(route) {
    every stake in route.stakes { stake.owner < @routes.size and not leads_back[stake.owner] }
  }

  claim if result is some(route) {
    every truth: Truth {
      if truth.allows(company, owners) and fits(truth, @routes) { truth.allows(company, route) }
    }
  }

  claim if result is some(route) {
    not route.stakes.is_empty() and every marks: List<Bool> {
      if routes_stay_inside(marks, @routes) and ends_inside(marks, @routes, owners) {
        ends_inside(marks, @routes, route)
      }
    }
  }

  others = try owners.without(company)
  if not others.stakes.any(stake => leads_back[stake.owner]) { return others }

  var lap = Flow.starting_at(company, @routes.size)
  lap.push(company, others)
  push_along(@routes, below, edit lap)
  lap.as_split().without(company)
}

// Marks a company, and each node whose routes lead to it.
fn Network.leading_back(self, company: Size) -> List<Bool> {
  proved require company < @routes.size and @routes[company] is none
  claim result.size == @routes.size and result[company]
  claim every node, is_marked in result {
    not is_marked or node == company or @routes[node] is not none
  }

  claim every node in @order { is_marked_if_due(@routes, result, node) }

  var leads_back = List.filled(@routes.size, false)
  leads_back[company] = true
  for at, node in reverse @order {
    // The later nodes' marks are final, since none of them sends to an earlier one.
    invariant every later in at..@order.size {
      is_marked_if_due(@routes, leads_back, @order[later])
    }

    leads_back[node] =
      @routes[node] is some(route) and route.stakes.any(stake => leads_back[stake.owner])
  }

  leads_back
}

// A node that sends to a marked one is marked too.
spec fn is_marked_if_due(routes: [Split?], marks: [Bool], node: Int) -> Bool {
  every to, is_marked in marks {
    if is_marked and sends(routes, node, to) { marks.get(node) == true }
  }
}

fn push_along(routes: [Split?], nodes: [Size], edit flow: Flow) {
  proved require routes.size == flow.amounts.size and stays_within(routes)
  proved require goes_one_way(routes, nodes)
  proved require every node in nodes { node < routes.size and routes[node] is not none }
  claim flow.amounts.size == old flow.amounts.size and flow.rounding >= old flow.rounding
  claim every node in nodes { flow.amounts[node] == 0 }
  claim every node, amount in flow.amounts {
    routes[node] is not none or amount >= (old flow.amounts)[node]
  }

  claim every to, amount in flow.amounts {
    amount <= (old flow.amounts)[to] or any node in nodes { sends(routes, node, to) }
  }

  claim every truth: Truth {
    if fits(truth, routes) {
      truth.share_of(flow.amounts) <= truth.share_of(old flow.amounts)
    }
  }

  claim keeps_marks(old flow.is_short, flow.is_short)
  claim every truth: Truth, scale: Scale {
    if fits(truth, routes) and truth.has_all_of(flow.is_short, scale.all) {
      flow.with_rounding(truth, scale.all) <= (old flow).with_rounding(truth, scale.all)
    }
  }

  claim every marks: List<Bool> {
    if routes_stay_inside(marks, routes) and is_all_inside(marks, routes, old flow) {
      is_all_inside(marks, routes, flow)
    }
  }

  for at, node in nodes {
    // A node that has been emptied stays empty, since no later one sends to it.
    invariant every earlier in 0..at { flow.amounts[nodes[earlier]] == 0 }

    if flow.amounts[node] > 0 and routes[node] is some(route) { flow.push(node, route) }
  }
}
