// Says where each node sends the shares that reach it, in a way that has no loops.
//
// Pushing shares round a loop until they drain away can take billions of laps, or never end. So
// when a company closes a loop, one trial lap measures where its shares leave the loop, and those
// exits become its route. That adds up every lap at once.
//
// Those exits include all of a *hub's,* which is a company on the loop with a wide route, such as a
// cooperative. If each of its firms got a copy, every later lap would go through all the copies.
// So the hubs' routes are taken out, and put back after the company's, as if they had closed the
// loop. The firm then keeps its own short route, and only the hubs list the exits.

part proofs/routes

import ./flow { Flow, Scale, Split, Truth, is_subset }
import ./hubs { Loops, Stop }

pub type Routes {
  // Each node's route. A node with none keeps what reaches it.
  pub readonly splits: List<Split?> = [],
  // The nodes that have routes, each before those that it sends to.
  pub readonly order: List<Size> = [],
}
  claim every node, route in @splits { route is none or @order.has(node) }
  claim every node in @order { @has(node) }
  claim goes_one_way(@splits, @order) and stays_within(@splits)
  claim every known in @splits {
    if known is some(route) { not route.stakes.is_empty() }
  }

pub spec fn Routes.has(self, node: Int) -> Bool {
  0 <= node < @splits.size and @splits[node] is not none
}

// A set of nodes includes every known owner of each node in it.
pub spec fn includes_all_above(in_set: [Bool], owners: [Split?]) -> Bool {
  every node, known in owners {
    if in_set.get(node) == true and known is some(split) { includes_owners(in_set, split) }
  }
}

pub spec fn includes_owners(in_set: [Bool], split: Split) -> Bool {
  every stake in split.stakes { in_set.get(stake.owner) == true }
}

pub spec fn fits(truth: Truth, splits: [Split?]) -> Bool {
  every node, known in splits {
    if known is some(split) { truth.allows(node, split) }
  }
}

// Every owner in these splits is one of their nodes.
pub spec fn stays_within(splits: [Split?]) -> Bool {
  every known in splits {
    if known is some(split) {
      every stake in split.stakes { stake.owner < splits.size }
    }
  }
}

pub spec fn sends(routes: [Split?], from: Int, to: Int) -> Bool {
  0 <= from < routes.size and routes[from] is some(route) and route.sends_to(to)
}

// None of the nodes sends to itself, or to one that comes before it.
spec fn goes_one_way(routes: [Split?], nodes: [Size]) -> Bool {
  every later in 0..nodes.size {
    every earlier in 0..=later { not sends(routes, nodes[later], nodes[earlier]) }
  }
}

// The company has been given a route to these owners, and no other node has gained or lost one.
pub spec fn Routes.are_after(self, earlier: Routes, company: Int, owners: Split) -> Bool {
  @splits.size == earlier.splits.size
    and (every node in 0..@splits.size { @has(node) == (node == company or earlier.has(node)) })
    and @keeps_to(earlier, company, owners)
}

// These routes credit nobody with more, and lead nowhere else, than the earlier ones and the
// company's owners do.
spec fn Routes.keeps_to(self, earlier: Routes, company: Int, owners: Split) -> Bool {
  (every truth: Truth {
    if fits(truth, earlier.splits) and truth.allows(company, owners) { fits(truth, @splits) }
  })
    and every in_set: List<Bool> {
      if includes_all_above(in_set, earlier.splits)
          and (in_set.get(company) != true or includes_owners(in_set, owners)) {
        includes_all_above(in_set, @splits)
      }
    }
}

pub fn Routes.new() -> Routes {
  claim result.splits.is_empty()

  Routes {}
}

pub fn Routes.add_node(edit self) {
  claim @splits == old @splits + [none]

  @splits.push(none)
}

// Adds a node with this route, which can't be in a loop, since nothing sends to it yet.
pub fn Routes.add_routed_node(edit self, route: Split) {
  proved require not route.stakes.is_empty()
    and every stake in route.stakes { stake.owner < @splits.size }
  claim @splits == old @splits + [route]

  @order.insert(0, @splits.size)
  @splits.push(route)
}

// Gives a company a route to its owners. Returns false if its shares could never leave a loop.
pub fn Routes.add(edit self, company: Size, owners: Split) -> Bool {
  proved require @can_add(company, owners)
  claim if result { @are_after(old self, company, owners) } else { identical(self, old self) }

  leads_back = @leading_back(company)
  hubs = @walk_loops(owners, leads_back)?.hubs() else Set()
  if not hubs.is_empty() and @with_loops_summed_at(hubs, company, owners) is some(routes) {
    self = routes
    return true
  }

  @add_summing_loops(company, owners, leads_back)
}

spec fn Routes.can_add(self, company: Size, owners: Split) -> Bool {
  company < @splits.size
    and not @has(company)
    and every stake in owners.stakes { stake.owner < @splits.size }
}

// Follows a company's shares from its owners back round to it. Returns none if they never come
// back, or as soon as its loops are sure to be a tangle.
fn Routes.walk_loops(self, owners: Split, leads_back: [Bool]) -> Loops? {
  proved require leads_back.size == @splits.size
  proved require every stake in owners.stakes { stake.owner < @splits.size }
  claim if result is some(loops) {
    every stop in loops.stops { @has(stop.node) }
  }

  if not owners.stakes.any(stake => leads_back[stake.owner]) { return none }

  var loops = Loops { own_width: owners.stakes.size, node_count: @splits.size }
  var is_reached = List.filled(@splits.size, false)
  for stake in owners.stakes { is_reached[stake.owner] = true }
  for node in @order {
    if not is_reached[node] or not leads_back[node] { continue }

    route = @splits[node] else never
    loops.add(Stop { node, width: route.stakes.size })
    if loops.is_tangle_with_any_hubs() { return none }
    for stake in route.stakes { is_reached[stake.owner] = true }
  }

  loops
}

// Returns the routes with the company added before the hubs. It returns none if a loop then seems
// closed, since a closed loop has to be reported at the company, and not at a hub.
fn Routes.with_loops_summed_at(self, hubs: Set<Size>, company: Size, owners: Split) -> Routes? {
  proved require @can_add(company, owners) and every hub in hubs { @has(hub) }
  claim if result is some(routes) { routes.are_after(self, company, owners) }

  var routes = @without(hubs)
  if not routes.add_summing_loops(company, owners, routes.leading_back(company)) { return none }
  for hub in hubs {
    invariant routes.splits.size == @splits.size and routes.keeps_to(self, company, owners)
    invariant every node in 0..@splits.size {
      routes.has(node) == (node == company or (@has(node) and not _rest.has(node)))
    }

    route = @splits[hub] else never
    if not routes.add_summing_loops(hub, route, routes.leading_back(hub)) { return none }
  }

  routes
}

fn Routes.without(self, nodes: Set<Size>) -> Routes {
  claim result.splits.size == @splits.size
  claim every node, route in result.splits {
    route == if nodes.has(node) { none } else { @splits[node] }
  }

  splits = List.filled_by(@splits.size, node => if nodes.has(node) { none } else { @splits[node] })
  Routes { splits, order: @order.filter(node => not nodes.has(node)) }
}

// Adds the company and changes no other route, so its own lists the exits of any loops. In the
// order, it goes after the nodes that lead back to it, and before the rest.
fn Routes.add_summing_loops(edit self, company: Size, owners: Split, leads_back: [Bool]) -> Bool {
  proved require @can_add(company, owners) and @all_lead_back(company, leads_back)
  claim if result { @are_after(old self, company, owners) } else { identical(self, old self) }

  proof both_parts_go_one_way(@splits, @order, leads_back)
  below = @order.filter(node => leads_back[node])
  onward = [company] + @order.filter(node => not leads_back[node])
  route = @route_around_loops(company, owners, leads_back, below) else return false
  proof new_order_goes_one_way(@splits, @order, company, route, leads_back)
  @splits[company] = route
  @order = below + onward
  true
}

// Returns where the company's shares go once they've left every loop that leads back to it.
fn Routes.route_around_loops(
  self,
  company: Size,
  owners: Split,
  leads_back: [Bool],
  below: [Size],
) -> Split? {
  proved require company < @splits.size == leads_back.size
  proved require every stake in owners.stakes { stake.owner < @splits.size }
  proved require every node, does_lead in leads_back {
    not does_lead or node == company or below.has(node)
  }

  proved require goes_one_way(@splits, below) and every node in below { @has(node) }

  claim if result is some(route) {
    every stake in route.stakes { stake.owner < @splits.size and not leads_back[stake.owner] }
  }

  claim if result is some(route) {
    every truth: Truth {
      if truth.allows(company, owners) and fits(truth, @splits) { truth.allows(company, route) }
    }
  }

  claim if result is some(route) {
    not route.stakes.is_empty() and every in_set: List<Bool> {
      if includes_all_above(in_set, @splits) and includes_owners(in_set, owners) {
        includes_owners(in_set, route)
      }
    }
  }

  others = try owners.without(company)
  if not others.stakes.any(stake => leads_back[stake.owner]) { return others }

  var lap = Flow.starting_at(company, @splits.size)
  lap.push(company, others)
  push_along(@splits, below, edit lap)
  lap.as_split().without(company)
}

// Says of each node whether it's the company, or has routes that lead to it.
fn Routes.leading_back(self, company: Size) -> List<Bool> {
  proved require company < @splits.size and @splits[company] is none
  claim @all_lead_back(company, result)

  var leads_back = List.filled(@splits.size, false)
  leads_back[company] = true
  for at, node in reverse @order {
    // The answers for the later nodes are final, since none of them sends to an earlier one.
    invariant every later in at..@order.size {
      leads_back_if_due(@splits, leads_back, @order[later])
    }

    leads_back[node] =
      @splits[node] is some(route) and route.stakes.any(stake => leads_back[stake.owner])
  }

  leads_back
}

spec fn Routes.all_lead_back(self, company: Size, leads_back: [Bool]) -> Bool {
  company < leads_back.size == @splits.size
    and leads_back[company]
    and (every node, does_lead in leads_back { not does_lead or node == company or @has(node) })
    and every node in @order { leads_back_if_due(@splits, leads_back, node) }
}

// A node that sends to one that leads back leads back too.
spec fn leads_back_if_due(routes: [Split?], leads_back: [Bool], node: Int) -> Bool {
  every to, does_lead in leads_back {
    if does_lead and sends(routes, node, to) { leads_back.get(node) == true }
  }
}

pub fn push_along(routes: [Split?], nodes: [Size], edit flow: Flow) {
  proved require routes.size == flow.amounts.size and stays_within(routes)
  proved require goes_one_way(routes, nodes)
  proved require every node in nodes { node < routes.size and routes[node] is not none }
  claim flow.amounts.size == old flow.amounts.size and flow.rounding >= old flow.rounding
  claim every node in nodes { flow.amounts[node] == 0 }
  claim every node, amount in flow.amounts {
    routes[node] is not none or amount >= (old flow.amounts)[node]
  }

  claim every to, amount in flow.amounts {
    amount <= (old flow.amounts)[to] or any node in nodes { sends(routes, node, to) }
  }

  claim every truth: Truth {
    if fits(truth, routes) {
      truth.share_of(flow.amounts) <= truth.share_of(old flow.amounts)
    }
  }

  claim is_subset(old flow.is_short, flow.is_short)
  claim every truth: Truth, scale: Scale {
    if fits(truth, routes) and truth.has_all_of(flow.is_short, scale.all) {
      flow.with_rounding(truth, scale.all) <= (old flow).with_rounding(truth, scale.all)
    }
  }

  claim every in_set: List<Bool> {
    if includes_all_above(in_set, routes) and includes_flow(in_set, old flow) {
      includes_flow(in_set, flow)
    }
  }

  for at, node in nodes {
    // A node that has been emptied stays empty, since no later one sends to it.
    invariant every earlier in 0..at { flow.amounts[nodes[earlier]] == 0 }

    if flow.amounts[node] > 0 and routes[node] is some(route) { flow.push(node, route) }
  }
}

spec fn includes_flow(in_set: [Bool], flow: Flow) -> Bool {
  every node, amount in flow.amounts { amount == 0 or in_set.get(node) == true }
}
