// Says where each node sends the shares that reach it, in a way that has no loops.
//
// Pushing shares round a loop until they drain away can take billions of laps, or never end. So
// when a company closes a loop, one trial lap measures where its shares leave the loop, and those
// exits become its route. That adds up every lap at once.

part proofs/routes

import ./flow { Flow, Scale, Split, Truth, keeps_marks }

pub type Routes {
  // Each node's route. A node with none keeps what reaches it.
  pub readonly splits: List<Split?> = [],
  // The nodes that have routes, each before those that it sends to.
  pub readonly order: List<Size> = [],
}
  claim every node, route in @splits { route is none or @order.has(node) }
  claim every node in @order { @has(node) }
  claim goes_one_way(@splits, @order) and stays_within(@splits)
  claim every known in @splits {
    if known is some(route) { not route.stakes.is_empty() }
  }

pub spec fn Routes.has(self, node: Int) -> Bool {
  0 <= node < @splits.size and @splits[node] is not none
}

// The marks include every known owner of each marked node.
pub spec fn is_closed(marks: [Bool], owners: [Split?]) -> Bool {
  every node, known in owners {
    if marks.get(node) == true and known is some(split) { are_marked(marks, split) }
  }
}

pub spec fn are_marked(marks: [Bool], split: Split) -> Bool {
  every stake in split.stakes { marks.get(stake.owner) == true }
}

pub spec fn fits(truth: Truth, splits: [Split?]) -> Bool {
  every node, known in splits {
    if known is some(split) { truth.allows(node, split) }
  }
}

// Every owner in these splits is one of their nodes.
pub spec fn stays_within(splits: [Split?]) -> Bool {
  every known in splits {
    if known is some(split) {
      every stake in split.stakes { stake.owner < splits.size }
    }
  }
}

pub spec fn sends(routes: [Split?], from: Int, to: Int) -> Bool {
  0 <= from < routes.size and routes[from] is some(route) and route.sends_to(to)
}

// None of the nodes sends to itself, or to one that comes before it.
spec fn goes_one_way(routes: [Split?], nodes: [Size]) -> Bool {
  every later in 0..nodes.size {
    every earlier in 0..=later { not sends(routes, nodes[later], nodes[earlier]) }
  }
}

// The company has been given a route, and all that held of both its owners and the earlier routes
// holds of these.
pub spec fn Routes.are_after(self, earlier: Routes, company: Int, owners: Split) -> Bool {
  @splits.size == earlier.splits.size
    and (every node in 0..@splits.size { @has(node) == (node == company or earlier.has(node)) })
    and (every truth: Truth {
      if fits(truth, earlier.splits) and truth.allows(company, owners) { fits(truth, @splits) }
    })
    and every marks: List<Bool> {
      if is_closed(marks, earlier.splits)
          and (marks.get(company) != true or are_marked(marks, owners)) {
        is_closed(marks, @splits)
      }
    }
}

pub fn Routes.new() -> Routes {
  claim result.splits.is_empty()

  Routes {}
}

pub fn Routes.add_node(edit self) {
  claim @splits == old @splits + [none]

  @splits.push(none)
}

// Adds a node with this route, which can't be in a loop, since nothing sends to it yet.
pub fn Routes.add_routed_node(edit self, route: Split) {
  proved require not route.stakes.is_empty()
    and every stake in route.stakes { stake.owner < @splits.size }
  claim @splits == old @splits + [route]

  @order.insert(0, @splits.size)
  @splits.push(route)
}

// Gives a company a route to its owners. Returns false if its shares could never leave a loop.
pub fn Routes.add(edit self, company: Size, owners: Split) -> Bool {
  proved require company < @splits.size and not @has(company)
  proved require every stake in owners.stakes { stake.owner < @splits.size }
  claim if result { @are_after(old self, company, owners) } else { identical(self, old self) }

  leads_back = @leading_back(company)
  proof both_parts_go_one_way(@splits, @order, leads_back)
  below = @order.filter(node => leads_back[node])
  onward = [company] + @order.filter(node => not leads_back[node])
  route = @route_around_loops(company, owners, leads_back, below) else return false
  proof new_order_goes_one_way(@splits, @order, company, route, leads_back)
  @splits[company] = route
  @order = below + onward
  true
}

// Returns where the company's shares go once they've left every loop that leads back to it.
fn Routes.route_around_loops(
  self,
  company: Size,
  owners: Split,
  leads_back: [Bool],
  below: [Size],
) -> Split? {
  proved require company < @splits.size == leads_back.size
  proved require every stake in owners.stakes { stake.owner < @splits.size }
  proved require every node, is_marked in leads_back {
    not is_marked or node == company or below.has(node)
  }

  proved require goes_one_way(@splits, below) and every node in below { @has(node) }

  claim if result is some(route) {
    every stake in route.stakes { stake.owner < @splits.size and not leads_back[stake.owner] }
  }

  claim if result is some(route) {
    every truth: Truth {
      if truth.allows(company, owners) and fits(truth, @splits) { truth.allows(company, route) }
    }
  }

  claim if result is some(route) {
    not route.stakes.is_empty() and every marks: List<Bool> {
      if is_closed(marks, @splits) and are_marked(marks, owners) { are_marked(marks, route) }
    }
  }

  others = try owners.without(company)
  if not others.stakes.any(stake => leads_back[stake.owner]) { return others }

  var lap = Flow.starting_at(company, @splits.size)
  lap.push(company, others)
  push_along(@splits, below, edit lap)
  lap.as_split().without(company)
}

// Marks a company, and each node whose routes lead to it.
fn Routes.leading_back(self, company: Size) -> List<Bool> {
  proved require company < @splits.size and @splits[company] is none
  claim result.size == @splits.size and result[company]
  claim every node, is_marked in result {
    not is_marked or node == company or @splits[node] is not none
  }

  claim every node in @order { is_marked_if_due(@splits, result, node) }

  var leads_back = List.filled(@splits.size, false)
  leads_back[company] = true
  for at, node in reverse @order {
    // The later nodes' marks are final, since none of them sends to an earlier one.
    invariant every later in at..@order.size {
      is_marked_if_due(@splits, leads_back, @order[later])
    }

    leads_back[node] =
      @splits[node] is some(route) and route.stakes.any(stake => leads_back[stake.owner])
  }

  leads_back
}

// A node that sends to a marked one is marked too.
spec fn is_marked_if_due(routes: [Split?], marks: [Bool], node: Int) -> Bool {
  every to, is_marked in marks {
    if is_marked and sends(routes, node, to) { marks.get(node) == true }
  }
}

pub fn push_along(routes: [Split?], nodes: [Size], edit flow: Flow) {
  proved require routes.size == flow.amounts.size and stays_within(routes)
  proved require goes_one_way(routes, nodes)
  proved require every node in nodes { node < routes.size and routes[node] is not none }
  claim flow.amounts.size == old flow.amounts.size and flow.rounding >= old flow.rounding
  claim every node in nodes { flow.amounts[node] == 0 }
  claim every node, amount in flow.amounts {
    routes[node] is not none or amount >= (old flow.amounts)[node]
  }

  claim every to, amount in flow.amounts {
    amount <= (old flow.amounts)[to] or any node in nodes { sends(routes, node, to) }
  }

  claim every truth: Truth {
    if fits(truth, routes) {
      truth.share_of(flow.amounts) <= truth.share_of(old flow.amounts)
    }
  }

  claim keeps_marks(old flow.is_short, flow.is_short)
  claim every truth: Truth, scale: Scale {
    if fits(truth, routes) and truth.has_all_of(flow.is_short, scale.all) {
      flow.with_rounding(truth, scale.all) <= (old flow).with_rounding(truth, scale.all)
    }
  }

  claim every marks: List<Bool> {
    if is_closed(marks, routes) and is_within(marks, old flow) { is_within(marks, flow) }
  }

  for at, node in nodes {
    // A node that has been emptied stays empty, since no later one sends to it.
    invariant every earlier in 0..at { flow.amounts[nodes[earlier]] == 0 }

    if flow.amounts[node] > 0 and routes[node] is some(route) { flow.push(node, route) }
  }
}

spec fn is_within(marks: [Bool], flow: Flow) -> Bool {
  every node, amount in flow.amounts { amount == 0 or marks.get(node) == true }
}
