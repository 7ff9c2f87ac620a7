// Carries a business's shares up through the companies whose owners are known.
//
// Pushing shares round a loop until they drain away can take billions of laps, or never end. So
// when a company closes a loop, one trial lap measures where its shares leave the loop, and those
// exits become its route. That adds up every lap at once, and keeps the routes free of loops.

import graph { Graph }
import ./flow { Flow, Split, Truth }
import ./shares { whole }

// The node where the whole starts.
pub const business = 0

pub type Network {
  // Each node's direct owners, if they're known.
  pub readonly owners: List<Split?>,
  // Where each node sends what reaches it. A node with no route keeps it.
  routes: List<Split?>,
  pub readonly flow: Flow,
}
  claim @owners.size == @routes.size == @flow.amounts.size
  // Whatever the truth is, if it fits the known owners, the flow credits nobody with more.
  claim every truth: Truth {
    if fits(truth, @owners) {
      fits(truth, @routes) and truth.share_of(@flow.amounts) <= whole * truth.of(business)
    }
  }

pub spec fn fits(truth: Truth, splits: [Split?]) -> Bool {
  every node, known in splits {
    if known is some(split) { truth.allows(node, split) }
  }
}

pub fn Network.new() -> Network {
  Network { owners: [none], routes: [none], flow: Flow.starting_at(business, 1) }
}

pub fn Network.add_node(edit self) -> Size {
  claim result == old @owners.size and @owners == old @owners + [none]

  @owners.push(none)
  @routes.push(none)
  @flow.add_node()
  @routes.size - 1
}

// In a closed loop, companies own all of each other, so the shares have nowhere to go.
pub type Outcome = passed_on | closed_loop

// Records a company's owners, and pushes what has reached it as far up as it can go.
pub fn Network.connect(edit self, company: Size, owners: Split) -> Outcome {
  require @owners[company] is none
  claim @owners == (old @owners).with_item_at(company, owners)

  @owners[company] = owners
  above = @routed_above(owners)
  route = @route_around_loops(company, owners, above) else return :closed_loop
  @flow.push(company, route)
  push_along(@routes, above, edit @flow)
  @routes[company] = route
  :passed_on
}

// Returns the nodes with routes that these owners lead to, each before those that it sends to.
fn Network.routed_above(self, owners: Split) -> List<Size> {
  links = Graph.of(@routes, (edit links, route) => {
    if route is some(split) {
      for stake in split.stakes { links.add(stake.owner) }
    }
  })

  // allow(slow-guard): it only looks at each owner once, as the search does.
  reached = links.postorder(owners.stakes.map(stake => Int(stake.owner)))
  reached.reversed().map(node => Size(node)).filter(node => @routes[node] is not none)
}

// Returns where the company's shares go once they've left every loop that leads back to it.
fn Network.route_around_loops(self, company: Size, owners: Split, above: [Size]) -> Split? {
  claim if result is some(route) {
    every truth: Truth {
      if truth.allows(company, owners) and fits(truth, @routes) { truth.allows(company, route) }
    }
  }

  others = try owners.without(company)
  looping = @leading_back(company, above)
  if looping.is_empty() { return others }

  var lap = Flow.starting_at(company, @routes.size)
  lap.push(company, others)
  push_along(@routes, looping, edit lap)
  lap.as_split().without(company)
}

// Returns those of the nodes above a company whose routes lead back to it, in the same order.
fn Network.leading_back(self, company: Size, above: [Size]) -> List<Size> {
  var leads_back = List.filled(@routes.size, false)
  leads_back[company] = true
  for node in reverse above {
    leads_back[node] =
      @routes[node] is some(route) and route.stakes.any(stake => leads_back[stake.owner])
  }

  above.filter(node => leads_back[node])
}

fn push_along(routes: [Split?], nodes: [Size], edit flow: Flow) {
  claim flow.amounts.size == old flow.amounts.size
  claim every truth: Truth {
    if fits(truth, routes) {
      truth.share_of(flow.amounts) <= truth.share_of(old flow.amounts)
    }
  }

  for node in nodes {
    if routes[node] is some(route) { flow.push(node, route) }
  }
}
