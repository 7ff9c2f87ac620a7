// Carries a business's shares up through the companies whose owners are known.
//
// Pushing shares round a loop until they drain away can take billions of laps, or never end. So
// when a company closes a loop, one trial lap measures where its shares leave the loop, and those
// exits become its route. That adds up every lap at once, and keeps the routes free of loops.

import ./flow { Flow, Split, Truth }
import ./shares { whole }

// The node where the whole starts.
pub const business = 0

pub type Network {
  // Each node's direct owners, if they're known.
  pub readonly owners: List<Split?>,
  // Where each node sends what reaches it. A node with no route keeps it.
  routes: List<Split?>,
  // The nodes that have routes, each before those that it sends to.
  order: List<Size>,
  pub readonly flow: Flow,
}
  claim @owners.size == @routes.size == @flow.amounts.size
  // Whatever the truth is, if it fits the known owners, the flow credits nobody with more.
  claim every truth: Truth {
    if fits(truth, @owners) {
      fits(truth, @routes) and truth.share_of(@flow.amounts) <= whole * truth.of(business)
    }
  }

pub spec fn fits(truth: Truth, splits: [Split?]) -> Bool {
  every node, known in splits {
    if known is some(split) { truth.allows(node, split) }
  }
}

pub fn Network.new() -> Network {
  Network { owners: [none], routes: [none], order: [], flow: Flow.starting_at(business, 1) }
}

pub fn Network.add_node(edit self) -> Size {
  claim result == old @owners.size and @owners == old @owners + [none]

  @owners.push(none)
  @routes.push(none)
  @flow.add_node()
  @routes.size - 1
}

// In a closed loop, companies own all of each other, so the shares have nowhere to go.
pub type Outcome = passed_on | closed_loop

// Records a company's owners, and pushes what has reached it as far up as it can go.
pub fn Network.connect(edit self, company: Size, owners: Split) -> Outcome {
  require @owners[company] is none
  claim @owners == (old @owners).with_item_at(company, owners)

  @owners[company] = owners
  leads_back = @leading_back(company)
  route = @route_around_loops(company, owners, leads_back) else return :closed_loop
  @routes[company] = route
  onward = [company] + @order.filter(node => not leads_back[node])
  @order = @order.filter(node => leads_back[node]) + onward
  push_along(@routes, onward, edit @flow)
  :passed_on
}

// Returns where the company's shares go once they've left every loop that leads back to it.
fn Network.route_around_loops(self, company: Size, owners: Split, leads_back: [Bool]) -> Split? {
  claim if result is some(route) {
    every truth: Truth {
      if truth.allows(company, owners) and fits(truth, @routes) { truth.allows(company, route) }
    }
  }

  others = try owners.without(company)
  if not others.stakes.any(stake => leads_back[stake.owner]) { return others }

  var lap = Flow.starting_at(company, @routes.size)
  lap.push(company, others)
  push_along(@routes, @order.filter(node => leads_back[node]), edit lap)
  lap.as_split().without(company)
}

// Marks a company, and each node whose routes lead to it.
fn Network.leading_back(self, company: Size) -> List<Bool> {
  var leads_back = List.filled(@routes.size, false)
  leads_back[company] = true
  for node in reverse @order {
    leads_back[node] =
      @routes[node] is some(route) and route.stakes.any(stake => leads_back[stake.owner])
  }

  leads_back
}

fn push_along(routes: [Split?], nodes: [Size], edit flow: Flow) {
  claim flow.amounts.size == old flow.amounts.size
  claim every truth: Truth {
    if fits(truth, routes) {
      truth.share_of(flow.amounts) <= truth.share_of(old flow.amounts)
    }
  }

  for node in nodes {
    if flow.amounts[node] > 0 and routes[node] is some(route) { flow.push(node, route) }
  }
}
