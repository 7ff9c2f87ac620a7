// Why the routes stay free of loops.

part of routes

proof fn both_parts_go_one_way(routes: [Split?], nodes: [Size], leads_back: [Bool]) {
  require goes_one_way(routes, nodes), every node in nodes { node < leads_back.size }
  claim goes_one_way(routes, nodes.filter(node => leads_back[node]))
  claim goes_one_way(routes, nodes.filter(node => not leads_back[node]))

  if not nodes.is_empty() {
    both_parts_go_one_way(routes, nodes[..nodes.size - 1], leads_back)
  }
}

// A company's new route goes after the nodes that lead back to it, and before all the others.
proof fn new_order_goes_one_way(
  routes: [Split?],
  order: [Size],
  company: Size,
  route: Split,
  leads_back: [Bool],
) {
  require company < routes.size == leads_back.size and leads_back[company]
  require goes_one_way(routes, order)
  require every node in order {
    node < routes.size and node != company and leads_back_if_due(routes, leads_back, node)
  }

  require every stake in route.stakes { stake.owner < routes.size and not leads_back[stake.owner] }

  spec after = routes.with_item_at(company, route)
  spec below = order.filter(node => leads_back[node])
  spec onward = [company] + order.filter(node => not leads_back[node])

  claim goes_one_way(after, onward) and goes_one_way(after, below + onward)
  claim every from in onward {
    every to in below { not sends(after, from, to) }
  }

  // Each part keeps its old order.
  both_parts_go_one_way(after, order, leads_back)

  // The nodes that don't lead back never send to the company.
  join_one_way(after, [company], order.filter(node => not leads_back[node]))

  // Nothing onward sends back down, so the two parts can be joined.
  prove every from in onward {
    every to in below { not sends(after, from, to) }
  }
}

proof fn join_one_way(routes: [Split?], first: [Size], second: [Size]) {
  require goes_one_way(routes, first), goes_one_way(routes, second)
  require every from in second {
    every to in first { not sends(routes, from, to) }
  }

  claim goes_one_way(routes, first + second)
}
