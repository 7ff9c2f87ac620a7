// Finds the chains of holdings that carry the most of a business to each party.

import ./flow { Split, portion }
import ./network { business }
import ./routes { stays_within }
import ./shares { Share, whole }

// The top of a chain. `below` is the position of the rest of it, which chains share.
data Link { node: Size, share: Share, below: Size? }

pub type Chains {
  links: List<Link> = [],
  // The positions of the links that end at each node, largest first.
  ending_at: List<List<Size>>,
}
  claim every at, link in @links { link.is_within(@ending_at.size, at) }
  claim every ends in @ending_at {
    every at in ends { at < @links.size }
  }

spec fn Link.is_within(self, node_count: Int, link_count: Int) -> Bool {
  @node < node_count and if @below is some(at) { at < link_count }
}

pub spec fn Chains.node_count(self) -> Int { @ending_at.size }

// A chain's nodes, from just below its holder down to the business, and the product of its stakes.
pub data Found { nodes: List<Size>, share: Share }

// Finds up to `limit` chains to each node, given each company's direct owners. No chain passes
// through a company twice.
//
// There can be exponentially many chains, so only the best `limit` to a company are extended.
// That always finds a node's largest chain, and without loops it finds the next largest too. In a
// loop, such a chain may be missed, if some of the better ways to a company on it already have one
// of its later companies.
pub fn Chains.find(owners: [Split?], limit: Size) -> Chains {
  proved require business < owners.size and stays_within(owners)
  claim result.node_count() == owners.size

  var chains = Chains { ending_at: List.filled(owners.size, List<Size>()) }, queue = Heap<Link>()
  queue.push(Link { node: business, share: whole, below: none }, is_larger)
  while queue.pop(is_larger) is some(link) {
    invariant every each in queue.items() { each.is_within(owners.size, chains.links.size) }
    decreases (chains.ending_at.sum(ends => max(limit - ends.size, 0)), queue.size)

    if chains.ending_at[link.node].size >= limit or chains.goes_round(link) { continue }

    below = chains.links.size
    chains.links.push(link)
    chains.ending_at[link.node].push(below)
    split = owners[link.node]?.without(link.node) else continue
    for stake in split.stakes {
      share = portion(link.share, stake.weight, split.total)
      if share > 0 {
        queue.push(Link { node: stake.owner, share, below }, is_larger)
      }
    }
  }

  chains
}

fn is_larger(a: Link, b: Link) -> Bool { a.share > b.share }

fn Chains.goes_round(self, link: Link) -> Bool {
  proved require link.is_within(@ending_at.size, @links.size)

  // Testing for a first visit saves walking down a long chain at each of its companies.
  not @ending_at[link.node].is_empty() and @nodes_below(link).has(link.node)
}

fn Chains.nodes_below(self, link: Link) -> List<Size> {
  proved require link.is_within(@ending_at.size, @links.size)
  claim every node in result { node < @ending_at.size }

  var nodes = List<Size>(), next = link.below
  while next is some(at) {
    decreases (next else -1) + 1

    nodes.push(@links[at].node)
    next = @links[at].below
  }

  nodes
}

// Returns the chains that lead to a node, largest first.
pub fn Chains.to(self, node: Size) -> List<Found> {
  proved require node < @node_count()
  claim every found in result {
    every each in found.nodes { each < @node_count() }
  }

  @ending_at[node].map(at => Found { nodes: @nodes_below(@links[at]), share: @links[at].share })
}
