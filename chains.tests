import random
import ./flow { Split, Stake }
import ./helpers { owned_by, percent, shop_trace }
import ./holdings { Chain }
import ./network { business }
import ./shares { whole }

test "a holder's chains come largest first, up to the limit" {
  var trace = shop_trace(parent: "Top")
  trace.record("Shop", owned_by([("Top", 10), ("A", 50), ("B", 40)]))
  trace.record("A", owned_by([("Top", 30), ("B", 70)]))
  trace.record("B", owned_by([("Top", 60), ("Top", 40)]))
  expected = [
    Chain { companies: ["B", "Shop"], share: percent(40) },
    Chain { companies: ["B", "A", "Shop"], share: percent(35) },
    Chain { companies: ["A", "Shop"], share: percent(15) },
    Chain { companies: ["Shop"], share: percent(10) },
  ]

  limit = each(0..=5)
  expect trace.report(limit).parent?.chains == expected.first_items(limit)
}

test "a chain doesn't go round a loop" {
  var trace = shop_trace()
  trace.record("Shop", owned_by([("A", 90), ("ann", 10)]))
  trace.record("A", owned_by([("Shop", 100)]))
  expect trace.report().holders[0].chains == [Chain { companies: ["Shop"], share: percent(10) }]
}

test "a company's own shares don't dilute a chain" {
  var trace = shop_trace()
  trace.record("Shop", owned_by([("Shop", 50), ("ann", 50)]))
  expect trace.report().holders[0].chains == [Chain { companies: ["Shop"], share: whole }]
}

const node_count = 7

// Tenths never round. Uneven stakes do, and some tiny ones round to nothing. With those two, a node
// may also hold its own shares.
type Stakes = tenths | uneven | tiny

// Each node has up to three owners, apart from itself.
fn random_owners(seed: Int, has_loops: Bool, kind: Stakes) -> List<Split?> {
  var rng = random.new(u64(seed)), owners = List<Split?>()
  for node in 0..node_count {
    var others = List.filled_by(node_count, each => each)
    others.retain(other => if has_loops { other != node } else { other > node })
    rng.shuffle(edit others)
    var stakes = others.first_items(3).map(owner => Stake { owner, weight: 1 + rng.below(3) })
    if kind == :tenths {
      owners.push(Split { stakes, total: 10 })
      continue
    }

    if rng.below(2) == 0 {
      stakes.insert(rng.below(stakes.size + 1), Stake { owner: node, weight: 1 + rng.below(20) })
    }

    if kind == :tiny {
      for edit stake in stakes { stake.weight *= Int(10).pow(rng.below(17)) }
    }

    owners.push(Split { stakes, total: stakes.sum(stake => stake.weight) + 1 + rng.below(3) })
  }

  owners
}

// Lists every chain to the holder that goes on from `node`, which `below` leads to.
fn all_chains(owners: [Split?], holder: Size, node: Size, below: Found) -> List<Found> {
  if below.nodes.has(node) or below.share == 0 { return [] }
  if node == holder { return [below] }

  split = owners[node] else return []
  outstanding =
    split.total - (split.stakes.first_where(stake => stake.owner == node)?.weight else 0)
  split.stakes.filter(stake => stake.owner != node).flat_map(stake => {
    share = Int(i128(below.share) * i128(stake.weight) / i128(outstanding))
    all_chains(owners, holder, stake.owner, Found { nodes: [node] + below.nodes, share })
  })
}

test "the chains agree with a search of every chain" {
  has_loops = each(false, true)
  owners = random_owners(each(0..200), has_loops, each(Stakes.all))
  limit = each(1, 3)
  chains = Chains.find(owners, limit)
  for holder in 0..node_count {
    all = all_chains(owners, holder, business, Found { nodes: [], share: whole })
    best = all.sorted_by(chain => -chain.share).map(chain => chain.share)
    found = chains.to(holder)
    expect found.all(chain => all.has(chain) and found.count(other => other == chain) == 1)

    shares = found.map(chain => chain.share)
    expect shares.size <= limit and shares.reversed().is_sorted() and shares.first() == best.first()
    if not has_loops { expect shares == best.first_items(limit) }
  }
}
