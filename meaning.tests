// Checks that a real group's ownership is among the truths that the claims call possible.

import ./flow { Truth }
import ./groups { Group, Order, number_of, party_count, party_numbered, random_group }

// How much of a node the holders really own together, as a top and a bottom.
fn real_share(group: Group, trace: Trace, at: Int, holders: [Int]) -> (Int, Int) {
  node = trace.nodes[at]
  if node.role == :pool and trace.network.owners[at] is some(pool) {
    own = pool.stakes.filter(stake => holders.has(number_of(trace.nodes[stake.owner].party.id())))
    return (own.sum(stake => stake.weight), pool.total)
  }

  number = number_of(node.party.id())
  if node.role != :unresolved(:unlisted_holders) {
    return group.exact_share_of(number, holders, (_, _) => true).reduced()
  }

  unlisted = group.companies[number].lines.filter(line => not line.is_listed)
  parts = unlisted.map(line => group.exact_share_of(line.holder, holders, (_, _) => true).reduced())
  bottom = common_bottom(parts)
  var top = 0
  for line, part in parts { top += unlisted[line].shares * part.0 * (bottom / part.1) }
  (top, bottom * unlisted.sum(line => line.shares))
}

fn common_bottom(fractions: [(Int, Int)]) -> Int {
  var common = 1
  for (_, bottom) in fractions { common = common / common.gcd(bottom) * bottom }
  common
}

// Only a claim can call `is_possible`, so this tries it on each call.
fn expect_possible(trace: Trace, owned: List<Int>, holder: Int) {
  tested claim trace.is_possible(Truth { owned }, holder)

  expect owned[holder] > 0
}

test "a real group's ownership is one of the truths that the bounds are proved for" {
  group = random_group(u64(each(0..300)), most_shares: 5).with_small_holders(each(0, 1))
  for step in group.steps(each(Order.all)) {
    for holder in 0..party_count {
      is_ultimate = group.companies.get(holder)?.lines.is_empty() else true
      if not is_ultimate and group.parent != holder { continue }

      nodes = step.trace.nodes
      found = nodes.find_where(
        node => node.party == party_numbered(holder) and node.role is :ultimate | :parent
      )

      // A holder who hasn't been found comes after the last node, and owns all of itself.
      var shares = List.filled_by(nodes.size, at => real_share(group, step.trace, at, [holder]))
      if found is none { shares.push((1, 1)) }
      all = common_bottom(shares)
      expect_possible(
        step.trace,
        shares.map(((top, bottom)) => top * (all / bottom)),
        found else nodes.size,
      )
    }
  }
}

fn expect_possible_jointly(trace: Trace, owned: List<Int>) {
  tested claim trace.is_possible_jointly(Truth { owned })

  expect owned[trace.nodes.size] > 0
}

test "what a real group's members own is one of the truths that the joint bounds are proved for" {
  seed = u64(each(0..300))
  group = random_group(seed, most_shares: 5).with_small_holders(each(0, 1)).with_related(seed)
  for step in group.steps(each(Order.all)) {
    trace = step.trace
    shares = List.filled_by(trace.nodes.size, at => real_share(group, trace, at, group.members()))
    all = common_bottom(shares)
    expect_possible_jointly(trace, shares.map(((top, bottom)) => top * (all / bottom)) + [all])
  }
}
