// The flow credits nobody with too much. Applied to a holder, that gives its lower bound. Applied
// to everybody else together, it gives the upper bound.

part of holdings

proof fn bounds_enclose(trace: Trace, bounds: Bounds, holder: Int) {
  require 0 <= holder
  require bounds.lower == (trace.network.flow.amounts.get(holder) else 0)
  require bounds.upper == trace.most(holder)
  claim trace.encloses(bounds, holder)

  prove every truth: Truth {
    if trace.is_possible(truth, holder) {
      bounds.lower * truth.of(holder)
        <= whole * truth.of(network.business)
        <= bounds.upper * truth.of(holder)
    }
  } by {
    lower_bound_holds(trace, truth, holder)
    upper_bound_holds(trace, truth, holder)
  }
}

proof fn lower_bound_holds(trace: Trace, truth: Truth, holder: Int) {
  require 0 <= holder, trace.is_possible(truth, holder)
  claim (trace.network.flow.amounts.get(holder) else 0) * truth.of(holder)
    <= whole * truth.of(network.business)

  // So the network's claim applies to the holder.
  prove network.solves(truth, trace.network.owners)

  share_covers_one(truth, trace.network.flow.amounts, holder)
}

proof fn share_covers_one(truth: Truth, amounts: [Int], node: Int) {
  require every amount in amounts { amount >= 0 }
  claim (amounts.get(node) else 0) * truth.of(node) <= truth.share_of(amounts)
}

// What everybody but the holder owns of each node.
spec fn everybody_else(truth: Truth, holder: Int, node_count: Int) -> Truth {
  require node_count >= 0
  claim every node in 0..node_count { result.of(node) == max(truth.of(holder) - truth.of(node), 0) }
  claim result.owned.size == node_count

  Truth { owned: range_list(0, node_count).map(node => truth.of(holder) - truth.of(node)) }
}

proof fn upper_bound_holds(trace: Trace, truth: Truth, holder: Int) {
  require 0 <= holder, trace.is_possible(truth, holder)
  claim (whole - trace.most(holder)) * truth.of(holder)
    <= whole * (truth.of(holder) - truth.of(network.business))

  others = everybody_else(truth, holder, trace.nodes.size)
  prove every company, known in trace.network.owners {
    if known is some(split) {
      others.through(split.stakes) == split.total * others.of(company)
    }
  } by {
    if known is some(split) {
      the_rest_solves(truth, others, truth.of(holder), company, split)
    }
  }

  // So the network's claim applies to the others too.
  prove network.solves(others, trace.network.owners)
  others_have_theirs(trace, others, holder, truth.of(holder), trace.nodes.size)

  // Where the rounding is left out, the others own all of the nodes that it was taken from.
  if trace.is_finished() and trace.unowed_rounding(holder) > 0 {
    network.owns_nothing_owed(trace.network, truth, truth.of(holder))
    spec scale = Scale { all: truth.of(holder) }
    prove others.has_all_of(trace.network.flow.is_short, scale.all)
    prove trace.network.flow.with_rounding(others, scale.all) <= whole * others.of(network.business)
  }
}

proof fn the_rest_solves(truth: Truth, others: Truth, all: Int, company: Int, split: Split) {
  require every stake in split.stakes { truth.of(stake.owner) + others.of(stake.owner) == all }
  require split.is_complete(), truth.of(company) + others.of(company) == all
  require truth.through(split.stakes) == split.total * truth.of(company)
  claim others.through(split.stakes) == split.total * others.of(company)

  together_own_all(truth, others, all, split.stakes)
}

proof fn together_own_all(truth: Truth, others: Truth, all: Int, stakes: [Stake]) {
  require every stake in stakes { truth.of(stake.owner) + others.of(stake.owner) == all }
  claim truth.through(stakes) + others.through(stakes) == stakes.sum(stake => stake.weight) * all

  if stakes.last() is some(last) {
    together_own_all(truth, others, all, stakes[..stakes.size - 1])
  }
}

// Among the first `count` nodes, the others own all that has reached another ultimate holder.
proof fn others_have_theirs(trace: Trace, others: Truth, holder: Int, all: Int, count: Int) {
  require 0 <= count <= trace.nodes.size
  require every at, node in trace.nodes {
    node.role != :ultimate or at == holder or others.of(at) == all
  }

  claim (
    range_list(0, count).sum(node => trace.ultimate_amount(node))
      - if holder < count { trace.ultimate_amount(holder) } else { 0 }
  ) * all <= range_list(0, count).sum(node => trace.network.flow.amounts[node] * others.of(node))

  if count > 0 { others_have_theirs(trace, others, holder, all, count - 1) }
}

// Among the first `count` nodes, a holder and the other ultimate holders have no more than all do.
proof fn holders_fit(trace: Trace, holder: Int, count: Int) {
  require 0 <= holder, 0 <= count <= trace.nodes.size

  spec others = range_list(0, count).sum(node => trace.ultimate_amount(node))
    - if holder < count { trace.ultimate_amount(holder) } else { 0 }

  claim 0 <= others
  claim others + (if holder < count { trace.network.flow.amounts[holder] } else { 0 })
    <= trace.network.flow.amounts[..count].sum()

  if count > 0 { holders_fit(trace, holder, count - 1) }
}
