// The flow credits nobody with too much. Applied to a holder, that gives its lower bound. Applied
// to everybody else together, it gives the upper bound.

part of holdings

proof fn bounds_enclose(trace: Trace, bounds: Bounds, holder: Int) {
  require 0 <= holder
  require bounds.lower == (trace.network.flow.amounts.get(holder) else 0)
  require bounds.upper == trace.most(holder)
  claim trace.encloses(bounds, holder)

  prove every truth: Truth {
    if trace.is_possible(truth, holder) {
      bounds.lower * truth.of(holder)
        <= whole * truth.of(network.business)
        <= bounds.upper * truth.of(holder)
    }
  } by {
    lower_bound_holds(trace, truth, holder)
    others_add_up(trace, holder, trace.nodes.size)
    spec ruled_out = if trace.is_finished() { trace.unowed_rounding(holder) } else { 0 }
    upper_bound_holds(trace, truth, holder, node => trace.others_amount(holder, node), ruled_out)
  }
}

proof fn lower_bound_holds(trace: Trace, truth: Truth, holder: Int) {
  require 0 <= holder, trace.is_possible(truth, holder)
  claim (trace.network.flow.amounts.get(holder) else 0) * truth.of(holder)
    <= whole * truth.of(network.business)

  share_covers_one(truth, trace.network.flow.amounts, holder)
}

proof fn share_covers_one(truth: Truth, amounts: [Int], node: Int) {
  require every amount in amounts { amount >= 0 }
  claim (amounts.get(node) else 0) * truth.of(node) <= truth.share_of(amounts)
}

// What everybody but the holder owns of each node.
spec fn everybody_else(truth: Truth, holder: Int, node_count: Int) -> Truth {
  require node_count >= 0
  claim every node in 0..node_count { result.of(node) == max(truth.of(holder) - truth.of(node), 0) }
  claim result.owned.size == node_count

  Truth { owned: range_list(0, node_count).map(node => truth.of(holder) - truth.of(node)) }
}

// This serves for one holder, and for the members together. `with_others` is what a node has if
// it's wholly somebody else's, and `ruled_out` is any rounding that's left out of the bound.
proof fn upper_bound_holds(
  trace: Trace,
  truth: Truth,
  holder: Int,
  with_others: fn(Int) -> Int,
  ruled_out: Int,
) {
  spec all = truth.of(holder)

  require network.solves(truth, trace.network.owners), every owned in truth.owned { owned <= all }
  require every node, amount in trace.network.flow.amounts {
    with_others(node) == 0 or (with_others(node) == amount and truth.of(node) == 0)
  }

  require if ruled_out != 0 {
    ruled_out == trace.network.flow.rounding and every node, is_owed in trace.network.is_owed {
      not is_owed or trace.network.passes_on(node) or truth.of(node) == 0
    }
  }

  claim (range_list(0, trace.nodes.size).sum(with_others) + ruled_out) * all
    <= whole * (all - truth.of(network.business))

  others = everybody_else(truth, holder, trace.nodes.size)
  prove every company, known in trace.network.owners {
    if known is some(split) {
      others.through(split.stakes) == split.total * others.of(company)
    }
  } by {
    if known is some(split) { the_rest_solves(truth, others, all, company, split) }
  }

  // So the network's claim applies to the others too.
  prove network.solves(others, trace.network.owners)
  share_covers_parts(others, all, trace.network.flow.amounts, with_others, trace.nodes.size)

  // Where the rounding is left out, the others own all of the nodes that it was taken from.
  if ruled_out != 0 {
    network.owns_nothing_owed(trace.network, truth, all)
    spec scale = Scale { all }
    prove others.has_all_of(trace.network.flow.is_short, scale.all)
    prove trace.network.flow.with_rounding(others, scale.all) <= whole * others.of(network.business)
  }
}

proof fn the_rest_solves(truth: Truth, others: Truth, all: Int, company: Int, split: Split) {
  require every stake in split.stakes { truth.of(stake.owner) + others.of(stake.owner) == all }
  require split.is_complete(), truth.of(company) + others.of(company) == all
  require truth.through(split.stakes) == split.total * truth.of(company)
  claim others.through(split.stakes) == split.total * others.of(company)

  together_own_all(truth, others, all, split.stakes)
}

proof fn together_own_all(truth: Truth, others: Truth, all: Int, stakes: [Stake]) {
  require every stake in stakes { truth.of(stake.owner) + others.of(stake.owner) == all }
  claim truth.through(stakes) + others.through(stakes) == stakes.sum(stake => stake.weight) * all

  if stakes.last() is some(last) {
    together_own_all(truth, others, all, stakes[..stakes.size - 1])
  }
}

// Among the first `count` nodes, somebody's share includes all that's at those they wholly own.
proof fn share_covers_parts(
  truth: Truth,
  all: Int,
  amounts: [Int],
  part: fn(Int) -> Int,
  count: Int,
) {
  require 0 <= count <= amounts.size
  require every node, amount in amounts {
    amount >= 0 and (part(node) == 0 or (part(node) == amount and truth.of(node) == all))
  }

  claim range_list(0, count).sum(part) * all
    <= range_list(0, count).sum(node => amounts[node] * truth.of(node))

  if count > 0 { share_covers_parts(truth, all, amounts, part, count - 1) }
}

// What a node has, if it's an ultimate holder other than this one.
spec fn Trace.others_amount(self, holder: Int, node: Int) -> Int {
  if node == holder { 0 } else { @ultimate_amount(node) }
}

proof fn others_add_up(trace: Trace, holder: Int, count: Int) {
  require 0 <= holder, 0 <= count
  claim range_list(0, count).sum(node => trace.others_amount(holder, node))
    == range_list(0, count).sum(node => trace.ultimate_amount(node))
      - if holder < count { trace.ultimate_amount(holder) } else { 0 }

  if count > 0 { others_add_up(trace, holder, count - 1) }
}

// Among the first `count` nodes, a holder and the other ultimate holders have no more than all do.
proof fn holders_fit(trace: Trace, holder: Int, count: Int) {
  require 0 <= holder, 0 <= count <= trace.nodes.size

  spec others = range_list(0, count).sum(node => trace.ultimate_amount(node))
    - if holder < count { trace.ultimate_amount(holder) } else { 0 }

  claim 0 <= others
  claim others + (if holder < count { trace.network.flow.amounts[holder] } else { 0 })
    <= trace.network.flow.amounts[..count].sum()

  if count > 0 { holders_fit(trace, holder, count - 1) }
}
