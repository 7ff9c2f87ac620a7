// All that any node gains from further answers was waiting for a lookup.

part of holdings

// What a node has beyond the share that was already there to stay.
spec fn gain(earlier: Trace, later: Trace, node: Int) -> Int {
  (later.network.flow.amounts.get(node) else 0)
    - (earlier.network.flow.amounts.get(node) else 0)
    + earlier.waiting_amount(node)
}

proof fn one_gain(earlier: Trace, later: Trace, node: Int) {
  require later.comes_after(earlier)
  claim 0 <= later.least(node) - earlier.least(node) <= gain(earlier, later, node)
  claim 0
    <= later.ultimate_amount(node) - earlier.ultimate_amount(node)
    <= gain(earlier, later, node)
}

// Among the first `count` nodes, neither a holder nor the other holders gain more than all do.
proof fn gains_were_waiting(earlier: Trace, later: Trace, holder: Int, count: Int) {
  require later.comes_after(earlier), 0 <= count <= later.nodes.size

  spec met = min(count, earlier.nodes.size)
  spec gained = later.network.flow.amounts[..count].sum()
    - earlier.network.flow.amounts[..met].sum()
    + range_list(0, met).sum(node => earlier.waiting_amount(node))
  spec own = later.ultimate_amount(holder) - earlier.ultimate_amount(holder)
  spec others = range_list(0, count).sum(node => later.ultimate_amount(node))
    - range_list(0, met).sum(node => earlier.ultimate_amount(node))
    - if 0 <= holder < count { own } else { 0 }

  claim 0 <= others <= gained
  claim if 0 <= holder < count { 0 <= later.least(holder) - earlier.least(holder) <= gained }

  if count > 0 {
    gains_were_waiting(earlier, later, holder, count - 1)
    one_gain(earlier, later, count - 1)
  }
}

proof fn verdicts_are_final(earlier: Trace, later: Trace) {
  require later.comes_after(earlier)
  require every node in 0..=earlier.unseen_holder() {
    not (earlier.asks_about(node) and earlier.hangs_on_lookups(node))
  }

  claim every node in 0..=later.unseen_holder() {
    if earlier.asks_about(node) { later.verdict_on(node) == earlier.verdict_on(node) }
  } by {
    // A node that hadn't been met was an unseen holder.
    prove not earlier.hangs_on_lookups(min(node, earlier.unseen_holder()))
    verdict_is_final(earlier, later, node)
  }
}

proof fn verdict_is_final(earlier: Trace, later: Trace, node: Int) {
  require later.comes_after(earlier), not earlier.hangs_on_lookups(node)
  claim later.verdict_on(node) == earlier.verdict_on(node)

  bounds_only_tighten(earlier, later, node)
  if 0 <= node < later.nodes.size { holders_fit(later, node, later.nodes.size) }
  prove later.least(node) <= later.most(node)
}
