// The members' nodes are all different, so together they behave as a single holder does.

part of holdings

spec fn Trace.amount_among(self, related: [Party], node: Int) -> Int {
  if @is_parent_or_among(related, node) { @network.flow.amounts[node] } else { 0 }
}

spec fn Trace.member_amount(self, node: Int) -> Int { @amount_among(@question.related, node) }

// What's attributed is either one member's or one outsider's.
proof fn members_count_once(trace: Trace) {
  claim trace.joint_least()
    == range_list(0, trace.nodes.size).sum(node => trace.member_amount(node))
  claim trace.joint_least() + trace.outsider_total()
    == trace.ultimate_total() + trace.parent_amount() + trace.related_total()
    <= whole - trace.network.flow.rounding
  claim trace.outsider_total() >= 0

  parties_add_up_as_nodes(trace, trace.question.related)
  attributed_is_shared_out(trace, trace.nodes.size)
}

proof fn parties_add_up_as_nodes(trace: Trace, related: [Party]) {
  require related.is_prefix_of(trace.question.related)
  claim trace.parent_amount() + related.sum(party => trace.credited_to(party))
    == range_list(0, trace.nodes.size).sum(node => trace.amount_among(related, node))

  spec nodes = range_list(0, trace.nodes.size)
  if related.last() is some(last) {
    spec before = related[..related.size - 1]
    parties_add_up_as_nodes(trace, before)
    if trace.node_of.get(last) is some(at) {
      prove not trace.is_parent_or_among(before, at)
      sum_differs_at(
        nodes,
        at,
        node => trace.amount_among(before, node),
        node => trace.amount_among(related, node),
      )
    } else {
      sum_same(
        nodes,
        node => trace.amount_among(before, node),
        node => trace.amount_among(related, node),
      )
    }
  } else if trace.parent_node() is some(at) {
    sum_differs_at(nodes, at, _ => 0, node => trace.amount_among(related, node))
  }
}

proof fn attributed_is_shared_out(trace: Trace, count: Int) {
  require 0 <= count <= trace.nodes.size
  claim range_list(0, count).sum(node => trace.member_amount(node))
      + range_list(0, count).sum(node => trace.outsider_amount(node))
    == range_list(0, count).sum(node => trace.ultimate_amount(node))
      + range_list(0, count).sum(node => trace.related_amount(node))
      + (if trace.parent_node() is some(at) and at < count { trace.parent_amount() } else { 0 })
    <= trace.network.flow.amounts[..count].sum()

  if count > 0 {
    attributed_is_shared_out(trace, count - 1)
    member_has_role(trace, count - 1)
  }
}

proof fn member_has_role(trace: Trace, at: Int) {
  claim trace.is_member_at(at)
    == (trace.nodes.get(at) is some(node)
      and (node.role is :parent | :related
        or (node.role == :ultimate and trace.question.related.has(node.party))))
}

proof fn shares_add_up(trace: Trace, members: [Member], parties: [Party]) {
  require members.size == parties.size
  require every at, member in members { member.share == trace.credited_to(parties[at]) }
  claim members.sum(member => member.share) == parties.sum(party => trace.credited_to(party))

  if not members.is_empty() {
    shares_add_up(trace, members[..members.size - 1], parties[..parties.size - 1])
  }
}

proof fn joint_bounds_enclose(trace: Trace, bounds: Bounds) {
  require bounds.lower == trace.joint_least(), bounds.upper == trace.joint_most()
  claim trace.encloses_jointly(bounds)

  prove every truth: Truth {
    if trace.is_possible_jointly(truth) {
      bounds.lower * truth.of(trace.joint_holder())
        <= whole * truth.of(network.business)
        <= bounds.upper * truth.of(trace.joint_holder())
    }
  } by {
    joint_lower_bound_holds(trace, truth)
    spec ruled_out = if trace.is_finished() { trace.jointly_unowed_rounding() } else { 0 }
    upper_bound_holds(
      trace,
      truth,
      trace.joint_holder(),
      node => trace.outsider_amount(node),
      ruled_out,
    )
  }
}

proof fn joint_lower_bound_holds(trace: Trace, truth: Truth) {
  require trace.is_possible_jointly(truth)
  claim trace.joint_least() * truth.of(trace.joint_holder()) <= whole * truth.of(network.business)

  members_count_once(trace)
  share_covers_parts(
    truth,
    truth.of(trace.joint_holder()),
    trace.network.flow.amounts,
    node => trace.member_amount(node),
    trace.nodes.size,
  )
}

// Among the first `count` nodes, neither the members nor the outsiders gain more than all do.
proof fn joint_gains_were_waiting(earlier: Trace, later: Trace, count: Int) {
  require later.comes_after(earlier), 0 <= count <= later.nodes.size

  spec met = min(count, earlier.nodes.size)
  spec gained = later.network.flow.amounts[..count].sum()
    - earlier.network.flow.amounts[..met].sum()
    + range_list(0, met).sum(node => earlier.waiting_amount(node))
  spec members = range_list(0, count).sum(node => later.member_amount(node))
    - range_list(0, met).sum(node => earlier.member_amount(node))
  spec outsiders = range_list(0, count).sum(node => later.outsider_amount(node))
    - range_list(0, met).sum(node => earlier.outsider_amount(node))

  claim 0 <= members <= gained
  claim 0 <= outsiders <= gained

  if count > 0 {
    joint_gains_were_waiting(earlier, later, count - 1)
    one_joint_gain(earlier, later, count - 1)
  }
}

proof fn one_joint_gain(earlier: Trace, later: Trace, node: Int) {
  require later.comes_after(earlier)
  claim 0 <= later.member_amount(node) - earlier.member_amount(node) <= gain(earlier, later, node)
  claim 0
    <= later.outsider_amount(node) - earlier.outsider_amount(node)
    <= gain(earlier, later, node)
}

proof fn members_stay_owed(earlier: Trace, later: Trace) {
  require later.comes_after(earlier)
  claim if earlier.owes_members() { later.owes_members() }
}

proof fn joint_verdict_is_final(earlier: Trace, later: Trace) {
  require later.comes_after(earlier), not earlier.hangs_jointly_on_lookups()
  claim later.joint_verdict() == earlier.joint_verdict()

  joint_bounds_only_tighten(earlier, later)
  members_count_once(later)
  prove later.joint_least() <= later.joint_most()
}
