// The members' nodes are all different, so together they behave as a single holder does.

part of holdings

spec fn Trace.amount_among(self, related: [Party], node: Int) -> Int {
  if @is_parent_or_among(related, node) { @network.flow.amounts[node] } else { 0 }
}

spec fn Trace.member_amount(self, node: Int) -> Int { @amount_among(@question.related, node) }

// What's attributed is either one member's or one outsider's.
proof fn members_count_once(trace: Trace) {
  claim trace.joint_least()
    == range_list(0, trace.nodes.size).sum(node => trace.member_amount(node))
  claim trace.joint_least() + trace.outsider_total()
    == trace.ultimate_total() + trace.parent_amount() + trace.related_total()
    <= whole - trace.network.flow.rounding
  claim trace.outsider_total() >= 0

  parties_add_up_as_nodes(trace, trace.question.related)
  attributed_is_shared_out(trace, trace.nodes.size)
}

proof fn parties_add_up_as_nodes(trace: Trace, related: [Party]) {
  require related.is_prefix_of(trace.question.related)
  claim trace.parent_amount() + related.sum(party => trace.credited_to(party))
    == range_list(0, trace.nodes.size).sum(node => trace.amount_among(related, node))

  spec nodes = range_list(0, trace.nodes.size)
  if related.last() is some(last) {
    spec before = related[..related.size - 1]
    parties_add_up_as_nodes(trace, before)
    if trace.node_of.get(last) is some(at) {
      prove not trace.is_parent_or_among(before, at)
      sum_differs_at(
        nodes,
        at,
        node => trace.amount_among(before, node),
        node => trace.amount_among(related, node),
      )
    } else {
      sum_same(
        nodes,
        node => trace.amount_among(before, node),
        node => trace.amount_among(related, node),
      )
    }
  } else if trace.parent_node() is some(at) {
    sum_differs_at(nodes, at, _ => 0, node => trace.amount_among(related, node))
  }
}

proof fn attributed_is_shared_out(trace: Trace, count: Int) {
  require 0 <= count <= trace.nodes.size
  claim range_list(0, count).sum(node => trace.member_amount(node))
      + range_list(0, count).sum(node => trace.outsider_amount(node))
    == range_list(0, count).sum(node => trace.ultimate_amount(node))
      + range_list(0, count).sum(node => trace.related_amount(node))
      + (if trace.parent_node() is some(at) and at < count { trace.parent_amount() } else { 0 })
    <= trace.network.flow.amounts[..count].sum()

  if count > 0 {
    attributed_is_shared_out(trace, count - 1)
    member_has_role(trace, count - 1)
  }
}

proof fn member_has_role(trace: Trace, at: Int) {
  claim trace.is_member_at(at)
    == (trace.nodes.get(at) is some(node)
      and (node.role is :parent | :related
        or (node.role == :ultimate and trace.question.related.has(node.party))))
}

proof fn shares_add_up(trace: Trace, members: [Member], parties: [Party]) {
  require members.size == parties.size
  require every at, member in members { member.share == trace.credited_to(parties[at]) }
  claim members.sum(member => member.share) == parties.sum(party => trace.credited_to(party))

  if not members.is_empty() {
    shares_add_up(trace, members[..members.size - 1], parties[..parties.size - 1])
  }
}
