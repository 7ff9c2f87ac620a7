// The terms that the claims of `report` and `is_settled` use, and some laws about them.

part of holdings

// A holder is known by the number of its node. This number stands for one who hasn't been found.
spec fn Trace.unseen_holder(self) -> Int { @nodes.size }

// The truth could be how much of each node this holder owns, for all that the trace has been told.
// It's counted in any units, in which `truth.of(holder)` is 100%. It leaves open who owns each
// member company and gap.
spec fn Trace.is_possible(self, truth: Truth, holder: Int) -> Bool {
  (every owned in truth.owned { owned <= truth.of(holder) })
    and (every at, node in @nodes { node.role != :ultimate or at == holder or truth.of(at) == 0 })
    and network.solves(truth, @network.owners)
}

// **The bounds are about something.** However much of each member company and gap the holder owns,
// some possible truth agrees. So `is_possible` rules out no way of filling the gaps.
pub proof fn every_filling_is_possible(trace: Trace, holder: Int, filling: Truth) {
  require trace.is_holder(holder)
  require filling.owned.size == trace.nodes.size + 1 and is_fraction_of(filling, holder)
  require every at, node in trace.nodes {
    node.role != :ultimate or at == holder or filling.of(at) == 0
  }

  claim any truth: Truth {
    truth.of(holder) > 0
      and trace.is_possible(truth, holder)
      and every at, known in trace.network.owners {
        known is not none or is_alike_at(truth, filling, holder, at)
      }
  }

  spec truth = solved(trace.network.owners, filling, holder, trace.nodes.size)
  is_solved(trace.network.owners, filling, holder, trace.nodes.size)
  prove trace.is_possible(truth, holder)
}

// The holder owns from none to all of each node.
spec fn is_fraction_of(truth: Truth, holder: Int) -> Bool {
  truth.of(holder) > 0 and every owned in truth.owned { 0 <= owned <= truth.of(holder) }
}

// Both give the holder the same fraction of this node, though their units may differ.
spec fn is_alike_at(a: Truth, b: Truth, holder: Int, node: Int) -> Bool {
  a.of(node) * b.of(holder) == b.of(node) * a.of(holder)
}

// However the gaps are filled, the holder's share of the business is within the bounds.
spec fn Trace.encloses(self, bounds: Bounds, holder: Int) -> Bool {
  every truth: Truth {
    if @is_possible(truth, holder) {
      bounds.lower * truth.of(holder)
        <= whole * truth.of(network.business)
        <= bounds.upper * truth.of(holder)
    }
  }
}

spec fn Trace.ultimate_amount(self, node: Int) -> Int {
  if 0 <= node < @nodes.size and @nodes[node].role == :ultimate {
    @network.flow.amounts[node]
  } else {
    0
  }
}

spec fn Trace.ultimate_total(self) -> Int {
  range_list(0, @nodes.size).sum(node => @ultimate_amount(node))
}

spec fn Trace.waiting_amount(self, node: Int) -> Int {
  if @nodes.get(node)?.role == :unresolved(:not_looked_up) {
    @network.flow.amounts[node]
  } else {
    0
  }
}

spec fn Trace.waiting_total(self) -> Int {
  range_list(0, @nodes.size).sum(node => @waiting_amount(node))
}

spec fn Trace.parent_amount(self) -> Int {
  if @parent_node() is some(at) { @network.flow.amounts[at] } else { 0 }
}

spec fn Trace.related_amount(self, node: Int) -> Int {
  if @nodes.get(node)?.role == :related { @network.flow.amounts[node] } else { 0 }
}

spec fn Trace.related_total(self) -> Int {
  range_list(0, @nodes.size).sum(node => @related_amount(node))
}

spec fn Trace.is_finished(self) -> Bool {
  every node in @nodes { node.role != :unresolved(:not_looked_up) }
}

spec fn Trace.owes_anybody_at(self, node: Int) -> Bool {
  @network.is_owed.get(node) == true
    and @nodes[node].role is :parent | :related | :unresolved(_)
    and @nodes[node].role != :unresolved(:not_looked_up)
}

// The rounding, unless the answers so far let the node own some of it.
spec fn Trace.unowed_rounding(self, node: Int) -> Int {
  if @network.is_owed.get(node) == true or any at in 0..@nodes.size { @owes_anybody_at(at) } {
    0
  } else {
    @network.flow.rounding
  }
}

// The parent, an ultimate holder, or one who hasn't been found.
spec fn Trace.is_holder(self, node: Int) -> Bool {
  node == @unseen_holder() or @nodes.get(node)?.role is some(:ultimate | :parent)
}

// The bounds that a report gives a node. One that isn't a holder, or not yet, has an unseen
// holder's.
spec fn Trace.least(self, node: Int) -> Int {
  if @nodes.get(node)?.role is some(:ultimate | :parent) { @network.flow.amounts[node] } else { 0 }
}

spec fn Trace.most(self, node: Int) -> Int {
  @not_with_others(node) - if @is_finished() { @unowed_rounding(node) } else { 0 }
}

spec fn Trace.not_with_others(self, node: Int) -> Int {
  whole - @ultimate_total() + @ultimate_amount(node)
}

// What the upper bound would come to if every waiting company turned out to be ownerless.
spec fn Trace.lowest_most(self, node: Int) -> Int {
  @not_with_others(node) - @waiting_total() - @unowed_rounding(node)
}

spec fn Trace.has_bounds(self, node: Int, bounds: Bounds) -> Bool {
  bounds.lower == @least(node) and bounds.upper == @most(node)
}

// **Bounds only tighten,** and by no more than the share that was waiting for lookups, and the
// rounding that could still be ruled out.
pub proof fn bounds_only_tighten(earlier: Trace, later: Trace, node: Int) {
  require later.comes_after(earlier)
  claim 0 <= later.least(node) - earlier.least(node) <= earlier.waiting_total()
  claim earlier.lowest_most(node) <= later.most(node) <= earlier.most(node)

  gains_were_waiting(earlier, later, node, later.nodes.size)
}

// **Adjusting is just mending by hand.** An adjusted register leaves a trace as it would with its
// total as the number issued, apart from the list of adjusted companies. This is only here to be
// proved, since a lemma can't call `record`.
pub fn adjusting_is_mending(
  trace: Trace,
  company: Str,
  filed: Register,
  total: Int,
) -> ProofOnly<Bool> {
  claim succeeds == trace.is_waiting_for(company)
  claim if succeeds and filed.is_adjusted() and total == filed.listed() { result } by {
    // A release for Rust needs this, though `stet prove` doesn't, since `record` is exported there.
    unfold Trace.record
  }

  // Both registers have the same tally, so both answers go through the same calls.
  by_hand = Register { ..filed, issued: total }
  prove if filed.is_adjusted() and total == filed.listed() {
    not by_hand.is_adjusted() and identical(by_hand.tally(), filed.tally())
  }

  var adjusted = copy trace, mended = copy trace
  adjusted.record(company, :register(filed))
  mended.record(company, :register(by_hand))
  proof_only(identical(Trace { ..adjusted, adjusted: trace.adjusted }, mended))
}

// With no related parties, the question is about the parent, or else about every node and those
// that haven't been met.
spec fn Trace.asks_about(self, node: Int) -> Bool {
  @question.related.is_empty() and (@question.parent is none or @parent_node() == node)
}

spec fn Trace.is_over_threshold(self, share: Int) -> Bool {
  share * @question.threshold.denominator > @question.threshold.numerator * whole
}

spec fn Trace.verdict_on(self, node: Int) -> Verdict {
  if @is_over_threshold(@least(node)) { return :above }
  if @is_over_threshold(@most(node)) { :undecided } else { :at_or_below }
}

// The node would get a verdict if all that's waiting went to it, or else if all went to others.
spec fn Trace.hangs_on_lookups(self, node: Int) -> Bool {
  @verdict_on(node) == :undecided
    and (@is_over_threshold(@least(node) + @waiting_total())
      or not @is_over_threshold(@lowest_most(node)))
}

spec fn Trace.is_right(self, finding: Finding, role: Role) -> Bool {
  finding.verdict == @question.threshold.verdict(finding.bounds) and any at, node in @nodes {
    node.party == finding.holder
      and node.role == role
      and finding.verdict == @verdict_on(at)
      and @has_bounds(at, finding.bounds)
      and @encloses(finding.bounds, at)
  }
}

spec fn Trace.is_gap_at(self, gap: Gap, at: Int) -> Bool {
  node = @nodes.get(at) else return false
  node.party.id() == gap.company
    and node.role == :unresolved(gap.reason)
    and @network.flow.amounts[at] == gap.share > 0
}

// The node is the parent's, or that of one of these parties.
spec fn Trace.is_parent_or_among(self, related: [Party], node: Int) -> Bool {
  @parent_node() == node or any party in related { @node_of.get(party) == node }
}

spec fn Trace.is_member_at(self, node: Int) -> Bool { @is_parent_or_among(@question.related, node) }

// In a truth about the members together, they count as one more holder, with this number. They own
// all of themselves, so that's where the truth keeps its 100%.
spec fn Trace.joint_holder(self) -> Int { @nodes.size }

// The truth could be how much of each node the members own together. They own all of each member,
// and none of any other ultimate holder.
spec fn Trace.is_possible_jointly(self, truth: Truth) -> Bool {
  all = truth.of(@joint_holder())
  (every owned in truth.owned { owned <= all })
    and network.solves(truth, @network.owners)
    and every at, node in @nodes {
      if @is_member_at(at) {
        truth.of(at) == all
      } else {
        node.role != :ultimate or truth.of(at) == 0
      }
    }
}

// **The joint bounds are about something too,** however much of each gap the members own.
pub proof fn every_joint_filling_is_possible(trace: Trace, filling: Truth) {
  spec holder = trace.joint_holder()

  require filling.owned.size == trace.nodes.size + 1 and is_fraction_of(filling, holder)
  require every at, node in trace.nodes {
    if trace.is_member_at(at) {
      filling.of(at) == filling.of(holder)
    } else {
      node.role != :ultimate or filling.of(at) == 0
    }
  }

  claim any truth: Truth {
    truth.of(holder) > 0
      and trace.is_possible_jointly(truth)
      and every at, known in trace.network.owners {
        known is not none or is_alike_at(truth, filling, holder, at)
      }
  }

  spec truth = solved(trace.network.owners, filling, holder, trace.nodes.size)
  is_solved(trace.network.owners, filling, holder, trace.nodes.size)
  prove every at in 0..trace.nodes.size {
    if trace.is_member_at(at) { truth.of(at) == truth.of(holder) }
  } by {
    member_has_role(trace, at)
  }

  prove trace.is_possible_jointly(truth)
}

// However the gaps are filled, the members' joint share of the business is within the bounds.
spec fn Trace.encloses_jointly(self, bounds: Bounds) -> Bool {
  every truth: Truth {
    if @is_possible_jointly(truth) {
      bounds.lower * truth.of(@joint_holder())
        <= whole * truth.of(network.business)
        <= bounds.upper * truth.of(@joint_holder())
    }
  }
}

// What a node has, if it's an ultimate holder who isn't a member.
spec fn Trace.outsider_amount(self, node: Int) -> Int {
  if @is_member_at(node) { 0 } else { @ultimate_amount(node) }
}

spec fn Trace.outsider_total(self) -> Int {
  range_list(0, @nodes.size).sum(node => @outsider_amount(node))
}

// The answers so far let some member own some of the rounding.
spec fn Trace.owes_members(self) -> Bool {
  any at in 0..@nodes.size {
    @owes_anybody_at(at) or (@is_member_at(at) and @network.is_owed[at])
  }
}

spec fn Trace.jointly_unowed_rounding(self) -> Int {
  if @owes_members() { 0 } else { @network.flow.rounding }
}

// The joint bounds that a report gives.
spec fn Trace.joint_least(self) -> Int {
  @parent_amount() + @question.related.sum(party => @credited_to(party))
}

spec fn Trace.joint_most(self) -> Int {
  whole - @outsider_total() - if @is_finished() { @jointly_unowed_rounding() } else { 0 }
}

// What the joint upper bound would come to if every waiting company turned out to be ownerless.
spec fn Trace.lowest_joint_most(self) -> Int {
  whole - @outsider_total() - @waiting_total() - @jointly_unowed_rounding()
}

// **Joint bounds only tighten,** by no more than a holder's can.
pub proof fn joint_bounds_only_tighten(earlier: Trace, later: Trace) {
  require later.comes_after(earlier)
  claim 0 <= later.joint_least() - earlier.joint_least() <= earlier.waiting_total()
  claim earlier.lowest_joint_most() <= later.joint_most() <= earlier.joint_most()

  members_count_once(earlier)
  members_count_once(later)
  joint_gains_were_waiting(earlier, later, later.nodes.size)
  members_stay_owed(earlier, later)
}

spec fn Trace.joint_verdict(self) -> Verdict {
  if @is_over_threshold(@joint_least()) { return :above }
  if @is_over_threshold(@joint_most()) { :undecided } else { :at_or_below }
}

spec fn Trace.hangs_jointly_on_lookups(self) -> Bool {
  @joint_verdict() == :undecided
    and (@is_over_threshold(@joint_least() + @waiting_total())
      or not @is_over_threshold(@lowest_joint_most()))
}

spec fn Trace.is_right_jointly(self, joint: Joint) -> Bool {
  joint.members.map(member => member.party) == @question.members()
    and (every member in joint.members {
      member.share == @credited_to(member.party)
        and member.listing == listing_in(@roster.lines, member.party)
    })
    and joint.bounds.lower == joint.members.sum(member => member.share) == @joint_least()
    and joint.bounds.upper == @joint_most()
    and @encloses_jointly(joint.bounds)
    and joint.verdict == @question.threshold.verdict(joint.bounds) == @joint_verdict()
}
