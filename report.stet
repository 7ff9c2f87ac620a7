// What a trace has found so far.

part of holdings

// One way in which a holder owns part of the business.
pub data Chain {
  // The holder has shares in the first of these, which has shares in the next, and so on down to
  // the business. None is there twice.
  companies: List<Text>,
  // The product of those stakes. It leaves out what loops add, which the holder's bounds include.
  share: Share,
}

// What's known of one holder's share of the business.
pub data Finding {
  holder: Party,
  bounds: Bounds,
  verdict: Verdict,
  // Its main chains, largest first. Where there are loops, any but the first may be missed.
  chains: List<Chain>,
}

// A share of the business that hasn't been traced above a company.
pub data Gap { company: Text, reason: Reason, share: Share }

// A company whose register listed up to a thousandth more shares than were issued. That was put
// down to rounding, and it was followed as if `listed` had been issued.
pub data Adjustment { company: Text, listed: Int, issued: Int }

pub data Report {
  // What the members own together, if the question named any related parties.
  joint: Joint?,
  // The parent, if the question named one, whether or not any register lists it.
  parent: Finding?,
  // Whether the registers so far list the parent, if the question named one. Unless they do, its
  // verdict may be about the wrong id, so show a warning with it.
  parent_listing: Listing?,
  // The ultimate holders, largest first. Any of them may own the parent or a related company, so
  // their upper bounds include those shares.
  holders: List<Finding>,
  // The bounds for any ultimate holder who hasn't been found.
  unseen_bounds: Bounds,
  unseen_verdict: Verdict,
  // Where the unresolved share is, largest first.
  gaps: List<Gap>,
  // What has reached the members and the ultimate holders. With the next two, it makes the whole.
  attributed: Share,
  // What's in the gaps.
  unresolved: Share,
  // What was lost by rounding each part down. Once no company is unanswered, it's left out of the
  // upper bounds of those who can't own any of it.
  rounding: Share,
  // The ids that the registers so far name both as a person and as a company, in the order of the
  // lines that first made that so. The business counts as a company. Each is taken for two parties,
  // whose verdicts may mislead if they're one, so show a warning.
  filed_both_ways: List<Text>,
  // The companies whose registers were adjusted, in the order recorded.
  adjusted: List<Adjustment>,
}

// Returns what's known so far, with up to `max_chains` chains for each holder. It can be called at
// any time, and the trace can go on afterward.
export fn Trace.report(self, max_chains: Size = 3) -> Report {
  claim terminates

  // **The whole is accounted for,** by what's listed and not only by the totals.
  claim result.attributed + result.unresolved + result.rounding == whole
  claim result.attributed
    == result.holders.sum(finding => finding.bounds.lower)
      + (result.parent?.bounds.lower else 0)
      + @related_total()
  claim result.unresolved == result.gaps.sum(gap => gap.share)

  // It lists each ultimate holder once, and each gap with its own company, reason and share.
  claim result.holders.size == @nodes.count(node => node.role == :ultimate)
  claim every node in @nodes {
    node.role != :ultimate or result.holders.any(finding => finding.holder == node.party)
  }

  claim every gap in result.gaps {
    any at in 0..@nodes.size { @is_gap_at(gap, at) }
  }

  claim every at, node in @nodes {
    if node.role is :unresolved(_) and @amount_at(at) > 0 {
      any gap in result.gaps { @is_gap_at(gap, at) }
    }
  }

  // There's a parent just if the question named one, and it's that company.
  claim result.parent?.holder == @question.parent.map(id => Party.company(id))

  // **No silent miss.** The parent is called listed exactly when a recorded register names it.
  claim result.parent_listing == @question.parent.map(id => listing_in(@roster.lines, :company(id)))

  // **No silent split.** An id is listed, once, exactly when it's filed both ways.
  claim every id: Text {
    result.filed_both_ways.count(each => each == id)
      == if is_filed_both_ways(@question.business, @roster.lines, id) { 1 } else { 0 }
  }

  claim result.filed_both_ways == both_ways_in(@question.business, @roster.lines)
  claim result.adjusted == @adjusted

  // **True bounds,** and verdicts that come from them.
  claim every finding in result.holders { @is_right(finding, :ultimate) }
  claim if result.parent is some(finding) { @is_right(finding, :parent) }
  claim @has_bounds(@unseen_holder(), result.unseen_bounds)
    and @encloses(result.unseen_bounds, @unseen_holder())
  claim result.unseen_verdict
    == @question.threshold.verdict(result.unseen_bounds)
    == @verdict_on(@unseen_holder())

  // **Nothing counts twice** in the joint bounds, which come just with related parties.
  claim (result.joint is none) == @question.related.is_empty()
  claim if result.joint is some(joint) { @is_right_jointly(joint) }

  totals = @totals()
  chains = Chains.find(@network.owners, max_chains)
  var parent: Finding? = none, holders = List<Finding>(), gaps = List<Gap>()
  for at, node in @nodes {
    invariant (parent is not none) == (@parent_node() is some(named) and named < at)
    invariant if parent is some(finding) { finding.bounds.lower == @parent_amount() }
    invariant holders.sum(finding => finding.bounds.lower)
      == range_list(0, at).sum(each => @ultimate_amount(each))
    invariant holders.sum(finding => finding.bounds.lower)
        + (parent?.bounds.lower else 0)
        + range_list(0, at).sum(each => @related_amount(each))
        + gaps.sum(gap => gap.share)
      == @network.flow.amounts[..at].sum()
    invariant holders.size == @nodes[..at].count(each => each.role == :ultimate)
    invariant every earlier in 0..at {
      @nodes[earlier].role != :ultimate
        or holders.any(finding => finding.holder == @nodes[earlier].party)
    }

    invariant every gap in gaps {
      any earlier in 0..@nodes.size { @is_gap_at(gap, earlier) }
    }

    invariant every earlier in 0..at {
      if @nodes[earlier].role is :unresolved(_) and @amount_at(earlier) > 0 {
        any gap in gaps { @is_gap_at(gap, earlier) }
      }
    }

    share = @amount_at(at)
    match node.role {
      :parent => parent = @finding(at, totals, chains)
      :ultimate => holders.push(@finding(at, totals, chains))
      :unresolved(reason) => if share > 0 {
        gaps.push(Gap { company: node.party.id(), reason, share })
      }
      :related | :passed_on | :pool => {}
    }
  }

  holders.sort_by(finding => -finding.bounds.lower)
  gaps.sort_by(gap => -gap.share)
  unseen_bounds = @unseen_standing(totals).bounds
  proof bounds_enclose(self, unseen_bounds, @unseen_holder())
  Report {
    joint: if @question.related.is_empty() { none } else { @joint(totals, chains) },
    parent,
    parent_listing: @question.parent.map(id => @roster.listing_of(:company(id))),
    holders,
    unseen_bounds,
    unseen_verdict: @question.threshold.verdict(unseen_bounds),
    gaps,
    attributed: totals.ultimate + totals.parent + totals.related,
    unresolved: totals.waiting + totals.stuck,
    rounding: @network.flow.rounding,
    filed_both_ways: @roster.filed_both_ways,
    adjusted: @adjusted,
  }
}

// Whether more lookups would be wasted on the question, because they couldn't change its verdict.
// That's the joint verdict if it names related parties, or else the parent's, or every ultimate
// holder's if it names nobody. The verdict may be `undecided`, if too much is missing. More lookups
// may still tighten the bounds. It can be false with no next lookup, if a verdict hangs on a
// company whose share is too small to be asked for.
export fn Trace.is_settled(self) -> Bool {
  // **No wasted lookups.** It goes on just while enough is waiting to decide such a verdict.
  claim if @question.related.is_empty() {
    result
      == every node in 0..=@unseen_holder() { not (@asks_about(node) and @hangs_on_lookups(node)) }
  } else {
    result == not @hangs_jointly_on_lookups()
  }

  // **It's safe to stop.** No answers could change a verdict that the question asks for.
  claim every later: Trace {
    if result and later.comes_after(self) {
      every node in 0..=later.unseen_holder() {
        not @asks_about(node) or later.verdict_on(node) == @verdict_on(node)
      }
    }
  } by {
    verdicts_are_final(self, later)
  }

  claim every later: Trace {
    if result and not @question.related.is_empty() and later.comes_after(self) {
      later.joint_verdict() == @joint_verdict()
    }
  } by {
    joint_verdict_is_final(self, later)
  }

  totals = @totals()
  if not @question.related.is_empty() { return not @could_decide(@joint_standing(totals)) }
  if @question.parent is some(id) and @node_of.get(:company(id)) is some(parent) {
    return not @could_decide(@standing_of(parent, totals))
  }

  for at, node in @nodes {
    invariant every earlier in 0..at {
      @nodes[earlier].role != :ultimate or not @hangs_on_lookups(earlier)
    }

    if node.role == :ultimate and @could_decide(@standing_of(at, totals)) { return false }
  }

  not @could_decide(@unseen_standing(totals))
}

fn Trace.finding(self, holder: Size, totals: Totals, chains: Chains) -> Finding {
  proved require @has_totals(totals) and chains.node_count() == @nodes.size
  proved require holder < @nodes.size and @nodes[holder].role is :ultimate | :parent
  claim @is_right(result, @nodes[holder].role)
  claim result.holder == @nodes[holder].party and result.bounds.lower == @amount_at(holder)

  bounds = @standing_of(holder, totals).bounds
  proof bounds_enclose(self, bounds, holder)
  Finding {
    holder: @nodes[holder].party,
    bounds,
    verdict: @question.threshold.verdict(bounds),
    chains: @chains_to(holder, chains),
  }
}

fn Trace.chains_to(self, holder: Size, chains: Chains) -> List<Chain> {
  proved require holder < @nodes.size == chains.node_count()

  chains.to(holder).map(found => Chain {
    companies: found.nodes.map(node => copy @nodes[node].party.id()),
    share: found.share,
  })
}
