// What the question's members own together.

part of holdings

// The parent or a related party, and its part in the joint lower bound.
pub data Member {
  party: Party,
  // What has reached it without passing through another member.
  share: Share,
  // Its main chains, as in a Finding.
  chains: List<Chain>,
  // Unless the registers so far list it, its id or its kind may be wrong, so show a warning.
  listing: Listing,
}

// What's known of the members' joint share of the business.
pub data Joint {
  bounds: Bounds,
  verdict: Verdict,
  // Every member, met or not. Any parent is first, and the rest are in the order named.
  members: List<Member>,
}

fn Trace.joint(self, totals: Totals, chains: Chains) -> Joint {
  proved require @has_totals(totals) and chains.node_count() == @nodes.size
  claim @is_right_jointly(result)

  bounds = @joint_bounds(totals)
  proof joint_bounds_enclose(self, bounds)
  members = @question.members().map(party => @member(party, chains))
  proof shares_add_up(self, members, @question.members())
  Joint { bounds, verdict: @question.threshold.verdict(bounds), members }
}

fn Trace.member(self, party: Party, chains: Chains) -> Member {
  proved require chains.node_count() == @nodes.size
  claim result.party == party and result.share == @credited_to(party)
  claim result.listing == listing_in(@roster.lines, party)

  listing = @roster.listing_of(party)
  node = @node_of.get(party) else return Member { party, share: 0, chains: [], listing }
  Member { party, share: @amount_at(node), chains: @chains_to(node, chains), listing }
}

// The members own what has reached any of them, and may own all that hasn't reached an ultimate
// holder outside them, apart from rounding that can't be any of theirs.
fn Trace.joint_bounds(self, totals: Totals) -> Bounds {
  proved require @has_totals(totals)
  claim result.lower == @joint_least() and result.upper == @joint_most()

  proof members_count_once(self)
  var lower = totals.parent
  for at, party in @question.related {
    invariant lower + @question.related[at..].sum(each => @credited_to(each)) == @joint_least()

    lower += @credited_to(party)
  }

  with_outsiders = totals.ultimate + totals.parent + totals.related - lower
  ruled_out = if totals.is_finished { @outsiders_rounding(totals) } else { 0 }
  Bounds { lower, upper: whole - with_outsiders - ruled_out }
}

// Returns the rounding if the answers so far give no member a part in it, and otherwise nothing.
fn Trace.outsiders_rounding(self, totals: Totals) -> Share {
  proved require @has_totals(totals)
  claim result == @jointly_unowed_rounding()

  may_be_owed = totals.is_anybody_owed
    or @question.related.any(party => @node_of.get(party) is some(at) and @network.is_owed[at])
  if may_be_owed { 0 } else { @network.flow.rounding }
}

fn Trace.could_decide_jointly(self, totals: Totals) -> Bool {
  proved require @has_totals(totals)
  claim result == @hangs_jointly_on_lookups()

  fall = totals.waiting + if totals.is_finished { 0 } else { @outsiders_rounding(totals) }
  @question.threshold.could_decide(@joint_bounds(totals), rise: totals.waiting, fall)
}

fn Trace.credited_to(self, party: Party) -> Share {
  if @node_of.get(party) is some(at) { @amount_at(at) } else { 0 }
}
