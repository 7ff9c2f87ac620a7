// What the question's members own together.

part of holdings

// The parent or a related party, and its part in the joint lower bound.
pub data Member {
  party: Party,
  // What has reached it without passing through another member.
  share: Share,
  // Its main chains, as in a Finding.
  chains: List<Chain>,
  // Unless the registers so far list it, its id or its kind may be wrong, so show a warning.
  listing: Listing,
}

// What's known of the members' joint share of the business.
pub data Joint {
  bounds: Bounds,
  verdict: Verdict,
  // Every member, met or not. Any parent is first, and the rest are in the order named.
  members: List<Member>,
}

fn Trace.joint(self, totals: Totals, chains: Chains) -> Joint {
  proved require @has_totals(totals) and chains.node_count() == @nodes.size
  claim @is_right_jointly(result)

  bounds = @joint_standing(totals).bounds
  proof joint_bounds_enclose(self, bounds)
  members = @question.members().map(party => @member(party, chains))
  proof shares_add_up(self, members, @question.members())
  Joint { bounds, verdict: @question.threshold.verdict(bounds), members }
}

fn Trace.member(self, party: Party, chains: Chains) -> Member {
  proved require chains.node_count() == @nodes.size
  claim result.party == party and result.share == @credited_to(party)
  claim result.listing == listing_in(@roster.lines, party)

  listing = @roster.listing_of(party)
  node = @node_of.get(party) else return Member { party, share: 0, chains: [], listing }
  Member { party, share: @amount_at(node), chains: @chains_to(node, chains), listing }
}

fn Trace.credited_to(self, party: Party) -> Share {
  if @node_of.get(party) is some(at) { @amount_at(at) } else { 0 }
}
