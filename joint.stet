// What the question's members own together.

part of holdings

// The parent or a related party, and its part in the joint lower bound.
pub data Member {
  party: Party,
  // What has reached it without passing through another member.
  share: Share,
  // Its main chains, as in a Finding.
  chains: List<Chain>,
  // Unless the registers so far list it, its id or its kind may be wrong, so show a warning.
  listing: Listing,
}

// What's known of the members' joint share of the business.
pub data Joint {
  bounds: Bounds,
  verdict: Verdict,
  // Every member, met or not. Any parent is first, and the rest are in the order named.
  members: List<Member>,
}

fn Trace.joint(self, totals: Totals, chains: Chains) -> Joint {
  proved require @has_totals(totals) and chains.node_count() == @nodes.size

  bounds = @joint_bounds(totals, @related_people())
  members = @question.members().map(party => @member(party, chains))
  Joint { bounds, verdict: @question.threshold.verdict(bounds), members }
}

fn Trace.member(self, party: Party, chains: Chains) -> Member {
  proved require @watchlist.has(party) and chains.node_count() == @nodes.size

  listing = @watchlist.listing_of(party)
  node = @node_of.get(party) else return Member { party, share: 0, chains: [], listing }
  Member { party, share: @amount_at(node), chains: @chains_to(node, chains), listing }
}

// The members own what has reached any of them, and may own all that hasn't reached an ultimate
// holder outside them, apart from rounding that can't be any of theirs.
fn Trace.joint_bounds(self, totals: Totals, people: RelatedPeople) -> Bounds {
  proved require @has_totals(totals)

  with_others = totals.ultimate - people.share
  ruled_out = if totals.is_finished { @outsiders_rounding(totals, people) } else { 0 }
  Bounds {
    lower: totals.parent + totals.related + people.share,
    upper: whole - with_others - ruled_out,
  }
}

// Returns the rounding if the answers so far give no member a part in it, and otherwise nothing.
fn Trace.outsiders_rounding(self, totals: Totals, people: RelatedPeople) -> Share {
  if totals.is_anybody_owed or people.is_any_owed { 0 } else { @network.flow.rounding }
}

fn Trace.could_decide_jointly(self, totals: Totals) -> Bool {
  proved require @has_totals(totals)

  people = @related_people()
  fall = totals.waiting + if totals.is_finished { 0 } else { @outsiders_rounding(totals, people) }
  @question.threshold.could_decide(@joint_bounds(totals, people), rise: totals.waiting, fall)
}

// What has reached the people who are members, and whether any of them is owed rounding.
data RelatedPeople { share: Share = 0, is_any_owed: Bool = false }

fn Trace.related_people(self) -> RelatedPeople {
  var people = RelatedPeople {}
  for party in @question.related {
    if party is :person(_) and @node_of.get(party) is some(node) {
      people.share += @amount_at(node)
      if @network.is_owed[node] { people.is_any_owed = true }
    }
  }

  people
}
