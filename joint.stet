// What the question's members own together.

part of holdings

// What's known of the members' joint share of the business.
pub data Joint { bounds: Bounds, verdict: Verdict }

fn Trace.joint(self, totals: Totals) -> Joint {
  proved require @has_totals(totals)

  bounds = @joint_bounds(totals, @related_people())
  Joint { bounds, verdict: @question.threshold.verdict(bounds) }
}

// The members own what has reached any of them, and may own all that hasn't reached an ultimate
// holder outside them, apart from rounding that can't be any of theirs.
fn Trace.joint_bounds(self, totals: Totals, people: RelatedPeople) -> Bounds {
  proved require @has_totals(totals)

  with_others = totals.ultimate - people.share
  ruled_out = if totals.is_finished { @outsiders_rounding(totals, people) } else { 0 }
  Bounds {
    lower: totals.parent + totals.related + people.share,
    upper: whole - with_others - ruled_out,
  }
}

// Returns the rounding if the answers so far give no member a part in it, and otherwise nothing.
fn Trace.outsiders_rounding(self, totals: Totals, people: RelatedPeople) -> Share {
  if totals.is_anybody_owed or people.is_any_owed { 0 } else { @network.flow.rounding }
}

fn Trace.could_decide_jointly(self, totals: Totals) -> Bool {
  proved require @has_totals(totals)

  people = @related_people()
  fall = totals.waiting + if totals.is_finished { 0 } else { @outsiders_rounding(totals, people) }
  @question.threshold.could_decide(@joint_bounds(totals, people), rise: totals.waiting, fall)
}

// What has reached the people who are members, and whether any of them is owed rounding.
data RelatedPeople { share: Share = 0, is_any_owed: Bool = false }

fn Trace.related_people(self) -> RelatedPeople {
  var people = RelatedPeople {}
  for party in @question.related {
    if party is :person(_) and @node_of.get(party) is some(node) {
      people.share += @amount_at(node)
      if @network.is_owed[node] { people.is_any_owed = true }
    }
  }

  people
}
