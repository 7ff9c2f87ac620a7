// Works out the bounds of one holder, or of the members together, and how far lookups could still
// move them.

part of holdings

// Lookups could raise the lower bound by up to `rise`, and bring the upper down by up to `fall`.
data Standing { bounds: Bounds, rise: Share, fall: Share }

spec fn Trace.has_standing(self, holder: Int, standing: Standing) -> Bool {
  @has_bounds(holder, standing.bounds)
    and standing.rise == @waiting_total()
    and standing.fall == @most(holder) - @lowest_most(holder)
}

fn Trace.standing_of(self, holder: Size, totals: Totals) -> Standing {
  proved require @has_totals(totals)
  proved require holder < @nodes.size and @nodes[holder].role is :ultimate | :parent
  claim @has_standing(holder, result)
  claim @could_decide(result) == @hangs_on_lookups(holder)

  credited = @amount_at(holder)
  with_others = totals.ultimate - if @nodes[holder].role == :ultimate { credited } else { 0 }
  @standing(totals, credited, with_others, is_owed: @network.is_owed[holder])
}

// This is for any ultimate holder who hasn't been found.
fn Trace.unseen_standing(self, totals: Totals) -> Standing {
  proved require @has_totals(totals)
  claim @has_standing(@unseen_holder(), result)
  claim @could_decide(result) == @hangs_on_lookups(@unseen_holder())

  @standing(totals, credited: 0, with_others: totals.ultimate, is_owed: false)
}

fn Trace.joint_standing(self, totals: Totals) -> Standing {
  proved require @has_totals(totals)
  claim result.bounds.lower == @joint_least() and result.bounds.upper == @joint_most()
  claim result.rise == @waiting_total() and result.fall == @joint_most() - @lowest_joint_most()
  claim @could_decide(result) == @hangs_jointly_on_lookups()

  proof members_count_once(self)
  var credited = totals.parent, is_owed = false
  for at, party in @question.related {
    invariant credited + @question.related[at..].sum(each => @credited_to(each)) == @joint_least()
    invariant is_owed == any each in @question.related[..at] {
      @node_of.get(each) is some(met) and @network.is_owed[met]
    }

    node = @node_of.get(party) else continue
    credited += @amount_at(node)
    if @network.is_owed[node] { is_owed = true }
  }

  with_others = totals.ultimate + totals.parent + totals.related - credited
  @standing(totals, credited, with_others, is_owed)
}

// A holder owns what it's credited with, and may own all that isn't with other ultimate holders,
// apart from rounding that can't be its own. The same goes for the members together.
fn Trace.standing(
  self,
  totals: Totals,
  credited: Share,
  with_others: Share,
  is_owed: Bool,
) -> Standing {
  proved require @has_totals(totals) and credited + with_others + @network.flow.rounding <= whole

  others_rounding = if is_owed or totals.is_anybody_owed { 0 } else { @network.flow.rounding }

  // While any company is waiting, its answer could still give the holder a part in the rounding.
  ruled_out = if totals.is_finished { others_rounding } else { 0 }
  Standing {
    bounds: Bounds { lower: credited, upper: whole - with_others - ruled_out },
    rise: totals.waiting,
    fall: totals.waiting + if totals.is_finished { 0 } else { others_rounding },
  }
}

fn Trace.could_decide(self, standing: Standing) -> Bool {
  @question.threshold.could_decide(standing.bounds, standing.rise, standing.fall)
}

// How much of the business is with each kind of node. Lookups can only move what's waiting.
data Totals {
  ultimate: Share = 0,
  parent: Share = 0,
  // This is only the companies, since related people are ultimate holders.
  related: Share = 0,
  waiting: Share = 0,
  stuck: Share = 0,
  // No company is waiting, not even one whose share rounds to nothing.
  is_finished: Bool = true,
  // Rounding is owed to a member company, or a gap that no lookup can fill. Anybody may own those.
  is_anybody_owed: Bool = false,
}

spec fn Trace.has_totals(self, totals: Totals) -> Bool {
  totals.ultimate == @ultimate_total()
    and totals.parent == @parent_amount()
    and totals.related == @related_total()
    and totals.waiting == @waiting_total() <= whole - @network.flow.rounding
    and totals.is_finished == @is_finished()
    and totals.is_anybody_owed == any at in 0..@nodes.size { @owes_anybody_at(at) }
}

fn Trace.totals(self) -> Totals {
  claim @has_totals(result)
  claim result.ultimate + result.parent + result.related + result.waiting + result.stuck
    == @network.flow.amounts.sum()

  var totals = Totals {}
  for at, share in @network.flow.amounts {
    invariant totals.parent
      == if @parent_node() is some(named) and named < at { @parent_amount() } else { 0 }
    invariant totals.is_finished
      == every earlier in 0..at { @nodes[earlier].role != :unresolved(:not_looked_up) }
    invariant totals.is_anybody_owed == any earlier in 0..at { @owes_anybody_at(earlier) }

    role = @nodes[at].role
    if role == :ultimate {
      totals.ultimate += share
    } else if role == :unresolved(:not_looked_up) {
      totals.waiting += share
      totals.is_finished = false
    } else {
      match role {
        :parent => totals.parent += share
        :related => totals.related += share
        :unresolved(_) => totals.stuck += share
        :ultimate | :passed_on | :pool => continue
      }

      // No lookup will show who owns this node.
      if @network.is_owed[at] { totals.is_anybody_owed = true }
    }
  }

  totals
}
