// Moves the whole of a business between numbered nodes, without losing or inventing any of it.

part proofs/flow

import ./shares { Share, whole }

pub type Weight = Int where it > 0

pub data Stake { owner: Size, weight: Weight }

// How a company is divided. Each owner holds `weight / total` of it, and if the weights add up to
// less than the total, the difference was lost to rounding.
pub data Split { stakes: List<Stake>, total: Weight }
  where stakes.sum(stake => stake.weight) <= total

pub spec fn Split.is_complete(self) -> Bool { @stakes.sum(stake => stake.weight) == @total }

fn Split.lost_weight(self) -> Int {
  claim result >= 0 and (result == 0) == @is_complete()

  @total - @stakes.sum(stake => stake.weight)
}

pub spec fn Split.sends_to(self, node: Int) -> Bool {
  any stake in @stakes { stake.owner == node }
}

// How much of each node somebody really owns, as numerators over any common denominator. Only
// proofs use it. They show that no step credits anybody with more than that.
pub spec data Truth { owned: List<Int> }

pub spec fn Truth.of(self, node: Int) -> Int {
  claim result >= 0

  max(@owned.get(node) else 0, 0)
}

// What they own through these stakes, times the split's total.
pub spec fn Truth.through(self, stakes: [Stake]) -> Int {
  stakes.sum(stake => stake.weight * @of(stake.owner))
}

// They own at least as much of the company as its split says.
pub spec fn Truth.allows(self, company: Int, split: Split) -> Bool {
  @through(split.stakes) <= split.total * @of(company)
}

// What they own of these amounts.
pub spec fn Truth.share_of(self, amounts: [Int]) -> Int {
  range_list(0, amounts.size).sum(node => amounts[node] * @of(node))
}

// 100% in a truth's units. A claim about every Int would only cover those that fit in 64 bits.
pub spec data Scale { all: Int }

// They own all of each node that's short, and no more than all of any.
pub spec fn Truth.has_all_of(self, is_short: [Bool], all: Int) -> Bool {
  every node, short in is_short { @of(node) <= all and (not short or @of(node) == all) }
}

// A set of nodes has a Bool for each node. Nodes may have been added since the earlier one.
pub spec fn is_subset(earlier: [Bool], later: [Bool]) -> Bool {
  earlier.size <= later.size and every node, is_in in earlier { not is_in or later[node] }
}

// Leaves out what a company holds of itself. That part would come back to be divided again and
// again, and so ends up with the other owners, in proportion. Returns none if there are no others.
pub fn Split.without(self, company: Size) -> Split? {
  claim if result is some(others) {
    not others.stakes.is_empty()
      and every stake in others.stakes { stake.owner != company and @sends_to(stake.owner) }
  }

  claim if result is some(others) {
    every truth: Truth {
      if truth.allows(company, self) { truth.allows(company, others) }
    }
  }

  stakes = @stakes.filter(stake => stake.owner != company)
  if stakes.is_empty() { return none }

  proof own_weight_fits(@stakes, company)
  own = @stakes.sum(stake => if stake.owner == company { stake.weight } else { 0 })
  prove every truth: Truth {
    truth.through(@stakes) == truth.through(stakes) + own * truth.of(company)
  } by {
    own_stakes_apart(truth, @stakes, company)
  }

  Split { stakes, total: @total - own }
}

// Where the whole is at present.
pub type Flow {
  pub readonly amounts: List<Share>,
  pub readonly rounding: Share,
  // The nodes that the rounding was taken from.
  pub readonly is_short: List<Bool>,
}
  claim @is_short.size == @amounts.size
  claim @amounts.sum() + @rounding == whole

// What somebody is credited with if the rounding is all theirs.
pub spec fn Flow.with_rounding(self, truth: Truth, all: Int) -> Int {
  truth.share_of(@amounts) + @rounding * all
}

pub fn Flow.starting_at(node: Size, node_count: Size) -> Flow {
  require node < node_count
  claim every truth: Truth { truth.share_of(result.amounts) == whole * truth.of(node) }

  Flow {
    amounts: List.filled_by(node_count, each => if each == node { whole } else { 0 }),
    rounding: 0,
    is_short: List.filled(node_count, false),
  }
}

pub fn Flow.add_node(edit self) {
  claim every truth: Truth { truth.share_of(@amounts) == truth.share_of(old @amounts) }

  @amounts.push(0)
  @is_short.push(false)
}

// Passes all that's at `company` to its owners. Each part is rounded down, so that no owner gets
// more than is theirs.
pub fn Flow.push(edit self, company: Size, split: Split) {
  proved require company < @amounts.size
  proved require every stake in split.stakes { stake.owner < @amounts.size }
  claim @amounts.size == old @amounts.size and @rounding >= old @rounding
  claim every node, amount in @amounts { node == company or amount >= (old @amounts)[node] }
  claim every node, amount in @amounts {
    split.sends_to(node) or amount == if node == company { 0 } else { (old @amounts)[node] }
  }

  claim every truth: Truth {
    if truth.allows(company, split) { truth.share_of(@amounts) <= truth.share_of(old @amounts) }
  }

  // Whoever owns all of the nodes that are short owns all of the rounding.
  claim is_subset(old @is_short, @is_short)
  claim every truth: Truth, scale: Scale {
    if truth.allows(company, split) and truth.has_all_of(@is_short, scale.all) {
      @with_rounding(truth, scale.all) <= (old self).with_rounding(truth, scale.all)
    }
  }

  // Nothing says which owners lost what the split leaves out, so it's the company's own loss.
  if not @is_short[company] and split.lost_weight() > 0 { @is_short[company] = true }

  amount = @amounts[company]
  @amounts[company] = 0
  @rounding += amount
  spec emptied = @amounts
  spec start = self
  prove every truth: Truth {
    truth.share_of(emptied) == truth.share_of(old @amounts) - amount * truth.of(company)
  } by {
    one_amount_changes(truth, old @amounts, emptied, company)
  }

  for at, stake in split.stakes {
    // No more has been handed out than the stakes so far come to.
    invariant (old @rounding + amount - @rounding) * split.total
      <= amount * split.stakes[..at].sum(each => each.weight)

    // The parts that have been handed out are worth no more than their stakes in the amount.
    invariant every truth: Truth {
      (truth.share_of(@amounts) - truth.share_of(emptied)) * split.total
        <= amount * truth.through(split.stakes[..at])
    }

    // Everybody else has been given all that their stakes so far come to.
    invariant is_subset(start.is_short, @is_short) and @has_paid(start, split, at, amount)

    spec before = self
    part = portion(amount, stake.weight, split.total)

    // So the part can be taken out of the rounding.
    proof parts_fit(old @rounding + amount - @rounding, part, amount, split, at)
    @rounding -= part
    @amounts[stake.owner] += part

    // In a loop most owners are short already, so testing that first saves time.
    if not @is_short[stake.owner]
        and i128(part) * i128(split.total) < i128(amount) * i128(stake.weight) {
      @is_short[stake.owner] = true
    }

    prove every truth: Truth {
      (truth.share_of(@amounts) - truth.share_of(emptied)) * split.total
        <= amount * truth.through(split.stakes[..at + 1])
    } by {
      one_part_is_fair(truth, before.amounts, @amounts, split, at, amount)
    }

    proof one_more_is_paid(start, before, self, split, at, amount)
  }

  prove every truth: Truth, scale: Scale {
    if truth.allows(company, split) and truth.has_all_of(@is_short, scale.all) {
      @with_rounding(truth, scale.all) <= (old self).with_rounding(truth, scale.all)
    }
  } by {
    spec paid = @paid_since(start, truth, scale.all)
    all_parts_are_paid(truth, scale.all, split, company, amount, paid)
  }

  prove every truth: Truth {
    if truth.allows(company, split) {
      truth.share_of(@amounts) - truth.share_of(emptied) <= amount * truth.of(company)
    }
  } by {
    parts_are_fair(
      truth.share_of(@amounts) - truth.share_of(emptied),
      amount,
      split.total,
      truth.through(split.stakes),
      truth.of(company),
    )
  }
}

// Returns how the whole is now divided among the nodes.
pub fn Flow.as_split(self) -> Split {
  claim result.total == whole
  claim every stake in result.stakes { stake.owner < @amounts.size and @amounts[stake.owner] > 0 }
  claim every truth: Truth { truth.through(result.stakes) == truth.share_of(@amounts) }

  var stakes = List<Stake>()
  for owner, amount in @amounts {
    invariant stakes.sum(stake => stake.weight) == @amounts[..owner].sum()
    invariant every truth: Truth { truth.through(stakes) == truth.share_of(@amounts[..owner]) }

    if amount > 0 { stakes.push(Stake { owner, weight: amount }) }
  }

  Split { stakes, total: whole }
}

// Returns `weight / total` of the amount, rounded down.
pub fn portion(amount: Share, weight: Weight, total: Weight) -> Share {
  require weight <= total
  claim result * total <= amount * weight < (result + 1) * total

  amount.mul_div(weight, total, :floor) else never
}
