part of flow

proof fn own_stakes_apart(truth: Truth, stakes: [Stake], company: Size) {
  claim truth.through(stakes)
    == truth.through(stakes.filter(stake => stake.owner != company))
      + stakes.sum(stake => if stake.owner == company { stake.weight } else { 0 }) * truth.of(
        company
      )
}

proof fn one_amount_changes(truth: Truth, before: [Int], after: [Int], changed: Int) {
  require 0 <= changed < before.size == after.size,
    after == before.with_item_at(changed, after[changed])
  claim truth.share_of(after)
    == truth.share_of(before) + (after[changed] - before[changed]) * truth.of(changed)

  sum_differs_at(
    range_list(0, before.size),
    changed,
    node => before[node] * truth.of(node),
    node => after[node] * truth.of(node),
  )
}

proof fn one_part_is_fair(
  truth: Truth,
  before: [Int],
  after: [Int],
  split: Split,
  at: Int,
  amount: Int,
) {
  require 0 <= at < split.stakes.size

  spec stake = split.stakes[at]

  require stake.owner < before.size == after.size,
    after == before.with_item_at(stake.owner, after[stake.owner])
  require (after[stake.owner] - before[stake.owner]) * split.total <= amount * stake.weight

  claim (truth.share_of(after) - truth.share_of(before)) * split.total
    <= amount * (truth.through(split.stakes[..at + 1]) - truth.through(split.stakes[..at]))

  one_amount_changes(truth, before, after, stake.owner)
}

proof fn parts_are_fair(gained: Int, amount: Int, total: Int, through: Int, owned: Int) {
  require amount >= 0, total > 0, gained * total <= amount * through
  claim if through <= total * owned { gained <= amount * owned }
}

proof fn own_weight_fits(stakes: [Stake], company: Size) {
  claim stakes.sum(stake => if stake.owner == company { stake.weight } else { 0 })
    <= stakes.sum(stake => stake.weight)
}

// The parts never come to more than the amount that's being divided.
proof fn parts_fit(given: Int, part: Int, amount: Int, split: Split, at: Int) {
  require 0 <= at < split.stakes.size, amount >= 0
  require given * split.total <= amount * split.stakes[..at].sum(stake => stake.weight)
  require part * split.total <= amount * split.stakes[at].weight
  claim (given + part) * split.total <= amount * split.stakes[..at + 1].sum(stake => stake.weight)
  claim given + part <= amount
}

// What has been taken out of the rounding since the earlier flow, and credited to everybody else.
spec fn Flow.paid_since(self, earlier: Flow, truth: Truth, all: Int) -> Int {
  earlier.with_rounding(truth, all) - @with_rounding(truth, all)
}

// `paid` is what everybody else owns of the first `count` parts. It's all that their stakes come
// to.
spec fn others_are_paid(
  truth: Truth,
  all: Int,
  split: Split,
  count: Int,
  amount: Int,
  paid: Int,
) -> Bool {
  opaque

  0 <= count <= split.stakes.size
    and paid >= 0
    and paid * split.total
      >= amount * (
        split.stakes[..count].sum(stake => stake.weight) * all
          - truth.through(split.stakes[..count])
      )
}

// Anybody who owns all of the short nodes can take it that everybody else has been paid in full.
spec fn Flow.has_paid(self, start: Flow, split: Split, count: Int, amount: Int) -> Bool {
  every truth: Truth, scale: Scale {
    if truth.has_all_of(@is_short, scale.all) {
      others_are_paid(truth, scale.all, split, count, amount, @paid_since(start, truth, scale.all))
    }
  }
}

proof fn one_more_is_paid(
  start: Flow,
  before: Flow,
  after: Flow,
  split: Split,
  at: Int,
  amount: Int,
) {
  require 0 <= at < split.stakes.size, before.has_paid(start, split, at, amount)

  spec stake = split.stakes[at]
  spec part = before.rounding - after.rounding

  require part >= 0, stake.owner < before.amounts.size, is_subset(before.is_short, after.is_short)
  require after.amounts
    == before.amounts.with_item_at(stake.owner, before.amounts[stake.owner] + part)
  require after.is_short[stake.owner] or part * split.total == amount * stake.weight

  claim after.has_paid(start, split, at + 1, amount)

  prove every truth: Truth, scale: Scale {
    if truth.has_all_of(after.is_short, scale.all) {
      others_are_paid(
        truth,
        scale.all,
        split,
        at + 1,
        amount,
        after.paid_since(start, truth, scale.all),
      )
    }
  } by {
    one_amount_changes(truth, before.amounts, after.amounts, stake.owner)
    spec paid = before.paid_since(start, truth, scale.all)
    one_part_is_paid(truth, scale.all, split, at, amount, paid, part)
  }
}

// Either a part is exact, or else nobody else has any of its owner.
proof fn one_part_is_paid(
  truth: Truth,
  all: Int,
  split: Split,
  at: Int,
  amount: Int,
  paid: Int,
  part: Int,
) {
  require 0 <= at < split.stakes.size, part >= 0
  require others_are_paid(truth, all, split, at, amount, paid)

  spec stake = split.stakes[at]

  require truth.of(stake.owner) <= all
  require truth.of(stake.owner) == all or part * split.total == amount * stake.weight

  claim others_are_paid(
    truth,
    all,
    split,
    at + 1,
    amount,
    paid + part * (all - truth.of(stake.owner)),
  )
}

proof fn all_parts_are_paid(
  truth: Truth,
  all: Int,
  split: Split,
  company: Int,
  amount: Int,
  paid: Int,
) {
  require amount >= 0, others_are_paid(truth, all, split, split.stakes.size, amount, paid)
  require truth.allows(company, split), split.is_complete() or truth.of(company) == all
  claim paid >= amount * (all - truth.of(company))
}
