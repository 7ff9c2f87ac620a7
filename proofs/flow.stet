part of flow

proof fn own_stakes_apart(truth: Truth, stakes: [Stake], company: Size) {
  claim truth.through(stakes)
    == truth.through(stakes.filter(stake => stake.owner != company))
      + stakes.sum(stake => if stake.owner == company { stake.weight } else { 0 }) * truth.of(
        company
      )
}

proof fn one_amount_changes(truth: Truth, before: [Int], after: [Int], changed: Int) {
  require 0 <= changed < before.size == after.size,
    after == before.with_item_at(changed, after[changed])
  claim truth.share_of(after)
    == truth.share_of(before) + (after[changed] - before[changed]) * truth.of(changed)

  sum_differs_at(
    range_list(0, before.size),
    changed,
    node => before[node] * truth.of(node),
    node => after[node] * truth.of(node),
  )
}

proof fn one_part_is_fair(
  truth: Truth,
  before: [Int],
  after: [Int],
  split: Split,
  at: Int,
  amount: Int,
) {
  require 0 <= at < split.stakes.size

  spec stake = split.stakes[at]

  require stake.owner < before.size == after.size,
    after == before.with_item_at(stake.owner, after[stake.owner])
  require (after[stake.owner] - before[stake.owner]) * split.total <= amount * stake.weight

  claim (truth.share_of(after) - truth.share_of(before)) * split.total
    <= amount * (truth.through(split.stakes[..at + 1]) - truth.through(split.stakes[..at]))

  one_amount_changes(truth, before, after, stake.owner)
}

proof fn parts_are_fair(gained: Int, amount: Int, total: Int, through: Int, owned: Int) {
  require amount >= 0, total > 0, gained * total <= amount * through
  claim if through <= total * owned { gained <= amount * owned }
}

proof fn own_weight_fits(stakes: [Stake], company: Size) {
  claim stakes.sum(stake => if stake.owner == company { stake.weight } else { 0 })
    <= stakes.sum(stake => stake.weight)
}

// The parts never come to more than the amount that's being divided.
proof fn parts_fit(given: Int, part: Int, amount: Int, split: Split, at: Int) {
  require 0 <= at < split.stakes.size, amount >= 0
  require given * split.total <= amount * split.stakes[..at].sum(stake => stake.weight)
  require part * split.total <= amount * split.stakes[at].weight
  claim (given + part) * split.total <= amount * split.stakes[..at + 1].sum(stake => stake.weight)
  claim given + part <= amount
}
