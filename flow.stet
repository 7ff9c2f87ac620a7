// Moves the whole of a business between numbered nodes, without losing or inventing any of it.

import ./shares { Share, whole }

pub type Weight = Int where it > 0

pub data Stake { owner: Size, weight: Weight }

// How a company is divided. Each owner holds `weight / total` of it, and if the weights add up to
// less than the total, the difference was lost to rounding.
pub data Split { stakes: List<Stake>, total: Weight }
  where stakes.sum(stake => stake.weight) <= total

// Leaves out what a company holds of itself. That part would come back to be divided again and
// again, and so ends up with the other owners, in proportion. Returns none if there are no others.
pub fn Split.without(self, company: Size) -> Split? {
  stakes = @stakes.filter(stake => stake.owner != company)
  if stakes.is_empty() { return none }

  own = @stakes.sum(stake => if stake.owner == company { stake.weight } else { 0 })
  Split { stakes, total: @total - own }
}

// Where the whole is at present.
pub type Flow { pub readonly amounts: List<Share>, pub readonly rounding: Share }
  claim @amounts.sum() + @rounding == whole

pub fn Flow.starting_at(node: Size, node_count: Size) -> Flow {
  require node < node_count

  Flow {
    amounts: List.filled_by(node_count, each => if each == node { whole } else { 0 }),
    rounding: 0,
  }
}

pub fn Flow.add_node(edit self) { @amounts.push(0) }

// Passes all that's at `company` to its owners. Each part is rounded down, so that no owner gets
// more than is theirs.
pub fn Flow.push(edit self, company: Size, split: Split) {
  claim @amounts.size == old @amounts.size

  amount = @amounts[company]
  @amounts[company] = 0
  @rounding += amount
  for stake in split.stakes {
    part = portion(amount, stake.weight, split.total)
    @rounding -= part
    @amounts[stake.owner] += part
  }
}

// Returns how the whole is now divided among the nodes.
pub fn Flow.as_split(self) -> Split {
  var stakes = List<Stake>()
  for owner, amount in @amounts {
    if amount > 0 { stakes.push(Stake { owner, weight: amount }) }
  }

  Split { stakes, total: whole }
}

// Returns `weight / total` of the amount, rounded down.
pub fn portion(amount: Share, weight: Weight, total: Weight) -> Share {
  require weight <= total

  amount.mul_div(weight, total, :floor) else never
}
