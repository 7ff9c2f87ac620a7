// What a registry says about one company, and whether it adds up.

// A register is adjusted if it lists at most one share too many for every so many issued.
const issued_per_excess_share = 1000

// A shareholder, by the registry's id. Ids are compared exactly, and a person and a company may
// have the same one. A person is anybody who can't be owned, so a state counts as one.
pub type Party = person(Text) | company(Text)

pub fn Party.id(self) -> Str {
  claim self == :person(result) or self == :company(result)

  match self {
    :person(id) | :company(id) => id
  }
}

// One line of a register.
pub data Holding { holder: Party, shares: Int }

// A company's shareholders. `issued` counts all of its shares, including any whose holders aren't
// listed. If the registry gives percentages, scale them, as in 2,550 of 10,000 for 25.5%. If the
// lines exceed `issued` by a thousandth of it or less, the register is adjusted: it's followed as
// if their total were the number issued.
pub data Register { issued: Int, holdings: List<Holding> }

// The result of one lookup.
pub type Answer =
  // The registry returned the company's shareholders, or some of them.
  | register(Register)
  // The company is known to have no owners, as with a foundation. It's an ultimate holder.
  | ownerless
  // The registry has no record, or the caller has given up on it.
  | unavailable

pub spec fn Register.listed(self) -> Int { @holdings.sum(holding => holding.shares) }

// The lines come to more than was issued, but by so little that it's put down to rounding. A
// shortfall never is, however small, since those shares may be a missing holder's. The
// thousandth is written out, so that the claims check the code's constant.
pub spec fn Register.is_adjusted(self) -> Bool {
  @holdings.all(holding => holding.shares >= 0)
    and 0 < @issued < @listed() <= Int.max_value()
    and (@listed() - @issued) * 1000 <= @issued
}

// Returns the total of the lines, if it's to be taken as the number issued.
pub fn Register.adjusted_total(self) -> Int? {
  claim (result is not none) == @is_adjusted()
  claim if result is some(total) { total == @listed() }

  var listed = 0
  for holding in @holdings {
    if holding.shares < 0 { return none }
    listed = try listed.checked_add(holding.shares)
  }

  if 0 < @issued < listed and listed - @issued <= @issued / issued_per_excess_share {
    listed
  } else {
    none
  }
}

// A register that adds up to `total`. Each holder has one entry, and holds at least one share.
pub data Tally { total: Int, held: Map<Party, Int>, unlisted: Int }

pub spec fn Tally.adds_up(self) -> Bool {
  @total > 0
    and @unlisted >= 0
    and @held.values().sum() + @unlisted == @total
    and every _, shares in @held { shares > 0 }
}

// Adds up each holder's lines. Returns none if the register can't be true, even once it's adjusted.
pub fn Register.tally(self) -> Tally? {
  claim never panics
  claim (result is not none)
    == (@is_adjusted()
      or (@issued > 0 and @holdings.all(holding => holding.shares >= 0) and @listed() <= @issued))
  claim if result is some(tally) {
    tally.total == (if @is_adjusted() { @listed() } else { @issued })
      and tally.held.values().sum() + tally.unlisted == tally.total
  }

  // **Missing stays missing,** however few the shares, and nobody's stake is larger than was filed.
  claim if result is some(tally) {
    tally.unlisted == max(@issued - @listed(), 0) and tally.total >= @issued
  }

  claim if result is some(tally) {
    every _, shares in tally.held { shares > 0 }
  }

  claim if result is some(tally) {
    every party: Party {
      (tally.held.get(party) else 0)
        == @holdings.sum(holding => if holding.holder == party { holding.shares } else { 0 })
    }
  }

  tally_of(@holdings, @adjusted_total() else @issued)
}

fn tally_of(holdings: [Holding], total: Int) -> Tally? {
  if total <= 0 { return none }
  var held = Map<Party, Int>(), unlisted = total
  for at, holding in holdings {
    invariant unlisted - holdings[at..].sum(each => each.shares)
      == total - holdings.sum(each => each.shares)
    invariant holdings[..at].all(each => each.shares >= 0)
    invariant every party: Party {
      (held.get(party) else 0)
        == holdings[..at].sum(each => if each.holder == party { each.shares } else { 0 })
    }

    if not 0 <= holding.shares <= unlisted { return none }
    unlisted -= holding.shares
    if holding.shares > 0 { held.get_or_insert(holding.holder, 0) += holding.shares }
  }

  Tally { total, held, unlisted }
}
