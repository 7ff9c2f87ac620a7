// What a registry says about one company, and whether it adds up.

// A shareholder, by the registry's id. Ids are compared exactly, and a person and a company may
// have the same one. A person is anybody who can't be owned, so a state counts as one.
pub type Party = person(Text) | company(Text)

pub fn Party.id(self) -> Str {
  claim self == :person(result) or self == :company(result)

  match self {
    :person(id) | :company(id) => id
  }
}

// One line of a register.
pub data Holding { holder: Party, shares: Int }

// A company's shareholders. `issued` counts all of its shares, including any whose holders aren't
// listed. If the registry gives percentages, scale them, as in 2,550 of 10,000 for 25.5%.
pub data Register { issued: Int, holdings: List<Holding> }

// The result of one lookup.
pub type Answer =
  // The registry returned the company's shareholders, or some of them.
  | register(Register)
  // The company is known to have no owners, as with a foundation. It's an ultimate holder.
  | ownerless
  // The registry has no record, or the caller has given up on it.
  | unavailable

// Whether the lines of some registers name a company.
pub type Listing =
  // Some line names a company with its id.
  | listed
  // None does, but some line names a person with that id.
  | only_as_person
  // No line has its id, which may be spelled another way.
  | not_listed

pub spec fn listing_in(lines: [Holding], id: Str) -> Listing {
  if lines.any(line => line.holder == :company(id)) { return :listed }
  if lines.any(line => line.holder == :person(id)) { :only_as_person } else { :not_listed }
}

// Returns how a company is listed once this register has been read as well.
pub fn Listing.after(self, register: Register, id: Str) -> Listing {
  claim every earlier: List<Holding> {
    if self == listing_in(earlier, id) { result == listing_in(earlier + register.holdings, id) }
  }

  if self == :listed
      or register.holdings.any(line => line.holder is :company(name) and name == id) {
    return :listed
  }

  if register.holdings.any(line => line.holder.id() == id) { :only_as_person } else { self }
}

// A register that adds up. Each holder has one entry, and holds at least one share.
pub data Tally { held: Map<Party, Int>, unlisted: Int }

// Adds up each holder's lines. Returns none if the register can't be true.
pub fn Register.tally(self) -> Tally? {
  claim never panics
  claim (result is not none)
    == (@issued > 0
      and @holdings.all(holding => holding.shares >= 0)
      and @holdings.sum(holding => holding.shares) <= @issued)
  claim if result is some(tally) {
    tally.unlisted == @issued - @holdings.sum(holding => holding.shares)
      and tally.held.values().sum() + tally.unlisted == @issued
  }

  claim if result is some(tally) {
    every _, shares in tally.held { shares > 0 }
  }

  claim if result is some(tally) {
    every party: Party {
      (tally.held.get(party) else 0)
        == @holdings.sum(holding => if holding.holder == party { holding.shares } else { 0 })
    }
  }

  if @issued <= 0 { return none }
  var held = Map<Party, Int>(), unlisted = @issued
  for holding in @holdings {
    if not 0 <= holding.shares <= unlisted { return none }
    unlisted -= holding.shares
    if holding.shares > 0 { held.get_or_insert(holding.holder, 0) += holding.shares }
  }

  Tally { held, unlisted }
}
