// Keeps track of how the registers name each id: as a person, as a company, or both ways.

import ./registry { Holding, Party }

// Whether the lines of some registers name a party.
pub type Listing =
  // Some line names a party of its kind, with its id.
  | listed
  // No line names this company, but one names a person with its id.
  | only_as_person
  // No line names this person, but one names a company with their id.
  | only_as_company
  // No line has its id, which may be spelled another way.
  | not_listed

pub spec fn listing_in(lines: [Holding], party: Party) -> Listing {
  if is_named_in(lines, party) { return :listed }

  match party {
    :company(id) if is_named_in(lines, :person(id)) => :only_as_person
    :person(id) if is_named_in(lines, :company(id)) => :only_as_company
    else => :not_listed
  }
}

spec fn is_named_in(lines: [Holding], party: Party) -> Bool {
  lines.any(line => line.holder == party)
}

// The lines name this id both as a person and as a company. The business counts as a company.
pub spec fn is_filed_both_ways(business: Str, lines: [Holding], id: Text) -> Bool {
  is_named_in(lines, :person(id)) and (id == business or is_named_in(lines, :company(id)))
}

// Those ids, in the order of the lines that first made them so.
pub spec fn both_ways_in(business: Str, lines: [Holding]) -> [Text] {
  claim every id: Text {
    result.count(each => each == id) == if is_filed_both_ways(business, lines, id) { 1 } else { 0 }
  }

  last = lines.last() else return []
  earlier = lines[..lines.size - 1]
  id: Text = last.holder.id()
  is_new = is_filed_both_ways(business, lines, id) and not is_filed_both_ways(business, earlier, id)
  both_ways_in(business, earlier) + if is_new { [id] } else { [] }
}

data Seen { as_person: Bool = false, as_company: Bool = false }

fn Seen.is_both(self, is_business: Bool) -> Bool { @as_person and (@as_company or is_business) }

// Notes how each id is named in the registers that it reads.
pub type Roster {
  pub readonly business: Text,
  seen: Map<Text, Seen> = Map(),
  pub readonly filed_both_ways: List<Text> = [],
  // Every line that it has read.
  pub readonly lines: ProofOnly<List<Holding>> = proof_only([]),
}
  claim every id: Text {
    (@seen.get(id)?.as_person == true) == is_named_in(@lines, :person(id))
      and (@seen.get(id)?.as_company == true) == is_named_in(@lines, :company(id))
  }

  claim @filed_both_ways == both_ways_in(@business, @lines)

pub fn Roster.new(business: Str) -> Roster {
  claim result.business == business and result.lines.is_empty()

  Roster { business }
}

pub fn Roster.read(edit self, lines: [Holding]) {
  claim @lines == old @lines + lines and @business == old @business

  for line in lines { @read_line(line) }
}

fn Roster.read_line(edit self, line: Holding) {
  claim @lines == old @lines + [line] and @business == old @business

  id = line.holder.id()
  is_business = id == @business
  edit seen = @seen.get_or_insert(id, Seen {})
  was_both = seen.is_both(is_business)
  match line.holder {
    :person(_) => seen.as_person = true
    :company(_) => seen.as_company = true
  }

  if seen.is_both(is_business) and not was_both { @filed_both_ways.push(id) }
  @lines = proof_only(@lines + [line])
}

pub fn Roster.listing_of(self, party: Party) -> Listing {
  claim result == listing_in(@lines, party)

  seen = @seen.get(party.id()) else return :not_listed
  match party {
    :person(_) if seen.as_person => :listed
    :company(_) if seen.as_company => :listed
    :company(_) if seen.as_person => :only_as_person
    :person(_) if seen.as_company => :only_as_company
    else => :not_listed
  }
}
