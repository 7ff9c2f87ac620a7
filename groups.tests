// Generates small groups of companies, traces them, and works out who really owns them by solving
// the ownership equations in big integers.

import big { Integer }
import random
import ./holdings { Trace }
import ./questions { Question }
import ./registry { Answer, Holding, Party, Register }
import ./shares { Threshold }

// Parties are numbered, with the companies first. Company 0 is the business.
pub const company_count = 5
pub const party_count = 8

// The registry only shows a line that's listed, but it counts either way.
pub data Line { holder: Int, shares: Int, is_listed: Bool }

// Whether the registry tells the truth about a company, or else what's wrong with its answer.
// With `one_too_many`, its excess is one share more than could be adjusted.
pub type Filing = sound | unavailable | one_too_many | negative_line | none_issued

// A former holder is still in the register, with no shares. A sound register may give too few
// shares as issued, so that it lists an `excess` that's small enough to be adjusted.
pub data Company { lines: List<Line>, former_holder: Int?, filing: Filing, excess: Int = 0 }

// Of the companies that are waiting, a caller that ignores `next_lookup` takes its favorite.
pub data Group {
  companies: List<Company>,
  parent: Int?,
  related: List<Int> = [],
  threshold: Threshold,
  favorites: List<Int>,
}

pub fn random_group(seed: u64, most_shares: Int) -> Group {
  var rng = random.new(seed), companies = List<Company>()
  for _ in 0..company_count {
    var lines = List<Line>()
    line_count = if rng.below(12) == 0 { 0 } else { 1 + rng.below(4) }
    for _ in 0..line_count {
      shares = 1 + rng.below(if rng.below(2) == 0 { 3 } else { most_shares })
      lines.push(Line { holder: rng.below(party_count), shares, is_listed: rng.below(12) > 0 })
    }

    filing: Filing = match rng.below(36) {
      0..=2 => :unavailable
      3 => :one_too_many
      4 => :negative_line
      5 => :none_issued
      else => :sound
    }

    former_holder: Int? = if rng.below(4) == 0 { rng.below(party_count) } else { none }
    companies.push(Company { lines, former_holder, filing })
  }

  parent: Int? = if rng.below(2) == 0 { 1 + rng.below(company_count - 1) } else { none }
  threshold = Threshold { numerator: rng.below(7), denominator: 6 }
  var favorites = List.filled_by(company_count, each => Int(each))
  rng.shuffle(edit favorites)
  Group { companies, parent, threshold, favorites }
}

// Every register is complete and few lead back down, so shares that come out whole are often found
// beside rounded ones, pools and loops.
pub fn complete_group(seed: u64) -> Group {
  var rng = random.new(~seed), companies = List<Company>()
  for at in 0..company_count {
    issued = rng.choice([0, 2, 3, 4, 6, 7, 10, 12, 600]) else never
    var lines = List<Line>(), left = issued
    while left > 0 {
      most = if issued > 100 and lines.size < 2 { 7 } else { left }
      shares = if left == issued and rng.below(2) == 0 { issued / 2 } else { 1 + rng.below(most) }
      lowest = if rng.below(8) == 0 { 0 } else { at + 1 }
      lines.push(Line { holder: lowest + rng.below(party_count - lowest), shares, is_listed: true })
      left -= shares
    }

    companies.push(Company { lines, former_holder: none, filing: :sound })
  }

  Group { ..random_group(seed, most_shares: 1), companies }
}

// Gives two people under 1% each of the first `count` companies, so that they may be pooled.
pub fn Group.with_small_holders(self, count: Int) -> Group {
  var group = copy self
  for edit company in group.companies[..count] {
    if company.lines.is_empty() { continue }

    for edit line in company.lines { line.shares *= 200 }
    for shares in 1..=2 {
      company.lines.push(Line { holder: party_count - shares, shares, is_listed: true })
    }
  }

  group
}

// Gives most of the complete registers an excess, which is often the least or the most that it can
// be.
pub fn Group.with_excesses(self, seed: u64) -> Group {
  var rng = random.new(seed + 2_000_000), group = copy self
  for edit company in group.companies {
    if company.filing != :sound or company.lines.is_empty() { continue }
    if company.lines.any(line => not line.is_listed) { continue }

    if most_excess(company.issued()) == 0 {
      for edit line in company.lines { line.shares *= 1001 }
    }

    most = most_excess(company.issued())
    company.excess = rng.choice([0, 1, 1 + rng.below(most), most]) else never
  }

  group
}

// Names from one to three related parties, of either kind.
pub fn Group.with_related(self, seed: u64) -> Group {
  var rng = random.new(seed + 1_000_000)
  var others = List.filled_by(party_count - 1, each => each + 1).filter(each => @parent != each)
  rng.shuffle(edit others)
  Group { ..self, related: others[..1 + rng.below(3)] }
}

pub fn Group.members(self) -> List<Int> {
  var members = copy @related
  if @parent is some(parent) { members.insert(0, parent) }
  members
}

pub fn party_numbered(number: Int) -> Party {
  if number < company_count { :company("{number}") } else { :person("{number}") }
}

pub fn number_of(id: Str) -> Int { id.to_int() else panic("an id is a number") }

pub fn Company.issued(self) -> Int { @lines.sum(line => line.shares) }

// A thousandth of the shares issued is one in 1,001 of the total that's then listed.
fn most_excess(total: Int) -> Int { total / 1001 }

pub fn Company.answer(self) -> Answer {
  listed = @lines.filter(line => line.is_listed)
  var holdings =
    listed.map(line => Holding { holder: party_numbered(line.holder), shares: line.shares })
  if @former_holder is some(holder) {
    holdings.insert(holdings.size / 2, Holding { holder: party_numbered(holder), shares: 0 })
  }

  match @filing {
    :sound if @lines.is_empty() => :ownerless
    :sound => :register(Register { issued: @issued() - @excess, holdings })
    :unavailable => :unavailable
    :one_too_many => {
      total = listed.sum(line => line.shares)
      :register(Register { issued: total - most_excess(total) - 1, holdings })
    }
    :negative_line => {
      holdings.push(Holding { holder: party_numbered(party_count - 1), shares: -1 })
      :register(Register { issued: @issued(), holdings })
    }
    :none_issued => :register(Register { issued: 0, holdings: [] })
  }
}

// Whether the answers so far show this line of a company's register.
pub fn Group.shows(self, fetched: [Int], company: Int, line: Line) -> Bool {
  fetched.has(company) and @companies[company].filing == :sound and line.is_listed
}

pub fn Group.has_met(self, fetched: [Int], number: Int) -> Bool {
  number == 0 or fetched.any(company => {
    @companies[company].lines.any(line => line.holder == number and @shows(fetched, company, line))
  })
}

pub fn Group.is_waiting(self, fetched: [Int], company: Int) -> Bool {
  @has_met(fetched, company) and not fetched.has(company) and not @members().has(company)
}

pub type Order = largest_first | favorite_first
pub data Step { trace: Trace, fetched: List<Int> }

// Returns the trace before any lookup, and after each one.
pub fn Group.steps(self, order: Order) -> List<Step> {
  question = Question {
    business: "0",
    parent: @parent.map(n => "{n}"),
    related: @related.map(n => party_numbered(n)),
    threshold: @threshold,
  }

  var trace = Trace.new(question), fetched = List<Int>(), steps = List<Step>()
  loop {
    steps.push(Step { trace, fetched })
    next: Int? = match order {
      :largest_first => trace.next_lookup().map(lookup => number_of(lookup.company))
      :favorite_first => @favorites.first_where(company => @is_waiting(fetched, company))
    }

    company = next else return steps
    expect not fetched.has(company)
    fetched.push(company)
    trace.record("{company}", @companies[company].answer())
  }
}

pub data Fraction { top: Integer, bottom: Integer }

// Returns -1, 0 or 1 as the fraction is less than, equal to or more than `top / bottom`.
pub fn Fraction.versus(self, top: Int, bottom: Int) -> Int {
  @top.mul_int(bottom).sub(@bottom.mul_int(top)).sign()
}

// Returns the top and the bottom in lowest terms, where they have to fit in an Int.
pub fn Fraction.reduced(self) -> (Int, Int) {
  var divisor = copy @bottom, rest = copy @top
  while divisor.div_rem_floor(rest) is some(division) {
    (divisor, rest) = (rest, division.remainder)
  }

  top = @top.div_rounded(divisor, :floor)?.to_int() else panic("the stakes are small")
  bottom = @bottom.div_rounded(divisor, :floor)?.to_int() else panic("the stakes are small")
  (top, bottom)
}

// Returns how much of the business the holder owns, by the lines that count.
pub fn Group.exact_share(self, holder: Int, counts: fn(Int, Line) -> Bool) -> Fraction {
  @exact_share_of(0, [holder], counts)
}

// A company's owners hold, between them, what it has: for each company c other than the holders,
// issued(c) * x(c) is the sum of shares * x(owner), and x(holder) is 1. This solves for x(owned).
pub fn Group.exact_share_of(
  self,
  owned: Int,
  holders: [Int],
  counts: fn(Int, Line) -> Bool,
) -> Fraction {
  var is_owned = List.filled_by(party_count, each => holders.has(each))
  for _ in 0..company_count {
    for at, company in @companies {
      if company.lines.any(line => counts(at, line) and is_owned[line.holder]) {
        is_owned[at] = true
      }
    }
  }

  // There's an equation for each party, with its constant in the last column.
  var rows = List<List<Integer>>()
  for at in 0..party_count {
    var row = List.filled(party_count + 1, 0)
    row[at] = 1
    if holders.has(at) {
      row[party_count] = 1
    } else if is_owned[at] {
      row[at] = @companies[at].issued()
      for line in @companies[at].lines {
        if counts(at, line) { row[line.holder] -= line.shares }
      }
    }

    rows.push(row.map(n => Integer.from_int(n)))
  }

  for at in reverse 0..party_count {
    if at == owned { continue }

    pivot = rows[at]
    for other in 0..party_count {
      row = rows[other]
      if (other >= at and other != owned) or row[at].is_zero() { continue }
      rows[other] = List.filled_by(row.size, k => row[k].mul(pivot[at]).sub(pivot[k].mul(row[at])))
    }
  }

  Fraction { top: rows[owned][party_count], bottom: rows[owned][owned] }
}
