// Traces small generated groups of companies, and compares every step with the exact answer, which
// comes from solving the ownership equations in big integers.

import big { Integer }
import random
import ./holdings { Question, Report, Trace }
import ./registry { Answer, Holding, Party, Register }
import ./shares { Bounds, Threshold, Verdict, whole }

// Parties are numbered, with the companies first. Company 0 is the business.
const company_count = 5
const party_count = 8

// The registry only shows a line that's listed, but it counts either way.
data Line { holder: Int, shares: Int, is_listed: Bool }
data Company { lines: List<Line>, is_available: Bool }
data Group { companies: List<Company>, parent: Int?, threshold: Threshold }

fn random_group(seed: u64, most_shares: Int) -> Group {
  var rng = random.new(seed), companies = List<Company>()
  for _ in 0..company_count {
    var lines = List<Line>()
    line_count = if rng.below(12) == 0 { 0 } else { 1 + rng.below(4) }
    for _ in 0..line_count {
      shares = 1 + rng.below(if rng.below(2) == 0 { 3 } else { most_shares })
      lines.push(Line { holder: rng.below(party_count), shares, is_listed: rng.below(12) > 0 })
    }

    companies.push(Company { lines, is_available: rng.below(12) > 0 })
  }

  parent: Int? = if rng.below(2) == 0 { 1 + rng.below(company_count - 1) } else { none }
  Group { companies, parent, threshold: Threshold { numerator: rng.below(7), denominator: 6 } }
}

fn party(number: Int) -> Party {
  if number < company_count { :company("{number}") } else { :person("{number}") }
}

fn number_of(id: Str) -> Int { id.to_int() else panic("an id is a number") }

fn Company.issued(self) -> Int { @lines.sum(line => line.shares) }

fn Company.answer(self) -> Answer {
  if not @is_available { return :unavailable }
  if @lines.is_empty() { return :ownerless }

  listed = @lines.filter(line => line.is_listed)
  holdings = listed.map(line => Holding { holder: party(line.holder), shares: line.shares })
  :register(Register { issued: @issued(), holdings })
}

fn Group.trace(self) -> Trace {
  Trace.new(Question { business: "0", parent: @parent.map(n => "{n}"), threshold: @threshold })
}

data Fraction { top: Integer, bottom: Integer }

// Returns -1, 0 or 1 as the fraction is less than, equal to or more than `top / bottom`.
fn Fraction.versus(self, top: Int, bottom: Int) -> Int {
  @top.mul_int(bottom).sub(@bottom.mul_int(top)).sign()
}

// A company's owners hold, between them, what it has: for each company c other than the holder,
// issued(c) * x(c) is the sum of shares * x(owner), and x(holder) is 1. This solves for x(0), from
// the lines that count.
fn Group.exact_share(self, holder: Int, counts: fn(Int, Line) -> Bool) -> Fraction {
  var is_owned = List.filled_by(party_count, each => each == holder)
  for _ in 0..company_count {
    for at, company in @companies {
      if company.lines.any(line => counts(at, line) and is_owned[line.holder]) {
        is_owned[at] = true
      }
    }
  }

  // There's an equation for each party, with its constant in the last column.
  var rows = List<List<Integer>>()
  for at in 0..party_count {
    var row = List.filled(party_count + 1, 0)
    row[at] = 1
    if at == holder {
      row[party_count] = 1
    } else if is_owned[at] {
      row[at] = @companies[at].issued()
      for line in @companies[at].lines {
        if counts(at, line) { row[line.holder] -= line.shares }
      }
    }

    rows.push(row.map(n => Integer.from_int(n)))
  }

  for at in reverse 1..party_count {
    pivot = rows[at]
    for other in 0..at {
      row = rows[other]
      if row[at].is_zero() { continue }
      rows[other] = List.filled_by(row.size, k => row[k].mul(pivot[at]).sub(pivot[k].mul(row[at])))
    }
  }

  Fraction { top: rows[0][party_count], bottom: rows[0][0] }
}

// Expects that the bounds and the verdict are right, given all that the registry has kept back.
fn Group.expect_true_of(self, holder: Int, bounds: Bounds, verdict: Verdict) {
  share = @exact_share(holder, (_, _) => true)
  expect share.versus(bounds.lower, whole) >= 0 and share.versus(bounds.upper, whole) <= 0
  is_above = share.versus(@threshold.numerator, @threshold.denominator) > 0
  expect verdict != if is_above { :at_or_below } else { :above }
}

// Expects that this is all that reaches a party by the answers so far, apart from rounding.
fn Group.expect_reached(self, holder: Int, share: Int, fetched: [Int], rounding: Int) {
  known = @exact_share(
    holder,
    (at, line) => fetched.has(at) and @companies[at].is_available and line.is_listed,
  )
  expect known.versus(share, whole) >= 0 and known.versus(share + rounding, whole) <= 0
}

fn Group.expect_right(self, report: Report, fetched: [Int]) {
  var findings = copy report.holders
  if report.parent is some(parent) { findings.push(parent) }
  expect report.attributed == findings.sum(finding => finding.bounds.lower)
  expect report.unresolved == report.gaps.sum(gap => gap.share)
  expect report.attributed + report.unresolved + report.rounding == whole

  for number in 0..party_count {
    if findings.first_where(finding => finding.holder == party(number)) is some(finding) {
      @expect_true_of(number, finding.bounds, finding.verdict)
      @expect_reached(number, finding.bounds.lower, fetched, report.rounding)
      continue
    }

    if number >= company_count or @companies[number].lines.is_empty() {
      @expect_true_of(number, report.unseen_bounds, report.unseen_verdict)
    }

    if not fetched.has(number) {
      waiting = report.gaps.filter(gap => gap.company == "{number}").sum(gap => gap.share)
      @expect_reached(number, waiting, fetched, report.rounding)
    }
  }
}

fn expect_no_looser(before: Report, after: Report) {
  for earlier in before.holders {
    expect after.holders.any(later => {
      later.holder == earlier.holder
        and later.bounds.lower >= earlier.bounds.lower
        and later.bounds.upper <= earlier.bounds.upper
    })
  }
}

// Looks up every company that the trace asks for, checks each step, and returns the last report.
fn Group.trace_checked(self) -> Report {
  var trace = @trace(), fetched = List<Int>()
  while trace.next_lookup() is some(lookup) {
    before = trace.report()
    largest = before.gaps.first_where(gap => gap.reason == :not_looked_up)
    expect largest?.company == lookup.company and largest?.share == lookup.share

    company = number_of(lookup.company)
    expect not fetched.has(company)
    fetched.push(company)
    trace.record(lookup.company, @companies[company].answer())
    @expect_right(trace.report(), fetched)
    expect_no_looser(before, trace.report())
  }

  expect trace.report().gaps.all(gap => gap.reason != :not_looked_up)
  trace.report()
}

test "with ordinary stakes, the bounds hold and little is lost to rounding" {
  seed = u64(each(0..2000))
  expect random_group(seed, most_shares: 20).trace_checked().rounding < whole / 1_000_000_000
}

test "the bounds hold when stakes differ by 18 orders of magnitude" {
  seed = u64(each(0..2000))
  _ = random_group(seed, most_shares: whole).trace_checked()
}

// The verdicts that the question asks for. Those of holders who haven't been found are alike.
fn verdicts(report: Report) -> List<Verdict> {
  if report.parent is some(parent) { return [parent.verdict] }

  List.filled_by(party_count, number => {
    report.holders.first_where(finding => finding.holder == party(number))?.verdict
      else report.unseen_verdict
  })
}

test "once a question is settled, no later lookup changes its verdicts" {
  group = random_group(u64(each(0..2000)), most_shares: 20)
  var trace = group.trace(), settled: List<Verdict>? = none
  while trace.next_lookup() is some(lookup) {
    if settled is none and trace.is_settled() { settled = verdicts(trace.report()) }
    trace.record(lookup.company, group.companies[number_of(lookup.company)].answer())
  }

  expect trace.is_settled()
  expect settled is none or settled == verdicts(trace.report())
}
