// Traces small generated groups of companies, and compares every step with the exact answer, which
// comes from solving the ownership equations in big integers.

import big { Integer }
import random
import ./holdings { Finding, Question, Reason, Report, Trace }
import ./registry { Answer, Holding, Party, Register }
import ./shares { Bounds, Threshold, Verdict, whole }

// Parties are numbered, with the companies first. Company 0 is the business.
const company_count = 5
const party_count = 8

// The registry only shows a line that's listed, but it counts either way.
data Line { holder: Int, shares: Int, is_listed: Bool }

// Whether the registry tells the truth about a company, or else what's wrong with its answer.
type Filing = sound | unavailable | one_too_many | negative_line | none_issued

// A former holder is still in the register, with no shares.
data Company { lines: List<Line>, former_holder: Int?, filing: Filing }

// Of the companies that are waiting, a caller that ignores `next_lookup` takes its favorite.
data Group { companies: List<Company>, parent: Int?, threshold: Threshold, favorites: List<Int> }

fn random_group(seed: u64, most_shares: Int) -> Group {
  var rng = random.new(seed), companies = List<Company>()
  for _ in 0..company_count {
    var lines = List<Line>()
    line_count = if rng.below(12) == 0 { 0 } else { 1 + rng.below(4) }
    for _ in 0..line_count {
      shares = 1 + rng.below(if rng.below(2) == 0 { 3 } else { most_shares })
      lines.push(Line { holder: rng.below(party_count), shares, is_listed: rng.below(12) > 0 })
    }

    filing: Filing = match rng.below(36) {
      0..=2 => :unavailable
      3 => :one_too_many
      4 => :negative_line
      5 => :none_issued
      else => :sound
    }

    former_holder: Int? = if rng.below(4) == 0 { rng.below(party_count) } else { none }
    companies.push(Company { lines, former_holder, filing })
  }

  parent: Int? = if rng.below(2) == 0 { 1 + rng.below(company_count - 1) } else { none }
  threshold = Threshold { numerator: rng.below(7), denominator: 6 }
  var favorites = List.filled_by(company_count, each => Int(each))
  rng.shuffle(edit favorites)
  Group { companies, parent, threshold, favorites }
}

fn party(number: Int) -> Party {
  if number < company_count { :company("{number}") } else { :person("{number}") }
}

fn number_of(id: Str) -> Int { id.to_int() else panic("an id is a number") }

fn Company.issued(self) -> Int { @lines.sum(line => line.shares) }

fn Company.answer(self) -> Answer {
  listed = @lines.filter(line => line.is_listed)
  var holdings = listed.map(line => Holding { holder: party(line.holder), shares: line.shares })
  if @former_holder is some(holder) {
    holdings.insert(holdings.size / 2, Holding { holder: party(holder), shares: 0 })
  }

  match @filing {
    :sound if @lines.is_empty() => :ownerless
    :sound => :register(Register { issued: @issued(), holdings })
    :unavailable => :unavailable
    :one_too_many => :register(Register { issued: listed.sum(line => line.shares) - 1, holdings })
    :negative_line => {
      holdings.push(Holding { holder: party(party_count - 1), shares: -1 })
      :register(Register { issued: @issued(), holdings })
    }
    :none_issued => :register(Register { issued: 0, holdings: [] })
  }
}

// Whether the answers so far show this line of a company's register.
fn Group.shows(self, fetched: [Int], company: Int, line: Line) -> Bool {
  fetched.has(company) and @companies[company].filing == :sound and line.is_listed
}

fn Group.has_met(self, fetched: [Int], number: Int) -> Bool {
  number == 0 or fetched.any(company => {
    @companies[company].lines.any(line => line.holder == number and @shows(fetched, company, line))
  })
}

fn Group.is_waiting(self, fetched: [Int], company: Int) -> Bool {
  @has_met(fetched, company) and not fetched.has(company) and @parent != company
}

type Order = largest_first | favorite_first
data Step { trace: Trace, fetched: List<Int> }

// Returns the trace before any lookup, and after each one.
fn Group.steps(self, order: Order) -> List<Step> {
  question = Question { business: "0", parent: @parent.map(n => "{n}"), threshold: @threshold }
  var trace = Trace.new(question), fetched = List<Int>(), steps = List<Step>()
  loop {
    steps.push(Step { trace, fetched })
    next: Int? = match order {
      :largest_first => trace.next_lookup().map(lookup => number_of(lookup.company))
      :favorite_first => @favorites.first_where(company => @is_waiting(fetched, company))
    }

    company = next else return steps
    expect not fetched.has(company)
    fetched.push(company)
    trace.record("{company}", @companies[company].answer())
  }
}

data Fraction { top: Integer, bottom: Integer }

// Returns -1, 0 or 1 as the fraction is less than, equal to or more than `top / bottom`.
fn Fraction.versus(self, top: Int, bottom: Int) -> Int {
  @top.mul_int(bottom).sub(@bottom.mul_int(top)).sign()
}

// A company's owners hold, between them, what it has: for each company c other than the holder,
// issued(c) * x(c) is the sum of shares * x(owner), and x(holder) is 1. This solves for x(0), from
// the lines that count.
fn Group.exact_share(self, holder: Int, counts: fn(Int, Line) -> Bool) -> Fraction {
  var is_owned = List.filled_by(party_count, each => each == holder)
  for _ in 0..company_count {
    for at, company in @companies {
      if company.lines.any(line => counts(at, line) and is_owned[line.holder]) {
        is_owned[at] = true
      }
    }
  }

  // There's an equation for each party, with its constant in the last column.
  var rows = List<List<Integer>>()
  for at in 0..party_count {
    var row = List.filled(party_count + 1, 0)
    row[at] = 1
    if at == holder {
      row[party_count] = 1
    } else if is_owned[at] {
      row[at] = @companies[at].issued()
      for line in @companies[at].lines {
        if counts(at, line) { row[line.holder] -= line.shares }
      }
    }

    rows.push(row.map(n => Integer.from_int(n)))
  }

  for at in reverse 1..party_count {
    pivot = rows[at]
    for other in 0..at {
      row = rows[other]
      if row[at].is_zero() { continue }
      rows[other] = List.filled_by(row.size, k => row[k].mul(pivot[at]).sub(pivot[k].mul(row[at])))
    }
  }

  Fraction { top: rows[0][party_count], bottom: rows[0][0] }
}

// Expects that the bounds and the verdict are right, given all that the registry has kept back.
fn Group.expect_true_of(self, holder: Int, bounds: Bounds, verdict: Verdict) {
  share = @exact_share(holder, (_, _) => true)
  expect share.versus(bounds.lower, whole) >= 0 and share.versus(bounds.upper, whole) <= 0
  is_above = share.versus(@threshold.numerator, @threshold.denominator) > 0
  expect verdict != if is_above { :at_or_below } else { :above }
}

// Expects that this is all that reaches a party by the answers so far, apart from rounding.
fn Group.expect_reached(self, holder: Int, share: Int, fetched: [Int], rounding: Int) {
  known = @exact_share(holder, (at, line) => @shows(fetched, at, line))
  expect known.versus(share, whole) >= 0 and known.versus(share + rounding, whole) <= 0
}

// Expects that an auditor could follow each chain down through the registers to the business, and
// that together they don't overstate what the holder owns.
fn Group.expect_real_chains(self, holder: Int, finding: Finding, fetched: [Int]) {
  expect @exact_share(holder, (_, _) => true).versus(finding.chains.sum(c => c.share), whole) >= 0
  for chain in finding.chains {
    var owner = holder
    for id in chain.companies {
      company = number_of(id)
      lines = @companies[company].lines
      expect lines.any(line => line.holder == owner and @shows(fetched, company, line))
      expect chain.companies.count(other => other == id) == 1
      owner = company
    }

    expect owner == 0
  }
}

fn findings_in(report: Report) -> List<Finding> {
  var findings = copy report.holders
  if report.parent is some(parent) { findings.push(parent) }
  findings
}

// Why all that reaches a company should stop there, if it should.
fn Group.reason_to_stop(self, fetched: [Int], company: Int) -> Reason? {
  if not fetched.has(company) { return :not_looked_up }

  match @companies[company].filing {
    :sound => none
    :unavailable => :unavailable
    :one_too_many | :negative_line | :none_issued => :impossible_register
  }
}

fn Group.expect_right(self, report: Report, fetched: [Int]) {
  findings = findings_in(report)
  expect report.attributed == findings.sum(finding => finding.bounds.lower)
  expect report.unresolved == report.gaps.sum(gap => gap.share)
  expect report.attributed + report.unresolved + report.rounding == whole

  for number in 0..party_count {
    if findings.first_where(finding => finding.holder == party(number)) is some(finding) {
      @expect_true_of(number, finding.bounds, finding.verdict)
      @expect_reached(number, finding.bounds.lower, fetched, report.rounding)
      @expect_real_chains(number, finding, fetched)
      continue
    }

    if number >= company_count or @companies[number].lines.is_empty() {
      @expect_true_of(number, report.unseen_bounds, report.unseen_verdict)
    }

    gaps = report.gaps.filter(gap => gap.company == "{number}")
    if @reason_to_stop(fetched, number) is some(reason) {
      expect gaps.size <= 1 and gaps.all(gap => gap.reason == reason)
      @expect_reached(number, gaps.sum(gap => gap.share), fetched, report.rounding)
    } else {
      has_unlisted = @companies[number].lines.any(line => not line.is_listed)
      expect gaps.all(
        gap => gap.reason == if has_unlisted { :unlisted_holders } else { :closed_loop }
      )
    }
  }
}

// Expects that the report lists the parent, and just the ultimate holders that have been met.
fn Group.expect_listed(self, report: Report, fetched: [Int]) {
  expect report.parent?.holder == @parent.map(number => party(number))
  for number in 0..party_count {
    is_ultimate = if number < company_count {
      fetched.has(number) and @companies[number].answer() == :ownerless
    } else {
      @has_met(fetched, number)
    }

    times_listed = report.holders.count(finding => finding.holder == party(number))
    expect times_listed == if is_ultimate { 1 } else { 0 }
  }

  expect report.holders.map(finding => -finding.bounds.lower).is_sorted()
  expect report.gaps.map(gap => -gap.share).is_sorted()
}

fn is_within(inner: Bounds, outer: Bounds) -> Bool {
  outer.lower <= inner.lower and inner.upper <= outer.upper
}

fn expect_no_looser(before: Report, after: Report) {
  earlier = findings_in(before)
  later = findings_in(after)
  expect earlier.all(finding => later.any(other => other.holder == finding.holder))
  expect is_within(after.unseen_bounds, before.unseen_bounds)
  for finding in later {
    // A holder who has just been found was an unseen one.
    bounds = earlier.first_where(other => other.holder == finding.holder)?.bounds
    expect is_within(finding.bounds, bounds else before.unseen_bounds)
  }
}

// Expects that the trace asks for the largest gap that it could explain, and takes no answer for a
// company that isn't waiting.
fn Group.expect_waiting(self, step: Step, report: Report) {
  lookup = step.trace.next_lookup()
  largest = report.gaps.first_where(gap => gap.reason == :not_looked_up)
  expect largest?.company == lookup?.company and largest?.share == lookup?.share

  for company in 0..company_count {
    if @is_waiting(step.fetched, company) { continue }

    var trace = copy step.trace
    expect trace.record("{company}", :ownerless) fails _
  }
}

// Looks up every company that's waiting, checks each step, and returns the last report.
fn Group.trace_checked(self, order: Order) -> Report {
  steps = @steps(order)
  reports = steps.map(step => step.trace.report())
  for at, step in steps {
    @expect_right(reports[at], step.fetched)
    @expect_listed(reports[at], step.fetched)
    @expect_waiting(step, reports[at])
    if at > 0 { expect_no_looser(reports[at - 1], reports[at]) }
  }

  last = reports[reports.size - 1]
  expect last.gaps.all(gap => gap.reason != :not_looked_up)
  last
}

test "with ordinary stakes, the bounds hold and little is lost to rounding" {
  group = random_group(u64(each(0..2000)), most_shares: 20)
  expect group.trace_checked(each(Order.all)).rounding < whole / 1_000_000_000
}

test "the bounds hold when stakes differ by 18 orders of magnitude" {
  group = random_group(u64(each(0..2000)), most_shares: whole)
  _ = group.trace_checked(each(Order.all))
}

// Nobody's register lists this person.
const stranger = party_count

// The verdicts that the question asks for. Those of holders who haven't been found are alike.
fn verdicts(trace: Trace) -> List<Verdict> {
  report = trace.report(0)
  if report.parent is some(parent) { return [parent.verdict] }

  found = List.filled_by(stranger + 1, number => {
    report.holders.first_where(finding => finding.holder == party(number))?.verdict
      else report.unseen_verdict
  })

  found + [report.unseen_verdict]
}

// Whether some answers would change a verdict. The most that they can do for a holder is to give it
// every waiting company, and the most against it is to give them all to others.
fn could_change(trace: Trace) -> Bool {
  report = trace.report(0)
  var answers: List<Answer> = [:ownerless]
  for holder in findings_in(report).map(finding => finding.holder) + [party(stranger)] {
    answers.push(:register(Register { issued: 1, holdings: [Holding { holder, shares: 1 }] }))
  }

  answers.any(answer => {
    var later = copy trace
    while later.next_lookup() is some(lookup) { later.record(lookup.company, answer) }
    verdicts(later) != verdicts(trace)
  })
}

fn expect_settled_in_time(steps: [Step]) {
  for step in steps {
    expect step.trace.is_settled() == not could_change(step.trace)
  }

  settled = steps.find_where(step => step.trace.is_settled()) else panic("it ends up settled")
  for later in steps[settled..] {
    expect later.trace.is_settled() and verdicts(later.trace) == verdicts(steps[settled].trace)
  }
}

test "a question is settled just when no answers could change its verdicts" {
  group = random_group(u64(each(0..2000)), most_shares: each(20, whole))
  expect_settled_in_time(group.steps(each(Order.all)))
}

test "that holds when the waiting share could only just reach the threshold" {
  group = random_group(u64(each(0..200)), most_shares: each(20, whole))
  for step in group.steps(:largest_first) {
    report = step.trace.report(0)
    waiting = report.gaps.sum(gap => if gap.reason == :not_looked_up { gap.share } else { 0 })
    for bounds in findings_in(report).map(finding => finding.bounds) + [report.unseen_bounds] {
      for edge in [bounds.lower + waiting, bounds.upper - waiting] {
        for numerator in max(edge - 1, 0)..=edge {
          close = Group { ..group, threshold: Threshold { numerator, denominator: whole } }
          expect_settled_in_time(close.steps(:largest_first))
        }
      }
    }
  }
}
