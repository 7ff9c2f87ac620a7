// Compares every step of tracing a generated group with the exact answer.

import ./groups {
  Company, Group, Order, Step, company_count, complete_group, number_of, party_count,
  party_numbered, random_group,
}
import ./holdings { Adjustment, Chain, Finding, Reason, Report, Trace }
import ./registry { Answer, Holding, Register }
import ./shares { Bounds, Threshold, Verdict, whole }

// Expects that the bounds and the verdict are right, given all that the registry has kept back.
fn Group.expect_true_of(self, holders: [Int], bounds: Bounds, verdict: Verdict) {
  share = @exact_share_of(0, holders, (_, _) => true)
  expect share.versus(bounds.lower, whole) >= 0 and share.versus(bounds.upper, whole) <= 0
  is_above = share.versus(@threshold.numerator, @threshold.denominator) > 0
  expect verdict != if is_above { :at_or_below } else { :above }
}

// Expects that this is all that reaches a party by the answers so far, apart from rounding.
fn Group.expect_reached(self, holder: Int, share: Int, fetched: [Int], rounding: Int) {
  known = @exact_share(holder, (at, line) => @shows(fetched, at, line))
  expect known.versus(share, whole) >= 0 and known.versus(share + rounding, whole) <= 0
}

// Expects that an auditor could follow each chain down through the registers to the business, and
// that together they don't overstate what the holder owns.
fn Group.expect_real_chains(self, holder: Int, chains: [Chain], fetched: [Int]) {
  expect @exact_share(holder, (_, _) => true).versus(chains.sum(c => c.share), whole) >= 0
  for chain in chains {
    var owner = holder
    for id in chain.companies {
      company = number_of(id)
      lines = @companies[company].lines
      expect lines.any(line => line.holder == owner and @shows(fetched, company, line))
      expect chain.companies.count(other => other == id) == 1
      owner = company
    }

    expect owner == 0
  }
}

// Marks each party that owns some of a company, at any remove, by the answers so far.
fn Group.parties_above(self, fetched: [Int], company: Int) -> List<Bool> {
  var is_above = List.filled(party_count, false)
  for _ in fetched {
    for at in fetched {
      if at != company and not is_above[at] { continue }
      for line in @companies[at].lines { is_above[line.holder] = true }
    }
  }

  is_above
}

// Whether each company that's been met is answered in full, and leads to a member or a holder.
fn Group.is_fully_traced(self, fetched: [Int]) -> Bool {
  for at, company in @companies {
    if @is_waiting(fetched, at) { return false }
    if not fetched.has(at) or company.answer() == :ownerless { continue }
    if company.filing != :sound or company.lines.any(line => not line.is_listed) { return false }

    var has_way_out = false
    for owner, is_above in @parties_above(fetched, at) {
      if is_above and (not fetched.has(owner) or @companies[owner].lines.is_empty()) {
        has_way_out = true
      }
    }

    if not has_way_out { return false }
  }

  true
}

// Whether each chain that takes this share from a company up to the holder avoids loops, comes to
// whole units at every step, and doesn't end in a person's stake of 1% or less.
fn Group.has_plain_chains(self, fetched: [Int], holder: Int, company: Int, share: i128) -> Bool {
  is_above = @parties_above(fetched, company)
  if not is_above[holder] { return true }
  if is_above[company] { return false }

  lines = @companies[company].lines
  issued = i128(lines.sum(line => line.shares))
  for owner in 0..party_count {
    held = i128(lines.sum(line => if line.holder == owner { line.shares } else { 0 }))
    if held == 0 or (owner != holder and not @parties_above(fetched, owner)[holder]) { continue }
    if share * held % issued != 0 or (owner >= company_count and held * 100 <= issued) {
      return false
    }

    if not @has_plain_chains(fetched, holder, owner, share * held / issued) { return false }
  }

  true
}

fn Group.must_be_exact(self, fetched: [Int], holder: Int) -> Bool {
  @related.is_empty()
    and (@parent is none or @parent == holder)
    and @is_fully_traced(fetched)
    and @has_plain_chains(fetched, holder, company: 0, share: whole)
}

fn Group.must_be_exact_jointly(self, fetched: [Int]) -> Bool {
  @is_fully_traced(fetched)
    and @members().all(member => @has_plain_chains(fetched, member, company: 0, share: whole))
}

fn findings_in(report: Report) -> List<Finding> {
  var findings = copy report.holders
  if report.parent is some(parent) { findings.push(parent) }
  findings
}

// Why all that reaches a company should stop there, if it should.
fn Group.reason_to_stop(self, fetched: [Int], company: Int) -> Reason? {
  if not fetched.has(company) { return :not_looked_up }

  match @companies[company].filing {
    :sound => none
    :unavailable => :unavailable
    :one_too_many | :negative_line | :none_issued => :impossible_register
  }
}

fn Group.expect_right(self, report: Report, fetched: [Int]) {
  findings = findings_in(report)
  members = report.joint?.members else []
  others = members.filter(member => findings.all(finding => finding.holder != member.party))
  expect report.attributed
    == findings.sum(finding => finding.bounds.lower) + others.sum(member => member.share)
  expect report.unresolved == report.gaps.sum(gap => gap.share)
  expect report.attributed + report.unresolved + report.rounding == whole

  for number in 0..party_count {
    if findings.first_where(finding => finding.holder == party_numbered(number)) is some(finding) {
      @expect_true_of([number], finding.bounds, finding.verdict)
      @expect_reached(number, finding.bounds.lower, fetched, report.rounding)
      @expect_real_chains(number, finding.chains, fetched)
      if @must_be_exact(fetched, number) { expect finding.bounds.lower == finding.bounds.upper }
      continue
    }

    if number >= company_count or @companies[number].lines.is_empty() {
      @expect_true_of([number], report.unseen_bounds, report.unseen_verdict)
    }

    gaps = report.gaps.filter(gap => gap.company == "{number}")
    if @related.has(number) {
      expect gaps.is_empty()
    } else if @reason_to_stop(fetched, number) is some(reason) {
      expect gaps.size <= 1 and gaps.all(gap => gap.reason == reason)
      @expect_reached(number, gaps.sum(gap => gap.share), fetched, report.rounding)
    } else {
      has_unlisted = @companies[number].lines.any(line => not line.is_listed)
      expect gaps.all(
        gap => gap.reason == if has_unlisted { :unlisted_holders } else { :closed_loop }
      )
    }
  }
}

fn Group.expect_right_jointly(self, report: Report, fetched: [Int]) {
  expect (report.joint is none) == @related.is_empty()
  joint = report.joint else return
  @expect_true_of(@members(), joint.bounds, joint.verdict)
  expect joint.bounds.lower == joint.members.sum(member => member.share)
  if @must_be_exact_jointly(fetched) { expect joint.bounds.lower == joint.bounds.upper }

  expect joint.members.map(member => member.party)
    == @members().map(number => party_numbered(number))
  for at, number in @members() {
    member = joint.members[at]
    @expect_reached(number, member.share, fetched, report.rounding)
    @expect_real_chains(number, member.chains, fetched)
  }
}

// Expects that the report lists the parent, and just the ultimate holders that have been met.
fn Group.expect_listed(self, report: Report, fetched: [Int]) {
  expect report.parent?.holder == @parent.map(number => party_numbered(number))
  for number in 0..party_count {
    is_ultimate = if number < company_count {
      fetched.has(number) and @companies[number].answer() == :ownerless
    } else {
      @has_met(fetched, number)
    }

    times_listed = report.holders.count(finding => finding.holder == party_numbered(number))
    expect times_listed == if is_ultimate { 1 } else { 0 }
  }

  expect report.holders.map(finding => -finding.bounds.lower).is_sorted()
  expect report.gaps.map(gap => -gap.share).is_sorted()
}

fn Group.adjustments(self, fetched: [Int]) -> List<Adjustment> {
  fetched.filter(number => @companies[number].excess > 0).map(number => {
    listed = @companies[number].issued()
    Adjustment { company: "{number}", listed, issued: listed - @companies[number].excess }
  })
}

fn is_within(inner: Bounds, outer: Bounds) -> Bool {
  outer.lower <= inner.lower and inner.upper <= outer.upper
}

fn expect_no_looser(before: Report, after: Report) {
  earlier = findings_in(before)
  later = findings_in(after)
  expect earlier.all(finding => later.any(other => other.holder == finding.holder))
  expect is_within(after.unseen_bounds, before.unseen_bounds)
  if before.joint is some(wider) {
    expect after.joint is some(joint) and is_within(joint.bounds, wider.bounds)
  }

  for finding in later {
    // A holder who has just been found was an unseen one.
    bounds = earlier.first_where(other => other.holder == finding.holder)?.bounds
    expect is_within(finding.bounds, bounds else before.unseen_bounds)
  }
}

// Expects that the trace asks for the largest gap that it could explain, and takes no answer for a
// company that isn't waiting.
fn Group.expect_waiting(self, step: Step, report: Report) {
  lookup = step.trace.next_lookup()
  largest = report.gaps.first_where(gap => gap.reason == :not_looked_up)
  expect largest?.company == lookup?.company and largest?.share == lookup?.share

  for company in 0..company_count {
    if @is_waiting(step.fetched, company) { continue }

    var trace = copy step.trace
    expect trace.record("{company}", :ownerless) fails _
  }
}

// Looks up every company that's waiting, checks each step, and returns the last report.
fn Group.trace_checked(self, order: Order) -> Report {
  steps = @steps(order)
  reports = steps.map(step => step.trace.report())
  for at, step in steps {
    @expect_right(reports[at], step.fetched)
    @expect_right_jointly(reports[at], step.fetched)
    @expect_listed(reports[at], step.fetched)
    @expect_waiting(step, reports[at])
    expect reports[at].adjusted == @adjustments(step.fetched)
    if at > 0 { expect_no_looser(reports[at - 1], reports[at]) }
  }

  last = reports[reports.size - 1]
  expect last.gaps.all(gap => gap.reason != :not_looked_up)
  last
}

test "with ordinary stakes, the bounds hold and little is lost to rounding" {
  group = random_group(u64(each(0..2000)), most_shares: 20)
  expect group.trace_checked(each(Order.all)).rounding < whole / 1_000_000_000
}

test "with small holders pooled, the bounds hold and little is lost to rounding" {
  group = random_group(u64(each(0..1000)), most_shares: 20).with_small_holders(company_count)
  expect group.trace_checked(each(Order.all)).rounding < whole / 1_000_000_000
}

test "the bounds hold when stakes differ by 18 orders of magnitude" {
  group = random_group(u64(each(0..2000)), most_shares: whole)
  _ = group.trace_checked(each(Order.all))
}

test "with complete registers, a share that's never rounded is known exactly" {
  group = complete_group(u64(each(0..2000)))
  _ = Group { ..group, parent: each(group.parent, none) }.trace_checked(each(Order.all))
}

fn Group.has_exact_share_beside_rounding(self) -> Bool {
  [.., last] = @steps(:largest_first) else never
  report = last.trace.report(0)
  report.rounding > 0 and findings_in(report).any(finding => {
    finding.bounds.lower > 0 and @must_be_exact(last.fetched, number_of(finding.holder.id()))
  })
}

test "generated complete groups often have an exact share beside rounded ones" {
  var found = 0
  for seed in 0..200 {
    group = complete_group(u64(seed))
    if [group, Group { ..group, parent: none }].any(
      asked => asked.has_exact_share_beside_rounding()
    ) {
      found += 1
    }
  }

  expect found >= 20
}

// There's a group of each kind above in every four seeds.
fn related_group(seed: Int) -> Group {
  drawn = u64(seed)
  group = match seed % 4 {
    0 => random_group(drawn, most_shares: 20)
    1 => random_group(drawn, most_shares: 20).with_small_holders(company_count)
    2 => random_group(drawn, most_shares: whole)
    else => complete_group(drawn)
  }

  group.with_related(drawn)
}

test "with related parties, the joint bounds hold, and so do everybody's own" {
  _ = related_group(each(0..3000)).trace_checked(each(Order.all))
}

test "a joint share that's never rounded is known exactly, though others are rounded" {
  var found = 0
  for seed in 0..2000 {
    group = complete_group(u64(seed)).with_related(u64(seed))
    [.., last] = group.steps(:largest_first) else never
    if not group.must_be_exact_jointly(last.fetched) { continue }

    report = last.trace.report()
    group.expect_right_jointly(report, last.fetched)
    if report.rounding > 0 and report.joint?.bounds.lower != 0 { found += 1 }
  }

  expect found >= 20
}

test "naming people changes nobody's own bounds, nor the next lookup" {
  group = related_group(each(0..1000))
  order = each(Order.all)
  steps = group.steps(order)
  unnamed = Group { ..group, related: group.related.filter(n => n < company_count) }.steps(order)
  expect steps.size == unnamed.size
  for at, step in steps {
    report = unnamed[at].trace.report()
    expect Report { ..step.trace.report(), joint: report.joint } == report
    expect step.trace.next_lookup() == unnamed[at].trace.next_lookup()
  }
}

// These are of every kind too, and half of them have related parties.
fn adjusted_group(seed: Int) -> Group {
  group = related_group(seed).with_excesses(u64(seed))
  if seed % 8 < 4 { group } else { Group { ..group, related: [] } }
}

test "with adjusted registers, the bounds hold of the stakes that result" {
  _ = adjusted_group(each(0..1000)).trace_checked(each(Order.all))
}

test "adjusted registers give just what they would with their totals as the numbers issued" {
  order = each(Order.all)
  var found = 0
  for seed in 0..1000 {
    group = adjusted_group(seed)
    steps = group.steps(order)
    companies = group.companies.map(company => Company { ..company, excess: 0 })
    mended = Group { ..group, companies }.steps(order)
    expect steps.size == mended.size
    for at, step in steps {
      expect Report { ..step.trace.report(), adjusted: [] } == mended[at].trace.report()
      expect step.trace.next_lookup() == mended[at].trace.next_lookup()
      expect step.trace.is_settled() == mended[at].trace.is_settled()
    }

    if steps[steps.size - 1].trace.report(0).adjusted.size > 1 { found += 1 }
  }

  expect found >= 100
}

// Nobody's register lists this person.
const stranger = party_count

// The verdicts that the question asks for. Those of holders who haven't been found are alike.
fn verdicts(trace: Trace) -> List<Verdict> {
  report = trace.report(0)
  if report.joint is some(joint) { return [joint.verdict] }
  if report.parent is some(parent) { return [parent.verdict] }

  found = List.filled_by(stranger + 1, number => {
    report.holders.first_where(finding => finding.holder == party_numbered(number))?.verdict
      else report.unseen_verdict
  })

  found + [report.unseen_verdict]
}

// Whether some answers would change a verdict. The most that they can do for a holder is to give it
// every waiting company, and the most against it is to give them all to others.
fn Group.could_change(self, step: Step) -> Bool {
  waiting = @favorites.filter(company => @is_waiting(step.fetched, company))
  trace = step.trace
  report = trace.report(0)
  var answers: List<Answer> = [:ownerless]
  others = (@related + [stranger]).map(number => party_numbered(number))
  for holder in findings_in(report).map(finding => finding.holder) + others {
    answers.push(:register(Register { issued: 1, holdings: [Holding { holder, shares: 1 }] }))
  }

  answers.any(answer => {
    var later = copy trace
    for company in waiting { later.record("{company}", answer) }
    verdicts(later) != verdicts(trace)
  })
}

fn Group.expect_settled_in_time(self, order: Order) {
  steps = @steps(order)
  for step in steps { expect step.trace.is_settled() == not @could_change(step) }

  settled = steps.find_where(step => step.trace.is_settled()) else {
    // It can only end unsettled for want of a company whose share is too small to be asked for.
    expect @favorites.any(company => @is_waiting(steps[steps.size - 1].fetched, company))
    return
  }

  for later in steps[settled..] {
    expect later.trace.is_settled() and verdicts(later.trace) == verdicts(steps[settled].trace)
  }
}

test "a question is settled just when no answers could change its verdicts" {
  group = random_group(u64(each(0..2000)), most_shares: each(20, whole))
  group.expect_settled_in_time(each(Order.all))
}

test "a question with related parties is settled just when no answers could change its verdict" {
  related_group(each(0..3000)).expect_settled_in_time(each(Order.all))
}

test "a question is settled in time if what's waiting or rounded only just reaches the threshold" {
  seed = u64(each(0..200))
  group = each(
    random_group(seed, most_shares: 20),
    random_group(seed, most_shares: whole),
    complete_group(seed),
    related_group(Int(seed)),
    complete_group(seed).with_related(seed),
  )
  var edges = Set<Int>()
  for step in group.steps(:largest_first) {
    report = step.trace.report(0)
    waiting = report.gaps.sum(gap => if gap.reason == :not_looked_up { gap.share } else { 0 })
    var asked = findings_in(report).map(finding => finding.bounds) + [report.unseen_bounds]
    if report.joint is some(joint) { asked = [joint.bounds] }
    for bounds in asked {
      edges.extend([
        bounds.lower + waiting,
        bounds.upper - waiting,
        bounds.upper - waiting - report.rounding,
      ])
    }
  }

  for edge in edges {
    for numerator in max(edge - 1, 0)..=edge {
      close = Group { ..group, threshold: Threshold { numerator, denominator: whole } }
      close.expect_settled_in_time(:largest_first)
    }
  }
}
