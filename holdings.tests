import random
import ./filings { Filing, Name, stages }
import ./helpers { owned_by, parties, percent, register_of, route_size, shop_trace }
import ./registry { Party, Register }
import ./shares { whole }

test "the business is looked up first, until it's answered" {
  trace = shop_trace()
  expect trace.next_lookup() == Lookup { company: "Shop", share: percent(100) }
  expect trace.next_lookup()?.company == "Shop"
}

test "the largest unexplained share comes first, however deep it is" {
  var trace = shop_trace()
  trace.record("Shop", owned_by([("Small", 20), ("Large", 80)]))
  expect trace.next_lookup() == Lookup { company: "Large", share: percent(80) }
  trace.record("Large", owned_by([("Deep", 50), ("ann", 50)]))
  expect trace.next_lookup() == Lookup { company: "Deep", share: percent(40) }
  trace.record("Deep", :ownerless)
  expect trace.next_lookup() == Lookup { company: "Small", share: percent(20) }
}

test "shares that reach a company by several chains count together" {
  var trace = shop_trace()
  trace.record("Shop", owned_by([("A", 50), ("B", 30), ("C", 20)]))
  trace.record("A", owned_by([("C", 40), ("ann", 60)]))
  expect trace.next_lookup() == Lookup { company: "C", share: percent(40) }
}

test "a tie goes to the company that was met first" {
  var trace = shop_trace()
  trace.record("Shop", owned_by([("B", 50), ("A", 50)]))
  expect trace.next_lookup()?.company == "B"
}

test "a loop doesn't ask for a company again" {
  var trace = shop_trace()
  trace.record("Shop", owned_by([("A", 100)]))
  trace.record("A", owned_by([("Shop", 90), ("A", 5), ("ann", 5)]))
  expect trace.next_lookup() is none
}

test "any answer is final, even a useless one" {
  var trace = shop_trace()
  trace.record(
    "Shop",
    each(:unavailable, :ownerless, owned_by([]), owned_by([("A", 101)]), owned_by([("Shop", 100)])),
  )
  expect trace.next_lookup() is none
  expect trace.record("Shop", owned_by([("A", 100)])) fails :already_answered("Shop")
  expect trace.next_lookup() is none
}

test "the parent is never looked up" {
  var trace = shop_trace(parent: "Top")
  trace.record("Shop", owned_by([("Top", 100)]))
  expect trace.next_lookup() is none
  expect trace.record("Top", :ownerless) fails :named_parent("Top")
}

test "a person isn't mistaken for a company with the same id" {
  var trace = shop_trace()
  trace.record("Shop", :register(register_of(2, [(:person("Shop"), 1), (:person("A"), 1)])))
  expect trace.next_lookup() is none
  expect trace.record("A", :ownerless) fails :unknown_company("A")
}

test "a company that's listed, but not followed, isn't refused as if it were listed nowhere" {
  var trace = shop_trace()
  trace.record("Shop", owned_by([("Z", 0), ("M", 50), ("ann", 50)]))
  trace.record("M", owned_by([("Q", 20)], issued: 10))
  company = each("Z", "Q")
  expect trace.refusal_of(company)
    == "the company {company} holds no shares in any register that this trace has followed"
}

// Returns the reason that a caller is given, if an answer for the company would be refused.
fn Trace.refusal_of(self, company: Str) -> Text? {
  var trace = copy self
  trace.record(company, :ownerless) catch refusal { return "{refusal}" }
  none
}

test "a related company is never looked up, and its answer changes nothing" {
  var trace = shop_trace(parent: "Apex", related: parties(["Freight"]))
  expect trace.record("Freight", :ownerless) fails :related_party("Freight")
  trace.record("Shop", owned_by([("Apex", 30), ("Freight", 15), ("ann", 55)]))
  expect trace.next_lookup() is none

  before = trace.report()
  expect trace.record("Freight", owned_by([("Apex", 1)], issued: 1)) fails :related_party("Freight")
  expect trace.report() == before
}

test "the business can't be a member, though a person with its id can" {
  expect shop_trace(parent: "Shop") fails :own_parent("Shop")
  expect shop_trace(related: parties(["ann", "Shop"])) fails :own_related_party("Shop")
  expect shop_trace(related: [:person("Shop")]).next_lookup()?.company == "Shop"
}

test "no member can be named twice, but a person and a company may share an id" {
  expect shop_trace(related: parties(["ann", "bo", "ann"])) fails :named_twice(:person("ann"))
  expect shop_trace(related: parties(["A", "A"])) fails :named_twice(:company("A"))
  expect shop_trace(parent: "Apex", related: parties(["Apex"])) fails :named_twice(:company("Apex"))
  _ = shop_trace(parent: "Apex", related: [:person("Apex"), :person("A"), :company("A")])
}

test "any numbers, recorded in any order, leave the whole accounted for" (filings: List<Filing>) {
  for stage in stages(shop_trace(parent: "top"), filings) {
    report = stage.trace.report()
    found =
      report.holders.sum(finding => finding.bounds.lower) + (report.parent?.bounds.lower else 0)
    expect found + report.gaps.sum(gap => gap.share) + report.rounding == whole
  }
}

test "the parent's listing goes by every line of every answer that's taken" (
  filings: List<Filing>,
) {
  for stage in stages(shop_trace(parent: "top"), filings) {
    as_company = stage.named().has(:company("top"))
    as_person = stage.named().has(:person("top"))
    listing = stage.trace.report(0).parent_listing
    expect (listing == :listed) == as_company
    expect (listing == :not_listed) == (not as_company and not as_person)
  }
}

test "so does each member's, whatever its kind" (filings: List<Filing>) {
  related: List<Party> = [:person("top"), :company("b"), :person("a"), :person("Shop")]
  for stage in stages(shop_trace(parent: "top", related), filings) {
    named = stage.named()
    joint = stage.trace.report(0).joint else panic("the question names related parties")
    for member in joint.members {
      expect (member.listing == :listed) == named.has(member.party)
      expect (member.listing == :not_listed) == named.all(each => each.id() != member.party.id())
      expect member.listing
        != if member.party is :person(_) { :only_as_person } else { :only_as_company }
    }
  }
}

// Returns the same filing, though no person in it has a company's id.
fn Filing.with_people_renamed(self) -> Register {
  var register = @register()
  for edit line in register.holdings {
    if line.holder is :person(id) { line.holder = :person("Mr {id}") }
  }

  register
}

fn Report.with_people_renamed(self) -> Report {
  var report = copy self
  for edit finding in report.holders {
    if finding.holder is :person(id) { finding.holder = :person("Mr {id}") }
  }

  report
}

test "an id is listed as filed both ways from the line that makes it so, whatever the question" (
  filings: List<Filing>,
  has_parent: Bool,
  has_related: Bool,
) {
  related: List<Party> = if has_related { [:person("a"), :company("b")] } else { [] }
  start = shop_trace(parent: if has_parent { "top" } else { none }, related)
  for stage in stages(start, filings) {
    var named: List<Party> = [:company("Shop")], expected = List<Text>()
    for holder in stage.named() {
      named.push(holder)
      id = holder.id()
      if named.has(:person(id)) and named.has(:company(id)) { expected.push_unique(id) }
    }

    expect stage.trace.report(0).filed_both_ways == expected
  }
}

test "that changes no bound, verdict, chain or lookup" (filings: List<Filing>, has_parent: Bool) {
  start = shop_trace(parent: if has_parent { "top" } else { none })
  for stage in stages(start, filings) {
    var renamed = copy start
    for filing in stage.taken {
      renamed.record(filing.company.id(), :register(filing.with_people_renamed()))
    }

    trace = stage.trace
    report = renamed.report()
    expect report == Report {
      ..trace.report().with_people_renamed(),
      parent_listing: report.parent_listing,
      filed_both_ways: [],
    }

    expect trace.next_lookup() == renamed.next_lookup()
    expect trace.is_settled() == renamed.is_settled()
  }
}

// Returns what could truly be said in refusing a company, once these filings have been taken.
fn true_reasons(company: Name, taken: [Filing], question: Question) -> List<Text> {
  id = company.id()
  followed = taken.map(filing => filing.register()).filter(register => register.tally() is not none)
  lines = followed.flat_map(register => copy register.holdings)

  var reasons = List<Text>()
  if question.parent == id { reasons.push("{id} is the parent, where the trace stops") }
  if question.related.has(:company(id)) {
    reasons.push("{id} is a related party, where the trace stops")
  }

  if taken.any(filing => filing.company == company) {
    reasons.push("{id} has been answered already")
  }

  if not lines.any(line => line.holder == :company(id) and line.shares > 0) {
    reasons.push("the company {id} holds no shares in any register that this trace has followed")
  }

  reasons
}

test "every refusal gives a reason that's true" (filings: List<Filing>, has_members: Bool) {
  start = if has_members { shop_trace("top", related: [:company("b")]) } else { shop_trace() }
  for stage in stages(start, filings) {
    for company in Name.all {
      reason = stage.trace.refusal_of(company.id()) else continue
      expect true_reasons(company, stage.taken, start.question).has(reason)
    }
  }
}

// Each company is held by some of the others, and by hundreds of people with a few shares each.
fn wide_registers(seed: u64, company_count: Int) -> List<Register> {
  var rng = random.new(seed), registers = List<Register>()
  for _ in 0..company_count {
    var holdings = List<(Party, Int)>()
    for _ in 0..=rng.below(4) {
      holdings.push((:company("{rng.below(company_count)}"), 1 + rng.below(1000)))
    }

    first = rng.below(1000)
    for id in first..first + 400 + rng.below(200) {
      holdings.push((:person("{id}"), 1 + rng.below(3)))
    }

    registers.push(register_of(holdings.sum(line => line.1) + rng.below(2), holdings))
  }

  registers
}

test "loops don't multiply the work that a register's small holders make" (seed: u64) {
  company_count = 8
  registers = wide_registers(seed, company_count)
  var trace = Trace.new(Question { ..shop_trace().question, business: "0" }), lines = 0
  while trace.next_lookup() is some(lookup) {
    register = registers[lookup.company.to_int() else panic("an id is a number")]
    trace.record(lookup.company, :register(register))
    lines += register.holdings.size
    expect route_size(trace) <= lines + 3 * company_count * company_count
  }
}
