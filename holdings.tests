import ./filings { Filing, Name, stages }
import ./helpers { owned_by, parties, percent, register_of, shop_trace }
import ./shares { whole }

test "the business is looked up first, until it's answered" {
  trace = shop_trace()
  expect trace.next_lookup() == Lookup { company: "Shop", share: percent(100) }
  expect trace.next_lookup()?.company == "Shop"
}

test "the largest unexplained share comes first, however deep it is" {
  var trace = shop_trace()
  trace.record("Shop", owned_by([("Small", 20), ("Large", 80)]))
  expect trace.next_lookup() == Lookup { company: "Large", share: percent(80) }
  trace.record("Large", owned_by([("Deep", 50), ("ann", 50)]))
  expect trace.next_lookup() == Lookup { company: "Deep", share: percent(40) }
  trace.record("Deep", :ownerless)
  expect trace.next_lookup() == Lookup { company: "Small", share: percent(20) }
}

test "shares that reach a company by several chains count together" {
  var trace = shop_trace()
  trace.record("Shop", owned_by([("A", 50), ("B", 30), ("C", 20)]))
  trace.record("A", owned_by([("C", 40), ("ann", 60)]))
  expect trace.next_lookup() == Lookup { company: "C", share: percent(40) }
}

test "a tie for the next lookup goes to the company that was met first" {
  var trace = shop_trace()
  trace.record("Shop", owned_by([("B", 50), ("A", 50)]))
  expect trace.next_lookup()?.company == "B"
}

test "a loop doesn't ask for a company again" {
  var trace = shop_trace()
  trace.record("Shop", owned_by([("A", 100)]))
  trace.record("A", owned_by([("Shop", 90), ("A", 5), ("ann", 5)]))
  expect trace.next_lookup() is none
}

test "any answer is final, even a useless one" {
  var trace = shop_trace()
  trace.record(
    "Shop",
    each(:unavailable, :ownerless, owned_by([]), owned_by([("A", 101)]), owned_by([("Shop", 100)])),
  )
  expect trace.next_lookup() is none
  expect trace.record("Shop", owned_by([("A", 100)])) fails :already_answered("Shop")
  expect trace.next_lookup() is none
}

test "the parent is never looked up" {
  var trace = shop_trace(parent: "Top")
  trace.record("Shop", owned_by([("Top", 100)]))
  expect trace.next_lookup() is none
  expect trace.record("Top", :ownerless) fails :named_parent("Top")
}

test "a person isn't mistaken for a company with the same id" {
  var trace = shop_trace()
  trace.record("Shop", :register(register_of(2, [(:person("Shop"), 1), (:person("A"), 1)])))
  expect trace.next_lookup() is none
  expect trace.record("A", :ownerless) fails :unknown_company("A")
}

test "a company that's listed, but not followed, isn't refused as if it were listed nowhere" {
  var trace = shop_trace()
  trace.record("Shop", owned_by([("Z", 0), ("M", 50), ("ann", 50)]))
  trace.record("M", owned_by([("Q", 20)], issued: 10))
  company = each("Z", "Q")
  expect trace.refusal_of(company)
    == "the company {company} holds no shares in any register that this trace has followed"
}

// Returns the reason that a caller is given, if an answer for the company would be refused.
fn Trace.refusal_of(self, company: Str) -> Text? {
  var trace = copy self
  trace.record(company, :ownerless) catch refusal { return "{refusal}" }
  none
}

test "a related company is never looked up, and its answer changes nothing" {
  var trace = shop_trace(parent: "Apex", related: parties(["Freight"]))
  expect trace.record("Freight", :ownerless) fails :related_party("Freight")
  trace.record("Shop", owned_by([("Apex", 30), ("Freight", 15), ("ann", 55)]))
  expect trace.next_lookup() is none

  before = trace.report()
  expect trace.record("Freight", owned_by([("Apex", 1)], issued: 1)) fails :related_party("Freight")
  expect trace.report() == before
}

test "any numbers, recorded in any order, leave the whole accounted for" (filings: List<Filing>) {
  for stage in stages(shop_trace(parent: "top"), filings) {
    report = stage.trace.report()
    found =
      report.holders.sum(finding => finding.bounds.lower) + (report.parent?.bounds.lower else 0)
    expect found + report.gaps.sum(gap => gap.share) + report.rounding == whole
  }
}

// Returns what could truly be said in refusing a company, once these filings have been taken.
fn true_reasons(company: Name, taken: [Filing], question: Question) -> List<Text> {
  id = company.id()
  followed = taken.map(filing => filing.register()).filter(register => register.tally() is not none)
  lines = followed.flat_map(register => copy register.holdings)

  var reasons = List<Text>()
  if question.parent == id { reasons.push("{id} is the parent, where the trace stops") }
  if question.related.has(:company(id)) {
    reasons.push("{id} is a related party, where the trace stops")
  }

  if taken.any(filing => filing.company == company) {
    reasons.push("{id} has been answered already")
  }

  if not lines.any(line => line.holder == :company(id) and line.shares > 0) {
    reasons.push("the company {id} holds no shares in any register that this trace has followed")
  }

  reasons
}

test "every refusal of an answer gives a reason that's true" (
  filings: List<Filing>,
  has_members: Bool,
) {
  start = if has_members { shop_trace("top", related: [:company("b")]) } else { shop_trace() }

  // A refused filing leaves the trace as it was, so trying every company again would add nothing.
  var distinct = stages(start, filings)
  distinct.dedup_by(stage => stage.taken.size)
  for stage in distinct {
    for company in Name.all {
      reason = stage.trace.refusal_of(company.id()) else continue
      expect true_reasons(company, stage.taken, start.question).has(reason)
    }
  }
}
