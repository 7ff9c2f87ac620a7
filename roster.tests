// Reads the members' listings, and the ids that are filed both ways, from a trace's reports.

import ./filings { Filing, stages }
import ./helpers { between, owned_by, register_of, shop_trace }
import ./holdings { Report }
import ./registry { Register }
import ./shares { whole }

test "a parent whose id is spelled another way isn't listed" {
  var trace = shop_trace(parent: "Apex")
  trace.record("Shop", owned_by([("APEX", 80), ("ann", 20)]))
  trace.record("APEX", owned_by([("bo", 1)], issued: 1))
  report = trace.report()
  expect report.parent?.bounds == between(0, 0) and report.parent?.verdict == :at_or_below
  expect report.parent_listing == :not_listed
}

test "a parent that's listed only as a person is an ultimate holder" {
  var trace = shop_trace(parent: "norway")
  trace.record("Shop", owned_by([("norway", 80), ("ann", 20)]))
  report = trace.report()
  expect report.parent?.bounds == between(0, 0) and report.parent?.verdict == :at_or_below
  expect report.parent_listing == :only_as_person
  expect report.holders[0].holder == :person("norway")
  expect report.holders[0].bounds == between(80, 80) and report.holders[0].verdict == :above
}

test "a question may be settled before the parent is listed" {
  var trace = shop_trace(parent: "Apex")
  trace.record("Shop", owned_by([("ann", 60), ("Mills", 40)]))
  expect trace.is_settled() and trace.report().parent?.verdict == :at_or_below
  expect trace.report().parent?.bounds == between(0, 40)
  expect trace.report().parent_listing == :not_listed
  trace.record("Mills", owned_by([("Apex", 1)], issued: 1))
  expect trace.report().parent?.bounds == between(40, 40)
  expect trace.report().parent_listing == :listed
}

test "a register lists the parent whether or not it adds up" {
  issued = each(9_990, 10_000, 10_001)
  var trace = shop_trace(parent: "Apex")
  trace.record("Shop", owned_by([("Apex", 6667), ("ann", 1667), ("bo", 1667)], issued))
  report = trace.report()
  expect report.parent_listing == :listed
  if issued == 9_990 {
    expect report.unresolved == whole
    expect report.parent?.bounds == between(0, 100) and report.parent?.verdict == :undecided
  } else {
    expect report.parent?.verdict == :above
  }
}

test "a line of no shares lists the parent, but a refused answer doesn't" {
  var trace = shop_trace(parent: "Apex")
  expect trace.record("Mills", owned_by([("Apex", 100)])) fails :unknown_company("Mills")
  expect trace.report().parent_listing == :not_listed
  trace.record("Shop", owned_by([("Apex", 0), ("ann", 100)]))
  expect trace.report().parent_listing == :listed
}

test "the parent's listing goes by every line of every answer that's taken" (
  filings: List<Filing>,
) {
  for stage in stages(shop_trace(parent: "top"), filings) {
    as_company = stage.named().has(:company("top"))
    as_person = stage.named().has(:person("top"))
    listing = stage.trace.report(0).parent_listing
    expect (listing == :listed) == as_company
    expect (listing == :not_listed) == (not as_company and not as_person)
  }
}

test "each member's listing goes by every line that's taken, whatever its kind" (
  filings: List<Filing>,
) {
  related: List<Party> = [:person("top"), :company("b"), :person("a"), :person("Shop")]
  for stage in stages(shop_trace(parent: "top", related), filings) {
    named = stage.named()
    joint = stage.trace.report(0).joint else panic("the question names related parties")
    for member in joint.members {
      expect (member.listing == :listed) == named.has(member.party)
      expect (member.listing == :not_listed) == named.all(each => each.id() != member.party.id())
      expect member.listing
        != if member.party is :person(_) { :only_as_person } else { :only_as_company }
    }
  }
}

test "any line of a recorded register can file an id both ways, but no refused answer can" {
  var trace = shop_trace()
  lines: List<(Party, Int)> = [
    (:company("Z"), 0),
    (:company("M"), 50),
    (:person("Q"), 25),
    (:person("Ann"), 25),
  ]
  trace.record("Shop", :register(register_of(100, lines)))
  expect trace.report().filed_both_ways.is_empty()

  excess = register_of(10, [(:company("Q"), 20), (:person("Z"), 1), (:company("Q"), 1)])
  trace.record("M", :register(excess))
  expect trace.report().filed_both_ways == ["Q", "Z"]

  expect trace.record("Z", :ownerless) fails :unknown_company("Z")
  expect trace.record("Q", :ownerless) fails :unknown_company("Q")
  expect trace.record("M", owned_by([("Ann", 100)])) fails :already_answered("M")
  expect trace.report().filed_both_ways == ["Q", "Z"]
}

test "an id is listed as filed both ways from the line that makes it so, whatever the question" (
  filings: List<Filing>,
  has_parent: Bool,
  has_related: Bool,
) {
  related: List<Party> = if has_related { [:person("a"), :company("b")] } else { [] }
  start = shop_trace(parent: if has_parent { "top" } else { none }, related)
  for stage in stages(start, filings) {
    var named: List<Party> = [:company("Shop")], expected = List<Text>()
    for holder in stage.named() {
      named.push(holder)
      id = holder.id()
      if named.has(:person(id)) and named.has(:company(id)) { expected.push_unique(id) }
    }

    expect stage.trace.report(0).filed_both_ways == expected
  }
}

// Returns the same filing, though no person in it has a company's id.
fn Filing.with_people_renamed(self) -> Register {
  var register = @register()
  for edit line in register.holdings {
    if line.holder is :person(id) { line.holder = :person("Mr {id}") }
  }

  register
}

fn Report.with_people_renamed(self) -> Report {
  var report = copy self
  for edit finding in report.holders {
    if finding.holder is :person(id) { finding.holder = :person("Mr {id}") }
  }

  report
}

test "an id that's filed both ways changes no bound, verdict, chain or lookup" (
  filings: List<Filing>,
  has_parent: Bool,
) {
  start = shop_trace(parent: if has_parent { "top" } else { none })
  for stage in stages(start, filings) {
    var renamed = copy start
    for filing in stage.taken {
      renamed.record(filing.company.id(), :register(filing.with_people_renamed()))
    }

    trace = stage.trace
    report = renamed.report()
    expect report == Report {
      ..trace.report().with_people_renamed(),
      parent_listing: report.parent_listing,
      filed_both_ways: [],
    }

    expect trace.next_lookup() == renamed.next_lookup()
    expect trace.is_settled() == renamed.is_settled()
  }
}
