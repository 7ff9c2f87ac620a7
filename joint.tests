import ./helpers { between, owned_by, parties, register_of, shop_trace }
import ./shares { Bounds, Threshold, whole }

test "a share that the parent may own through a related company counts once" {
  var trace = shop_trace(parent: "Apex", related: parties(["Freight"]))
  expect trace.report().joint?.bounds == between(0, 100) and not trace.is_settled()
  trace.record("Shop", owned_by([("Apex", 30), ("Freight", 15), ("ann", 55)]))
  joint = trace.report().joint
  expect joint?.bounds == between(45, 45) and joint?.verdict == :at_or_below
}

expect shop_trace(parent: "Apex").report().joint is none

test "the question is settled by the joint verdict, though a member's own is undecided" {
  threshold = Threshold { numerator: 1, denominator: 4 }
  related = parties(["ann", "bo"])
  var trace = Trace.new(Question { business: "Shop", parent: none, related, threshold })
  trace.record("Shop", owned_by([("ann", 245), ("bo", 10), ("cy", 10), ("Mills", 735)], 1000))
  report = trace.report()
  expect report.joint?.bounds == Bounds { lower: whole / 1000 * 255, upper: whole / 100 * 99 }
  expect report.joint?.verdict == :above and trace.is_settled()
  expect report.holders[0].bounds == Bounds { lower: whole / 1000 * 245, upper: whole / 100 * 98 }
  expect report.holders[0].verdict == :undecided
  expect report.parent is none and report.parent_listing is none
}

test "the question isn't settled by the parent's own verdict" {
  var trace = shop_trace(parent: "Apex", related: parties(["ann"]))
  trace.record("Shop", owned_by([("Apex", 10), ("ann", 30), ("Mills", 20), ("cy", 40)]))
  expect trace.report().parent?.verdict == :at_or_below and not trace.is_settled()
}

test "missing shares count once in the joint bounds" {
  var trace = shop_trace(related: parties(["ann", "bo"]))
  trace.record("Shop", owned_by([("ann", 15), ("bo", 15), ("cy", 55)]))
  report = trace.report()
  expect report.holders[1..].map(each => each.bounds) == [between(15, 30), between(15, 30)]
  expect report.joint?.bounds == between(30, 45) and report.joint?.verdict == :at_or_below
}

test "a loop takes the members over the threshold, but not the parent" {
  var trace = shop_trace(parent: "Apex", related: parties(["Freight", "ann"]))
  trace.record("Shop", owned_by([("Mills", 50), ("Freight", 10), ("ann", 5), ("cy", 35)]))
  expect trace.report().joint?.bounds == between(15, 65) and not trace.is_settled()

  // A fifth comes back on each lap, so every share is a number of 32nds.
  trace.record("Mills", owned_by([("Shop", 40), ("Apex", 45), ("ann", 15)]))
  report = trace.report()
  expect report.joint?.bounds == Bounds { lower: whole / 32 * 18, upper: whole / 32 * 18 }
  expect report.parent?.bounds == Bounds { lower: whole / 32 * 9, upper: whole / 32 * 13 }
  expect report.joint?.verdict == :above and report.parent?.verdict == :at_or_below
}

fn with_half_at_mills() -> Trace {
  var trace = shop_trace(related: parties(["ann", "Freight"]))
  trace.record("Shop", owned_by([("ann", 1), ("Freight", 1), ("Mills", 2)], issued: 4))
  trace
}

test "members with exactly half are cleared, though the other side divides unevenly" {
  var trace = with_half_at_mills()
  expect not trace.is_settled()
  trace.record("Mills", owned_by([("bo", 1), ("cy", 2)], issued: 3))
  report = trace.report()
  expect report.joint?.bounds == between(50, 50) and report.joint?.verdict == :at_or_below
  expect report.rounding == 1
}

test "half a unit that's any member's keeps them all undecided" {
  var trace = with_half_at_mills()
  trace.record("Mills", owned_by([(each("Freight", "ann"), 1), ("cy", whole - 1)], issued: whole))
  joint = trace.report().joint
  expect joint?.bounds == Bounds { lower: whole / 2, upper: whole / 2 + 1 }
  expect joint?.verdict == :undecided
}

test "a person and a company with one id are two members" {
  var trace = shop_trace(parent: "Apex", related: [:person("Apex")])
  register = register_of(100, [(:company("Apex"), 30), (:person("Apex"), 25), (:person("Cy"), 45)])
  trace.record("Shop", :register(register))
  joint = trace.report().joint
  expect joint?.bounds == between(55, 55) and joint?.verdict == :above
}

fn Trace.members(self) -> List<Member> {
  @report().joint?.members else panic("the question names related parties")
}

test "every member is reported, met or not, with the parent first" {
  var trace = shop_trace(parent: "Apex", related: parties(["Freight", "ann"]))
  trace.record("Shop", owned_by([("Mills", 50), ("Freight", 10), ("ann", 5), ("cy", 35)]))
  expect trace.members()[0]
    == Member { party: :company("Apex"), share: 0, chains: [], listing: :not_listed }

  trace.record("Mills", owned_by([("Shop", 40), ("Apex", 45), ("ann", 15)]))
  members = trace.members()
  expect members.map(each => each.party) == parties(["Apex", "Freight", "ann"])
  expect members.map(each => each.share) == [whole / 32 * 9, whole / 32 * 4, whole / 32 * 5]
  expect members.all(each => each.listing == :listed)
  expect members[2].chains == [
    Chain { companies: ["Mills", "Shop"], share: whole / 1000 * 75 },
    Chain { companies: ["Shop"], share: whole / 1000 * 50 },
  ]
}

test "a member of the wrong kind is credited with nothing, and isn't called listed" {
  var trace = shop_trace(related: [:company("ann"), :person("Mills"), :person("bo")])
  trace.record("Shop", owned_by([("ann", 60), ("Mills", 40)]))
  joint = trace.report().joint
  expect joint?.bounds == between(0, 40) and joint?.verdict == :at_or_below and trace.is_settled()
  expect trace.members().all(each => each.share == 0)
  expect trace.members().map(each => each.listing)
    == [:only_as_person, :only_as_company, :not_listed]
  expect trace.next_lookup()?.company == "Mills"
}
