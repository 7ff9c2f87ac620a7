import ./helpers { between, owned_by, parties, percent, shop_trace }
import ./holdings { Gap }
import ./shares { Bounds, Threshold, whole }

test "before any lookup, anyone may own it all" {
  report = shop_trace(parent: "Top").report()
  expect report.parent?.bounds == between(0, 100) and report.parent?.verdict == :undecided
  expect report.holders.is_empty() and report.unseen_bounds == between(0, 100)
  expect report.gaps == [Gap { company: "Shop", reason: :not_looked_up, share: whole }]
}

test "the parent's bounds tighten as a loop is explored" {
  var trace = shop_trace(parent: "Top")
  trace.record("Shop", owned_by([("Top", 45), ("A", 40), ("ann", 15)]))
  expect trace.report().parent?.bounds == between(45, 85)
  trace.record("A", owned_by([("B", 50), ("ann", 50)]))
  expect trace.report().parent?.bounds == between(45, 65)
  expect trace.report().parent?.verdict == :undecided

  // A fifth comes back on each lap, so Top has 45% / 0.8.
  trace.record("B", owned_by([("Shop", 100)]))
  exact = whole / 10_000 * 5625
  expect trace.report().parent?.bounds == Bounds { lower: exact, upper: exact }
  expect trace.report().parent?.verdict == :above
}

test "a holder who may own the parent isn't cleared" {
  var trace = shop_trace(parent: "Top")
  trace.record("Shop", owned_by([("Top", 60), ("ann", 10), ("Trust", 30)]))
  trace.record("Trust", :ownerless)
  report = trace.report()
  expect report.holders.map(each => each.holder) == [:company("Trust"), :person("ann")]
  expect report.holders[1].bounds == between(10, 70) and report.holders[1].verdict == :undecided
  expect report.attributed == whole
}

test "a related company's share is attributed, and anybody may own it, even the parent" {
  var trace = shop_trace(parent: "Apex", related: parties(["Freight"]))
  trace.record("Shop", owned_by([("Apex", 30), ("Freight", 15), ("ann", 55)]))
  report = trace.report()
  expect report.parent?.bounds == between(30, 45) and report.unseen_bounds == between(0, 45)
  expect report.holders.map(each => each.bounds) == [between(55, 100)]
  expect report.attributed == whole and report.gaps.is_empty()
}

test "missing shareholders aren't shared out among the known ones" {
  var trace = shop_trace()
  trace.record("Shop", owned_by([("ann", 40), ("bo", 5)]))
  report = trace.report()
  expect report.holders.map(each => each.bounds) == [between(40, 95), between(5, 60)]
  expect report.unseen_bounds == between(0, 55) and report.unseen_verdict == :undecided
  expect report.gaps == [Gap { company: "Shop", reason: :unlisted_holders, share: percent(55) }]
}

test "missing shareholders inside a loop get their part of every lap" {
  var trace = shop_trace()
  trace.record("Shop", owned_by([("A", 50), ("ann", 10)]))
  trace.record("A", owned_by([("Shop", 100)]))
  expect trace.report().holders[0].bounds == between(20, 100)
  expect trace.report().unresolved == percent(80)
}

test "each gap says why it's there" {
  var trace = shop_trace()
  trace.record("Shop", owned_by([("A", 5), ("B", 10), ("C", 15), ("D", 30), ("E", 40)]))
  trace.record("B", :unavailable)
  trace.record("C", owned_by([("ann", 60), ("bo", 41)]))
  trace.record("D", owned_by([]))
  trace.record("E", owned_by([("F", 100)]))
  trace.record("F", owned_by([("E", 100)]))
  report = trace.report()
  expect report.holders.is_empty() and report.unresolved == whole
  expect report.gaps == [
    Gap { company: "F", reason: :closed_loop, share: percent(40) },
    Gap { company: "D", reason: :unlisted_holders, share: percent(30) },
    Gap { company: "C", reason: :impossible_register, share: percent(15) },
    Gap { company: "B", reason: :unavailable, share: percent(10) },
    Gap { company: "A", reason: :not_looked_up, share: percent(5) },
  ]
}

test "a company's own shares don't dilute its holders" {
  var trace = shop_trace()
  trace.record("Shop", owned_by([("Shop", 20), ("ann", 48), ("bo", 32)]))
  expect trace.report().holders[0].bounds == between(60, 60)
}

test "a 50/50 venture is cleared, though its other side divides unevenly" {
  var trace = shop_trace(parent: "Apex")
  trace.record("Shop", owned_by([("Apex", 50), ("Mills", 50)]))
  expect trace.report().parent?.verdict == :undecided and not trace.is_settled()
  trace.record("Mills", owned_by([("ann", 1), ("bo", 1), ("cy", 1)], issued: 3))
  report = trace.report()
  expect report.parent?.bounds == between(50, 50) and report.parent?.verdict == :at_or_below
  expect trace.is_settled() and report.rounding == 2
}

test "what others in the same register lose to rounding isn't the parent's" {
  var trace = shop_trace(parent: "Apex")
  trace.record("Shop", owned_by([("Apex", 3), ("ann", 2), ("bo", 1)], issued: 6))
  report = trace.report()
  expect report.rounding == 1 and report.attributed == whole - 1
  expect report.parent?.bounds == between(50, 50) and report.parent?.verdict == :at_or_below
}

test "a loop that a holder has no part in doesn't blur its share" {
  threshold = Threshold { numerator: 1, denominator: 4 }
  var trace = Trace.new(Question { business: "Shop", parent: none, threshold })
  trace.record("Shop", owned_by([("ann", 1), ("Mills", 3)], issued: 4))
  trace.record("Mills", owned_by([("bo", 3), ("Freight", 4)], issued: 7))
  trace.record("Freight", owned_by([("Mills", 1), ("cy", 2)], issued: 3))
  report = trace.report()
  [bo, cy, ann] = report.holders else panic("there are three holders")
  expect ann.bounds == between(25, 25) and ann.verdict == :at_or_below
  expect i128(bo.bounds.lower) * 68 <= i128(whole) * 27 <= i128(bo.bounds.upper) * 68
  expect i128(cy.bounds.lower) * 17 <= i128(whole) * 6 <= i128(cy.bounds.upper) * 17
  expect bo.verdict == :above and cy.verdict == :above
  expect report.parent is none and report.parent_listing is none
}

test "half a unit that may be the parent's keeps it undecided" {
  var trace = shop_trace(parent: "Apex"), holders: List<(Str, Int)> = [("ann", whole - 1)]
  last_holder: Str? = each("Apex", "Freight", none)
  if last_holder is some(name) { holders.push((name, 1)) }
  trace.record("Shop", owned_by([("Apex", 1), ("Mills", 1)], issued: 2))
  trace.record("Mills", owned_by(holders, issued: whole))
  expect trace.next_lookup() is none
  expect trace.report().parent?.bounds == Bounds { lower: whole / 2, upper: whole / 2 + 1 }
  expect trace.report().parent?.verdict == :undecided
}

test "a question isn't settled while a company too small to be asked for could decide it" {
  var trace = shop_trace(parent: "Apex")
  trace.record("Shop", owned_by([("Apex", 50), ("Mills", 50)]))
  trace.record("Mills", owned_by([("ann", whole - 1), ("Freight", 1)], issued: whole))
  expect trace.next_lookup() is none and not trace.is_settled()
  trace.record("Freight", :ownerless)
  expect trace.report().parent?.bounds == between(50, 50) and trace.is_settled()
}

test "a lookup is still wanted if only others' rounding is in its way" {
  var trace = shop_trace(parent: "Apex")
  trace.record("Shop", owned_by([("Apex", 3), ("ann", 2), ("Mills", 1)], issued: 6))
  expect not trace.is_settled()
  trace.record("Mills", owned_by([("bo", 100)]))
  expect trace.report().parent?.verdict == :at_or_below
}

test "a holder whose own share is rounded on the way stays undecided" {
  threshold = Threshold { numerator: 1, denominator: 4 }
  var trace = Trace.new(Question { business: "Shop", parent: "Apex", threshold })
  trace.record("Shop", owned_by([("Mills", 1), ("ann", 2)], issued: 3))
  trace.record("Mills", owned_by([("Apex", 75), ("bo", 25)]))
  expect trace.report().parent?.verdict == :undecided and trace.is_settled()
}

test "the question is settled as soon as the parent has a verdict" {
  var trace = shop_trace(parent: "Top")
  trace.record("Shop", owned_by([("Top", 40), ("A", 55), ("B", 5)]))
  expect not trace.is_settled()
  trace.record("A", owned_by([(each("Top", "ann"), 100)]))
  expect trace.is_settled() and trace.report().parent?.verdict != :undecided
  expect trace.next_lookup()?.company == "B"
}

test "the question is settled when too much is missing for a lookup to decide it" {
  var trace = shop_trace(parent: "Top")
  trace.record("Shop", owned_by([("Top", 30), ("A", 20)]))
  expect trace.is_settled() and trace.report().parent?.verdict == :undecided
}

test "a lookup that could only clear the parent is still wanted" {
  var trace = shop_trace(parent: "Top")
  trace.record("Shop", owned_by([("Top", 30), ("A", 10), ("ann", 40)]))
  expect not trace.is_settled()
}

test "with no parent, it goes on while an unseen holder could be above the threshold" {
  var trace = shop_trace()
  trace.record("Shop", owned_by([("A", 100)]))
  expect not trace.is_settled()
  trace.record("A", owned_by([("ann", 60), ("B", 40)]))
  expect trace.is_settled()
}
