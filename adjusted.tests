// Traces registers that are off only by rounding.

import ./helpers { between, owned_by, parties, percent, shop_trace }
import ./holdings { Adjustment, Gap }
import ./shares { Bounds, whole }

test "a register that's a thousandth over is followed as if its total had been issued" {
  var trace = shop_trace(parent: "Apex")
  trace.record("Shop", owned_by([("Apex", 6006), ("ann", 4004)], issued: 10_000))
  report = trace.report()
  expect report.parent?.bounds == between(60, 60) and report.parent?.verdict == :above
  expect report.adjusted == [Adjustment { company: "Shop", listed: 10_010, issued: 10_000 }]
}

test "a register that's too far over, or can't be true for another reason, is wholly unresolved" {
  most = Int.max_value()
  answer = each(
    owned_by([("Apex", 6006), ("ann", 4005)], issued: 10_000),
    owned_by([("Apex", 600), ("ann", 400)], issued: 999),
    owned_by([("Apex", 10_006), ("ann", -5)], issued: 10_000),
    owned_by([("Apex", most), ("ann", 1)], issued: most),
    owned_by([("Apex", 1)], issued: 0),
    owned_by([("Apex", most)], issued: Int.min_value()),
  )
  var trace = shop_trace(parent: "Apex")
  trace.record("Shop", answer)
  report = trace.report()
  expect report.gaps == [Gap { company: "Shop", reason: :impossible_register, share: whole }]
  expect report.parent?.bounds == between(0, 100)
  expect report.adjusted.is_empty()
}

test "a shortfall stays unresolved however small it is, since a holder may be missing" {
  missing = each(1, 5, 10, 11)
  var trace = shop_trace(parent: "Apex")
  trace.record("Shop", owned_by([("Apex", 5000), ("ann", 5000 - missing)], issued: 10_000))
  report = trace.report()
  share = whole / 10_000 * missing
  expect report.gaps == [Gap { company: "Shop", reason: :unlisted_holders, share }]
  expect report.parent?.bounds == Bounds { lower: whole / 2, upper: whole / 2 + share }
  expect report.parent?.verdict == :undecided
  expect report.adjusted.is_empty()
}

test "a loop of adjusted registers is summed" {
  var trace = shop_trace(parent: "Apex")
  trace.record("Shop", owned_by([("Mills", 5005), ("Apex", 2002), ("ann", 3003)], issued: 10_000))
  expect trace.next_lookup()?.company == "Mills" and not trace.is_settled()
  trace.record("Mills", owned_by([("Shop", 8008), ("Apex", 9009), ("bo", 3003)], issued: 20_000))
  report = trace.report()
  expect report.parent?.bounds == Bounds { lower: whole / 32 * 17, upper: whole / 32 * 17 }
  expect report.parent?.verdict == :above
  expect report.holders.map(each => each.holder) == parties(["ann", "bo"])
  expect report.holders.map(each => each.bounds.lower) == [whole / 32 * 12, whole / 32 * 3]
  expect report.adjusted == [
    Adjustment { company: "Shop", listed: 10_010, issued: 10_000 },
    Adjustment { company: "Mills", listed: 20_020, issued: 20_000 },
  ]
}

test "related parties' shares are adjusted too, in any order of lookups" {
  var trace = shop_trace(related: parties(["ann", "bo"]))
  trace.record("Shop", owned_by([("Freight", 60), ("Mills", 40)]))
  trace.record("Mills", owned_by([("ann", 2501), ("cy", 7503)], issued: 10_000))
  trace.record("Freight", owned_by([("bo", 7503), ("cy", 2501)], issued: 10_000))
  report = trace.report()
  joint = report.joint else panic("the question names related parties")
  expect joint.members.map(each => each.share) == [percent(10), percent(45)]
  expect joint.bounds == between(55, 55) and joint.verdict == :above
  expect report.adjusted == [
    Adjustment { company: "Mills", listed: 10_004, issued: 10_000 },
    Adjustment { company: "Freight", listed: 10_004, issued: 10_000 },
  ]
}

test "an adjusted company is listed once, and a refused answer counts for nothing" {
  var trace = shop_trace(parent: "Apex")
  answer = owned_by([("Apex", 500), ("Apex", 501)], issued: 1000)
  trace.record("Shop", answer)
  expect trace.record("Shop", answer) fails :already_answered("Shop")
  expect trace.record("Apex", answer) fails :named_parent("Apex")
  expect trace.record("Mills", answer) fails :unknown_company("Mills")
  report = trace.report()
  expect report.parent?.bounds == between(100, 100)
  expect report.adjusted == [Adjustment { company: "Shop", listed: 1001, issued: 1000 }]
}

test "a register is adjusted exactly, though its numbers are nearly the largest" {
  half = 4_504_500_000_000_000_000
  var trace = shop_trace(parent: "Apex")
  trace.record("Shop", owned_by([("Apex", half), ("ann", half)], issued: 9 * whole))
  report = trace.report()
  expect report.parent?.bounds == between(50, 50) and report.parent?.verdict == :at_or_below
  expect report.adjusted
    == [Adjustment { company: "Shop", listed: 9_009_000_000_000_000_000, issued: 9 * whole }]
}

test "an adjusted company is listed even if it closes a circle, or no share has reached it" {
  var trace = shop_trace()
  trace.record("Shop", owned_by([("ann", 50), ("Mills", 50)]))
  trace.record("Mills", owned_by([("Ring", whole - 1), ("Speck", 1)], issued: whole))
  trace.record("Speck", owned_by([("bo", 1001)], issued: 1000))
  trace.record("Ring", owned_by([("Ring", 1001)], issued: 1000))
  report = trace.report()
  expect report.gaps.map(gap => gap.reason) == [:closed_loop]
  expect report.adjusted.map(each => each.company) == ["Speck", "Ring"]
}
