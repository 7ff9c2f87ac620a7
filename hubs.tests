// Traces generated groups in which many loops go through a few companies, such as cooperatives.

import random
import ./helpers { between, owned_by, register_of, route_size, shop_trace }
import ./holdings { Gap, Trace }
import ./registry { Answer, Party, Register }
import ./shares { whole }

data Federation { hub_count: Int, registers: Map<Text, Register> }

fn complete_register(lines: [(Party, Int)]) -> Register {
  register_of(lines.sum(line => line.1), lines)
}

// Up to three hubs hold Shop. Each is held by most of the firms, and holds stakes in most of
// them, directly or through a holding company. A firm's other holders may be of any kind and size.
fn random_federation(seed: u64) -> Federation {
  var rng = random.new(seed), registers = Map<Text, Register>()
  hubs = List.filled_by(1 + rng.below(3), each => Party.company("Hub {each}"))
  firms = List.filled_by(150 + rng.below(50), each => Party.company("Firm {each}"))
  registers["Shop"] = complete_register(hubs.map(hub => (hub, 1)))
  for hub in hubs {
    owners = firms.filter(_ => rng.below(8) > 0)
    registers[hub.id()] = complete_register(owners.map(firm => (firm, 1 + rng.below(9))))
  }

  most_holders = rng.choice([1, 5, 20]) else never
  for firm in firms {
    var lines = hubs.filter(_ => rng.below(8) > 0).map(hub => (hub, 1 + rng.below(50)))
    if rng.below(4) == 0 {
      holding = "Holding of {firm.id()}"
      registers[holding] = complete_register(lines + [(Party.person("Manager"), 10)])
      lines = [(:company(holding), 30)]
    }

    for each in 0..=rng.below(most_holders) {
      id = "Holder {each} of {firm.id()}"
      lines.push((if rng.below(4) == 0 { :company(id) } else { :person(id) }, 1 + rng.below(100)))
    }

    registers[firm.id()] = complete_register(lines)
  }

  Federation { hub_count: hubs.size, registers }
}

fn Federation.answer(self, company: Str) -> Answer {
  if @registers.get(company) is some(register) { :register(register) } else { :ownerless }
}

test "loops through a few hubs don't multiply the work, whoever else holds their firms" {
  federation = random_federation(u64(each(0..20)))
  var trace = shop_trace(), lines = 0
  while trace.next_lookup() is some(lookup) {
    trace.record(lookup.company, federation.answer(lookup.company))
    lines += federation.registers.get(lookup.company)?.holdings.size else 0
    expect route_size(trace) <= (federation.hub_count + 1) * lines
  }
}

test "loops don't multiply the work when firms own a hub through regional cooperatives" {
  var trace = shop_trace(), lines = 0
  regions = List.filled_by(12, each => Party.company("Region {each}"))
  trace.record("Shop", :register(complete_register(regions.map(region => (region, 1)))))
  while trace.next_lookup() is some(lookup) {
    var holders: List<(Party, Int)> = [(:company("Shop"), 10)]
    if lookup.company.cut('/') is (region, some(_)) {
      holders.push((:company(region), 10))
      for each in 0..3 { holders.push((:person("{lookup.company}/{each}"), 30)) }
    } else {
      for each in 0..40 { holders.push((:company("{lookup.company}/{each}"), 1)) }
    }

    trace.record(lookup.company, :register(complete_register(holders)))
    lines += holders.size
    expect route_size(trace) <= 3 * lines
  }

  expect trace.report(0).holders.size == 12 * 40 * 3
}

// Works out each ultimate holder's part of Shop the slow way, by passing shares on until next to
// nothing is left in the loops.
fn Federation.lap_by_lap(self) -> Map<Party, F64> {
  var parts = Map.of_pairs([(Party.company("Shop"), 1.0)])
  while @registers.any((company, _) => (parts.get(:company(company)) else 0.0) > 1e-16) {
    for company, register in @registers {
      part = parts.swap_remove(:company(company)) else continue
      for line in register.holdings {
        parts.get_or_insert(line.holder, 0.0) += part * F64(line.shares) / F64(register.issued)
      }
    }
  }

  parts
}

test "each holder in a group with hubs gets its whole share, and little is lost to rounding" {
  federation = random_federation(u64(each(0..10)))
  var trace = shop_trace()
  while trace.next_lookup() is some(lookup) {
    trace.record(lookup.company, federation.answer(lookup.company))
  }

  report = trace.report(0)
  expect report.unresolved == 0 and report.rounding < whole / 1_000_000_000
  parts = federation.lap_by_lap()
  for finding in report.holders {
    expect (F64(finding.bounds.lower) / F64(whole) - parts[finding.holder]).abs() < 1e-12
  }
}

// Apex and Coop each hold half of Shop, and Coop is held by 50 firms, whose registers this records.
fn cooperative_trace(answer_for: fn(Int) -> Answer) -> Trace {
  var trace = shop_trace(parent: "Apex")
  trace.record("Shop", owned_by([("Apex", 50), ("Coop", 50)]))
  firms = List.filled_by(50, each => (Party.company("Firm {each}"), 1))
  trace.record("Coop", :register(complete_register(firms)))
  for each in 0..50 { trace.record("Firm {each}", answer_for(each)) }
  trace
}

test "a share that doesn't go through a hub stays exact" {
  report =
    cooperative_trace(each => owned_by([("Coop", 1), ("owner {each}", 6)], issued: 7)).report()
  expect report.rounding > 0 and report.parent?.bounds == between(50, 50)
}

test "a closed circle through a hub is reported at the company whose register closed it" {
  (owner, last) = each(("Coop", "Firm 49"), ("Holding", "Holding"))
  var trace = cooperative_trace(_ => owned_by([(owner, 100)]))
  if owner == "Holding" { trace.record("Holding", owned_by([("Coop", 100)])) }

  report = trace.report()
  share = whole / 2 - report.rounding
  expect report.gaps == [Gap { company: last, reason: :closed_loop, share }]
  expect report.rounding < whole / 1_000_000_000
}
