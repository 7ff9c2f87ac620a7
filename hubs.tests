// Traces generated groups in which many loops go through a few companies, such as cooperatives.

import random
import ./helpers { register_of, shop_trace }
import ./holdings { Trace }
import ./registry { Party, Register }

data Federation { hub_count: Int, registers: Map<Text, Register> }

fn complete_register(lines: [(Party, Int)]) -> Register {
  register_of(lines.sum(line => line.1), lines)
}

// Up to three hubs hold Shop. Each is held by most of the member firms, and holds stakes in most of
// them, directly or through a holding company. A firm's other holders may be of any kind and size.
fn random_federation(seed: u64) -> Federation {
  var rng = random.new(seed), registers = Map<Text, Register>()
  hubs = List.filled_by(1 + rng.below(3), each => Party.company("Hub {each}"))
  firms = List.filled_by(150 + rng.below(50), each => Party.company("Firm {each}"))
  registers["Shop"] = complete_register(hubs.map(hub => (hub, 1)))
  for hub in hubs {
    members = firms.filter(_ => rng.below(8) > 0)
    registers[hub.id()] = complete_register(members.map(firm => (firm, 1 + rng.below(9))))
  }

  most_holders = rng.choice([1, 5, 20]) else never
  for firm in firms {
    var lines = hubs.filter(_ => rng.below(8) > 0).map(hub => (hub, 1 + rng.below(50)))
    if rng.below(4) == 0 {
      holding = "Holding of {firm.id()}"
      registers[holding] = complete_register(lines + [(Party.person("Manager"), 10)])
      lines = [(:company(holding), 30)]
    }

    for each in 0..=rng.below(most_holders) {
      id = "Holder {each} of {firm.id()}"
      lines.push((if rng.below(4) == 0 { :company(id) } else { :person(id) }, 1 + rng.below(100)))
    }

    registers[firm.id()] = complete_register(lines)
  }

  Federation { hub_count: hubs.size, registers }
}

// Each lookup takes time in proportion to the routes, which are also most of a trace's memory.
fn Trace.route_size(self) -> Int {
  @network.routes.splits.sum(route => route?.stakes.size else 0)
}

test "loops through a few hubs don't multiply the work, whoever else holds their members" {
  federation = random_federation(u64(each(0..20)))
  var trace = shop_trace(), lines = 0
  while trace.next_lookup() is some(lookup) {
    register = federation.registers.get(lookup.company) else {
      trace.record(lookup.company, :ownerless)
      continue
    }

    trace.record(lookup.company, :register(register))
    lines += register.holdings.size
    expect trace.route_size() <= (federation.hub_count + 1) * lines
  }
}
