import random
import ./helpers { register_of, route_size, shop_trace }

// Each company is held by some of the others, and by hundreds of people with a few shares each.
fn wide_registers(seed: u64, company_count: Int) -> List<Register> {
  var rng = random.new(seed), registers = List<Register>()
  for _ in 0..company_count {
    var holdings = List<(Party, Int)>()
    for _ in 0..=rng.below(4) {
      holdings.push((:company("{rng.below(company_count)}"), 1 + rng.below(1000)))
    }

    first = rng.below(1000)
    for id in first..first + 400 + rng.below(200) {
      holdings.push((:person("{id}"), 1 + rng.below(3)))
    }

    registers.push(register_of(holdings.sum(line => line.1) + rng.below(2), holdings))
  }

  registers
}

test "loops don't multiply the work that a register's small holders make" (seed: u64) {
  company_count = 8
  registers = wide_registers(seed, company_count)
  var trace = Trace.new(Question { ..shop_trace().question, business: "0" }), lines = 0
  while trace.next_lookup() is some(lookup) {
    register = registers[lookup.company.to_int() else panic("an id is a number")]
    trace.record(lookup.company, :register(register))
    lines += register.holdings.size
    expect route_size(trace) <= lines + 3 * company_count * company_count
  }
}
