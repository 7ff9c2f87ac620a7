import ./flow { Split, Stake, Weight }
import ./holdings { Trace }
import ./questions { Question }
import ./registry { Answer, Holding, Party, Register }
import ./shares { Bounds, Share, Threshold, whole }

pub fn split_of(total: Weight, stakes: [(Size, Weight)]) -> Split {
  Split { stakes: stakes.map(((owner, weight)) => Stake { owner, weight }), total }
}

pub fn register_of(issued: Int, holdings: [(Party, Int)]) -> Register {
  Register { issued, holdings: holdings.map(((holder, shares)) => Holding { holder, shares }) }
}

pub fn percent(n: Int) -> Share { whole / 100 * n }

pub fn between(lower: Int, upper: Int) -> Bounds {
  Bounds { lower: percent(lower), upper: percent(upper) }
}

// Starts to trace who owns more than half of the company "Shop".
pub fn shop_trace(parent: Text? = none, related: [Party] = []) -> Trace {
  Trace.new(Question {
    business: "Shop",
    parent,
    related,
    threshold: Threshold { numerator: 1, denominator: 2 },
  })
}

// A name in lower case is a person's, and any other is a company's.
pub fn owned_by(holders: [(Str, Int)], issued: Int = 100) -> Answer {
  :register(register_of(issued, holders.map(((name, shares)) => (party_named(name), shares))))
}

fn party_named(name: Str) -> Party {
  if name == name.lower_ascii() { :person(name) } else { :company(name) }
}

pub fn parties(names: [Str]) -> List<Party> { names.map(name => party_named(name)) }

// Each lookup takes time in proportion to the routes, which are also most of a trace's memory.
pub fn route_size(trace: Trace) -> Int {
  trace.network.routes.splits.sum(route => route?.stakes.size else 0)
}
