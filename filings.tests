// Generates registers with any numbers at all, and records them in any order.

import ./helpers { register_of }
import ./holdings { Trace }
import ./registry { Party, Register }

// With so few names, generated registers often form loops.
pub type Name = shop | a | b | top
pub data Filing { company: Name, holdings: List<(Name, Bool, Int)>, unlisted: Int }

pub fn Name.id(self) -> Str {
  if self == :shop { "Shop" } else { @name }
}

pub fn Filing.register(self) -> Register {
  holdings = @holdings.map(((name, is_person, shares)) => {
    (if is_person { Party.person(name.id()) } else { Party.company(name.id()) }, shares)
  })

  // If this wraps, it's one more register that can't be true.
  var issued = @unlisted
  for (_, shares) in holdings { issued = issued +% shares }
  register_of(issued, holdings)
}

// A trace, and the filings that it has taken so far.
pub data Stage { trace: Trace, taken: List<Filing> }

// Tries to record each filing in turn. Returns the stage after each, even one that was refused.
pub fn stages(start: Trace, filings: [Filing]) -> List<Stage> {
  var trace = copy start, taken = List<Filing>(), all = List<Stage>()
  for filing in filings {
    {
      trace.record(filing.company.id(), :register(filing.register()))
      taken.push(filing)
    } catch _ {}

    all.push(Stage { trace, taken })
  }

  all
}

// Returns the holder on each line that has been taken, in order.
pub fn Stage.named(self) -> List<Party> {
  @taken.flat_map(filing => filing.register().holdings.map(line => line.holder))
}
