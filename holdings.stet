// Traces who owns a business through layers of companies, which may own each other in circles.
//
// The caller keeps its access to the registry. It asks a Trace which company to look up, and
// records the registry's answer, for as long as it cares to pay.

part report

import ./chains { Chains }
import ./flow { Split, Stake }
import ./network { Network }
import ./registry { Answer, Party, Register }
import ./shares { Bounds, Share, Threshold, Verdict, whole }

// Who owns more than `threshold` of `business`?
pub data Question {
  business: Text,
  // A company whose share is wanted. The trace stops there, as it does at an ultimate holder.
  parent: Text?,
  threshold: Threshold,
}

// Why a share hasn't been traced above a company.
pub type Reason =
  // A lookup could still explain it.
  | not_looked_up
  // The registry had no answer.
  | unavailable
  // The register doesn't say who holds some of the shares.
  | unlisted_holders
  // The register has a negative number, no issued shares, or more held than issued.
  | impossible_register
  // The company is in a circle of companies that own all of each other.
  | closed_loop

// What becomes of the shares that reach a node.
type Role = ultimate | parent | passed_on | unresolved(Reason)

// A party, or the holders that a company's register leaves out, under that company's name.
data Node { party: Party, role: Role }

// One question, and all that the registry has said about it so far.
pub type Trace {
  threshold: Threshold,
  nodes: List<Node>,
  node_of: Map<Party, Size>,
  network: Network,
}

pub type OwnParent { pub business: Text }

OwnParent is Shown {
  fn text(self) -> Text { "{@business} can't be its own parent" }
}

export fn Trace.new(question: Question) -> Trace fails OwnParent {
  if question.parent == question.business { fail OwnParent { business: question.business } }

  business = Party.company(question.business)
  var trace = Trace {
    threshold: question.threshold,
    nodes: [Node { party: business, role: :unresolved(:not_looked_up) }],
    node_of: Map.of_pairs([(business, network.business)]),
    network: Network.new(),
  }

  if question.parent is some(parent) { _ = trace.node_for(:company(parent), :parent) }
  trace
}

// A company to look up, and how much of the business is waiting there to be explained.
pub data Lookup { company: Text, share: Share }

// Returns the company where the most remains unexplained, or none if no lookup can explain more.
// A tie goes to the one that was met first. It returns the same company until an answer is
// recorded, so a request that failed can be tried again.
export fn Trace.next_lookup(self) -> Lookup? {
  var best: Size? = none, most: Share = 0
  for at, node in @nodes {
    if node.role == :unresolved(:not_looked_up) and @amount_at(at) > most {
      (best, most) = (at, @amount_at(at))
    }
  }

  Lookup { company: @nodes[try best].party.id(), share: most }
}

// An answer was recorded for a company that the trace isn't waiting for, and nothing has changed.
pub type Unwanted = unknown_company(Text) | already_answered(Text) | named_parent(Text)

Unwanted is Shown {
  fn text(self) -> Text {
    match self {
      :unknown_company(company) => "no register in this trace lists the company {company}"
      :already_answered(company) => "{company} has been answered already"
      :named_parent(company) => "{company} is the parent, where the trace stops"
    }
  }
}

// Records the registry's answer for a company, which is then never asked for again. It may be any
// company that's waiting for a lookup, and not only the next.
export fn Trace.record(edit self, company: Str, answer: Answer) fails Unwanted {
  at = @node_of.get(:company(company)) else fail :unknown_company(company)
  if @nodes[at].role == :parent { fail :named_parent(company) }
  if @nodes[at].role != :unresolved(:not_looked_up) { fail :already_answered(company) }

  role: Role = match answer {
    :register(register) => @follow(at, register)
    :ownerless => :ultimate
    :unavailable => :unresolved(:unavailable)
  }

  @nodes[at].role = role
}

// Passes a company's share on to the holders in its register, and returns the company's new role.
fn Trace.follow(edit self, company: Size, register: Register) -> Role {
  tally = register.tally() else return :unresolved(:impossible_register)
  var stakes = List<Stake>()
  for holder, weight in tally.held {
    role: Role = if holder is :person(_) { :ultimate } else { :unresolved(:not_looked_up) }
    stakes.push(Stake { owner: @node_for(holder, role), weight })
  }

  if tally.unlisted > 0 {
    owner = @add_node(Node { party: @nodes[company].party, role: :unresolved(:unlisted_holders) })
    stakes.push(Stake { owner, weight: tally.unlisted })
  }

  match @network.connect(company, Split { stakes, total: register.issued }) {
    :passed_on => :passed_on
    :closed_loop => :unresolved(:closed_loop)
  }
}

// Returns a party's node, and adds one with this role if the party is new.
fn Trace.node_for(edit self, party: Party, role: Role) -> Size {
  if @node_of.get(party) is some(known) { return known }

  at = @add_node(Node { party, role })
  @node_of[party] = at
  at
}

fn Trace.add_node(edit self, take node: Node) -> Size {
  @nodes.push(node)
  @network.add_node()
}

fn Trace.amount_at(self, node: Size) -> Share { @network.flow.amounts[node] }
