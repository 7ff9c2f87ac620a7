// Traces who owns a business through layers of companies, which may own each other in circles.
//
// The caller keeps its access to the registry. It asks a Trace which company to look up, and
// records the registry's answer, for as long as it cares to pay.

// A panic could close a trace whose lookups have been paid for.
must not panic

part splits, report, joint, standing, meaning
part proofs/bounds, proofs/joint, proofs/later, proofs/possible

import ./chains { Chains }
import ./flow { Scale, Split, Stake, Truth, is_subset }
import ./network { Network }
import ./questions { BadMember, Question }
import ./registry { Answer, Party, Register, Tally }
import ./roster { Listing, Roster, both_ways_in, is_filed_both_ways, listing_in }
import ./routes { includes_owners }
import ./shares { Bounds, Share, Verdict, whole }

// Why a share hasn't been traced above a company.
pub type Reason =
  // A lookup could still explain it.
  | not_looked_up
  // The registry had no answer.
  | unavailable
  // The register doesn't say who holds some of the shares.
  | unlisted_holders
  // The register has a negative number, no issued shares, or more held than issued, and by too
  // much to be adjusted.
  | impossible_register
  // The company is in a circle of companies that own all of each other.
  | closed_loop

// What becomes of the shares that reach a node.
type Role = ultimate | parent | related | passed_on | pool | unresolved(Reason)

// A party. Or, under a company's name, the holders that its register leaves out, or the pool of
// its small holders.
data Node { party: Party, role: Role }

// One question, and all that the registry has said about it so far.
pub type Trace {
  question: Question,
  nodes: List<Node>,
  node_of: Map<Party, Size>,
  network: Network,
  // Reads every register that's recorded, whether or not it adds up.
  roster: Roster,
  adjusted: List<Adjustment> = [],
}
  claim @nodes.size == @network.owners.size
  claim every party, at in @node_of { at < @nodes.size and @nodes[at].party == party }
  // The whole starts at the question's business, and the only parent is the one that it names.
  claim @node_of.get(:company(@question.business)) == network.business
  claim (@parent_node() is none) == (@question.parent is none)
  claim every at, node in @nodes { (node.role == :parent) == (@parent_node() == at) }
  claim @question.is_sound()
  // The trace stops at each related company, from the start, and treats no other that way.
  claim every party in @question.related {
    party is :person(_) or (@node_of.get(party) is some(at) and @nodes[at].role == :related)
  }

  claim every node in @nodes { node.role != :related or @question.related.has(node.party) }
  claim @roster.business == @question.business
  // A party has only one node, which is never a register's unlisted shares or its pool, and a
  // person is always an ultimate holder.
  claim every at, node in @nodes {
    (node.role is :unresolved(:unlisted_holders) | :pool) == (@node_of.get(node.party) != at)
  }
  claim every node in @nodes { node.role == :ultimate or node.party is :company(_) }
  // A share only goes on from a pool or a register that was followed, and then all of it does.
  claim every at, node in @nodes { (node.role is :passed_on | :pool) == @network.passes_on(at) }
  claim every at, node in @nodes {
    (@network.owners[at] is not none)
      == (node.role is :passed_on | :pool | :unresolved(:closed_loop))
  }

spec fn Trace.parent_node(self) -> Size? { @node_of.get(:company(try @question.parent)) }

spec fn Trace.is_waiting_for(self, company: Str) -> Bool {
  @node_of.get(:company(company)) is some(at) and @nodes[at].role == :unresolved(:not_looked_up)
}

// The trace has met this company, and wants nothing more of it.
spec fn Trace.is_done_with(self, company: Str) -> Bool {
  @node_of.has(:company(company)) and not @is_waiting_for(company)
}

// The share of the business that has reached a company, and not gone on.
spec fn Trace.share_at(self, company: Str) -> Int {
  if @node_of.get(:company(company)) is some(at) { @network.flow.amounts[at] } else { 0 }
}

// Since the earlier trace, nothing has moved but shares that were waiting for a lookup, and whoever
// was owed rounding still is. If no company was waiting, nothing has changed at all.
spec fn Trace.comes_after(self, earlier: Trace) -> Bool {
  @question == earlier.question
    and @nodes.size >= earlier.nodes.size
    and @network.flow.rounding >= earlier.network.flow.rounding
    and is_subset(earlier.network.is_owed, @network.is_owed)
    and (not earlier.is_finished() or identical(self, earlier))
    and every at, node in earlier.nodes {
      node.role == :unresolved(:not_looked_up)
        or (@nodes[at] == node and @network.flow.amounts[at] >= earlier.network.flow.amounts[at])
    }
}

// Starts a trace, with the whole business waiting for its first lookup.
export fn Trace.new(question: Question) -> Trace fails BadMember {
  claim succeeds == question.is_sound()
  claim if succeeds {
    result.question == question
      and result.is_waiting_for(question.business)
      and result.share_at(question.business) == whole
      and result.network.owners.all(known => known is none)
      and result.nodes.all(node => node.role != :ultimate)
      and result.roster.lines.is_empty()
      and result.adjusted.is_empty()
  }

  question.check()

  business = Party.company(question.business)
  var nodes: List<Node> = [Node { party: business, role: :unresolved(:not_looked_up) }]
  var node_of = Map.of_pairs([(business, Size(network.business))]), start = Network.new()
  if question.parent is some(parent) {
    nodes.push(Node { party: :company(parent), role: :parent })
    node_of[:company(parent)] = start.add_node()
  }

  // A related person gets a node only once they're met, like any other ultimate holder.
  for at, party in question.related {
    invariant nodes.size == start.owners.size and start.flow.amounts[network.business] == whole
    invariant start.owners.all(known => known is none)
    invariant every node in nodes {
      node.role is :unresolved(:not_looked_up) | :parent | :related
    }

    invariant node_of.get(:company(question.business)) == network.business
      and nodes[network.business].role == :unresolved(:not_looked_up)
    invariant every each, node in node_of { node < nodes.size and nodes[node].party == each }
    invariant every later in at..question.related.size { not node_of.has(question.related[later]) }

    if party is :company(_) {
      nodes.push(Node { party, role: :related })
      node_of[party] = start.add_node()
    }
  }

  Trace { question, nodes, node_of, network: start, roster: Roster.new(question.business) }
}

// A company to look up, and how much of the business is waiting there to be explained.
pub data Lookup { company: Text, share: Share }

// Returns the company where the most remains unexplained, or none if no lookup can explain more.
// A tie goes to the one that was met first. It returns the same company until an answer is
// recorded, so a request that failed can be tried again.
export fn Trace.next_lookup(self) -> Lookup? {
  // **No second fetch.** It only names a company that hasn't been answered.
  claim if result is some(lookup) {
    @is_waiting_for(lookup.company) and lookup.share == @share_at(lookup.company) > 0
  }

  // **Largest first.** No company that's waiting has more, and it only stops if none has any.
  claim every other: Text {
    if @is_waiting_for(other) { @share_at(other) <= (result?.share else 0) }
  }

  var best: Size? = none, most: Share = 0
  for at, node in @nodes {
    invariant best is not none or most == 0
    invariant every earlier in 0..at {
      @nodes[earlier].role != :unresolved(:not_looked_up) or @amount_at(earlier) <= most
    }

    if node.role == :unresolved(:not_looked_up) and @amount_at(at) > most {
      (best, most) = (at, @amount_at(at))
    }
  }

  Lookup { company: @nodes[try best].party.id(), share: most }
}

// An answer was recorded for a company that the trace isn't waiting for, and nothing has changed.
pub type Unwanted =
  // It's listed nowhere, or only with no shares, or only in registers that don't add up.
  | unknown_company(Text)
  | already_answered(Text)
  | named_parent(Text)
  | related_party(Text)

Unwanted is Shown {
  fn text(self) -> Text {
    match self {
      :unknown_company(company) =>
        "the company {company} holds no shares in any register that this trace has followed"
      :already_answered(company) => "{company} has been answered already"
      :named_parent(company) => "{company} is the parent, where the trace stops"
      :related_party(company) => "{company} is a related party, where the trace stops"
    }
  }
}

// Records the registry's answer for a company, which is then never asked for again. It may be any
// company that's waiting for a lookup, and not only the next.
export fn Trace.record(edit self, company: Str, answer: Answer) fails Unwanted {
  claim terminates
  claim succeeds == (old self).is_waiting_for(company)
  claim if fails { identical(self, old self) }

  // **No second fetch.** An answer of any kind is final, whatever is recorded later.
  claim if succeeds { @is_done_with(company) }
  claim every other: Text {
    if (old self).is_done_with(other) { @is_done_with(other) }
  }

  // Every line of a recorded register counts toward a member's listing and toward the ids that are
  // filed both ways, and nothing else does.
  claim @roster.lines
    == if succeeds and answer is :register(register) {
      old @roster.lines + register.holdings
    } else {
      old @roster.lines
    }

  // **No silent adjustment.** The company joins the end of the list just if its register is
  // adjusted.
  claim if succeeds and answer is :register(register) and register.is_adjusted() {
    @adjusted
      == old @adjusted
        + [Adjustment { company, listed: register.listed(), issued: register.issued }]
  } else {
    @adjusted == old @adjusted
  }

  // Each answer gives the company the role that it should.
  claim if succeeds { @nodes[@node_of[:company(company)]].role.suits(answer) }

  // No company that's met is given up on without a lookup.
  claim every node in @nodes[old @nodes.size..] { node.is_new() }

  // A register that adds up or is adjusted is followed, and what it leaves out becomes a gap.
  claim if succeeds and answer is :register(register) and register.tally() is some(tally) {
    @network.owners[@node_of[:company(company)]] is some(split) and @is_as_filed(split, tally)
  }

  // The bounds rest on what's on file, so nothing else gets there, and the question stays the same.
  // A new pool is in no register, so its equation only says what's owned of the pool itself.
  claim every at, known in @network.owners {
    known == ((old @network.owners).get(at) else none)
      or (at >= old @nodes.size and @nodes[at].role == :pool)
      or (@node_of.get(:company(company)) == at
        and answer is :register(register)
        and register.tally() is not none)
  }

  claim @question == old @question
  claim every party, at in old @node_of { @node_of.get(party) == at }

  // **Missing stays missing.** Only a waiting company changes its role or loses any of its share,
  // so a gap never shrinks or becomes a holder. That carries over any number of answers.
  claim @comes_after(old self)
  claim every earlier: Trace {
    if (old self).comes_after(earlier) { @comes_after(earlier) }
  }

  // A company only becomes a holder if the registry says that it has no owners.
  claim every at, node in @nodes {
    if node.role == :ultimate and (old @nodes).get(at)?.role != :ultimate {
      node.party is :person(_) or (node.party == :company(company) and answer == :ownerless)
    }
  }

  at = @node_of.get(:company(company)) else fail :unknown_company(company)
  if @nodes[at].role == :parent { fail :named_parent(company) }
  if @nodes[at].role == :related { fail :related_party(company) }
  if @nodes[at].role != :unresolved(:not_looked_up) { fail :already_answered(company) }

  match answer {
    :register(register) => {
      @roster.read(register.holdings)
      @follow(at, register.tally())
      if register.adjusted_total() is some(listed) {
        @adjusted.push(Adjustment { company, listed, issued: register.issued })
      }
    }
    :ownerless => @nodes[at].role = :ultimate
    :unavailable => @nodes[at].role = :unresolved(:unavailable)
  }
}

// Passes a waiting company's share on to its holders, unless its register has no tally.
fn Trace.follow(edit self, company: Size, tally: Tally?) {
  proved require company < @nodes.size and @nodes[company].role == :unresolved(:not_looked_up)
  proved require if tally is some(known) { known.adds_up() }

  role: Role = if tally is some(known) {
    split = @split_for(company, known)
    match @network.connect(company, split, @pool_small_holders(company, split)) {
      :passed_on => :passed_on
      :closed_loop => :unresolved(:closed_loop)
    }
  } else {
    :unresolved(:impossible_register)
  }

  @nodes[company].role = role
}

spec fn Role.suits(self, answer: Answer) -> Bool {
  match answer {
    :register(register) => if register.tally() is none {
      self == :unresolved(:impossible_register)
    } else {
      self is :passed_on | :unresolved(:closed_loop)
    }
    :ownerless => self == :ultimate
    :unavailable => self == :unresolved(:unavailable)
  }
}

// What a register can add: a person, a company to look up, or its own unlisted shares or pool.
spec fn Node.is_new(self) -> Bool {
  if @party is :person(_) { return @role == :ultimate }
  @role is :unresolved(:not_looked_up | :unlisted_holders) | :pool
}

fn Trace.amount_at(self, node: Size) -> Share {
  proved require node < @nodes.size

  @network.flow.amounts[node]
}
