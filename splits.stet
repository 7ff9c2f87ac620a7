// Turns a register's tally into a split among a trace's nodes, and pools its small holders.

part of holdings

// A person is a small holder with at most one in this many of a company's shares, which is 1%.
const small_holder_ratio = 100

// Returns how a company is divided, and adds nodes for new holders and for any unlisted shares.
fn Trace.split_for(edit self, company: Size, tally: Tally) -> Split {
  proved require company < @nodes.size and @nodes[company].party is :company(_)
  proved require tally.adds_up()
  claim @extends(old self) and @is_as_filed(result, tally) and result.is_complete()
  claim every stake in result.stakes { stake.owner < @nodes.size }
  claim every at, known in @network.owners { known == ((old @network.owners).get(at) else none) }
  claim every node in @nodes[old @nodes.size..] { node.is_new() }

  var stakes = List<Stake>()
  for at, entry in tally.held.entry_list() {
    invariant @extends(old self) and stakes.size == at

    (holder, weight) = (entry.key, entry.value)
    role: Role = if holder is :person(_) { :ultimate } else { :unresolved(:not_looked_up) }
    stakes.push(Stake { owner: @node_for(holder, role), weight })
  }

  if tally.unlisted > 0 {
    @nodes.push(Node { party: @nodes[company].party, role: :unresolved(:unlisted_holders) })
    stakes.push(Stake { owner: @network.add_node(), weight: tally.unlisted })
  }

  // allow(slow-guard): it only looks at each stake once, as the loop above does.
  Split { stakes, total: tally.total }
}

// The split has a stake for each holder, and then one for any unlisted shares, which is a gap's.
spec fn Trace.is_as_filed(self, split: Split, tally: Tally) -> Bool {
  split.total == tally.total
    and split.stakes.size == tally.held.size + (if tally.unlisted > 0 { 1 } else { 0 })
    and (every at, entry in tally.held.entry_list() {
      @node_of.get(entry.key) == split.stakes[at].owner and split.stakes[at].weight == entry.value
    })
    and if tally.unlisted > 0 {
      split.stakes.last() is some(rest)
        and rest.weight == tally.unlisted
        and @nodes.get(rest.owner)?.role == :unresolved(:unlisted_holders)
    }
}

// Returns the split with a new pool in place of the small holders. The others stay out of it,
// since a share that goes through a pool is rounded twice.
fn Trace.pool_small_holders(edit self, company: Size, split: Split) -> Split {
  proved require company < @nodes.size and @nodes[company].party is :company(_)
  proved require @node_of.get(@nodes[company].party) == company
  proved require every stake in split.stakes { stake.owner < @nodes.size }
  claim @extends(old self) and @network.stands_for(result, split)
  claim (old @network.owners).is_prefix_of(@network.owners)
  claim every node in @nodes[old @nodes.size..] { node.role == :pool and node.is_new() }

  var small = List<Stake>(), stakes = List<Stake>()
  for at, stake in split.stakes {
    invariant small.sum(each => each.weight) + stakes.sum(each => each.weight)
      == split.stakes[..at].sum(each => each.weight)
    invariant every truth: Truth {
      truth.through(small) + truth.through(stakes) == truth.through(split.stakes[..at])
    }

    invariant every in_set: List<Bool> {
      if includes_owners(in_set, split) {
        (every each in small { in_set.get(each.owner) == true })
          and every each in stakes { in_set.get(each.owner) == true }
      }
    }

    if @nodes[stake.owner].party is :person(_)
        and stake.weight <= split.total / small_holder_ratio {
      small.push(stake)
    } else {
      stakes.push(stake)
    }
  }

  if small.size < 2 { return split }

  weight = small.sum(stake => stake.weight)
  @nodes.push(Node { party: @nodes[company].party, role: :pool })

  // allow(slow-guard): it only looks at each stake once, as the loop above does.
  stakes.push(Stake { owner: @network.add_pool(Split { stakes: small, total: weight }), weight })

  // allow(slow-guard): so does this.
  Split { stakes, total: split.total }
}

// Returns a party's node, and adds one with this role if the party is new.
fn Trace.node_for(edit self, party: Party, role: Role) -> Size {
  proved require role == :ultimate or party is :company(_)
  proved require role is :ultimate | :unresolved(:not_looked_up)
  claim @node_of.get(party) == result
  claim @network.owners == old @network.owners or @network.owners == old @network.owners + [none]
  claim @nodes == old @nodes or @nodes == old @nodes + [Node { party, role }]
  claim @extends(old self)

  if @node_of.get(party) is some(known) { return known }

  @node_of[party] = @nodes.size
  @nodes.push(Node { party, role })
  @network.add_node()
}

// Nodes may have been added, but the earlier ones are as they were.
spec fn Trace.extends(self, earlier: Trace) -> Bool {
  @question == earlier.question
    and @roster.lines == earlier.roster.lines
    and @adjusted == earlier.adjusted
    and earlier.nodes.is_prefix_of(@nodes)
    and earlier.network.flow.amounts.is_prefix_of(@network.flow.amounts)
    and @network.flow.rounding == earlier.network.flow.rounding
    and earlier.network.is_owed.is_prefix_of(@network.is_owed)
    and every party, at in earlier.node_of { @node_of.get(party) == at }
}
