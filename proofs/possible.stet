// The ownership equations always have a solution, loops included. This builds one a company at a
// time. It solves the earlier companies twice, as if the holder owned none of this one and as if it
// owned all, and then blends the two so that this one's register holds as well.

part of holdings

// Solves the first `count` nodes, and takes the others from the filling.
spec fn solved(owners: [Split?], filling: Truth, holder: Int, count: Int) -> Truth {
  opaque

  decreases max(count, 0)

  if count <= 0 or count > owners.size or count > filling.owned.size { return filling }

  company = count - 1
  split = owners[company] else return solved(owners, filling, holder, company)
  low = solved(owners, with_owned(filling, company, 0), holder, company)
  high = solved(owners, with_owned(filling, company, filling.of(holder)), holder, company)
  balanced(low, high, company, split)
}

spec fn with_owned(truth: Truth, node: Int, owned: Int) -> Truth {
  require 0 <= node < truth.owned.size

  Truth { owned: truth.owned.with_item_at(node, owned) }
}

// The owners have too much for `low` and too little for `high`, and this blend cancels the two.
spec fn balanced(low: Truth, high: Truth, company: Int, split: Split) -> Truth {
  excess = low.through(split.stakes)
  shortfall = split.total * high.of(company) - high.through(split.stakes)
  if excess <= 0 { blend(low, 1, high, 0) } else { blend(low, shortfall, high, excess) }
}

spec fn blend(a: Truth, a_parts: Int, b: Truth, b_parts: Int) -> Truth {
  opaque

  claim result.owned.size == a.owned.size

  Truth {
    owned: range_list(0, a.owned.size).map(node => a_parts * a.of(node) + b_parts * b.of(node)),
  }
}

spec fn holds_at(truth: Truth, owners: [Split?], company: Int) -> Bool {
  if 0 <= company < owners.size and owners[company] is some(split) {
    truth.through(split.stakes) == split.total * truth.of(company)
  }
}

// The equations of the first `count` nodes hold, and the other nodes are as in the filling.
spec fn is_solved_up_to(
  truth: Truth,
  owners: [Split?],
  filling: Truth,
  holder: Int,
  count: Int,
) -> Bool {
  truth.owned.size == filling.owned.size
    and is_fraction_of(truth, holder)
    and (every company in 0..count { holds_at(truth, owners, company) })
    and every node, known in owners {
      if node >= count or known is none { is_alike_at(truth, filling, holder, node) }
    }
}

proof fn is_solved(owners: [Split?], filling: Truth, holder: Int, count: Int) {
  require 0 <= count <= owners.size < filling.owned.size, is_fraction_of(filling, holder)
  require 0 <= holder, (owners.get(holder) else none) is none
  claim is_solved_up_to(solved(owners, filling, holder, count), owners, filling, holder, count)

  if count > 0 {
    spec company = count - 1
    if owners[company] is some(split) {
      spec none_owned = with_owned(filling, company, 0)
      spec all_owned = with_owned(filling, company, filling.of(holder))
      is_solved(owners, none_owned, holder, company)
      is_solved(owners, all_owned, holder, company)
      spec low = solved(owners, none_owned, holder, company)
      spec high = solved(owners, all_owned, holder, company)
      one_more_is_solved(owners, filling, holder, company, split, low, high)
    } else {
      is_solved(owners, filling, holder, company)
    }
  }
}

proof fn one_more_is_solved(
  owners: [Split?],
  filling: Truth,
  holder: Int,
  company: Int,
  split: Split,
  low: Truth,
  high: Truth,
) {
  require 0 <= company < owners.size < filling.owned.size, owners[company] == split
  require is_fraction_of(filling, holder), holder != company
  require is_solved_up_to(low, owners, with_owned(filling, company, 0), holder, company)
  require is_solved_up_to(
    high,
    owners,
    with_owned(filling, company, filling.of(holder)),
    holder,
    company,
  )
  claim is_solved_up_to(balanced(low, high, company, split), owners, filling, holder, company + 1)

  prove low.of(company) == 0 and high.of(company) == high.of(holder)

  // So neither the excess nor the shortfall is negative.
  at_most_all(low, holder, split)
  at_most_all(high, holder, split)
  spec excess = low.through(split.stakes)
  spec low_parts = if excess <= 0 {
    1
  } else {
    split.total * high.of(company) - high.through(split.stakes)
  }

  spec truth = blend(low, low_parts, high, excess)
  prove truth == balanced(low, high, company, split)
  blend_is_fraction(low, low_parts, high, excess, holder)
  prove every each in 0..=company { holds_at(truth, owners, each) } by {
    blend_of(low, low_parts, high, excess, each)
    if owners[each] is some(known) { blend_through(low, low_parts, high, excess, known.stakes) }
  }

  prove every node, known in owners {
    if node > company or known is none { is_alike_at(truth, filling, holder, node) }
  } by {
    blend_is_alike(low, low_parts, high, excess, filling, holder, node)
  }
}

proof fn at_most_all(truth: Truth, holder: Int, split: Split) {
  require is_fraction_of(truth, holder)
  claim 0 <= truth.through(split.stakes) <= split.total * truth.of(holder)

  through_at_most(truth, truth.of(holder), split.stakes)
}

proof fn through_at_most(truth: Truth, all: Int, stakes: [Stake]) {
  require every stake in stakes { truth.of(stake.owner) <= all }
  claim truth.through(stakes) <= stakes.sum(stake => stake.weight) * all

  if not stakes.is_empty() { through_at_most(truth, all, stakes[..stakes.size - 1]) }
}

proof fn blend_of(a: Truth, a_parts: Int, b: Truth, b_parts: Int, node: Int) {
  require a.owned.size == b.owned.size, a_parts >= 0, b_parts >= 0
  claim blend(a, a_parts, b, b_parts).of(node) == a_parts * a.of(node) + b_parts * b.of(node)
}

proof fn blend_through(a: Truth, a_parts: Int, b: Truth, b_parts: Int, stakes: [Stake]) {
  require a.owned.size == b.owned.size, a_parts >= 0, b_parts >= 0
  claim blend(a, a_parts, b, b_parts).through(stakes)
    == a_parts * a.through(stakes) + b_parts * b.through(stakes)

  if stakes.last() is some(last) {
    blend_of(a, a_parts, b, b_parts, last.owner)
    blend_through(a, a_parts, b, b_parts, stakes[..stakes.size - 1])
  }
}

proof fn blend_is_fraction(a: Truth, a_parts: Int, b: Truth, b_parts: Int, holder: Int) {
  require a.owned.size == b.owned.size, a_parts >= 0, b_parts >= 0, a_parts + b_parts > 0
  require is_fraction_of(a, holder), is_fraction_of(b, holder)
  claim is_fraction_of(blend(a, a_parts, b, b_parts), holder)
}

proof fn blend_is_alike(
  a: Truth,
  a_parts: Int,
  b: Truth,
  b_parts: Int,
  filling: Truth,
  holder: Int,
  node: Int,
) {
  require a.owned.size == b.owned.size, a_parts >= 0, b_parts >= 0
  require is_alike_at(a, filling, holder, node), is_alike_at(b, filling, holder, node)
  claim is_alike_at(blend(a, a_parts, b, b_parts), filling, holder, node)

  blend_of(a, a_parts, b, b_parts, node)
}
