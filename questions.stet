// What an auditor asks, and why a question may be refused.

import ./registry { Party }
import ./shares { Threshold }

// Who owns more than `threshold` of `business`? Any parent and the related parties are the
// question's members.
pub data Question {
  business: Text,
  // A company whose share is wanted. The trace stops there, as it does at an ultimate holder.
  parent: Text?,
  // People and companies whose shares count together with each other's, and with any parent's. The
  // trace stops at each of these companies too.
  related: List<Party> = [],
  threshold: Threshold,
}

// Returns any parent, and then the related parties.
pub fn Question.members(self) -> List<Party> {
  if @parent is some(parent) { [Party.company(parent)] + @related } else { @related }
}

// No member is named twice, and the business isn't one.
pub spec fn Question.is_sound(self) -> Bool {
  @parent != @business
    and not @related.has(:company(@business))
    and (if @parent is some(parent) { not @related.has(:company(parent)) })
    and every at, party in @related { not @related[..at].has(party) }
}

// A question names the business as a member, or names a member twice.
pub type BadMember = own_parent(Text) | own_related_party(Text) | named_twice(Party)

BadMember is Shown {
  fn text(self) -> Text {
    match self {
      :own_parent(business) => "{business} can't be its own parent"
      :own_related_party(business) => "{business} can't be its own related party"
      :named_twice(:person(id)) => "the person {id} is named twice"
      :named_twice(:company(id)) => "the company {id} is named twice"
    }
  }
}

pub fn Question.check(self) fails BadMember {
  claim succeeds == @is_sound()

  if @parent == @business { fail :own_parent(@business) }
  if @related.has(:company(@business)) { fail :own_related_party(@business) }
  if @parent is some(id) and @related.has(:company(id)) { fail :named_twice(:company(id)) }

  var named = Set<Party>()
  for at, party in @related {
    invariant every each: Party { named.has(each) == @related[..at].has(each) }

    if not named.add(party) { fail :named_twice(party) }
  }
}
