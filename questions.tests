import ./helpers { parties, shop_trace }

test "the business can't be a member, though a person with its id can" {
  expect shop_trace(parent: "Shop") fails :own_parent("Shop")
  expect shop_trace(related: parties(["ann", "Shop"])) fails :own_related_party("Shop")
  expect shop_trace(related: [:person("Shop")]).next_lookup()?.company == "Shop"
}

test "no member can be named twice, but a person and a company may share an id" {
  expect shop_trace(related: parties(["ann", "bo", "ann"])) fails :named_twice(:person("ann"))
  expect shop_trace(related: parties(["A", "A"])) fails :named_twice(:company("A"))
  expect shop_trace(parent: "Apex", related: parties(["Apex"])) fails :named_twice(:company("Apex"))
  _ = shop_trace(parent: "Apex", related: [:person("Apex"), :person("A"), :company("A")])
}
