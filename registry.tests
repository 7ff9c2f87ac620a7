import ./helpers { register_of }

test "a holder's lines are added up, and empty ones are left out" {
  register =
    register_of(10, [(:person("a"), 2), (:company("a"), 3), (:person("b"), 0), (:person("a"), 4)])
  tally = register.tally() else panic("it adds up")
  expect tally.held.size == 2 and tally.unlisted == 1
  expect tally.held[:person("a")] == 6 and tally.held[:company("a")] == 3
}

test "a register that can't be true has no tally" {
  most = Int.max_value()
  expect register_of(each(0, -1), []).tally() is none
  expect register_of(100, [(:person("a"), 60), (:person("b"), 41)]).tally() is none
  expect register_of(100, [(:person("a"), -10), (:person("b"), 110)]).tally() is none
  expect register_of(most, [(:person("a"), most), (:person("b"), most)]).tally() is none
}

test "an excess of up to a thousandth of the shares issued is adjusted, and no more" {
  (issued, most) = each((999, 0), (1000, 1), (1999, 1), (2000, 2), (10_000, 10), (999_999, 999))
  edge = register_of(issued, [(:person("a"), issued), (:person("b"), most)]).tally()
  expect edge?.total == issued + most and edge?.unlisted == 0
  expect register_of(issued, [(:person("a"), issued), (:person("b"), most + 1)]).tally() is none
}

test "the largest total that could be issued is adjusted" {
  most = Int.max_value()
  expect register_of(most - 1, [(:person("a"), most - 1), (:person("b"), 1)]).tally()?.total == most
}
