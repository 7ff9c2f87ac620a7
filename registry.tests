import ./helpers { register_of }

test "a holder's lines are added up, and empty ones are left out" {
  register =
    register_of(10, [(:person("a"), 2), (:company("a"), 3), (:person("b"), 0), (:person("a"), 4)])
  tally = register.tally() else panic("it adds up")
  expect tally.held.size == 2 and tally.unlisted == 1
  expect tally.held[:person("a")] == 6 and tally.held[:company("a")] == 3
}

test "a register that can't be true has no tally" {
  most = Int.max_value()
  expect register_of(each(0, -1), []).tally() is none
  expect register_of(100, [(:person("a"), 60), (:person("b"), 41)]).tally() is none
  expect register_of(100, [(:person("a"), -10), (:person("b"), 110)]).tally() is none
  expect register_of(most, [(:person("a"), most), (:person("b"), most)]).tally() is none
}
