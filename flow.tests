import ./helpers { split_of }
import ./shares { whole }

test "a push divides an amount among the owners" {
  var flow = Flow.starting_at(0, 3)
  flow.push(0, split_of(4, [(1, 3), (2, 1)]))
  flow.push(1, split_of(3, [(2, 3)]))
  expect flow.amounts == [0, 0, whole] and flow.rounding == 0
}

test "what doesn't divide evenly goes to rounding, and not to an owner" {
  var flow = Flow.starting_at(0, 2)
  flow.add_node()
  flow.push(0, split_of(3, [(1, 1), (2, 2)]))
  expect flow.amounts == [0, 333_333_333_333_333_333, 666_666_666_666_666_666]
  expect flow.rounding == 1
}

test "the largest weights don't overflow" {
  most = Int.max_value()
  var flow = Flow.starting_at(0, 3)
  flow.push(0, split_of(most, [(1, most - 1), (2, 1)]))
  expect flow.amounts == [0, whole - 1, 0] and flow.rounding == 1
}

test "a company's own shares are left out of its total" {
  expect split_of(10, [(0, 2), (1, 5), (0, 1)]).without(0) == split_of(7, [(1, 5)])
  expect split_of(10, [(0, 9)]).without(0) is none
}
