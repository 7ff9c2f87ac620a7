import ./helpers { split_of }
import ./shares { whole }

fn network_of(node_count: Size) -> Network {
  var network = Network.new()
  for _ in 1..node_count { _ = network.add_node() }
  network
}

fn Network.connect_directly(edit self, company: Size, owners: Split) -> Outcome {
  @connect(company, owners, owners)
}

test "shares go on through a company that was connected earlier" {
  var network = network_of(4)
  expect network.connect_directly(0, split_of(2, [(1, 1), (2, 1)])) == :passed_on
  expect network.connect_directly(1, split_of(1, [(3, 1)])) == :passed_on
  expect network.flow.amounts == [0, 0, whole / 2, whole / 2]
  expect network.connect_directly(2, split_of(1, [(1, 1)])) == :passed_on
  expect network.flow.amounts == [0, 0, 0, whole]
}

test "every lap of a loop is counted" {
  // Node 2 gets 40% on the first lap, and half as much on each later one.
  var network = network_of(4)
  _ = network.connect_directly(0, split_of(10, [(1, 6), (2, 4)]))
  _ = network.connect_directly(1, split_of(6, [(0, 5), (3, 1)]))
  expect network.flow.amounts[..2] == [0, 0]
  expect 0 <= whole / 5 * 4 - network.flow.amounts[2] <= network.flow.rounding
  expect 0 <= whole / 5 - network.flow.amounts[3] <= network.flow.rounding
  expect network.flow.rounding < 10
}

test "a loop that leaks one share in a trillion drains at once" {
  trillion = 1_000_000_000_000
  var network = network_of(3)
  _ = network.connect_directly(0, split_of(1, [(1, 1)]))
  _ = network.connect_directly(1, split_of(trillion, [(0, trillion - 1), (2, 1)]))
  expect network.flow.amounts == [0, 0, whole]
}

test "a closed loop keeps its shares, even if they don't divide evenly" {
  var network = network_of(3)
  expect network.connect_directly(0, split_of(3, [(1, 1), (2, 2)])) == :passed_on
  expect network.connect_directly(1, split_of(1, [(0, 1)])) == :passed_on
  expect network.connect_directly(2, split_of(1, [(0, 1)])) == :closed_loop
  expect network.flow.amounts[2] + network.flow.rounding == whole and network.flow.rounding < 10
}

test "a company that owns all of itself is a closed loop" {
  var network = Network.new()
  expect network.connect_directly(0, split_of(5, [(0, 5)])) == :closed_loop
  expect network.flow.amounts == [whole]
}
