// Chooses the hubs of the loops that a company closes, where routes.stet then sums them. The
// choice only affects the time that lookups take, and the rounding.
//
// A route's *width* is how many stakes it has. Loops are a *tangle* if most of their stakes are
// outside their few widest routes, so that hubs would save little.

// A route that's no wider than this is cheap to copy.
const narrow_width = 32

// Each hub costs a lap.
const max_hubs = 8

// Loops with over this many times the stakes of their hubs are a tangle.
const tangle_ratio = 4

// A node on a loop, and its route's width.
pub data Stop { node: Size, width: Size }

// The loops that one company closes.
pub data Loops {
  // The width of the company's own split, and the size of the whole network.
  own_width: Size,
  node_count: Size,
  // The other nodes on the loops, and the sum of their widths.
  stops: List<Stop> = [],
  stake_count: Int = 0,
}

pub fn Loops.add(edit self, stop: Stop) {
  // Stopping at a tangle also keeps the count from overflowing.
  proved require not @is_tangle_with_any_hubs()

  @stops.push(stop)
  @stake_count += stop.width
}

// Returns the hubs, widest last. A tangle has none, and nor do loops that are cheap to copy.
pub fn Loops.hubs(self) -> Set<Size> {
  claim every hub in result {
    any stop in @stops { stop.node == hub }
  }

  // A node that's alone on the loops is their hub, even if the company is the wide one.
  if @stops is [only] and @is_costly_to_copy(max(only.width, @own_width)) {
    return Set.of([only.node])
  }

  if not @stops.any(stop => @is_costly_to_copy(stop.width)) { return Set() }

  candidates = @stops.filter(stop => @could_be_hub(stop)).sorted_by(stop => stop.width)
  widest = candidates.last_items(max_hubs)
  hub_stakes = widest.sum(stop => Int(stop.width))
  if @is_tangle(hub_stakes) { Set() } else { Set.of(widest.map(stop => stop.node)) }
}

// Whether it would be costly for each of a route's owners to get a copy. While the copies' stakes
// are fewer than the nodes, they cost less than taking the route out and putting it back.
fn Loops.is_costly_to_copy(self, width: Size) -> Bool {
  width > narrow_width and i128(width) * i128(width) > i128(@node_count)
}

// Summing the loops at a stop gains nothing if it's narrow, or no wider than the company.
fn Loops.could_be_hub(self, stop: Stop) -> Bool { stop.width > max(@own_width, narrow_width) }

fn Loops.is_tangle(self, hub_stakes: Int) -> Bool {
  i128(@stake_count) > tangle_ratio * i128(hub_stakes)
}

// No route is wider than the network, so this can tell before all of the stops have been added.
pub fn Loops.is_tangle_with_any_hubs(self) -> Bool { @is_tangle(max_hubs * @node_count) }
