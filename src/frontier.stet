// Finds the plans that no other beats on both cost and variance, where each of those is a sum over
// the types. It adds one type at a time, and drops what's beaten so far, since the same choices for
// the later types would leave it beaten.
import big { Nat }
import ./plan { Take }

// What one type can add to a plan. Item i of each list is for taking i + 1 plots.
pub data Menu { fewest: Take, costs: List<Nat>, variances: List<Nat> }
  where 1 <= fewest <= costs.size and costs.size == variances.size

// A plan for the types so far.
pub data Point { takes: List<Take>, cost: Nat, variance: Nat }

// Costs rise and variances fall. The points are shared, since each is passed on by many merges.
pub type Frontier = List<Frozen<Point>>

pub fn of(menus: [Menu]) -> Frontier {
  var points: Frontier = [Frozen.of(Point { takes: [], cost: Nat.zero(), variance: Nat.zero() })]
  for menu in menus { points = extended(points, menu) }

  points
}

fn extended(points: Frontier, menu: Menu) -> Frontier {
  var kept: Frontier = []
  for wanted in menu.fewest..menu.costs.size + 1 {
    kept = merged(kept, points.map(point => Frozen.of(point.taking(wanted, menu))))
  }

  kept
}

fn Point.taking(self, wanted: Take, menu: Menu) -> Point {
  Point {
    takes: @takes + [wanted],
    cost: @cost.add(menu.costs[wanted - 1]),
    variance: @variance.add(menu.variances[wanted - 1]),
  }
}

// Goes through both from the cheapest, and keeps each point that has the least variance so far.
fn merged(left: Frontier, right: Frontier) -> Frontier {
  var kept: Frontier = [], i = 0, j = 0
  while i < left.size or j < right.size {
    is_left = j == right.size or (i < left.size and left[i].comes_before(right[j]))
    next = if is_left { left[i] } else { right[j] }
    if kept.last() is not some(last) or next.variance.compare(last.variance) < 0 { kept.push(next) }

    if is_left { i += 1 } else { j += 1 }
  }

  kept
}

// Of points that are equal in both, the one that takes fewest from the earliest types is kept.
fn Point.comes_before(self, other: Point) -> Bool {
  by_cost = @cost.compare(other.cost)
  if by_cost != 0 { return by_cost < 0 }

  by_variance = @variance.compare(other.variance)
  if by_variance != 0 { by_variance < 0 } else { @takes < other.takes }
}
