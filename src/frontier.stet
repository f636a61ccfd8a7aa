// Finds the plans that no other beats on both cost and variance, where each of those is a sum over
// the types. It adds one type at a time, and drops what's beaten so far, since the same choices for
// the later types would leave it beaten.
part proofs/frontiers

import big { Nat }
import ./plan { Take }

// What one type can add to a plan. Item i of each list is for taking i + 1 plots.
pub data Menu { fewest: Take, costs: List<Nat>, variances: List<Nat> }
  where 1 <= fewest <= costs.size and costs.size == variances.size

// A plan for the types so far.
pub data Point { takes: List<Take>, cost: Nat, variance: Nat }

// Costs rise and variances fall. The points are shared, since each is passed on by many merges.
pub type Frontier = List<Frozen<Point>>

// The plan takes what its menu offers from each of the first `count` types.
pub spec fn is_offered(takes: [Int], menus: [Menu], count: Int) -> Bool {
  takes.size == count
    and count <= menus.size
    and every i in 0..count { menus[i].fewest <= takes[i] <= menus[i].costs.size }
}

pub spec fn cost_of(takes: [Int], menus: [Menu], count: Int) -> Int {
  decreases count

  if not (0 < count <= min(takes.size, menus.size)) { return 0 }
  cost_of(takes, menus, count - 1) + item(menus[count - 1].costs, takes[count - 1])
}

pub spec fn variance_of(takes: [Int], menus: [Menu], count: Int) -> Int {
  decreases count

  if not (0 < count <= min(takes.size, menus.size)) { return 0 }
  variance_of(takes, menus, count - 1) + item(menus[count - 1].variances, takes[count - 1])
}

pub spec fn item(amounts: [Nat], wanted: Int) -> Int {
  if 1 <= wanted <= amounts.size { amounts[wanted - 1].value() } else { 0 }
}

// The point is a plan for the first `count` types, with its own cost and variance.
pub spec fn Point.is_true(self, menus: [Menu], count: Int) -> Bool {
  is_offered(@takes, menus, count)
    and @cost.value() == cost_of(@takes, menus, count)
    and @variance.value() == variance_of(@takes, menus, count)
}

pub spec fn is_ordered(points: [Frozen<Point>]) -> Bool {
  every j in 0..points.size {
    every i in 0..j {
      points[i].cost.value() < points[j].cost.value()
        and points[i].variance.value() > points[j].variance.value()
    }
  }
}

// One of the points is at least as good on both counts.
pub spec fn covers(points: [Frozen<Point>], cost: Int, variance: Int) -> Bool {
  any point in points {
    point.cost.value() <= cost and point.variance.value() <= variance
  }
}

pub spec fn is_frontier(points: [Frozen<Point>], menus: [Menu], count: Int) -> Bool {
  is_ordered(points)
    and (every point in points { point.is_true(menus, count) })
    and every takes: List<Take> {
      if is_offered(takes, menus, count) {
        covers(points, cost_of(takes, menus, count), variance_of(takes, menus, count))
      }
    }
}

pub fn of(menus: [Menu]) -> Frontier {
  claim is_frontier(result, menus, menus.size)

  var points: Frontier = [Frozen.of(Point { takes: [], cost: Nat.zero(), variance: Nat.zero() })]
  for at, menu in menus {
    // Every plan for the types so far is matched or beaten by one of the points.
    invariant is_frontier(points, menus, at)

    spec earlier = points
    points = extended(points, menu)
    proof one_more_type(points, earlier, menus, at)
  }

  points
}

fn extended(points: Frontier, menu: Menu) -> Frontier {
  proved require is_ordered(points)
  claim is_extension(result, points, menu, menu.costs.size + 1)

  var kept: Frontier = []
  for wanted in menu.fewest..menu.costs.size + 1 {
    invariant is_extension(kept, points, menu, wanted)

    longer = points.map(point => Frozen.of(point.taking(wanted, menu)))
    prove every i in 0..points.size { longer[i].follows(points[i], wanted, menu) }
    kept = merged(kept, longer)
  }

  kept
}

fn Point.taking(self, wanted: Take, menu: Menu) -> Point {
  require 1 <= wanted <= menu.costs.size
  claim result.follows(self, wanted, menu)

  Point {
    takes: @takes + [wanted],
    cost: @cost.add(menu.costs[wanted - 1]),
    variance: @variance.add(menu.variances[wanted - 1]),
  }
}

// Goes through both from the cheapest, and keeps each point that has the least variance so far.
fn merged(left: Frontier, right: Frontier) -> Frontier {
  proved require is_ordered(left) and is_ordered(right)
  claim is_merge(result, left, right)

  var kept: Frontier = [], i = 0, j = 0
  while i < left.size or j < right.size {
    invariant is_ordered(kept)
    invariant covers_all(kept, left[..i]) and covers_all(kept, right[..j])
    invariant if kept.last() is some(last) {
      (i == left.size or last.is_no_later(left[i]))
        and (j == right.size or last.is_no_later(right[j]))
    }

    is_left = j == right.size or (i < left.size and left[i].comes_before(right[j]))
    next = if is_left { left[i] } else { right[j] }
    if kept.last() is not some(last) or next.variance.compare(last.variance) < 0 { kept.push(next) }

    if is_left { i += 1 } else { j += 1 }
  }

  kept
}

// Of points that are equal in both, the one that takes fewest from the earliest types is kept.
fn Point.comes_before(self, other: Point) -> Bool {
  claim if result { @is_no_later(other) } else { other.is_no_later(self) }

  by_cost = @cost.compare(other.cost)
  if by_cost != 0 { return by_cost < 0 }

  by_variance = @variance.compare(other.variance)
  if by_variance != 0 { by_variance < 0 } else { @takes < other.takes }
}
