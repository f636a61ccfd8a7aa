// Finds the plans that no other beats on both cost and variance, where each of those is a sum over
// the types. It adds one type at a time, and drops what's beaten so far, since the same choices for
// the later types would leave it beaten. It goes a range of costs at a time, from the cheapest,
// since a large forest has very many such plans, and a search seldom needs more than the first few.
//
// Throughout, `points` are plans for the first few types, and `known` are those that have been
// found so far for one type more. A point is only of use if it could lead to a plan that improves
// on them.
part proofs/frontiers

import big { Nat }
import ./plan { Take }

// What one type can add to a plan. Item i of each list is for taking i + 1 plots.
pub data Menu { fewest: Take, costs: List<Nat>, variances: List<Nat> }
  where 1 <= fewest <= costs.size and costs.size == variances.size,
    every i in fewest..costs.size { costs[fewest - 1].compare(costs[i]) <= 0 }

// A plan for the types so far.
pub data Point { takes: List<Take>, cost: Nat, variance: Nat }

// Costs rise and variances fall. The points are shared, since each is passed on by many merges.
pub type Frontier = List<Frozen<Point>>

// The plan takes what its menu offers from each of the first `count` types.
pub spec fn is_offered(takes: [Int], menus: [Menu], count: Int) -> Bool {
  takes.size == count
    and count <= menus.size
    and every i in 0..count { menus[i].fewest <= takes[i] <= menus[i].costs.size }
}

pub spec fn cost_of(takes: [Int], menus: [Menu], count: Int) -> Int {
  decreases count

  if not (0 < count <= min(takes.size, menus.size)) { return 0 }
  cost_of(takes, menus, count - 1) + item(menus[count - 1].costs, takes[count - 1])
}

pub spec fn variance_of(takes: [Int], menus: [Menu], count: Int) -> Int {
  decreases count

  if not (0 < count <= min(takes.size, menus.size)) { return 0 }
  variance_of(takes, menus, count - 1) + item(menus[count - 1].variances, takes[count - 1])
}

pub spec fn item(amounts: [Nat], wanted: Int) -> Int {
  if 1 <= wanted <= amounts.size { amounts[wanted - 1].value() } else { 0 }
}

// The point is a plan for the first `count` types, with its own cost and variance.
pub spec fn Point.is_true(self, menus: [Menu], count: Int) -> Bool {
  is_offered(@takes, menus, count)
    and @cost.value() == cost_of(@takes, menus, count)
    and @variance.value() == variance_of(@takes, menus, count)
}

pub spec fn is_ordered(points: [Frozen<Point>]) -> Bool {
  every j in 0..points.size {
    every i in 0..j {
      points[i].cost.value() < points[j].cost.value()
        and points[i].variance.value() > points[j].variance.value()
    }
  }
}

// One of the points is at least as good on both counts.
pub spec fn covers(points: [Frozen<Point>], cost: Int, variance: Int) -> Bool {
  any point in points {
    point.cost.value() <= cost and point.variance.value() <= variance
  }
}

// It's less than the variance of any of the points, if they're in order.
pub spec fn improves_on(variance: Int, points: [Frozen<Point>]) -> Bool {
  points.size == 0 or variance < points[points.size - 1].variance.value()
}

// The points are the frontier as far as they go, except for any that don't improve on `known`.
pub spec fn is_frontier_so_far(
  points: [Frozen<Point>],
  menus: [Menu],
  count: Int,
  known: [Frozen<Point>],
) -> Bool {
  is_ordered(points)
    and (every point in points { point.is_true(menus, count) })
    and every takes: List<Take> {
      if is_offered(takes, menus, count) {
        has_place(points, known, cost_of(takes, menus, count), variance_of(takes, menus, count))
      }
    }
}

// A plan is still to come after the points, or is covered by one, or is of no more use.
pub spec fn has_place(
  points: [Frozen<Point>],
  known: [Frozen<Point>],
  cost: Int,
  variance: Int,
) -> Bool {
  if improves_on(variance, points) {
    every point in points { point.cost.value() < cost }
  } else {
    covers(points, cost, variance) or not improves_on(variance, known)
  }
}

pub spec fn is_prefix(points: [Frozen<Point>], longer: [Frozen<Point>]) -> Bool {
  points.size <= longer.size and every i in 0..points.size { identical(longer[i], points[i]) }
}

// Item i of `by_count` has the points for the first i types that are still of use.
pub type Frontiers { pub readonly menus: List<Menu>, by_count: List<Frontier> }
  claim are_frontiers_so_far(@by_count, @menus)

pub fn Frontiers.new(take menus: List<Menu>) -> Frontiers {
  claim identical(result.menus, old menus)

  var by_count = List.filled(menus.size + 1, Frontier())
  by_count[0].push(Frozen.of(Point { takes: [], cost: Nat.zero(), variance: Nat.zero() }))
  Frontiers { menus, by_count }
}

// What's been found of the frontier for all the types.
pub fn Frontiers.points(self) -> [Frozen<Point>] {
  claim is_frontier_so_far(result, @menus, @menus.size, [])

  @by_count[@menus.size]
}

// Adds the points that cost up to `allowance` more than the cheapest plan does.
pub fn Frontiers.extend(edit self, allowance: Nat) {
  claim identical(@menus, old @menus)
  claim is_prefix((old self).points(), @points())

  var limit = allowance
  for at, menu in @menus {
    // Every plan for the types so far that's within the limit has been found, or is beaten.
    invariant are_frontiers_so_far(@by_count, @menus)
      and reaches(@by_count[at], @menus, at, limit.value())

    spec before = @by_count
    spec earlier_limit = limit.value()
    limit = limit.add(menu.costs[menu.fewest - 1])
    found = next_points(@by_count[at], menu, limit, @by_count[at + 1])
    @by_count[at + 1].extend(found)

    spent = spent_count(@by_count[at], @by_count[at + 1])
    @by_count[at].remove_range(0, spent)
    proof one_more_type(@by_count, before, found, spent, @menus, at, earlier_limit, limit.value())
  }
}

// The frontier of the ways to follow one of the points with one more type, among those that cost no
// more than `limit` and improve on `known`.
fn next_points(points: Frontier, menu: Menu, limit: Nat, known: Frontier) -> Frontier {
  proved require is_ordered(points)
  claim is_extension(result, points, menu, limit.value(), known, menu.costs.size + 1)

  var kept: Frontier = []
  for wanted in menu.fewest..menu.costs.size + 1 {
    invariant is_extension(kept, points, menu, limit.value(), known, wanted)

    (start, end) = useful_range(points, wanted, menu, limit, known)
    if start >= end { continue }

    longer = points[start..end].map(point => Frozen.of(point.taking(wanted, menu)))
    kept = merged(kept, longer)
  }

  kept
}

// Which of the points would be within `limit` and improve on `known`, with `wanted` plots more.
fn useful_range(
  points: Frontier,
  wanted: Take,
  menu: Menu,
  limit: Nat,
  known: Frontier,
) -> (Size, Size) {
  require 1 <= wanted <= menu.costs.size
  proved require is_ordered(points)
  claim result.1 <= points.size and every i, point in points {
    (result.0 <= i < result.1) == is_useful(point, wanted, menu, limit.value(), known)
  }

  most_cost = limit.checked_sub(menu.costs[wanted - 1]) else return (0, 0)
  end = points.partition_point(point => point.cost.compare(most_cost) <= 0)
  best = known.last() else return (0, end)
  too_much = best.variance.checked_sub(menu.variances[wanted - 1]) else return (0, 0)
  (points.partition_point(point => point.variance.compare(too_much) >= 0), end)
}

// How many of the points could never improve on `known`, even if one more type added no variance.
// The last isn't counted, since it says where the next range of costs starts.
fn spent_count(points: Frontier, known: Frontier) -> Size {
  proved require is_ordered(points)
  claim result == 0 or result < points.size
  claim every i in 0..result { not improves_on(points[i].variance.value(), known) }

  best = known.last() else return 0
  spent = points.partition_point(point => point.variance.compare(best.variance) >= 0)
  min(spent, max(points.size - 1, 0))
}

fn Point.taking(self, wanted: Take, menu: Menu) -> Point {
  require 1 <= wanted <= menu.costs.size
  claim result.follows(self, wanted, menu)

  Point {
    takes: @takes + [wanted],
    cost: @cost.add(menu.costs[wanted - 1]),
    variance: @variance.add(menu.variances[wanted - 1]),
  }
}

// Goes through both from the cheapest, and keeps each point that has the least variance so far.
fn merged(left: Frontier, right: Frontier) -> Frontier {
  proved require is_ordered(left) and is_ordered(right)
  claim is_merge(result, left, right)

  var kept: Frontier = [], i = 0, j = 0
  while i < left.size or j < right.size {
    invariant is_ordered(kept)
    invariant covers_all(kept, left[..i]) and covers_all(kept, right[..j])
    invariant if kept.last() is some(last) {
      (i == left.size or last.is_no_later(left[i]))
        and (j == right.size or last.is_no_later(right[j]))
    }

    is_left = j == right.size or (i < left.size and left[i].comes_before(right[j]))
    next = if is_left { left[i] } else { right[j] }
    if kept.last() is not some(last) or next.variance.compare(last.variance) < 0 { kept.push(next) }

    if is_left { i += 1 } else { j += 1 }
  }

  kept
}

// Of points that are equal in both, the one that takes fewest from the earliest types is kept.
fn Point.comes_before(self, other: Point) -> Bool {
  claim if result { @is_no_later(other) } else { other.is_no_later(self) }

  by_cost = @cost.compare(other.cost)
  if by_cost != 0 { return by_cost < 0 }

  by_variance = @variance.compare(other.variance)
  if by_variance != 0 { by_variance < 0 } else { @takes < other.takes }
}
