// Why no plan is lost by dropping, after each type, the points that are beaten so far.
part of frontier

spec fn Point.is_no_later(self, other: Point) -> Bool {
  @cost.value() < other.cost.value()
    or (@cost.value() == other.cost.value() and @variance.value() <= other.variance.value())
}

spec fn covers_all(points: [Frozen<Point>], others: [Frozen<Point>]) -> Bool {
  every other in others { covers(points, other.cost.value(), other.variance.value()) }
}

spec fn is_merge(kept: [Frozen<Point>], left: [Frozen<Point>], right: [Frozen<Point>]) -> Bool {
  is_ordered(kept)
    and (every point in kept { left.has(point) or right.has(point) })
    and covers_all(kept, left)
    and covers_all(kept, right)
}

// It's the earlier point, with `wanted` plots of one more type.
spec fn Point.follows(self, earlier: Point, wanted: Int, menu: Menu) -> Bool {
  @takes.size == earlier.takes.size + 1
    and @takes[..earlier.takes.size] == earlier.takes
    and @takes[earlier.takes.size] == wanted
    and @cost.value() == earlier.cost.value() + item(menu.costs, wanted)
    and @variance.value() == earlier.variance.value() + item(menu.variances, wanted)
}

// `kept` is the frontier of the ways to follow one of the points with fewer than `end` plots.
spec fn is_extension(kept: [Frozen<Point>], points: [Frozen<Point>], menu: Menu, end: Int) -> Bool {
  is_ordered(kept)
    and (every longer in kept {
      any point in points {
        any wanted in menu.fewest..end { longer.follows(point, wanted, menu) }
      }
    })
    and every point in points {
      every wanted in menu.fewest..end {
        covers(
          kept,
          point.cost.value() + item(menu.costs, wanted),
          point.variance.value() + item(menu.variances, wanted),
        )
      }
    }
}

proof fn later_takes_add_nothing(takes: [Int], start: [Int], menus: [Menu], count: Int) {
  require 0 <= count <= start.size <= takes.size, takes[..start.size] == start
  decreases count
  claim cost_of(takes, menus, count) == cost_of(start, menus, count)
  claim variance_of(takes, menus, count) == variance_of(start, menus, count)

  if count > 0 { later_takes_add_nothing(takes, start, menus, count - 1) }
}

proof fn one_more_type(kept: [Frozen<Point>], points: [Frozen<Point>], menus: [Menu], at: Int) {
  require 0 <= at < menus.size, is_frontier(points, menus, at)
  require is_extension(kept, points, menus[at], menus[at].costs.size + 1)
  claim is_frontier(kept, menus, at + 1)

  prove every longer in kept { longer.is_true(menus, at + 1) } by {
    later_takes_add_nothing(longer.takes, longer.takes[..at], menus, at)
  }

  prove every takes: List<Take> {
    if is_offered(takes, menus, at + 1) {
      covers(kept, cost_of(takes, menus, at + 1), variance_of(takes, menus, at + 1))
    }
  } by {
    spec start: List<Take> = takes[..at]
    later_takes_add_nothing(takes, start, menus, at)
  }
}
