// Why no plan is lost by dropping, after each type, the points that are beaten so far.
part of frontier

spec fn Point.is_no_later(self, other: Point) -> Bool {
  @cost.value() < other.cost.value()
    or (@cost.value() == other.cost.value() and @variance.value() <= other.variance.value())
}

spec fn covers_all(points: [Frozen<Point>], others: [Frozen<Point>]) -> Bool {
  every other in others { covers(points, other.cost.value(), other.variance.value()) }
}

spec fn is_merge(kept: [Frozen<Point>], left: [Frozen<Point>], right: [Frozen<Point>]) -> Bool {
  is_ordered(kept)
    and (every point in kept { left.has(point) or right.has(point) })
    and covers_all(kept, left)
    and covers_all(kept, right)
}

// It's the earlier point, with `wanted` plots of one more type.
spec fn Point.follows(self, earlier: Point, wanted: Int, menu: Menu) -> Bool {
  @takes.size == earlier.takes.size + 1
    and @takes[..earlier.takes.size] == earlier.takes
    and @takes[earlier.takes.size] == wanted
    and @cost.value() == earlier.cost.value() + item(menu.costs, wanted)
    and @variance.value() == earlier.variance.value() + item(menu.variances, wanted)
}

spec fn is_useful(
  point: Point,
  wanted: Int,
  menu: Menu,
  limit: Int,
  known: [Frozen<Point>],
) -> Bool {
  point.cost.value() + item(menu.costs, wanted) <= limit
    and improves_on(point.variance.value() + item(menu.variances, wanted), known)
}

// `kept` is the frontier of the useful ways to follow one of the points with fewer than `end`
// plots.
spec fn is_extension(
  kept: [Frozen<Point>],
  points: [Frozen<Point>],
  menu: Menu,
  limit: Int,
  known: [Frozen<Point>],
  end: Int,
) -> Bool {
  is_ordered(kept)
    and (every longer in kept {
      longer.cost.value() <= limit and improves_on(longer.variance.value(), known)
    })
    and (every longer in kept {
      any point in points {
        any wanted in menu.fewest..end { longer.follows(point, wanted, menu) }
      }
    })
    and every point in points {
      every wanted in menu.fewest..end {
        if is_useful(point, wanted, menu, limit, known) {
          covers(
            kept,
            point.cost.value() + item(menu.costs, wanted),
            point.variance.value() + item(menu.variances, wanted),
          )
        }
      }
    }
}

spec fn are_stretches(by_count: [Frontier], menus: [Menu]) -> Bool {
  by_count.size == menus.size + 1
    and by_count[0].size == 1
    and (every count in 0..menus.size {
      is_stretch(by_count[count], menus, count, by_count[count + 1])
    })
    and is_stretch(by_count[menus.size], menus, menus.size, [])
}

proof fn later_takes_add_nothing(takes: [Int], start: [Int], menus: [Menu], count: Int) {
  require 0 <= count <= start.size <= takes.size, takes[..start.size] == start
  decreases count
  claim cost_of(takes, menus, count) == cost_of(start, menus, count)
  claim variance_of(takes, menus, count) == variance_of(start, menus, count)

  if count > 0 { later_takes_add_nothing(takes, start, menus, count - 1) }
}
