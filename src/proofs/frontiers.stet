// Why no plan is lost by dropping, after each type, the points that are beaten so far.
part of frontier

spec fn Point.is_no_later(self, other: Point) -> Bool {
  @cost.value() < other.cost.value()
    or (@cost.value() == other.cost.value() and @variance.value() <= other.variance.value())
}

spec fn covers_all(points: [Frozen<Point>], others: [Frozen<Point>]) -> Bool {
  every other in others { covers(points, other.cost.value(), other.variance.value()) }
}

spec fn is_merge(kept: [Frozen<Point>], left: [Frozen<Point>], right: [Frozen<Point>]) -> Bool {
  is_ordered(kept)
    and (every point in kept { left.has(point) or right.has(point) })
    and covers_all(kept, left)
    and covers_all(kept, right)
}

// It's the earlier point, with `wanted` plots of one more type.
spec fn Point.follows(self, earlier: Point, wanted: Int, menu: Menu) -> Bool {
  @takes.size == earlier.takes.size + 1
    and @takes[..earlier.takes.size] == earlier.takes
    and @takes[earlier.takes.size] == wanted
    and @cost.value() == earlier.cost.value() + item(menu.costs, wanted)
    and @variance.value() == earlier.variance.value() + item(menu.variances, wanted)
}

spec fn is_useful(
  point: Point,
  wanted: Int,
  menu: Menu,
  limit: Int,
  known: [Frozen<Point>],
) -> Bool {
  point.cost.value() + item(menu.costs, wanted) <= limit
    and improves_on(point.variance.value() + item(menu.variances, wanted), known)
}

// `kept` is the frontier of the useful ways to follow one of the points with fewer than `end`
// plots.
spec fn is_extension(
  kept: [Frozen<Point>],
  points: [Frozen<Point>],
  menu: Menu,
  limit: Int,
  known: [Frozen<Point>],
  end: Int,
) -> Bool {
  is_ordered(kept)
    and (every longer in kept {
      longer.cost.value() <= limit and improves_on(longer.variance.value(), known)
    })
    and (every longer in kept {
      any point in points {
        any wanted in menu.fewest..end { longer.follows(point, wanted, menu) }
      }
    })
    and every point in points {
      every wanted in menu.fewest..end {
        if is_useful(point, wanted, menu, limit, known) {
          covers(
            kept,
            point.cost.value() + item(menu.costs, wanted),
            point.variance.value() + item(menu.variances, wanted),
          )
        }
      }
    }
}

spec fn are_frontiers_so_far(by_count: [Frontier], menus: [Menu]) -> Bool {
  by_count.size == menus.size + 1
    and by_count[0].size == 1
    and (every count in 0..menus.size {
      is_frontier_so_far(by_count[count], menus, count, by_count[count + 1])
    })
    and is_frontier_so_far(by_count[menus.size], menus, menus.size, [])
}

proof fn later_takes_add_nothing(takes: [Int], start: [Int], menus: [Menu], count: Int) {
  require 0 <= count <= start.size <= takes.size, takes[..start.size] == start
  decreases count
  claim cost_of(takes, menus, count) == cost_of(start, menus, count)
  claim variance_of(takes, menus, count) == variance_of(start, menus, count)

  if count > 0 { later_takes_add_nothing(takes, start, menus, count - 1) }
}

// Any plan that improves on the points costs more than `limit`.
spec fn reaches(points: [Frozen<Point>], menus: [Menu], count: Int, limit: Int) -> Bool {
  every takes: List<Take> {
    if is_offered(takes, menus, count) and improves_on(variance_of(takes, menus, count), points) {
      cost_of(takes, menus, count) > limit
    }
  }
}

// Every plan for one more type that's within the limit, and improves on what's known, is found.
proof fn extension_is_whole(
  found: [Frozen<Point>],
  points: [Frozen<Point>],
  known: [Frozen<Point>],
  menus: [Menu],
  at: Int,
  earlier_limit: Int,
  limit: Int,
) {
  require 0 <= at < menus.size, is_frontier_so_far(points, menus, at, known)
  require reaches(points, menus, at, earlier_limit)
  require limit == earlier_limit + item(menus[at].costs, menus[at].fewest)
  require is_extension(found, points, menus[at], limit, known, menus[at].costs.size + 1)
  claim every takes: List<Take> {
    if is_offered(takes, menus, at + 1)
        and cost_of(takes, menus, at + 1) <= limit
        and improves_on(variance_of(takes, menus, at + 1), known) {
      covers(found, cost_of(takes, menus, at + 1), variance_of(takes, menus, at + 1))
    }
  } by {
    spec start: List<Take> = takes[..at]
    prove covers(points, cost_of(start, menus, at), variance_of(start, menus, at))
  }
}

// Adding what's found to `known` keeps it a frontier. `next_known` is for one type more again.
proof fn frontier_grows(
  longer: [Frozen<Point>],
  found: [Frozen<Point>],
  points: [Frozen<Point>],
  known: [Frozen<Point>],
  next_known: [Frozen<Point>],
  menus: [Menu],
  at: Int,
  earlier_limit: Int,
  limit: Int,
) {
  require 0 <= at < menus.size, is_frontier_so_far(points, menus, at, known)
  require reaches(points, menus, at, earlier_limit)
  require limit == earlier_limit + item(menus[at].costs, menus[at].fewest)
  require is_extension(found, points, menus[at], limit, known, menus[at].costs.size + 1)
  require is_frontier_so_far(known, menus, at + 1, next_known), identical(longer, known + found)
  claim is_frontier_so_far(longer, menus, at + 1, next_known)
    and reaches(longer, menus, at + 1, limit)

  prove every point in found { point.is_true(menus, at + 1) } by {
    later_takes_add_nothing(point.takes, point.takes[..at], menus, at)
  }

  extension_is_whole(found, points, known, menus, at, earlier_limit, limit)
}

proof fn one_more_type(
  after: [Frontier],
  before: [Frontier],
  found: [Frozen<Point>],
  spent: Int,
  menus: [Menu],
  at: Int,
  earlier_limit: Int,
  limit: Int,
) {
  require 0 <= at < menus.size, are_frontiers_so_far(before, menus), after.size == before.size
  require reaches(before[at], menus, at, earlier_limit)
  require limit == earlier_limit + item(menus[at].costs, menus[at].fewest)
  require is_extension(
    found,
    before[at],
    menus[at],
    limit,
    before[at + 1],
    menus[at].costs.size + 1,
  )
  require identical(after[at + 1][..], before[at + 1] + found)
  require spent == 0 or 0 < spent < before[at].size, identical(after[at][..], before[at][spent..])
  require every i in 0..spent {
    not improves_on(before[at][i].variance.value(), after[at + 1])
  }

  require every i in 0..after.size { i == at or i == at + 1 or identical(after[i], before[i]) }
  claim are_frontiers_so_far(after, menus) and reaches(after[at + 1], menus, at + 1, limit)

  spec next_known: [Frozen<Point>] = if at + 1 < menus.size { before[at + 2][..] } else { [] }
  frontier_grows(
    after[at + 1],
    found,
    before[at],
    before[at + 1],
    next_known,
    menus,
    at,
    earlier_limit,
    limit,
  )
}
