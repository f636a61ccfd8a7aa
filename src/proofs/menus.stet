// Why the menus' sums put plans in the same order as their samples' costs and standard errors do.
part of efficient

// Each amount on the menus is what its type's samples have, times the scale.
spec fn are_menus(
  menus: [Menu],
  types: [ForestType],
  cost_scale: Int,
  variance_scale: Int,
) -> Bool {
  cost_scale > 0 and variance_scale > 0 and menus.size == types.size and every i in 0..types.size {
    is_menu(menus[i], types[i], unit_of(types), cost_scale, variance_scale)
  }
}

spec fn is_menu(
  menu: Menu,
  forest_type: ForestType,
  unit: Int,
  cost_scale: Int,
  variance_scale: Int,
) -> Bool {
  menu.costs.size == forest_type.plots.size and every wanted in 1..forest_type.plots.size + 1 {
    is_type_cost(item(menu.costs, wanted), cost_scale, forest_type, wanted, unit)
      and is_type_variance(item(menu.variances, wanted), variance_scale, forest_type, wanted)
  }
}

spec fn unit_of(types: [ForestType]) -> Int { samples.cost_unit(all_plots(types)) }

spec fn is_type_cost(
  cost: Int,
  scale: Int,
  forest_type: ForestType,
  wanted: Int,
  unit: Int,
) -> Bool {
  all = samples.totals(samples.plot_costs(forest_type.plots, unit), forest_type.plots.size, wanted)
  is_scaled_mean(cost, scale, all, unit)
}

spec fn is_type_variance(amount: Int, scale: Int, forest_type: ForestType, wanted: Int) -> Bool {
  count = forest_type.plots.size
  all = samples.totals(forest_type.volumes(), count, wanted)
  all.size > 0
    and amount * (all.size * all.size * wanted * wanted)
      == samples.scatter(all) * count * count * scale
}

// `amount` over `scale` is the mean of the numbers, once those are divided by `unit`.
spec fn is_scaled_mean(amount: Int, scale: Int, numbers: [Int], unit: Int) -> Bool {
  numbers.size > 0 and amount * (numbers.size * unit) == numbers.sum() * scale
}

spec fn is_scaled_variance(amount: Int, scale: Int, numbers: [Int], unit: Int) -> Bool {
  numbers.size > 0 and amount * square(numbers.size * unit) == samples.scatter(numbers) * scale
}

proof fn menu_is_scaled(
  menu: Menu,
  costs: [Fraction],
  variances: [Fraction],
  forest_type: ForestType,
  unit: Int,
  cost_scale: Int,
  variance_scale: Int,
) {
  require walking.are_type_costs(costs, forest_type.plots, unit)
  require variance.are_type_variances(variances, forest_type.volumes())
  require menu.costs.size == costs.size,
    every i in 0..costs.size {
      costs[i].is_ratio(menu.costs[i].value(), cost_scale)
        and variances[i].is_ratio(menu.variances[i].value(), variance_scale)
    }

  claim is_menu(menu, forest_type, unit, cost_scale, variance_scale)

  prove every wanted in 1..costs.size + 1 {
    is_type_cost(item(menu.costs, wanted), cost_scale, forest_type, wanted, unit)
      and is_type_variance(item(menu.variances, wanted), variance_scale, forest_type, wanted)
  } by {
    cost_is_scaled(
      item(menu.costs, wanted),
      cost_scale,
      costs[wanted - 1],
      forest_type,
      wanted,
      unit,
    )
    variance_is_scaled(
      item(menu.variances, wanted),
      variance_scale,
      variances[wanted - 1],
      forest_type,
      wanted,
    )
  }
}

proof fn cost_is_scaled(
  amount: Int,
  scale: Int,
  cost: Fraction,
  forest_type: ForestType,
  wanted: Int,
  unit: Int,
) {
  spec all =
    samples.totals(samples.plot_costs(forest_type.plots, unit), forest_type.plots.size, wanted)

  require cost.is_ratio(amount, scale), cost.is_ratio(all.sum(), all.size * unit)

  claim is_type_cost(amount, scale, forest_type, wanted, unit)
}

proof fn variance_is_scaled(
  amount: Int,
  scale: Int,
  exact: Fraction,
  forest_type: ForestType,
  wanted: Int,
) {
  require exact.is_ratio(amount, scale),
    variance.is_type_variance(exact, forest_type.volumes(), wanted)
  claim is_type_variance(amount, scale, forest_type, wanted)
}

proof fn add_means(a: Int, b: Int, scale: Int, firsts: [Int], seconds: [Int], unit: Int) {
  require is_scaled_mean(a, scale, firsts, unit), is_scaled_mean(b, scale, seconds, unit)
  claim is_scaled_mean(a + b, scale, samples.sums(firsts, seconds), unit)

  samples.sum_of_sums(firsts, seconds)
}

proof fn add_variances(a: Int, b: Int, scale: Int, firsts: [Int], seconds: [Int], unit: Int) {
  require is_scaled_variance(a, scale, firsts, unit), is_scaled_variance(b, scale, seconds, unit)
  claim is_scaled_variance(a + b, scale, samples.sums(firsts, seconds), unit)

  samples.sum_of_sums(firsts, seconds)
  samples.scatter_of_sums(firsts, seconds)
}

proof fn type_variance_at(
  amount: Int,
  scale: Int,
  forest_type: ForestType,
  wanted: Int,
  unit: Int,
) {
  require wanted >= 1, (forest_type.plots.size * unit) % wanted == 0
  require is_type_variance(amount, scale, forest_type, wanted)
  claim is_scaled_variance(
    amount,
    scale,
    samples.type_estimates(forest_type.volumes(), wanted, unit),
    unit,
  )

  spec count = forest_type.plots.size
  spec all = samples.totals(forest_type.volumes(), count, wanted)
  spec factor = samples.weight(count, wanted, unit)
  samples.scatter_of_type(forest_type.volumes(), wanted, unit)
  reweigh(amount, scale, all.size, samples.scatter(all), count, wanted, factor, unit)
}

proof fn reweigh(
  amount: Int,
  scale: Int,
  size: Int,
  scatter: Int,
  count: Int,
  wanted: Int,
  factor: Int,
  unit: Int,
) {
  require wanted >= 1, factor * wanted == count * unit
  require amount * (size * size * wanted * wanted) == scatter * count * count * scale
  claim amount * square(size * unit) == scatter * factor * factor * scale

  prove amount * square(size * unit) * square(wanted)
    == scatter * factor * factor * scale * square(wanted)
}

proof fn sums_are_the_plans(
  menus: [Menu],
  types: [ForestType],
  cost_scale: Int,
  variance_scale: Int,
  takes: [Int],
  count: Int,
) {
  spec scale = samples.plain_scale(takes)

  require are_menus(menus, types, cost_scale, variance_scale)
  require samples.is_exact_plan(types, takes, scale), 0 <= count <= types.size
  decreases count

  claim is_scaled_mean(
    cost_of(takes, menus, count),
    cost_scale,
    samples.costs(types, takes, unit_of(types), count),
    unit_of(types),
  )
  claim is_scaled_variance(
    variance_of(takes, menus, count),
    variance_scale,
    samples.estimates(types, takes, scale, count),
    scale,
  )

  if count > 0 {
    spec at = count - 1
    spec plots = types[at].plots
    spec unit = unit_of(types)
    sums_are_the_plans(menus, types, cost_scale, variance_scale, takes, at)
    add_means(
      cost_of(takes, menus, at),
      item(menus[at].costs, takes[at]),
      cost_scale,
      samples.costs(types, takes, unit, at),
      samples.totals(samples.plot_costs(plots, unit), plots.size, takes[at]),
      unit,
    )
    type_variance_at(
      item(menus[at].variances, takes[at]),
      variance_scale,
      types[at],
      takes[at],
      scale,
    )
    add_variances(
      variance_of(takes, menus, at),
      item(menus[at].variances, takes[at]),
      variance_scale,
      samples.estimates(types, takes, scale, at),
      samples.type_estimates(types[at].volumes(), takes[at], scale),
      scale,
    )
  }
}

proof fn compare_ratios(
  a: Int,
  b: Int,
  scale: Int,
  a_top: Int,
  a_bottom: Int,
  b_top: Int,
  b_bottom: Int,
) {
  require scale > 0, a_bottom > 0, b_bottom > 0
  require a * a_bottom == a_top * scale, b * b_bottom == b_top * scale
  claim (a <= b) == (a_top * b_bottom <= b_top * a_bottom)
}

// The menus' sums for these two plans compare as their samples do.
spec fn is_in_step(menus: [Menu], types: [ForestType], takes: [Int], other: [Int]) -> Bool {
  count = types.size
  is_as_cheap(types, takes, other) == (cost_of(takes, menus, count) <= cost_of(other, menus, count))
    and is_as_precise(types, takes, other)
      == (variance_of(takes, menus, count) <= variance_of(other, menus, count))
}

proof fn sums_compare(
  menus: [Menu],
  types: [ForestType],
  cost_scale: Int,
  variance_scale: Int,
  takes: [Int],
  other: [Int],
) {
  require are_menus(menus, types, cost_scale, variance_scale)
  require samples.is_usable(types, takes), samples.is_usable(types, other)
  claim is_in_step(menus, types, takes, other)

  spec count = types.size
  spec unit = unit_of(types)
  samples.plain_scale_is_exact(types, takes)
  sums_are_the_plans(menus, types, cost_scale, variance_scale, takes, count)
  sums_are_the_plans(menus, types, cost_scale, variance_scale, other, count)

  spec our_costs = samples.costs(types, takes, unit, count)
  spec their_costs = samples.costs(types, other, unit, count)
  compare_ratios(
    cost_of(takes, menus, count),
    cost_of(other, menus, count),
    cost_scale,
    our_costs.sum(),
    our_costs.size * unit,
    their_costs.sum(),
    their_costs.size * unit,
  )

  spec ours = samples.estimates(types, takes, samples.plain_scale(takes), count)
  spec theirs = samples.estimates(types, other, samples.plain_scale(other), count)
  compare_ratios(
    variance_of(takes, menus, count),
    variance_of(other, menus, count),
    variance_scale,
    samples.scatter(ours),
    square(ours.size * samples.plain_scale(takes)),
    samples.scatter(theirs),
    square(theirs.size * samples.plain_scale(other)),
  )
}

spec fn are_menus_for(menus: [Menu], source: Source, variance_scale: Int) -> Bool {
  are_menus(menus, source.types, source.cost_scale, variance_scale)
    and every i in 0..source.types.size {
      menus[i].fewest == min(source.least.plots.value(), source.types[i].plots.size)
    }
}

spec fn are_first_points(found: [Efficient], points: [Frozen<Point>]) -> Bool {
  found.size <= points.size and every i in 0..found.size { found[i].takes == points[i].takes }
}

proof fn frontier_is_efficient(
  found: [Efficient],
  points: [Frozen<Point>],
  menus: [Menu],
  types: [ForestType],
  least: AtLeast,
  cost_scale: Int,
  variance_scale: Int,
) {
  require are_menus(menus, types, cost_scale, variance_scale)
  require every i in 0..types.size {
    menus[i].fewest == min(least.plots.value(), types[i].plots.size)
  }

  require frontier.is_frontier_so_far(points, menus, menus.size, [])
  require found.size == points.size, every i in 0..found.size { found[i].takes == points[i].takes }
  claim are_efficient(found, types, least)

  spec count = types.size
  prove every other: List<Take> {
    is_allowed(other, types, least) == is_offered(other, menus, count)
  }

  prove every i in 0..found.size { is_allowed(found[i].takes, types, least) }
  prove every i in 0..found.size {
    every other: List<Take> {
      if is_allowed(other, types, least) {
        is_in_step(menus, types, found[i].takes, other)
          and is_in_step(menus, types, other, found[i].takes)
      }
    }
  } by {
    sums_compare(menus, types, cost_scale, variance_scale, found[i].takes, other)
    sums_compare(menus, types, cost_scale, variance_scale, other, found[i].takes)
  }

  prove every i in 0..found.size { is_efficient(found[i].takes, types, least) }
  prove every i in 1..found.size { not is_as_cheap(types, found[i].takes, found[i - 1].takes) }
  prove every other: List<Take> {
    if is_allowed(other, types, least) {
      (any kept in found { is_as_good(types, kept.takes, other) })
        or every kept in found { not is_as_cheap(types, other, kept.takes) }
    }
  } by {
    spec cost = cost_of(other, menus, count)
    spec variance = variance_of(other, menus, count)
    prove every i in 0..found.size {
      is_as_cheap(types, other, found[i].takes) == (cost <= points[i].cost.value())
        and is_as_good(types, found[i].takes, other)
          == (points[i].cost.value() <= cost and points[i].variance.value() <= variance)
    }
  }
}
