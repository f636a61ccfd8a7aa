// What a plan costs to walk.
part proofs/costs

import big
import ./forest { Forest, Plot, all_plots }
import ./fraction { Fraction, natural }
import ./plan { Take }
import ./samples { is_cost_unit, plot_costs }

pub fn average_cost(forest: Forest, takes: [Take]) -> Fraction {
  proved require samples.is_usable(forest.types, takes)
  claim samples.is_average_cost(result, forest.types, takes)

  spec unit = samples.cost_unit(all_plots(forest.types))
  proof samples.costs_are_whole(all_plots(forest.types))
  var cost = Fraction.whole(natural(0))
  for i, forest_type in forest.types {
    // This is the mean cost of the samples of the types so far.
    invariant is_mean(cost, samples.costs(forest.types, takes, unit, i), unit)

    added = of_each_take(forest, i)[takes[i] - 1]
    spec before = cost
    cost = cost.add(added)
    proof add_means(
      cost,
      before,
      added,
      samples.costs(forest.types, takes, unit, i),
      samples.totals(plot_costs(forest_type.plots, unit), forest_type.plots.size, takes[i]),
      unit,
    )
  }

  cost
}

// Item i is the average cost of taking i + 1 plots from the forest's type at `type_at`.
pub fn of_each_take(forest: Forest, type_at: Size) -> List<Fraction> {
  require type_at < forest.types.size
  claim are_type_costs(
    result,
    forest.types[type_at].plots,
    samples.cost_unit(all_plots(forest.types)),
  )

  spec unit = samples.cost_unit(all_plots(forest.types))
  proof samples.costs_are_whole(all_plots(forest.types))
  plots = forest.types[type_at].plots
  var total = Fraction.whole(natural(0))
  prove is_cost_unit(plots, unit)
  for at, plot in plots {
    // This is the cost of the type's plots so far.
    invariant total.is_ratio(plot_costs(plots[..at], unit).sum(), unit)

    spec earlier = total
    total = total.add(plot.cost)
    proof add_plot(total, earlier, plots, at, unit)
  }

  // If a plan takes n of a type's N plots, then each of them is in n/N of the samples.
  costs = List.filled_by(plots.size, i => total.mul(Fraction {
    numerator: natural(i + 1),
    denominator: natural(plots.size),
  }))

  prove every i in 0..plots.size {
    is_mean(costs[i], samples.totals(plot_costs(plots, unit), plots.size, i + 1), unit)
  } by {
    share_is_mean(costs[i], total, plot_costs(plots, unit), i + 1, unit)
  }

  costs
}

pub spec fn are_type_costs(costs: [Fraction], plots: [Plot], unit: Int) -> Bool {
  costs.size == plots.size and every i in 0..plots.size {
    is_mean(costs[i], samples.totals(plot_costs(plots, unit), plots.size, i + 1), unit)
  }
}
