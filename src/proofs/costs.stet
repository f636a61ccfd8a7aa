// Why a share of each type's whole cost adds up to the mean cost of the samples.
part of walking

// The fraction is the mean of these costs, which have been multiplied by `unit`.
spec fn is_mean(cost: Fraction, costs: [Int], unit: Int) -> Bool {
  cost.is_ratio(costs.sum(), costs.size * unit)
}

proof fn add_plot(total: Fraction, earlier: Fraction, plots: [Plot], at: Int, unit: Int) {
  require 0 <= at < plots.size, is_cost_unit(plots, unit), total.is_sum_of(earlier, plots[at].cost)
  require earlier.is_ratio(plot_costs(plots[..at], unit).sum(), unit)
  claim total.is_ratio(plot_costs(plots[..at + 1], unit).sum(), unit)

  spec cost = plots[at].cost
  spec whole = cost.numerator.value() * (unit / cost.denominator.value())
  big.division_is_unique(cost.numerator.value() * unit, cost.denominator.value(), whole, 0)
  fraction.add_ratios(total, earlier, cost, plot_costs(plots[..at], unit).sum(), whole, unit)
}

proof fn share_is_mean(share: Fraction, total: Fraction, costs: [Int], wanted: Int, unit: Int) {
  require 1 <= wanted <= costs.size, total.is_ratio(costs.sum(), unit)
  require share.numerator.value() == total.numerator.value() * wanted
  require share.denominator.value() == total.denominator.value() * costs.size
  claim is_mean(share, samples.totals(costs, costs.size, wanted), unit)

  spec all = samples.totals(costs, costs.size, wanted)
  samples.mean_of_totals(costs, wanted)
  fraction.same_ratio(share, costs.sum() * wanted, unit * costs.size, all.sum(), all.size * unit)
}

proof fn add_means(
  sum: Fraction,
  a: Fraction,
  b: Fraction,
  firsts: [Int],
  seconds: [Int],
  unit: Int,
) {
  require unit >= 1, is_mean(a, firsts, unit), is_mean(b, seconds, unit), sum.is_sum_of(a, b)
  claim is_mean(sum, samples.sums(firsts, seconds), unit)

  samples.sum_of_sums(firsts, seconds)
  fraction.add_ratios(
    sum,
    a,
    b,
    firsts.sum() * seconds.size,
    seconds.sum() * firsts.size,
    firsts.size * seconds.size * unit,
  )
}
