// Why there's a unit that makes every plot's cost a whole number.
part of samples

// The product of the costs' denominators.
pub spec fn cost_unit(plots: [Plot]) -> Int {
  decreases plots.size
  claim result >= 1

  last = plots.last() else return 1
  cost_unit(plots[..plots.size - 1]) * max(last.cost.denominator.value(), 1)
}

proof fn multiple_of_multiple(number: Int, factor: Int, divisor: Int) {
  require number >= 0, factor >= 0, divisor >= 1, number % divisor == 0
  claim (number * factor) % divisor == 0

  big.division_is_unique(number * factor, divisor, number / divisor * factor, 0)
}

pub proof fn costs_are_whole(plots: [Plot]) {
  decreases plots.size
  claim is_cost_unit(plots, cost_unit(plots))

  if plots.last() is some(last) {
    spec others = plots[..plots.size - 1]
    spec factor = max(last.cost.denominator.value(), 1)
    costs_are_whole(others)
    multiple_of_multiple(factor, cost_unit(others), factor)
    prove every plot in others {
      cost_unit(plots) % max(plot.cost.denominator.value(), 1) == 0
    } by {
      multiple_of_multiple(cost_unit(others), factor, max(plot.cost.denominator.value(), 1))
    }
  }
}
