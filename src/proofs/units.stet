// Why there's a unit that makes every plot's cost a whole number.
part of samples

// The product of the costs' denominators.
pub spec fn cost_unit(plots: [Plot]) -> Int {
  decreases plots.size
  claim result >= 1

  last = plots.last() else return 1
  cost_unit(plots[..plots.size - 1]) * max(last.cost.denominator.value(), 1)
}

pub proof fn costs_are_whole(plots: [Plot]) {
  decreases plots.size
  claim is_cost_unit(plots, cost_unit(plots))

  if plots.last() is some(last) {
    spec others = plots[..plots.size - 1]
    costs_are_whole(others)
  }
}
