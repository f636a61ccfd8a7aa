// The efficient plans: those that no other plan beats on both cost and standard error.
import ./at_least { AtLeast }
import ./forest { Forest }
import ./fraction
import ./frontier { Menu }
import ./plan { Take }
import ./variance
import ./walking

// Plans are compared exactly. The rounded `standard_error` is only for guessing which to try.
pub data Efficient { takes: List<Take>, standard_error: F64 }

// From the cheapest to the dearest. Only plans that meet `least` are considered.
pub fn plans(forest: Forest, least: AtLeast) -> List<Efficient> {
  // Whole numbers are much quicker to add and compare than fractions.
  costs = List.filled_by(forest.types.size, i => walking.of_each_take(forest, i))
  variances = forest.types.map(forest_type => variance.of_each_take(forest_type))
  cost_scale = fraction.common_denominator(costs.flat_map(of_type => of_type))
  variance_scale = fraction.common_denominator(variances.flat_map(of_type => of_type))
  menus = List.filled_by(forest.types.size, i => Menu {
    fewest: least.out_of(forest.types[i].plots.size),
    costs: costs[i].map(cost => cost.numerator_over(cost_scale)),
    variances: variances[i].map(each_one => each_one.numerator_over(variance_scale)),
  })

  frontier.of(menus).map(point => Efficient {
    takes: point.takes,
    standard_error: fraction.float_ratio(point.variance, variance_scale).sqrt(),
  })
}
