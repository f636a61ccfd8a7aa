// The efficient plans: those that no other plan beats on both cost and standard error.
part proofs/menus

import ./at_least { AtLeast }
import ./forest { Forest, ForestType, all_plots }
import ./fraction { Fraction }
import ./frontier { Menu, Point, cost_of, is_offered, item, variance_of }
import ./plan { Take }
import ./samples { is_as_cheap, is_as_precise, square }
import ./variance
import ./walking

// Plans are compared exactly. The rounded `standard_error` is only for guessing which to try.
pub data Efficient { takes: List<Take>, standard_error: F64 }

// The plan wouldn't be refused, and takes at least so many plots of each type, or else all of them.
pub spec fn is_allowed(takes: [Int], types: [ForestType], least: AtLeast) -> Bool {
  samples.is_usable(types, takes) and every i in 0..types.size {
    takes[i] >= least.plots.value() or takes[i] == types[i].plots.size
  }
}

spec fn is_as_good(types: [ForestType], takes: [Int], other: [Int]) -> Bool {
  is_as_cheap(types, takes, other) and is_as_precise(types, takes, other)
}

// Any plan that's as good on both counts is only equal to it.
pub spec fn is_efficient(takes: [Int], types: [ForestType], least: AtLeast) -> Bool {
  is_allowed(takes, types, least) and every other: List<Take> {
    if is_allowed(other, types, least) and is_as_good(types, other, takes) {
      is_as_good(types, takes, other)
    }
  }
}

// Each is efficient and dearer than the last. A plan is only left out for one that's as good.
pub spec fn are_efficient(found: [Efficient], types: [ForestType], least: AtLeast) -> Bool {
  (every kept in found { is_efficient(kept.takes, types, least) })
    and (every i in 1..found.size { not is_as_cheap(types, found[i].takes, found[i - 1].takes) })
    and every other: List<Take> {
      if is_allowed(other, types, least) {
        any kept in found { is_as_good(types, kept.takes, other) }
      }
    }
}

// From the cheapest to the dearest. Only plans that meet `least` are considered.
pub fn plans(forest: Forest, least: AtLeast) -> List<Efficient> {
  claim are_efficient(result, forest.types, least)

  // Whole numbers are much quicker to add and compare than fractions.
  costs = List.filled_by(forest.types.size, i => walking.of_each_take(forest, i))
  variances = forest.types.map(forest_type => variance.of_each_take(forest_type))
  cost_scale = fraction.common_denominator(costs.flat_map(of_type => of_type))
  variance_scale = fraction.common_denominator(variances.flat_map(of_type => of_type))
  menus = List.filled_by(forest.types.size, i => Menu {
    fewest: least.out_of(forest.types[i].plots.size),
    costs: costs[i].map(cost => cost.numerator_over(cost_scale)),
    variances: variances[i].map(each_one => each_one.numerator_over(variance_scale)),
  })

  prove every i in 0..menus.size {
    is_menu(
      menus[i],
      forest.types[i],
      unit_of(forest.types),
      cost_scale.value(),
      variance_scale.value(),
    )
  } by {
    menu_is_scaled(
      menus[i],
      costs[i],
      variances[i],
      forest.types[i],
      unit_of(forest.types),
      cost_scale.value(),
      variance_scale.value(),
    )
  }

  points = frontier.of(menus)
  found = points.map(point => Efficient {
    takes: point.takes,
    standard_error: fraction.float_ratio(point.variance, variance_scale).sqrt(),
  })

  proof frontier_is_efficient(
    found,
    points,
    menus,
    forest.types,
    least,
    cost_scale.value(),
    variance_scale.value(),
  )
  found
}
