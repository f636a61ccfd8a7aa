// The efficient plans: those that no other plan beats on both cost and standard error.
part proofs/menus

import big { Nat }
import ./at_least { AtLeast }
import ./forest { Forest, ForestType, all_plots }
import ./fraction { Fraction, natural }
import ./frontier { Frontiers, Menu, Point, cost_of, is_offered, item, variance_of }
import ./plan { Take }
import ./samples { is_as_cheap, is_as_precise, square }
import ./variance
import ./walking

// Plans are compared exactly. The rounded `standard_error` is only for guessing which to try.
pub data Efficient { takes: List<Take>, standard_error: F64 }

// The plan wouldn't be refused, and takes at least so many plots of each type, or else all of them.
pub spec fn is_allowed(takes: [Int], types: [ForestType], least: AtLeast) -> Bool {
  samples.is_usable(types, takes) and every i in 0..types.size {
    takes[i] >= least.plots.value() or takes[i] == types[i].plots.size
  }
}

spec fn is_as_good(types: [ForestType], takes: [Int], other: [Int]) -> Bool {
  is_as_cheap(types, takes, other) and is_as_precise(types, takes, other)
}

// Any plan that's as good on both counts is only equal to it.
pub spec fn is_efficient(takes: [Int], types: [ForestType], least: AtLeast) -> Bool {
  is_allowed(takes, types, least) and every other: List<Take> {
    if is_allowed(other, types, least) and is_as_good(types, other, takes) {
      is_as_good(types, takes, other)
    }
  }
}

// Each is efficient and dearer than the last. A plan is only left out for one that's as good, or
// for being dearer than them all.
pub spec fn are_efficient(found: [Efficient], types: [ForestType], least: AtLeast) -> Bool {
  (every kept in found { is_efficient(kept.takes, types, least) })
    and (every i in 1..found.size { not is_as_cheap(types, found[i].takes, found[i - 1].takes) })
    and every other: List<Take> {
      if is_allowed(other, types, least) {
        (any kept in found { is_as_good(types, kept.takes, other) })
          or every kept in found { not is_as_cheap(types, other, kept.takes) }
      }
    }
}

// The cheapest of the efficient plans, in order of cost. It's lengthened as far as a search needs.
pub type Shortlist {
  pub readonly plans: List<Efficient> = [],
  pub readonly source: ProofOnly<Source>,
  frontiers: Frontiers,
  variance_scale: Nat,
  plot_cost: Nat,               // What an average plot costs, on the menus' scale.
  allowance: Nat = Nat.zero(),  // How much more than the cheapest plan the next ones may cost.
}
  claim are_efficient(@plans, @source.types, @source.least)
  claim are_menus_for(@frontiers.menus, @source, @variance_scale.value())
  claim are_first_points(@plans, @frontiers.points())

// What a shortlist was made from.
pub spec data Source { types: List<ForestType>, least: AtLeast, cost_scale: Int }

// It starts empty. Only plans that meet `least` are considered.
pub fn Shortlist.new(forest: Forest, least: AtLeast) -> Shortlist {
  claim identical(result.source.types, forest.types) and identical(result.source.least, least)

  // Whole numbers are much quicker to add and compare than fractions.
  costs = List.filled_by(forest.types.size, i => walking.of_each_take(forest, i))
  variances = forest.types.map(forest_type => variance.of_each_take(forest_type))
  cost_scale = fraction.common_denominator(costs.flat_map(of_type => of_type))
  variance_scale = fraction.common_denominator(variances.flat_map(of_type => of_type))
  menus = List.filled_by(forest.types.size, i => Menu {
    fewest: least.out_of(forest.types[i].plots.size),
    costs: costs[i].map(cost => cost.numerator_over(cost_scale)),
    variances: variances[i].map(each_one => each_one.numerator_over(variance_scale)),
  })

  prove every i in 0..menus.size {
    is_menu(
      menus[i],
      forest.types[i],
      unit_of(forest.types),
      cost_scale.value(),
      variance_scale.value(),
    )
  } by {
    menu_is_scaled(
      menus[i],
      costs[i],
      variances[i],
      forest.types[i],
      unit_of(forest.types),
      cost_scale.value(),
      variance_scale.value(),
    )
  }

  var whole_cost = Nat.zero()
  for menu in menus { whole_cost = whole_cost.add(menu.costs[menu.costs.size - 1]) }

  plots = max(menus.sum(menu => menu.costs.size), 1)
  plot_cost = Fraction { numerator: whole_cost, denominator: natural(plots) }.ceiling()
  Shortlist {
    source: proof_only(Source { types: forest.types, least, cost_scale: cost_scale.value() }),
    frontiers: Frontiers(menus),
    variance_scale,
    plot_cost,
  }
}

// Adds the plans in the next range of costs, which may be none.
pub fn Shortlist.lengthen(edit self) {
  claim identical(@source, old @source)
  claim (old @plans).size <= @plans.size
    and every i, kept in old @plans { @plans[i].takes == kept.takes }

  @frontiers.extend(@allowance)
  points = @frontiers.points()
  found = points[@plans.size..].map(point => Efficient {
    takes: point.takes,
    standard_error: fraction.float_ratio(point.variance, @variance_scale).sqrt(),
  })

  @plans.append(found)
  proof frontier_is_efficient(
    @plans,
    points,
    @frontiers.menus,
    @source.types,
    @source.least,
    @source.cost_scale,
    @variance_scale.value(),
  )

  @allowance = @next_allowance()
}

// Each lengthening goes through every menu, so many small steps are slow. But a large step builds
// many plans that turn out to be beaten, or that the search never needs. Growing by an eighth
// avoids both, and adding a plot's cost gets the allowance started from 0.
fn Shortlist.next_allowance(self) -> Nat {
  eighth = Fraction { numerator: @allowance, denominator: natural(8) }.floor()
  @allowance.add(eighth).add(@plot_cost)
}

// The dearest efficient plan is the one that has no error.
pub fn Shortlist.is_complete(self) -> Bool {
  @frontiers.points().last() is some(last) and last.variance.is_zero()
}
