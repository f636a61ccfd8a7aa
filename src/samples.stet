// What the claims mean by "all of a plan's samples". These definitions list the samples one by one.
// They're only for proofs, and are never built.
part proofs/averages, proofs/lists, proofs/scales, proofs/squares, proofs/units

import big
import ./forest { ForestType, Plot }
import ./fraction { Fraction }

// Every way to take `size` of the plots numbered 0 to `count` - 1. The last plot is left out, or
// else it's added to a sample of the others.
pub spec fn all_samples(count: Int, size: Int) -> [List<Int>] {
  decreases count

  if count <= 0 {
    return if size == 0 { [[]] } else { [] }
  }

  all_samples(count - 1, size)
    + all_samples(count - 1, size - 1).map(sample => sample + [count - 1])
}

// Its plots' numbers rise, so none is repeated.
pub spec fn is_sample(plots: [Int], count: Int, size: Int) -> Bool {
  plots.size == size
    and (every plot in plots { 0 <= plot < count })
    and (every i in 0..plots.size {
      every j in 0..i { plots[j] < plots[i] }
    })
}

pub proof fn no_plot_appears_twice(count: Int, size: Int) {
  decreases count
  claim every sample in all_samples(count, size) { is_sample(sample, count, size) }

  if count > 0 {
    no_plot_appears_twice(count - 1, size)
    no_plot_appears_twice(count - 1, size - 1)
  }
}

pub proof fn each_sample_appears_once(plots: List<Int>, count: Int, size: Int) {
  decreases count
  claim all_samples(count, size).count_of(plots) == Int(is_sample(plots, count, size))

  if count > 0 {
    each_sample_appears_once(plots, count - 1, size)
    if plots.size > 0 {
      each_sample_appears_once(plots[..plots.size - 1], count - 1, size - 1)
    }

    count_with_last(all_samples(count - 1, size - 1), count - 1, plots)
  }
}

proof fn count_with_last(lists: [List<Int>], last: Int, wanted: List<Int>) {
  claim lists.map(list => list + [last]).count_of(wanted)
    == if wanted.size > 0 and wanted[wanted.size - 1] == last {
      lists.count_of(wanted[..wanted.size - 1])
    } else {
      0
    }
}

// The total of each sample that takes `size` of the first `count` values.
pub spec fn totals(values: [Int], count: Int, size: Int) -> [Int] {
  decreases count

  if count <= 0 {
    return if size == 0 { [0] } else { [] }
  }

  totals(values, count - 1, size)
    + shifted(totals(values, count - 1, size - 1), values.get(count - 1) else 0)
}

pub spec fn shifted(numbers: [Int], shift: Int) -> [Int] { numbers.map(number => number + shift) }

pub proof fn totals_belong_to_the_samples(values: [Int], count: Int, size: Int) {
  decreases count
  claim totals(values, count, size)
    == all_samples(count, size).map(sample => sample.sum(plot => values.get(plot) else 0))

  if count > 0 {
    totals_belong_to_the_samples(values, count - 1, size)
    totals_belong_to_the_samples(values, count - 1, size - 1)
  }
}

// Each number of one list added to each number of the other.
pub spec fn sums(firsts: [Int], seconds: [Int]) -> [Int] {
  seconds.flat_map(second => shifted(firsts, second))
}

// What each sample of `wanted` plots estimates for their type, times `scale`.
pub spec fn type_estimates(volumes: [Int], wanted: Int, scale: Int) -> [Int] {
  totals(volumes, volumes.size, wanted).map(total => total * weight(volumes.size, wanted, scale))
}

pub spec fn weight(plots: Int, wanted: Int, scale: Int) -> Int {
  if wanted > 0 { plots * scale / wanted } else { 0 }
}

// Each factor is its type's plots over the plots taken, and is the one that `estimates` uses.
pub spec fn are_factors(
  factors: [Fraction],
  types: [ForestType],
  takes: [Int],
  scale: Int,
) -> Bool {
  factors.size == types.size and takes.size == types.size and every i in 0..types.size {
    factors[i].is_ratio(types[i].plots.size, takes[i])
      and factors[i].is_ratio(weight(types[i].plots.size, takes[i], scale), scale)
  }
}

// What each of a plan's samples estimates for the first `count` types together, times `scale`.
pub spec fn estimates(types: [ForestType], takes: [Int], scale: Int, count: Int) -> [Int] {
  decreases count

  if not (0 < count <= min(types.size, takes.size)) { return [0] }
  sums(
    estimates(types, takes, scale, count - 1),
    type_estimates(types[count - 1].volumes(), takes[count - 1], scale),
  )
}

// The plan skips no type, and wants no more plots than a type has.
pub spec fn is_usable(types: [ForestType], takes: [Int]) -> Bool {
  takes.size == types.size and every i in 0..types.size { 1 <= takes[i] <= types[i].plots.size }
}

// The plan skips no type, and at this scale no estimate has to be rounded.
pub spec fn is_exact_plan(types: [ForestType], takes: [Int], scale: Int) -> Bool {
  takes.size == types.size and every i in 0..types.size {
    1 <= takes[i] <= types[i].plots.size and (types[i].plots.size * scale) % takes[i] == 0
  }
}

pub spec fn true_volume(types: [ForestType]) -> Int {
  types.sum(forest_type => forest_type.volumes().sum())
}

// A plan has samples, and their estimates average to the true volume exactly.
pub proof fn estimates_are_unbiased(types: [ForestType], takes: [Int], scale: Int, count: Int) {
  require is_exact_plan(types, takes, scale), 0 <= count <= types.size
  decreases count
  claim estimates(types, takes, scale, count).size > 0
  claim estimates(types, takes, scale, count).sum()
    == estimates(types, takes, scale, count).size * scale * true_volume(types[..count])

  if count > 0 {
    spec others = estimates(types, takes, scale, count - 1)
    spec volumes = types[count - 1].volumes()
    spec last = type_estimates(volumes, takes[count - 1], scale)
    estimates_are_unbiased(types, takes, scale, count - 1)
    type_is_unbiased(volumes, takes[count - 1], scale)
    sum_of_sums(others, last)
  }
}

pub spec fn sum_of_squares(numbers: [Int]) -> Int { numbers.sum(number => number * number) }

// The variance, which is the mean of the squares less the square of the mean, times the size
// squared.
pub spec fn scatter(numbers: [Int]) -> Int {
  numbers.size * sum_of_squares(numbers) - numbers.sum() * numbers.sum()
}

// An estimate is within tolerance if it's off by no more than that share of the true volume.
pub spec fn is_within(estimate: Int, truth: Int, tolerance: Fraction) -> Bool {
  max(estimate - truth, truth - estimate) * tolerance.denominator.value()
    <= tolerance.numerator.value() * truth
}

// A scale at which none of a usable plan's estimates has to be rounded: the product of its takes.
pub spec fn plain_scale(takes: [Int]) -> Int {
  decreases takes.size
  claim result >= 1

  last = takes.last() else return 1
  plain_scale(takes[..takes.size - 1]) * max(last, 1)
}

// This is the number of the plan's samples that are within tolerance, over the number of them all.
pub spec fn is_hit_rate(
  rate: Fraction,
  types: [ForestType],
  takes: [Int],
  tolerance: Fraction,
) -> Bool {
  scale = plain_scale(takes)
  all = estimates(types, takes, scale, types.size)
  is_exact_plan(types, takes, scale)
    and rate.denominator.value() == all.size
    and rate.numerator.value()
      == all.count(estimate => is_within(estimate, true_volume(types) * scale, tolerance))
}

// At least this share of the plan's samples are within tolerance.
pub spec fn is_accurate(
  types: [ForestType],
  takes: [Int],
  tolerance: Fraction,
  confidence: Fraction,
) -> Bool {
  scale = plain_scale(takes)
  all = estimates(types, takes, scale, types.size)
  hits = all.count(estimate => is_within(estimate, true_volume(types) * scale, tolerance))
  confidence.numerator.value() * all.size <= hits * confidence.denominator.value()
}

// What it costs to walk to each plot, times `unit`.
pub spec fn plot_costs(plots: [Plot], unit: Int) -> [Int] {
  plots.map(plot => plot.cost.numerator.value() * unit / max(plot.cost.denominator.value(), 1))
}

// What each of a plan's samples costs in the first `count` types together, times `unit`.
pub spec fn costs(types: [ForestType], takes: [Int], unit: Int, count: Int) -> [Int] {
  decreases count

  if not (0 < count <= min(types.size, takes.size)) { return [0] }
  plots = types[count - 1].plots
  sums(
    costs(types, takes, unit, count - 1),
    totals(plot_costs(plots, unit), plots.size, takes[count - 1]),
  )
}

// No plot's cost has to be rounded once it's multiplied by `unit`.
pub spec fn is_cost_unit(plots: [Plot], unit: Int) -> Bool {
  unit >= 1 and every plot in plots { unit % max(plot.cost.denominator.value(), 1) == 0 }
}

// This is the mean of the walking costs of all the plan's samples, with nothing rounded.
pub spec fn is_average_cost(cost: Fraction, types: [ForestType], takes: [Int]) -> Bool {
  unit = cost_unit(forest.all_plots(types))
  all = costs(types, takes, unit, types.size)
  is_cost_unit(forest.all_plots(types), unit) and cost.is_ratio(all.sum(), all.size * unit)
}

// On average, the plan's samples cost this much or more.
pub spec fn costs_at_least(types: [ForestType], takes: [Int], cost: Fraction) -> Bool {
  unit = cost_unit(forest.all_plots(types))
  all = costs(types, takes, unit, types.size)
  cost.numerator.value() * (all.size * unit) <= all.sum() * cost.denominator.value()
}

// On average, the plan's samples cost no more than the other plan's.
pub spec fn is_as_cheap(types: [ForestType], takes: [Int], other: [Int]) -> Bool {
  unit = cost_unit(forest.all_plots(types))
  ours = costs(types, takes, unit, types.size)
  theirs = costs(types, other, unit, types.size)
  ours.sum() * (theirs.size * unit) <= theirs.sum() * (ours.size * unit)
}

// The standard error of the plan's estimates is no larger than that of the other plan's.
pub spec fn is_as_precise(types: [ForestType], takes: [Int], other: [Int]) -> Bool {
  ours = estimates(types, takes, plain_scale(takes), types.size)
  theirs = estimates(types, other, plain_scale(other), types.size)
  scatter(ours) * square(theirs.size * plain_scale(other))
    <= scatter(theirs) * square(ours.size * plain_scale(takes))
}

pub spec fn square(number: Int) -> Int { number * number }
