// The estimates that all of a plan's samples would give.
//
// A sample scales each type's sampled volume up by (plots in the type / plots taken), and adds the
// results. To keep that exact in whole numbers, a sample's *total* is its estimate times `scale`.
part proofs/bands, proofs/scores

import big { Nat }
import ./forest { Forest, ForestType }
import ./fraction { Fraction, natural }
import ./halves
import ./plan { Take }
import ./samples { is_within }
import ./tally { Tally, has_no_zero, is_rising, listed }

const max_bands = 20

// The forest's types are shared between two tallies, and a sample is one from each. Combining them
// could take as many entries as the product of their sizes, and most questions don't need that.
pub type Spread {
  pub readonly scale: Scale,
  pub readonly factors: List<Fraction>,  // What each type's sampled volume was multiplied by.
  longer: Tally,
  shorter: Tally,
}
  claim is_rising(@longer)
    and is_rising(@shorter)
    and has_no_zero(@longer)
    and has_no_zero(@shorter)

// The total of each sample.
pub spec fn Spread.totals(self) -> [Int] { samples.sums(listed(@longer), listed(@shorter)) }

pub type Scale = Int where it >= 1

// How many samples give this estimate.
pub data Frequency { estimate: Fraction, count: Nat }

// How many samples give an estimate that's at least `from`, and less than `below`.
pub data Band { from: Nat, below: Nat, count: Nat }

// How many samples miss the tolerance on each side, and how many don't.
pub data Score { too_low: Nat, within: Nat, too_high: Nat }

// The plan has to have an `exact_scale`, which is one of `oversize`'s checks.
pub fn Spread.of(forest: Forest, takes: [Take]) -> Spread {
  require takes.size == forest.types.size
  require every i, forest_type in forest.types { 1 <= takes[i] <= forest_type.plots.size }

  // Every possible sample is counted once, under its own estimate, and nothing is rounded.
  claim samples.is_exact_plan(forest.types, takes, result.scale)
    and is_permutation(
      result.totals(),
      samples.estimates(forest.types, takes, result.scale, takes.size),
    )

  claim samples.are_factors(result.factors, forest.types, takes, result.scale)
  claim exact_scale(forest.types, takes) == some(result.scale)

  scale =
    exact_scale(forest.types, takes) else panic("a plan's size is checked before it's counted")
  tallies = List.filled_by(takes.size, i => type_tally(forest.types[i], takes[i], scale))
  proof samples.estimates_are_all_sums(forest.types, takes, scale, tallies.map(t => listed(t)))
  var (left, right) = halves.of(tallies)
  if left.size < right.size { swap(edit left, edit right) }

  factors = List.filled_by(takes.size, i => Fraction {
    numerator: natural(weight_of(forest.types[i], takes[i], scale)),
    denominator: natural(scale),
  })

  Spread { scale, factors, longer: left, shorter: right }
}

// The factor that a type is scaled up by, times `scale`.
fn weight_of(forest_type: ForestType, wanted: Take, scale: Scale) -> Int {
  require wanted >= 1

  forest_type.plots.size * scale / wanted
}

// What one type adds to a sample's total, in each of the ways to take `wanted` of its plots.
fn type_tally(forest_type: ForestType, wanted: Take, scale: Scale) -> Tally {
  require wanted >= 1
  claim tally.tallies(result, samples.type_estimates(forest_type.volumes(), wanted, scale))
  claim has_no_zero(result)

  weight = weight_of(forest_type, wanted, scale)
  values: List<tally.Total> = forest_type.plots.map(plot => plot.volume * weight)
  proof samples.weighted_totals(forest_type.volumes(), values, weight, values.size, wanted)
  tally.of_samples(values, wanted)
}

// The least common denominator of the factors that the types are scaled up by, or none if the
// plan's totals wouldn't fit in an Int.
pub fn exact_scale(types: [ForestType], takes: [Take]) -> Scale? {
  require takes.size == types.size, every wanted in takes { wanted >= 1 }
  claim if result is some(found) {
    every i in 0..types.size { (types[i].plots.size * found) % takes[i] == 0 }
  }

  var scale: Scale = 1
  for i, forest_type in types {
    denominator = takes[i] / takes[i].gcd(forest_type.plots.size)
    scale = try scale.checked_mul(denominator / denominator.gcd(scale))
  }

  if totals_fit(types, scale) { scale } else { none }
}

// No estimate is higher than if every plot were like its type's largest. Adding 1 to that volume
// leaves room for the type's weight too.
fn totals_fit(types: [ForestType], scale: Scale) -> Bool {
  var highest = Nat.zero()
  for forest_type in types {
    largest = forest_type.plots.max_by(plot => plot.volume) else panic("a type has a plot")
    ceiling = natural(largest.volume).add(natural(1))
    highest = highest.add(ceiling.mul(natural(forest_type.plots.size)))
  }

  highest.mul(natural(scale)).compare(natural(Int.max_value())) <= 0
}

pub fn Spread.sample_count(self) -> Nat {
  claim result.value() == @totals().size

  proof samples.sum_of_sums(listed(@longer), listed(@shorter))
  tally.sample_count(@longer).mul(tally.sample_count(@shorter))
}

// There's one row for each different estimate, from the lowest to the highest, with the number of
// samples that give it.
pub spec fn Spread.is_listed_by(self, rows: [Frequency]) -> Bool {
  (every row in rows {
    row.estimate.denominator.value() == @scale
      and row.count.value() == @totals().count_of(row.estimate.numerator.value())
      and row.count.value() > 0
  })
    and (every total in @totals() {
      any row in rows { row.estimate.numerator.value() == total }
    })
    and (every i in 1..rows.size {
      rows[i - 1].estimate.numerator.value() < rows[i].estimate.numerator.value()
    })
}

pub fn Spread.frequencies(self) -> List<Frequency> {
  claim @is_listed_by(result)

  combined = tally.combine(@longer, @shorter)
  proof tally.entries_are_counts(combined, @totals())
  combined.map(entry => Frequency { estimate: @estimate(entry.total), count: entry.count })
}

// The same, or none if there are more than `most` different estimates.
pub fn Spread.few_frequencies(self, most: Int) -> List<Frequency>? {
  claim if result is some(rows) { @is_listed_by(rows) and rows.size <= most }

  // Combining tallies never shortens them, so a long one needn't be tried.
  if @longer.size > most { return none }

  all = @frequencies()
  if all.size > most { none } else { all }
}

pub spec fn Band.holds(self, total: Int, scale: Int) -> Bool {
  @from.value() * scale <= total < @below.value() * scale
}

// Groups the estimates into at most `max_bands` bands of the same round width.
pub fn Spread.bands(self) -> List<Band> {
  claim every band in result {
    band.count.value() == @totals().count(total => band.holds(total, @scale))
  }

  // The bands leave no gap and don't overlap, and no sample falls outside them.
  claim every i in 1..result.size { result[i].from.value() == result[i - 1].below.value() }
  claim result.sum(band => band.count.value()) == @totals().size

  claim 1 <= result.size <= 20
  claim every band in result {
    band.below.value() - band.from.value() == result[0].below.value() - result[0].from.value()
  }

  low = @lowest_total() / @scale
  high = @highest_total() / @scale
  width = band_width(low, high)
  first = low / width
  edges = List.filled_by(high / width - first + 2, i => natural(first + i).mul(natural(width)))
  below = tally.count_pairs_below(@longer, @shorter, edges.map(edge => edge.mul(natural(@scale))))
  bands = List.filled_by(edges.size - 1, i => Band {
    from: edges[i],
    below: edges[i + 1],
    count: difference(below[i + 1], below[i]),
  })

  prove every i in 0..edges.size { edges[i].value() == (first + i) * width }
  prove every i in 0..edges.size {
    below[i].value() == @totals().count(total => total < edges[i].value() * @scale)
  }

  prove every i in 0..bands.size {
    bands[i].count.value() == @totals().count(total => bands[i].holds(total, @scale))
  } by {
    count_in_band(@totals(), bands[i], @scale)
  }

  prove every total in @totals() {
    edges[0].value() * @scale <= total < edges[edges.size - 1].value() * @scale
  } by {
    edges_surround(total, @lowest_total(), @highest_total(), @scale, width)
  }

  prove below[0].value() == 0
  prove below[bands.size].value() == @totals().size
  proof differences_add_up(bands, below)
  bands
}

// The first of 1, 2, 5, 10, 20, 50 and so on that needs few enough bands.
fn band_width(low: Int, high: Int) -> Int {
  claim result >= 1 and high / result - low / result < max_bands

  var power = 1
  loop {
    for width in [power, 2 * power, 5 * power] {
      if high / width - low / width < max_bands { return width }
    }

    power *= 10
  }
}

// Some sample gives this estimate, and none gives a lower one.
pub fn Spread.lowest(self) -> Fraction {
  claim result.denominator.value() == @scale and @totals().has(result.numerator.value())
  claim every total in @totals() { result.numerator.value() <= total }

  @estimate(@lowest_total())
}

pub fn Spread.highest(self) -> Fraction {
  claim result.denominator.value() == @scale and @totals().has(result.numerator.value())
  claim every total in @totals() { total <= result.numerator.value() }

  @estimate(@highest_total())
}

fn Spread.lowest_total(self) -> Int {
  claim @totals().has(result) and every total in @totals() { result <= total }

  proof tally.ends_add_up_to_extremes(@longer, @shorter)
  @longer[0].total + @shorter[0].total
}

fn Spread.highest_total(self) -> Int {
  claim @totals().has(result) and every total in @totals() { total <= result }

  proof tally.ends_add_up_to_extremes(@longer, @shorter)
  @longer[@longer.size - 1].total + @shorter[@shorter.size - 1].total
}

// The average of all the samples' estimates.
pub fn Spread.mean(self) -> Fraction {
  claim result.numerator.value() == @totals().sum()
  claim result.denominator.value() == @totals().size * @scale

  proof samples.sum_of_sums(listed(@longer), listed(@shorter))
  from_longer = tally.sum_of_totals(@longer).mul(tally.sample_count(@shorter))
  from_shorter = tally.sum_of_totals(@shorter).mul(tally.sample_count(@longer))
  Fraction {
    numerator: from_longer.add(from_shorter),
    denominator: @sample_count().mul(natural(@scale)),
  }
}

// The square of the standard error. The two tallies are independent, so their variances add.
pub fn Spread.variance(self) -> Fraction {
  claim result.is_ratio(
    samples.scatter(@totals()),
    @totals().size * @totals().size * @scale * @scale,
  )

  proof samples.sum_of_sums(listed(@longer), listed(@shorter))
  proof samples.scatter_of_sums(listed(@longer), listed(@shorter))
  unit = @estimate(1)
  of_totals = tally.variance(@longer).add(tally.variance(@shorter))
  prove of_totals.is_ratio(samples.scatter(@totals()), @totals().size * @totals().size)
  of_totals.mul(unit).mul(unit)
}

// A miss is too low if it's below the truth, and too high if it's above.
pub spec fn Score.counts(self, totals: [Int], truth: Int, tolerance: Fraction) -> Bool {
  @within.value() == totals.count(total => is_within(total, truth, tolerance))
    and @too_low.value()
      == totals.count(total => total < truth and not is_within(total, truth, tolerance))
    and @too_high.value()
      == totals.count(total => total > truth and not is_within(total, truth, tolerance))
}

pub fn Spread.score(self, true_volume: Nat, tolerance: Fraction) -> Score {
  claim result.counts(@totals(), true_volume.value() * @scale, tolerance)
  claim result.too_low.value() + result.within.value() + result.too_high.value() == @totals().size

  // Totals are whole numbers, so rounding the margin down shuts none out.
  center = true_volume.mul(natural(@scale))
  margin = tolerance.mul(Fraction.whole(center)).floor()
  first_within = center.checked_sub(margin) else Nat.zero()  // No total is negative.
  first_too_high = center.add(margin).add(natural(1))

  prove margin.value()
    == tolerance.numerator.value() * center.value() / tolerance.denominator.value()
  prove every total in @totals() {
    is_within(total, center.value(), tolerance)
      == (first_within.value() <= total < first_too_high.value())
  } by {
    tally.no_sum_is_negative(@longer, @shorter, total)
    margin_is_exact(max(total - center.value(), center.value() - total), center.value(), tolerance)
  }

  below = tally.count_pairs_below(@longer, @shorter, [first_within, first_too_high])
  Score {
    too_low: below[0],
    within: difference(below[1], below[0]),
    too_high: difference(@sample_count(), below[1]),
  }
}

fn difference(larger: Nat, smaller: Nat) -> Nat {
  larger.checked_sub(smaller) else panic("a higher limit has no fewer samples below it")
}

fn Spread.estimate(self, total: tally.Total) -> Fraction {
  Fraction { numerator: natural(total), denominator: natural(@scale) }
}
