// The variance of a type's estimates, from the textbook's formula and without counting any samples.
// The types are sampled independently, so a plan's variance is the sum of its types'.
import big { Nat }
import ./forest { ForestType }
import ./fraction { Fraction, natural }
import ./samples

// Item i is for taking i + 1 of the type's plots.
pub fn of_each_take(forest_type: ForestType) -> List<Fraction> {
  claim are_type_variances(result, forest_type.volumes())

  count = forest_type.plots.size
  scatter = scatter_of(forest_type)

  // A lone plot has no scatter, so any denominator will do for it.
  variances = List.filled_by(count, i => Fraction {
    numerator: scatter.mul(natural(count - (i + 1))),
    denominator: natural(max(count - 1, 1)).mul(natural(i + 1)),
  })

  prove every i in 0..count { is_type_variance(variances[i], forest_type.volumes(), i + 1) } by {
    formula_holds(variances[i], forest_type.volumes(), i + 1)
  }

  variances
}

pub spec fn are_type_variances(variances: [Fraction], volumes: [Int]) -> Bool {
  variances.size == volumes.size
    and every i in 0..volumes.size { is_type_variance(variances[i], volumes, i + 1) }
}

// This is the variance of the samples' totals, once they're scaled up to the whole type.
pub spec fn is_type_variance(variance: Fraction, volumes: [Int], wanted: Int) -> Bool {
  all = samples.totals(volumes, volumes.size, wanted)
  variance.is_ratio(
    samples.scatter(all) * volumes.size * volumes.size,
    all.size * all.size * wanted * wanted,
  )
}

proof fn formula_holds(variance: Fraction, volumes: [Int], wanted: Int) {
  require 1 <= wanted <= volumes.size
  require variance.numerator.value() == samples.scatter(volumes) * (volumes.size - wanted)
  require variance.denominator.value() == max(volumes.size - 1, 1) * wanted
  claim is_type_variance(variance, volumes, wanted)

  samples.scatter_of_totals(volumes, wanted)
}

// The variance of the plots' volumes, times the square of their number.
fn scatter_of(forest_type: ForestType) -> Nat {
  claim result.value() == samples.scatter(forest_type.volumes())

  var sum = Nat.zero(), squares = Nat.zero()
  for at, plot in forest_type.plots {
    invariant sum.value() == forest_type.volumes()[..at].sum()
    invariant squares.value() == samples.sum_of_squares(forest_type.volumes()[..at])

    volume = natural(plot.volume)
    sum = sum.add(volume)
    squares = squares.add(volume.mul(volume))
  }

  squares.mul(natural(forest_type.plots.size)).checked_sub(sum.mul(sum))
    else panic("a variance isn't negative")
}
