// The variance of a type's estimates, from the textbook's formula and without counting any samples.
// The types are sampled independently, so a plan's variance is the sum of its types'.
import big { Nat }
import ./forest { ForestType }
import ./fraction { Fraction, natural }

// Item i is for taking i + 1 of the type's plots.
pub fn of_each_take(forest_type: ForestType) -> List<Fraction> {
  count = forest_type.plots.size
  scatter = scatter_of(forest_type)

  // A lone plot has no scatter, so any denominator will do for it.
  List.filled_by(count, i => Fraction {
    numerator: scatter.mul(natural(count - (i + 1))),
    denominator: natural(max(count - 1, 1)).mul(natural(i + 1)),
  })
}

// The variance of the plots' volumes, times the square of their number.
fn scatter_of(forest_type: ForestType) -> Nat {
  var sum = Nat.zero(), squares = Nat.zero()
  for plot in forest_type.plots {
    volume = natural(plot.volume)
    sum = sum.add(volume)
    squares = squares.add(volume.mul(volume))
  }

  squares.mul(natural(forest_type.plots.size)).checked_sub(sum.mul(sum))
    else panic("a variance isn't negative")
}
