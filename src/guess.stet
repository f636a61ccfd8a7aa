// Guesses which efficient plan to count next, so that few are counted. A bad guess only costs time.
// Stet's floats give the same answers on every machine, so the guesses do too.
import ./efficient { Efficient }
import ./forest { Forest, ForestType }
import ./fraction { Fraction, float_ratio }

// After this many tries, the guesses are made to take ever longer strides.
const trusted_tries = 4

// Takes the estimates to follow a bell curve, and corrects that by the last plan that was counted.
pub type Guesser {
  reaches: List<List<Reach>>,  // For each type.
  confidence: F64,
  tolerance: F64,  // As a volume.
  margin: F64,     // The same, or whatever would explain the last count.
  tries: Int = 0,
}

pub fn Guesser.new(forest: Forest, tolerance: Fraction, confidence: Fraction) -> Guesser {
  margin = to_float(tolerance.mul(Fraction.whole(forest.true_volume())))
  Guesser {
    reaches: forest.types.map(forest_type => reaches_of(forest_type)),
    confidence: to_float(confidence),
    tolerance: margin,
    margin,
  }
}

// A place that's after `low` and before `high`.
pub fn Guesser.between(self, plans: [Efficient], low: Int, high: Int) -> Int {
  require high - low >= 2
  claim low < result < high

  stride = @stride((high - low) / 2)
  @best(plans).clamp(low + stride, high - stride)
}

// Whether the guess between `low` and the end of the plans could change if dearer ones were added.
pub fn Guesser.needs_more(self, plans: [Efficient], low: Int) -> Bool {
  // With more plans there could be room for a longer stride, so it mustn't be cut to fit these. Any
  // stride that's longer than the whole list gives the same answer, so it can stop growing there.
  longer_than_list = plans.size + 1
  stride = @stride(longer_than_list)
  max(@best(plans), low + stride) + stride > plans.size
}

// The first plan that seems accurate often enough, or the end of the plans if none does.
fn Guesser.best(self, plans: [Efficient]) -> Int {
  wanted = errors_holding(@confidence)
  by_curve = plans.partition_point(found => found.standard_error * wanted > @margin)
  first_certain = plans.find_where(found => @is_certain(found)) else plans.size
  if @confidence < 1.0 { min(by_curve, first_certain) } else { first_certain }
}

// The least distance that a guess keeps from each end of its range. If the curve fits badly, it
// doubles with each try, up to `longest`, so that in the end each try halves what's left.
fn Guesser.stride(self, longest: Int) -> Int {
  require longest >= 1
  claim 1 <= result <= longest

  var stride = 1
  for _ in trusted_tries..@tries + 1 { stride = min(stride * 2, longest) }

  stride
}

pub fn Guesser.learn(edit self, tried: Efficient, hit_rate: Fraction) {
  @tries += 1

  // A share of none or all doesn't show how far off the plan is.
  share = to_float(hit_rate)
  if 0.0 < share < 1.0 { @margin = tried.standard_error * errors_holding(share) }
}

// How many standard errors each side of a bell curve's middle hold this share of it.
fn errors_holding(share: F64) -> F64 {
  var low = 0.0, high = 10.0
  for _ in 0..50 {
    middle = (low + high) / 2.0
    if (middle / F64(2).sqrt()).erf() < share { low = middle } else { high = middle }
  }

  low
}

// The plan seems to have every sample within tolerance.
fn Guesser.is_certain(self, found: Efficient) -> Bool {
  var under = 0.0, over = 0.0
  for i, wanted in found.takes {
    under += @reaches[i][wanted - 1].under
    over += @reaches[i][wanted - 1].over
  }

  max(under, over) <= @tolerance
}

// How far a type's lowest and highest estimates are from its true volume.
data Reach { under: F64, over: F64 }

// Item i is for taking i + 1 plots. If a take has no error, both are exactly 0.
fn reaches_of(forest_type: ForestType) -> List<Reach> {
  volumes = forest_type.plots.map(plot => plot.volume).sorted()
  count = volumes.size
  var sums: List<F64> = [0.0]  // Item i is what the i smallest have over the very smallest.
  for at, volume in volumes { sums.push(sums[at] + F64(volume - volumes[0])) }

  List.filled_by(count, i => {
    factor = F64(count) / F64(i + 1)
    Reach {
      under: sums[count] - sums[i + 1] * factor,
      over: (sums[count] - sums[count - (i + 1)]) * factor - sums[count],
    }
  })
}

fn to_float(number: Fraction) -> F64 { float_ratio(number.numerator, number.denominator) }
