// Guesses how much memory a plan will take, from the shapes of its tallies and without making them.
// It reads nothing from the machine, and Stet's floats give the same answers on all of them.
import big { Nat }
import ./forest { Forest, ForestType }
import ./halves { Shape }
import ./plan { Take }
import ./spread { Scale }

// These were fitted to measured runs. slow/sizes.py shows how well they still fit. An entry's
// count has about as many digits as the number of samples, and combining holds several copies of
// it.
const bytes_per_entry = 120.0
const bytes_per_digit = 1.0
const bytes_per_combined_digit = 2.0
const entries_per_line = 3.0

// What it takes to tally one type. `digits` is the logarithm of its number of samples.
data TypeForecast { shape: Shape, digits: F64, bytes: F64 }

// The most that the plan holds at once, rounded up. `scale` is its `spread.exact_scale`.
pub fn megabytes(forest: Forest, takes: [Take], scale: Scale, lists_all: Bool) -> Nat {
  require takes.size == forest.types.size

  types = List.filled_by(takes.size, i => of_type(forest.types[i], takes[i], scale))
  (left, right) = halves.shapes(types.map(each_type => each_type.shape))
  lines = if lists_all { left.combined(right).size } else { 0.0 }
  entries = left.size + right.size + entries_per_line * lines

  // The types are tallied one at a time, before they're combined.
  digits = types.sum(each_type => each_type.digits)
  var bytes = entries * (bytes_per_entry + bytes_per_combined_digit * digits)
  for each_type in types { bytes = max(bytes, each_type.bytes) }

  (big.Integer.from_float((bytes / 1e6).ceil()) else panic("a forecast is finite")).magnitude
}

// Follows `tally.of_samples`, which goes through the plots with a tally for each size of sample
// that it still needs. Only the longest of those is sized, so that this takes one step for each
// plot.
fn of_type(forest_type: ForestType, wanted: Take, scale: Scale) -> TypeForecast {
  require 1 <= wanted <= forest_type.plots.size

  volumes = forest_type.plots.map(plot => plot.volume).sorted()
  var sums: List<Int> = [0]  // Item i is the sum of the i smallest volumes.
  var step = 0, taken = 0, digits = 0.0, span = 0
  var size = 1.0, size_before_volume = 1.0, bytes = 0.0
  for at, volume in volumes {
    seen = at + 1
    sums.push(sums[at] + volume)
    step = step.gcd(volume - volumes[0])

    // The longest tally is the one whose samples are nearest to half of the plots so far.
    smallest = max(wanted - (volumes.size - seen), 0)
    largest = min(seen, wanted)
    nearest = (seen / 2).clamp(smallest, largest)
    digits += (F64(seen) / F64(if nearest > taken { nearest } else { seen - nearest })).log10()
    taken = nearest
    span = sums[seen] - sums[seen - taken] - sums[taken]

    // A plot adds no more totals than there were before the first plot of its volume. That keeps a
    // few odd or often repeated volumes from seeming to fill a wide span.
    if at > 0 and volume != volumes[at - 1] { size_before_volume = size }
    samples = F64(10).pow(digits).round()
    size = min(size + size_before_volume, min(samples, F64(span / max(step, 1) + 1)))
    entries = size * F64(largest - smallest + 1)
    bytes = max(bytes, entries * (bytes_per_entry + bytes_per_digit * digits))
  }

  weight = volumes.size * scale / wanted
  shape = Shape {
    size,
    span: F64(span * weight),
    step: if span == 0 { 0 } else { step.gcd(sums[wanted]) * weight },
  }

  TypeForecast { shape, digits, bytes }
}
