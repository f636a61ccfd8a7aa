import ./listing
import ./trials { Stands }

fn spread_of(stands: Stands) -> Spread {
  Spread.of(trials.forest_of(stands), trials.takes_of(stands))
}

fn in_parts(number: Int) -> Text {
  Fraction { numerator: natural(number), denominator: natural(trials.parts) }.exact_text()
}

fn forest_with(volumes: [List<Int>]) -> Forest {
  Forest {
    types: volumes.map(group => ForestType {
      name: "",
      volumes: group.map(volume => forest.Volume(volume)),
      cost: Fraction.whole(Nat.zero()),
    }),
  }
}

fn shown(frequencies: [Frequency]) -> List<(Text, Text)> {
  frequencies.map(row => (row.estimate.exact_text(), "{row.count}"))
}

test "each type is scaled up by its own factor" {
  // The first type gives 1.5 times 3, 5 or 6, and the second gives twice 10 or 11.
  spread = Spread.of(forest_with([[1, 2, 4], [10, 11]]), [2, 1])
  expect shown(spread.frequencies()) == [
    ("24 1/2", "1"),
    ("26 1/2", "1"),
    ("27 1/2", "1"),
    ("29", "1"),
    ("29 1/2", "1"),
    ("31", "1"),
  ]
}

test "the spread matches a list of every sample" (stands: Stands) {
  spread = spread_of(stands)
  estimates = trials.estimates(stands)
  expect spread.sample_count() == natural(estimates.size)
  expect shown(spread.frequencies())
    == listing.frequencies(estimates).map(((estimate, count)) => (in_parts(estimate), count))
}

test "the mean estimate is the true volume" (stands: Stands) {
  expect spread_of(stands).mean().exact_text() == "{trials.true_volume(stands)}"
}

test "totals that don't fit are refused, and the largest that fit are exact" {
  largest = Int.max_value() / 2 - 1
  expect shown(Spread.of(forest_with([[0, largest]]), [1]).frequencies())
    == [("0", "1"), ("{2 * largest}", "1")]
  expect Spread.of(forest_with([[0, largest + 1]]), [1]) fails TooLarge {}

  primes: List<Take> = [2, 3, 5, 7, 11, 13, 17, 19, 23, 29, 31, 37, 41, 43, 47, 53]
  expect Spread.of(
    forest_with(primes.map(prime => List.filled(prime + 1, 0))),
    primes,
  ) fails TooLarge {}
}
