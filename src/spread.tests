import ./fraction { over, percent }
import ./listing
import ./trials { Stands, forest_with }

fn spread_of(stands: Stands) -> Spread {
  Spread.of(trials.forest_of(stands), trials.takes_of(stands))
}

fn in_parts(number: Int) -> Text { over(number, trials.parts).exact_text() }

fn shown(frequencies: [Frequency]) -> List<(Text, Text)> {
  frequencies.map(row => (row.estimate.exact_text(), "{row.count}"))
}

test "each type is scaled up by its own factor" {
  // The first type gives 1.5 times 3, 5 or 6, and the second gives twice 10 or 11.
  spread = Spread.of(forest_with([[1, 2, 4], [10, 11]]), [2, 1])
  expect shown(spread.frequencies()) == [
    ("24 1/2", "1"),
    ("26 1/2", "1"),
    ("27 1/2", "1"),
    ("29", "1"),
    ("29 1/2", "1"),
    ("31", "1"),
  ]
}

test "the spread matches a list of every sample" (stands: Stands) {
  spread = spread_of(stands)
  estimates = trials.estimates(stands)
  expect spread.sample_count() == natural(estimates.size)
  expect shown(spread.frequencies())
    == listing.frequencies(estimates).map(((estimate, count)) => (in_parts(estimate), count))
}

test "the mean estimate is the true volume" (stands: Stands) {
  expect spread_of(stands).mean().exact_text() == "{trials.true_volume(stands)}"
}

test "the variance matches a list of every sample" (stands: Stands) {
  truth = trials.true_volume(stands) * trials.parts
  estimates = trials.estimates(stands)
  squares = estimates.sum(estimate => (estimate - truth).pow(2))
  expected = over(squares, estimates.size * trials.parts.pow(2))
  expect spread_of(stands).variance().exact_text() == expected.exact_text()
}

test "totals that don't fit have no scale, and the largest that fit are exact" {
  largest = Int.max_value() / 2 - 1
  expect shown(Spread.of(forest_with([[0, largest]]), [1]).frequencies())
    == [("0", "1"), ("{2 * largest}", "1")]
  expect exact_scale(forest_with([[0, largest + 1]]).types, [1]) is none

  primes: List<Take> = [2, 3, 5, 7, 11, 13, 17, 19, 23, 29, 31, 37, 41, 43, 47, 53]
  forest = forest_with(primes.map(prime => List.filled(prime + 1, 0)))
  expect exact_scale(forest.types, primes) is none
}

// A type of `plots` plots, of which all but one are bare.
data Lopsided { plots: FewPlots, choice: u8, digits: u8, shift: Shift }
type FewPlots = Int where 1 <= it <= 7
type Shift = Int where 48 <= it <= 55
type Lopsideds = List<Lopsided> where 1 <= it.size <= 4

fn Lopsided.volume(self) -> Int { Int(@digits) << @shift }

fn Lopsided.wanted(self) -> Take { 1 + Int(@choice) % @plots }

test "near the limit, a plan is counted exactly or is too large, as NOTES.md says" (
  types: Lopsideds,
) {
  forest = forest_with(types.map(group => List.filled(group.plots - 1, 0) + [group.volume()]))
  takes = types.map(group => group.wanted())
  var parts = 1
  while types.any(group => group.plots * parts % group.wanted() != 0) { parts += 1 }

  var ceiling: i128 = 0, highest: i128 = 0
  for group in types {
    ceiling += (i128(group.volume()) + 1) * group.plots * parts
    highest += i128(group.volume()) * group.plots * parts / group.wanted()
  }

  if ceiling > Int.max_value() {
    expect exact_scale(forest.types, takes) is none
    return
  }

  spread = Spread.of(forest, takes)
  expect spread.highest() == over(Int(highest), parts)
  expect spread.mean().exact_text() == "{types.sum(group => group.volume())}"
  expect spread.bands().size <= 20
}

fn score(too_low: Int, within: Int, too_high: Int) -> Score {
  Score { too_low: natural(too_low), within: natural(within), too_high: natural(too_high) }
}

test "an estimate that's off by exactly the tolerance is within it" {
  spread = Spread.of(forest_with([[45, 55]]), [1])  // The estimates are 90 and 110.
  expect spread.score(natural(100), percent(10)) == score(0, 2, 0)

  just_under = Fraction.parse("0.0999999999999999999999999") else panic("that's a number")
  expect spread.score(natural(100), just_under) == score(1, 0, 1)
}

test "a forest with no timber is always estimated exactly" {
  expect Spread.of(forest_with([[0, 0, 0]]), [2]).score(natural(0), percent(0)) == score(0, 3, 0)
}

test "the score matches a list of every sample" (stands: Stands, tolerance: u8) {
  truth = trials.true_volume(stands)
  errors = trials.estimates(stands).map(estimate => 100 * (estimate - truth * trials.parts))
  allowed = truth * trials.parts * Int(tolerance)
  expect spread_of(stands).score(natural(truth), percent(tolerance)) == score(
    errors.count(error => error < -allowed),
    errors.count(error => error.abs() <= allowed),
    errors.count(error => error > allowed),
  )
}

test "the bands and the extremes match a list of every sample" (stands: Stands) {
  spread = spread_of(stands)
  estimates = trials.estimates(stands).sorted()
  expect spread.lowest().exact_text() == in_parts(estimates[0])
  expect spread.highest().exact_text() == in_parts(estimates[estimates.size - 1])

  bands = spread.bands()
  expect bands.size <= 20
  var counted = 0
  for i, band in bands {
    from = ("{band.from}".to_int() else panic("an edge is small")) * trials.parts
    below = ("{band.below}".to_int() else panic("an edge is small")) * trials.parts
    inside = estimates.count(estimate => from <= estimate < below)
    expect band.count == natural(inside)
    expect i == 0 or band.from == bands[i - 1].below
    counted += inside
  }

  expect counted == estimates.size
}

test "the last band may end above the largest Int" {
  bands = Spread.of(forest_with([[0, Int.max_value() / 2 - 1]]), [1]).bands()
  expect bands.size == 19 and "{bands[18].below} {bands[18].count}" == "9500000000000000000 1"
}

test "a few estimates are listed only if they're few once combined" {
  spread = Spread.of(forest_with([[1, 2, 4], [10, 11]]), [2, 1])
  expect spread.few_frequencies(6) == spread.frequencies()
  expect spread.few_frequencies(each(2, 5)) is none
}
