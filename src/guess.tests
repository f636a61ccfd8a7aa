import ./at_least { AtLeast }
import ./efficient
import ./fraction { percent }

const coarse_plots: [u8] = embed "../test/forests/tract-in-20s.csv"

fn coarse_tract() -> Forest { Forest.parse(coarse_plots.utf8_lossy()) }

fn coarse_plans() -> List<Efficient> { efficient.all_plans(coarse_tract(), AtLeast.of(1)) }

// The places that are tried, if the plans from `first_accurate` on have one share, and those before
// it have another.
fn tries(
  take guesser: Guesser,
  plans: [Efficient],
  first_accurate: Int,
  before: Int,
  after: Int,
) -> List<Int> {
  var low = -1, high = plans.size, tried = List<Int>()
  while high - low > 1 {
    place = guesser.between(plans, low, high)
    tried.push(place)
    guesser.learn(plans[place], percent(if place < first_accurate { before } else { after }))
    if place < first_accurate { low = place } else { high = place }
  }

  tried
}

fn guesser_for(tolerance: Int, confidence: Int) -> Guesser {
  Guesser(coarse_tract(), percent(tolerance), percent(confidence))
}

test "a bell curve's widths are the textbook's" {
  expect [0.0, 0.9, 0.95, 0.99].map(share => errors_holding(share).to_fixed(3))
    == ["0.000", "1.645", "1.960", "2.576"]
}

test "however badly the curve fits, it takes about twice a bisection's tries at most" {
  guesser = guesser_for(10, 90)
  plans = coarse_plans()
  (before, after) = each((0, 100), (89, 90), (1, 90), (89, 99), (89, 100))
  expect 1024 < plans.size <= 2048
  for first_accurate in 0..plans.size by 7 {
    expect tries(guesser, plans, first_accurate, before, after).size <= trusted_tries + 2 * 11
  }
}

test "a goal that anything meets starts at the cheapest plan" {
  (tolerance, confidence) = each((10, 0), (0, 0), (900, 100))
  expect tries(guesser_for(tolerance, confidence), coarse_plans(), 0, 0, 100) == [0]
}

test "a goal that allows no error starts at the dearest plan" {
  guesser = guesser_for(0, each(50, 100))
  plans = coarse_plans()
  dearest = plans.size - 1
  expect tries(guesser, plans, dearest, 0, 100) == [dearest, dearest - 1]
}

test "unless it needs more plans, a guess from the first few is the same as from them all" {
  plans = coarse_plans()
  (tolerance, confidence) = each((10, 90), (30, 50), (60, 100), (900, 90))
  guesser = Guesser { ..guesser_for(tolerance, confidence), tries: each(0, 4, 7) }
  low = each(-1, 3, 200)
  for size in low + 1..plans.size {
    if not guesser.needs_more(plans[..size], low) {
      expect guesser.between(plans[..size], low, size) == guesser.between(plans, low, plans.size)
    }
  }

  expect not guesser.needs_more(plans[..plans.size * 3 / 4], low)
}

test "a type's reach is that of its lowest and highest estimates" {
  tract = Forest.parse("plot,type,volume,cost\na,oak,31,1\nb,oak,10,1\nc,oak,25,1")
  expect reaches_of(tract.types[0]).map(reach => "{reach.under} {reach.over}")
    == ["36 27", "13.5 18", "0 0"]
}
