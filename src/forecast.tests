import ./fraction { natural }
import ./tally
import ./trials { Stands, forest_with }

fn forecast(forest: Forest, takes: [Take], lists_all: Bool = false) -> Int {
  scale = spread.exact_scale(forest.types, takes) else panic("the plan can be counted")
  "{megabytes(forest, takes, scale, lists_all)}".to_int() else panic("the forecast is small")
}

// Volumes below `limit`, with no pattern that would make their totals line up.
fn scattered(count: Size, limit: Int) -> List<Int> {
  List.filled_by(count, i => (i + 7).pow(5) % limit * 7919 % limit)
}

// Volumes are `base` and a multiple of `step`, and small multiples often repeat.
data Sketch { multiples: Multiples, cap: u8, step: u8, base: u8, choice: u8 }
type Multiples = List<u16> where 1 <= it.size <= 12

test "a type's tally has the forecast span and step, and is no longer" (sketch: Sketch) {
  volumes = sketch.multiples.map(
    n => Int(sketch.base) + Int(n) % (1 << (Int(sketch.cap) % 17)) * Int(sketch.step)
  )
  wanted = 1 + Int(sketch.choice) % volumes.size
  guess = of_type(forest_with([volumes]).types[0], wanted, wanted)

  counted = tally.of_samples(volumes.map(volume => tally.Total(volume * volumes.size)), wanted)
  shape = halves.shape_of(counted)
  expect guess.shape.span == shape.span and guess.shape.step == shape.step
  expect guess.shape.size >= shape.size
  expect "{F64(10).pow(guess.digits).round()}" == "{tally.sample_count(counted)}"
}

test "a small forest takes a megabyte, or a few with every estimate" (stands: Stands) {
  forest = trials.forest_of(stands)
  expect forecast(forest, trials.takes_of(stands)) == 1
  expect forecast(forest, trials.takes_of(stands), lists_all: true) <= 5
}

test "there are no more totals than samples, however wide the volumes" {
  forest = forest_with([scattered(200, 1_000_000_007)])
  expect forecast(forest, [each(1, 199, 200)]) == 1

  // That's 1,313,400 samples, at 132.2 bytes each, and three times as much again to list them.
  expect forecast(forest, [3], lists_all: true) == 695
}

test "volumes that are all round take no more than in coarser units" {
  volumes = [scattered(83, 401), scattered(61, 409), scattered(47, 419)]
  coarse = forecast(forest_with(volumes), [12, 9, 7])
  expect coarse > 100
  expect forecast(forest_with(volumes.map(group => group.map(v => v * 1000))), [12, 9, 7]) == coarse
}

test "one huge volume, or a few that repeat, don't fill their span" {
  expect forecast(forest_with([scattered(83, 401) + [1_000_000_000]]), [12]) < 20

  classes = [0, 1_234_567, 7_654_321]
  expect forecast(forest_with([List.filled_by(60, i => classes[i % 3])]), [20]) < 20
}

test "tallying one type can take far more than its finished tally" {
  forest = forest_with([scattered(100, 10_007)])
  finished = of_type(forest.types[0], 50, 1).shape.size * bytes_per_entry / 1e6
  expect F64(forecast(forest, [50])) > 10.0 * finished
}

test "a plan with more samples than a float can hold has a forecast" {
  forest = forest_with([scattered(3000, 1_000_000_007)])
  expect megabytes(forest, [1500], 1, false).compare(natural(1_000_000_000)) > 0
}
