import ./fraction

fn multiples_of(step: Int) -> Tally {
  tally.of_samples(List.filled_by(50, i => tally.Total(i * step)), 1)
}

// The number of entries in each half.
fn sizes(tallies: [Tally]) -> List<Int> {
  (left, right) = of(tallies)
  [Int(left.size), Int(right.size)].sorted()
}

test "tallies whose totals line up go in the same half" {
  tallies = [multiples_of(1000), multiples_of(1001), multiples_of(1001), multiples_of(2000)]
  expect sizes(tallies) == [99, 148]
}

test "there can be more types than are searched" {
  (left, right) = of(List.filled(70, multiples_of(1)))
  expect tally.sample_count(left).mul(tally.sample_count(right)) == fraction.natural(50).pow(70)
}

test "large types are kept apart even if they come after a dozen small ones" {
  single = tally.of_samples([7], 1)
  large = [multiples_of(1000), single, multiples_of(1031), single, multiples_of(1723)]
  expect sizes(List.filled(12, single) + large) == [50, 2500]
}

// A tally of `size` totals that are `step` apart, and where its type comes when they're reordered.
data Sketch { size: SketchSize, step: Step, place: u8 }
type SketchSize = Int where 1 <= it <= 6
type Step = Int where 1 <= it <= 200

fn half_sizes(sketches: [Sketch]) -> List<Int> {
  sizes(sketches.map(sketch => {
    tally.of_samples(List.filled_by(sketch.size, i => tally.Total(i * sketch.step)), 1)
  }))
}

test "the order of the types doesn't change the size of the halves" (
  sketches: [Sketch; 18],
  count: u8,
) {
  some_types = sketches[..sketches.size - Int(count) % sketches.size]
  reordered = some_types.sorted_by(sketch => sketch.place)
  expect half_sizes(reordered).sum() == half_sizes(some_types).sum()
}

test "four large types go two to a half, among any number of small ones" (
  places: [u8; 4],
  small: u8,
) {
  var sketches = List.filled(Int(small) % 40, Sketch { size: 1, step: 1, place: 0 })
  for i, step in [101, 127, 163, 199] {
    sketches.insert(Int(places[i]) % (sketches.size + 1), Sketch { size: 6, step, place: 0 })
  }

  expect half_sizes(sketches) == [36, 36]
}
