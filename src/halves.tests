fn multiples_of(step: Int) -> Tally {
  tally.of_samples(List.filled_by(50, i => tally.Total(i * step)), 1)
}

test "tallies whose totals line up go in the same half" {
  sides = choose([multiples_of(1000), multiples_of(1001), multiples_of(1001), multiples_of(2000)])
  expect sides == [false, true, true, false]
}

test "there can be more types than are searched" {
  expect choose(List.filled(70, multiples_of(1))).size == 70
}

test "large types are kept apart even if they come after a dozen small ones" {
  single = tally.of_samples([7], 1)
  sides = choose(
    List.filled(12, single)
      + [multiples_of(1000), single, multiples_of(1031), single, multiples_of(1723)]
  )
  expect not (sides[12] == sides[14] and sides[14] == sides[16])
}

// A tally of `size` totals that are `step` apart, and where its type comes when they're reordered.
data Sketch { size: SketchSize, step: Step, place: u8 }
type SketchSize = Int where 1 <= it <= 6
type Step = Int where 1 <= it <= 200

// The number of entries in each half.
fn half_sizes(sketches: [Sketch]) -> List<Int> {
  tallies = sketches.map(
    sketch => tally.of_samples(List.filled_by(sketch.size, i => tally.Total(i * sketch.step)), 1)
  )
  var halves = List.filled(2, tally.of_empty_sample())
  for at, goes_left in choose(tallies) {
    halves[Int(goes_left)] = tally.combine(halves[Int(goes_left)], tallies[at])
  }

  halves.map(half => Int(half.size)).sorted()
}

test "the order of the types doesn't change the size of the halves" (
  sketches: [Sketch; 18],
  count: u8,
) {
  some_types = sketches[..sketches.size - Int(count) % sketches.size]
  reordered = some_types.sorted_by(sketch => sketch.place)
  expect half_sizes(reordered).sum() == half_sizes(some_types).sum()
}

test "four large types go two to a half, among any number of small ones" (
  places: [u8; 4],
  small: u8,
) {
  var sketches = List.filled(Int(small) % 40, Sketch { size: 1, step: 1, place: 0 })
  for i, step in [101, 127, 163, 199] {
    sketches.insert(Int(places[i]) % (sketches.size + 1), Sketch { size: 6, step, place: 0 })
  }

  expect half_sizes(sketches) == [36, 36]
}
