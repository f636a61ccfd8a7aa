fn multiples_of(step: Int) -> Tally {
  tally.of_samples(List.filled_by(50, i => tally.Total(i * step)), 1)
}

test "tallies whose totals line up go in the same half" {
  sides = choose([multiples_of(1000), multiples_of(1001), multiples_of(1001), multiples_of(2000)])
  expect sides == [false, true, true, false]
}

test "there can be more types than are searched" {
  expect choose(List.filled(70, multiples_of(1))).size == 70
}
