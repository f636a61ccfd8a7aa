fn multiples_of(step: Int) -> Tally {
  tally.of_samples(List.filled_by(50, i => tally.Total(i * step)), 1)
}

test "tallies whose totals line up go in the same half" {
  sides = choose([multiples_of(1000), multiples_of(1001), multiples_of(1001), multiples_of(2000)])
  expect sides == [false, true, true, false]
}

test "there can be more types than are searched" {
  expect choose(List.filled(70, multiples_of(1))).size == 70
}

test "large types are kept apart even if they come after a dozen small ones" {
  single = tally.of_samples([7], 1)
  sides = choose(
    List.filled(12, single)
      + [multiples_of(1000), single, multiples_of(1031), single, multiples_of(1723)]
  )
  expect not (sides[12] == sides[14] and sides[14] == sides[16])
}
