import ./listing

type FewValues = List<u8> where it.size <= 8

fn shown(tally: [Entry]) -> List<(Int, Text)> {
  tally.map(entry => (Int(entry.total), "{entry.count}"))
}

test "a plot is never taken twice" {
  expect shown(of_samples([1, 10, 100], 2)) == [(11, "1"), (101, "1"), (110, "1")]
}

test "plots with the same value are still different plots" {
  expect shown(of_samples([5, 0, 5, 5], 2)) == [(5, "3"), (10, "3")]
}

test "a count is exact however large it is" {
  expect shown(of_samples(List.filled(200, Total(3)), 100))
    == [(300, "90548514656103281165404177077484163874504589675413336841320")]
}

test "the tally matches a list of every sample" (values: FewValues) {
  for size in 0..=values.size {
    expect shown(of_samples(values.map(value => Total(value)), size))
      == listing.frequencies(listing.totals(values.map(value => Int(value)), size))
  }
}
