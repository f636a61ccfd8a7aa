import ./listing

type FewValues = List<u8> where it.size <= 8

fn shown(tally: [Entry]) -> List<(Int, Text)> {
  tally.map(entry => (Int(entry.total), "{entry.count}"))
}

test "a plot is never taken twice" {
  expect shown(of_samples([1, 10, 100], 2)) == [(11, "1"), (101, "1"), (110, "1")]
}

test "plots with the same value are still different plots" {
  expect shown(of_samples([5, 0, 5, 5], 2)) == [(5, "3"), (10, "3")]
}

test "a count is exact however large it is" {
  expect shown(of_samples(List.filled(200, Total(3)), 100))
    == [(300, "90548514656103281165404177077484163874504589675413336841320")]
}

test "the tally matches a list of every sample" (values: FewValues) {
  for size in 0..=values.size {
    expect shown(of_samples(values.map(value => Total(value)), size))
      == listing.frequencies(listing.totals(values.map(value => Int(value)), size))
  }
}

test "two tallies combine as their lists of samples do" (
  first: FewValues,
  second: FewValues,
  limit: u16,
) {
  first_tally = of_samples(first.map(value => Total(value)), first.size / 2)
  second_tally = of_samples(second.map(value => Total(value)), second.size / 3)
  sums = listing.sums(
    listing.totals(first.map(value => Int(value)), first.size / 2),
    listing.totals(second.map(value => Int(value)), second.size / 3),
  )

  expect shown(combine(first_tally, second_tally)) == listing.frequencies(sums)

  limits = [0, Int(limit), sums[0], sums[0] + 1]
  expect count_pairs_below(
    first_tally,
    second_tally,
    limits.map(each_limit => Nat.from_u64(u64(each_limit))),
  ) == limits.map(each_limit => Nat.from_u64(u64(sums.count(sum => sum < each_limit))))
}

test "a huge limit is above every total" {
  largest = of_samples([Int.max_value()], 1)
  expect count_pairs_below(largest, largest, [Nat.from_u64(1).shl(64)]) == [Nat.from_u64(1)]
}

// Entries that are close enough together for a grid, with counts of up to four of its digits.
data Sketch { gap: Gap, count: u64, shift: Shift }
type Gap = Int where 1 <= it <= 3
type Shift = Int where 0 <= it <= 120
type Sketches = List<Sketch> where 1 <= it.size <= 12

fn sketched(sketches: [Sketch], step: Int) -> Tally {
  var total = 0
  sketches.map(sketch => {
    total += sketch.gap * step
    Entry { total, count: Nat.from_u64(sketch.count).shl(sketch.shift).add(natural(1)) }
  })
}

test "a grid and packing give the same tally as merging" (
  first: Sketches,
  second: Sketches,
  step: Gap,
) {
  first_tally = sketched(first, 2 * step)
  second_tally = sketched(second, 3 * step)
  expected = combine_by_merging(first_tally, second_tally)
  expect combine_by_grid(first_tally, second_tally, step, natural(1)) == expected
  expect combine_by_packing(first_tally, second_tally, step) == expected
  expect combine(first_tally, second_tally) == expected
}

test "a packed count that just fills its limbs carries nothing into the next" {
  bits = each(31, 32, 63, 64, 128)
  full = natural(1).shl(bits).checked_sub(natural(each(0, 1))) else panic("that's positive")
  first: Tally = [Entry { total: 0, count: full }, Entry { total: 1, count: full }]
  second = first[..each(1, 2)]
  expect combine_by_packing(first, second, 1) == combine_by_merging(first, second)
}

test "tallies that are long enough to be packed combine as they do by merging" {
  // Every seventh total is left out, and the counts are of one limb or several.
  tally = List
    .filled_by(700, i => Entry { total: 3 * (i + 5), count: natural(i + 1).shl(i % 150) })
    .filter(entry => entry.total % 7 != 0)
  expect 2 * 700 * pairs_per_packed_slot < tally.size * tally.size
  expect combine(tally, tally) == combine_by_merging(tally, tally)
}
