// How a tally's counts relate to the list of totals that it stands for.
part of tally

// How many of the tally's samples have this total.
spec fn count_at(tally: [Entry], total: Int) -> Int {
  tally.sum(entry => if entry.total == total { entry.count.value() } else { 0 })
}

proof fn count_outside_range(tally: [Entry], total: Int) {
  claim if total < 0 or total > Int.max_value() { count_at(tally, total) == 0 }
}

proof fn sum_of_repeated(total: Int, count: Int, f: fn(Int) -> Int) {
  require count >= 0
  decreases count
  claim repeated(total, count).sum(f) == count * f(total)

  if count > 0 { sum_of_repeated(total, count - 1, f) }
}

// A sum over the samples can be taken an entry at a time.
proof fn sum_by_entries(tally: [Entry], f: fn(Int) -> Int) {
  decreases tally.size
  claim listed(tally).sum(f) == tally.sum(entry => entry.count.value() * f(entry.total))

  if tally.last() is some(last) {
    spec others = tally[..tally.size - 1]
    sum_by_entries(others, f)
    sum_of_repeated(last.total, last.count.value(), f)
  }
}

proof fn count_in_repeated(number: Int, count: Int, total: Int) {
  require count >= 0
  decreases count
  claim repeated(number, count).count_of(total) == if number == total { count } else { 0 }

  if count > 0 { count_in_repeated(number, count - 1, total) }
}

proof fn count_in_listed(tally: [Entry], total: Int) {
  decreases tally.size
  claim listed(tally).count_of(total) == count_at(tally, total)

  if tally.last() is some(last) {
    spec others = tally[..tally.size - 1]
    count_in_listed(others, total)
    count_in_repeated(last.total, last.count.value(), total)
  }
}

// Code is proved for each total in a u64, since the sum of two totals can't be outside that.
spec fn is_merge(merged: [Entry], base: [Entry], extra: [Entry], shift: Int) -> Bool {
  every total: u64 {
    count_at(merged, total) == count_at(base, total) + count_at(extra, total - shift)
  }
}

// All that's been merged is below the next entry of `source`.
spec fn is_below(merged: [Entry], source: [Entry], next: Int, shift: Int) -> Bool {
  if 0 <= next < source.size {
    every entry in merged { entry.total < source[next].total + shift }
  } else {
    true
  }
}

proof fn merge_joins_lists(
  merged: [Entry],
  base: [Entry],
  extra: [Entry],
  shift: Total,
  bases: [Int],
  extras: [Int],
) {
  require is_merge(merged, base, extra, shift), tallies(base, bases), tallies(extra, extras)
  claim tallies(merged, bases + shifted(extras, shift))

  spec joined = bases + shifted(extras, shift)
  prove every total in listed(merged) + joined {
    listed(merged).count_of(total) == joined.count_of(total)
  } by {
    count_in_listed(merged, total)
    count_in_listed(base, total)
    count_in_listed(extra, total - shift)
    count_outside_range(extra, total - shift)
    samples.count_in_shifted(extras, shift, total)
  }
}

proof fn no_samples(values: [Int], count: Int, size: Int) {
  require size < 0 or size > max(count, 0)
  decreases count
  claim samples.totals(values, count, size).size == 0

  if count > 0 {
    no_samples(values, count - 1, size)
    no_samples(values, count - 1, size - 1)
  }
}

proof fn one_empty_sample(values: [Int], count: Int) {
  decreases count
  claim samples.totals(values, count, 0) == [0]

  if count > 0 {
    one_empty_sample(values, count - 1)
    no_samples(values, count - 1, -1)
  }
}
