// The order of the lists, and of their items, makes no difference to `sums`.
part of samples

pub proof fn count_in_shifted(numbers: [Int], shift: Int, total: Int) {
  claim shifted(numbers, shift).count_of(total) == numbers.count_of(total - shift)
}

pub proof fn count_in_sums(firsts: [Int], seconds: [Int], total: Int) {
  decreases seconds.size
  claim sums(firsts, seconds).count_of(total)
    == seconds.sum(second => firsts.count_of(total - second))

  if seconds.last() is some(last) {
    spec others = seconds[..seconds.size - 1]
    count_in_sums(firsts, others, total)
    count_in_shifted(firsts, last, total)
    prove sums(firsts, seconds) == sums(firsts, others) + shifted(firsts, last)
  }
}

proof fn count_as_sum(numbers: [Int], other: Int, total: Int) {
  claim numbers.count_of(total - other) == numbers.sum(number => Int(number + other == total))
}

pub proof fn sums_commute_at(firsts: [Int], seconds: [Int], total: Int) {
  claim sums(firsts, seconds).count_of(total) == sums(seconds, firsts).count_of(total)

  count_in_sums(firsts, seconds, total)
  count_in_sums(seconds, firsts, total)
  prove every first in firsts {
    seconds.count_of(total - first) == seconds.sum(second => Int(first + second == total))
  } by {
    count_as_sum(seconds, first, total)
  }

  prove every second in seconds {
    firsts.count_of(total - second) == firsts.sum(first => Int(first + second == total))
  } by {
    count_as_sum(firsts, second, total)
  }

  sum_by_rows_or_columns(
    firsts,
    seconds,
    (first, second) => Int(first + second == total),
    first => seconds.count_of(total - first),
    second => firsts.count_of(total - second),
  )
}
