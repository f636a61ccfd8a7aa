// Why running counts give the number of pairs below a limit.
part of tally

spec fn samples_in(tally: [Entry]) -> Int { tally.sum(entry => entry.count.value()) }

spec fn is_running(running: [Nat], tally: [Entry]) -> Bool {
  running.size == tally.size + 1
    and every i in 0..running.size { running[i].value() == samples_in(tally[..i]) }
}

proof fn size_of_listed(tally: [Entry]) {
  claim listed(tally).size == samples_in(tally)

  sum_by_entries(tally, _ => 1)
}

// How many samples are below the limit once `shift` is added to their totals.
spec fn shifted_below(tally: [Entry], shift: Int, limit: Int) -> Int {
  tally.sum(entry => entry.count.value() * Int(entry.total + shift < limit))
}

proof fn prefix_is_below(tally: [Entry], end: Int, shift: Int, limit: Int) {
  require 0 <= end <= tally.size,
    every i in 0..tally.size { (tally[i].total + shift < limit) == (i < end) }
  decreases tally.size
  claim shifted_below(tally, shift, limit) == samples_in(tally[..end])

  spec last = tally.size - 1
  if last >= 0 { prefix_is_below(tally[..last], min(end, last), shift, limit) }
}

proof fn sums_below(first: [Entry], seconds: [Int], limit: Int) {
  decreases seconds.size
  claim sums(listed(first), seconds).count(total => total < limit)
    == seconds.sum(other => shifted_below(first, other, limit))

  if seconds.last() is some(last) {
    spec others = seconds[..seconds.size - 1]
    sums_below(first, others, limit)
    sum_by_entries(first, number => Int(number + last < limit))
  }
}

pub proof fn no_sum_is_negative(first: [Entry], second: [Entry], total: Int) {
  require sums(listed(first), listed(second)).has(total)
  claim total >= 0

  pairs_in_lists(first, second, total)
  pairs_outside_range(first, second, total)
}
