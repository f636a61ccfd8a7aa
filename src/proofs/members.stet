// Which totals occur, and how often, when each has one entry and no count is 0.
part of tally

proof fn count_in_rising(tally: [Entry], total: Int) {
  require is_rising(tally)
  decreases tally.size
  claim every entry in tally {
    if entry.total == total { count_at(tally, total) == entry.count.value() }
  }

  claim count_at(tally, total) == 0 or any entry in tally { entry.total == total }

  if tally.size > 0 { count_in_rising(tally[..tally.size - 1], total) }
}

// Each entry has the number of times that its total occurs, and each total has an entry.
pub proof fn entries_are_counts(tally: [Entry], totals: [Int]) {
  require is_rising(tally), tallies(tally, totals)
  claim every entry in tally { entry.count.value() == totals.count_of(entry.total) } by {
    count_in_rising(tally, entry.total)
  }

  claim every total in totals {
    any entry in tally { entry.total == total }
  } by {
    count_in_listed(tally, total)
  }
}

proof fn ends_are_extremes(tally: [Entry]) {
  require is_rising(tally), has_no_zero(tally), tally.size > 0
  claim samples.has_extremes(listed(tally), tally[0].total, tally[tally.size - 1].total)

  entries_are_counts(tally, listed(tally))
}

pub proof fn ends_add_up_to_extremes(first: [Entry], second: [Entry]) {
  require is_rising(first), has_no_zero(first), is_rising(second), has_no_zero(second)
  claim if first.size > 0 and second.size > 0 {
    samples.has_extremes(
      sums(listed(first), listed(second)),
      first[0].total + second[0].total,
      first[first.size - 1].total + second[second.size - 1].total,
    )
  }

  if first.size > 0 and second.size > 0 {
    // Each tally's ends are its own extremes.
    ends_are_extremes(first)
    ends_are_extremes(second)

    // The two lowest make a pair.
    samples.sum_is_in_sums(listed(first), listed(second), first[0].total, second[0].total)

    // So do the two highest.
    samples.sum_is_in_sums(
      listed(first),
      listed(second),
      first[first.size - 1].total,
      second[second.size - 1].total,
    )

    // Every other pair lies between them.
    samples.bounds_of_sums(
      listed(first),
      listed(second),
      first[0].total,
      first[first.size - 1].total,
      second[0].total,
      second[second.size - 1].total,
    )
  }
}
