// Why each way of combining two tallies counts every pair of samples once.
part of tally

// How many pairs of a sample from each tally have this total.
spec fn pairs_at(first: [Entry], second: [Entry], total: Int) -> Int {
  second.sum(entry => entry.count.value() * count_at(first, total - entry.total))
}

spec fn counts_pairs(combined: [Entry], first: [Entry], second: [Entry], factor: Int) -> Bool {
  every total: u64 {
    count_at(combined, total) == factor * pairs_at(first, second, total)
  }
}

proof fn pairs_in_lists(first: [Entry], second: [Entry], total: Int) {
  claim sums(listed(first), listed(second)).count_of(total) == pairs_at(first, second, total)

  samples.count_in_sums(listed(first), listed(second), total)
  prove every other in listed(second) {
    listed(first).count_of(total - other) == count_at(first, total - other)
  } by {
    count_in_listed(first, total - other)
  }

  sum_by_entries(second, other => count_at(first, total - other))
}

proof fn pairs_commute(first: [Entry], second: [Entry]) {
  claim every total: u64 {
    pairs_at(first, second, total) == pairs_at(second, first, total)
  } by {
    pairs_in_lists(first, second, total)
    pairs_in_lists(second, first, total)
    samples.sums_commute_at(listed(first), listed(second), total)
  }
}

proof fn pairs_outside_range(first: [Entry], second: [Entry], total: Int) {
  decreases second.size
  claim if total < 0 or total > 2 * Int.max_value() or first.size == 0 {
    pairs_at(first, second, total) == 0
  }

  if second.last() is some(last) { pairs_outside_range(first, second[..second.size - 1], total) }
}

proof fn pairs_are_sums(combined: [Entry], first: [Entry], second: [Entry]) {
  require counts_pairs(combined, first, second, 1)
  claim tallies(combined, sums(listed(first), listed(second)))

  spec all = sums(listed(first), listed(second))
  prove every total in listed(combined) + all {
    listed(combined).count_of(total) == all.count_of(total)
  } by {
    count_in_listed(combined, total)
    pairs_in_lists(first, second, total)
  }
}

proof fn count_with_one_entry(combined: [Entry], first: [Entry], only: Entry, total: Int) {
  require combined.size == first.size
  require every i in 0..first.size {
    combined[i].total == first[i].total + only.total
      and combined[i].count.value() == first[i].count.value() * only.count.value()
  }

  decreases first.size
  claim count_at(combined, total) == only.count.value() * count_at(first, total - only.total)

  if first.size > 0 {
    count_with_one_entry(combined[..first.size - 1], first[..first.size - 1], only, total)
  }
}

spec fn is_split(tally: [Entry], low: [Entry], high: [Entry]) -> Bool {
  low.size == tally.size and high.size == tally.size and every i in 0..tally.size {
    low[i].total == tally[i].total
      and high[i].total == tally[i].total
      and tally[i].count.value() == low[i].count.value() + digit_base * high[i].count.value()
  }
}

proof fn count_by_digits(tally: [Entry], low: [Entry], high: [Entry], total: Int) {
  require is_split(tally, low, high)
  decreases tally.size
  claim count_at(tally, total) == count_at(low, total) + digit_base * count_at(high, total)

  spec last = tally.size - 1
  if last >= 0 {
    count_by_digits(tally[..last], low[..last], high[..last], total)
  }
}

proof fn pairs_by_digits(first: [Entry], low: [Entry], high: [Entry], second: [Entry], total: Int) {
  require is_split(first, low, high)
  decreases second.size
  claim pairs_at(first, second, total)
    == pairs_at(low, second, total) + digit_base * pairs_at(high, second, total)

  if second.last() is some(last) {
    pairs_by_digits(first, low, high, second[..second.size - 1], total)
    count_by_digits(first, low, high, total - last.total)
  }
}

spec fn divides(step: Int, number: Int) -> Bool {
  if step == 0 { number == 0 } else { number % step == 0 }
}

spec fn is_on_grid(tally: [Entry], step: Int) -> Bool {
  every entry in tally { divides(step, entry.total) }
}

proof fn finer_grid(tally: [Entry], step: Int, finer: Int) {
  require step >= 0, finer >= 0, is_on_grid(tally, step), divides(finer, step)
  claim is_on_grid(tally, finer)
}

spec fn are_terms(found: [Term], tally: [Entry], lowest: Int, step: Int) -> Bool {
  found.size == tally.size and every i in 0..tally.size {
    tally[i].total == lowest + found[i].slot * step and tally[i].count.value() == found[i].count
  }
}

// These three are `count_at` and `pairs_at` for terms and slots, by distance above the lowest
// total.
spec fn terms_at(found: [Term], step: Int, offset: Int) -> Int {
  found.sum(term => if term.slot * step == offset { term.count } else { 0 })
}

spec fn products_at(outer: [Term], inner: [Term], step: Int, offset: Int) -> Int {
  outer.sum(term => term.count * terms_at(inner, step, offset - term.slot * step))
}

spec fn slots_at(slots: [i128], end: Int, step: Int, offset: Int) -> Int {
  decreases end

  if not (0 < end <= slots.size) { return 0 }
  slots_at(slots, end - 1, step, offset)
    + if (end - 1) * step == offset { slots[end - 1] } else { 0 }
}

proof fn add_to_slot(before: [i128], after: [i128], slot: Int, end: Int, step: Int, offset: Int) {
  require after.size == before.size, 0 <= slot < before.size, end <= before.size
  require every i in 0..before.size { i == slot or after[i] == before[i] }
  decreases end
  claim slots_at(after, end, step, offset)
    == slots_at(before, end, step, offset)
      + if slot < end and slot * step == offset { after[slot] - before[slot] } else { 0 }

  if end > 0 { add_to_slot(before, after, slot, end - 1, step, offset) }
}

proof fn pairs_in_terms(
  outer: [Term],
  first: [Entry],
  first_lowest: Int,
  inner: [Term],
  second: [Entry],
  second_lowest: Int,
  step: Int,
  total: Int,
) {
  require are_terms(outer, first, first_lowest, step), are_terms(inner, second, second_lowest, step)
  decreases first.size
  claim pairs_at(second, first, total)
    == products_at(outer, inner, step, total - first_lowest - second_lowest)

  spec last = first.size - 1
  if last >= 0 {
    pairs_in_terms(
      outer[..last],
      first[..last],
      first_lowest,
      inner,
      second,
      second_lowest,
      step,
      total,
    )
  }
}
