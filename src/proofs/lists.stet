// The order of the lists, and of their items, makes no difference to `sums`.
part of samples

pub proof fn count_in_shifted(numbers: [Int], shift: Int, total: Int) {
  claim shifted(numbers, shift).count_of(total) == numbers.count_of(total - shift)
}

pub proof fn count_in_sums(firsts: [Int], seconds: [Int], total: Int) {
  decreases seconds.size
  claim sums(firsts, seconds).count_of(total)
    == seconds.sum(second => firsts.count_of(total - second))

  if seconds.last() is some(last) {
    spec others = seconds[..seconds.size - 1]
    count_in_sums(firsts, others, total)
    count_in_shifted(firsts, last, total)
  }
}

pub proof fn sums_commute_at(firsts: [Int], seconds: [Int], total: Int) {
  claim sums(firsts, seconds).count_of(total) == sums(seconds, firsts).count_of(total)

  count_in_sums(firsts, seconds, total)

  sum_by_rows_or_columns(
    firsts,
    seconds,
    (first, second) => Int(first + second == total),
    first => seconds.count_of(total - first),
    second => firsts.count_of(total - second),
  )
}

pub proof fn sums_commute(firsts: [Int], seconds: [Int]) {
  claim is_permutation(sums(firsts, seconds), sums(seconds, firsts))

  prove every total in sums(firsts, seconds) + sums(seconds, firsts) {
    sums(firsts, seconds).count_of(total) == sums(seconds, firsts).count_of(total)
  } by {
    sums_commute_at(firsts, seconds, total)
  }
}

proof fn reorder_seconds(firsts: [Int], seconds: [Int], reordered: [Int]) {
  require is_permutation(seconds, reordered)
  claim is_permutation(sums(firsts, seconds), sums(firsts, reordered))

  prove every total in sums(firsts, seconds) + sums(firsts, reordered) {
    sums(firsts, seconds).count_of(total) == sums(firsts, reordered).count_of(total)
  } by {
    count_in_sums(firsts, seconds, total)
  }
}

proof fn shift_sums(firsts: [Int], seconds: [Int], shift: Int) {
  decreases seconds.size
  claim shifted(sums(firsts, seconds), shift) == sums(firsts, shifted(seconds, shift))

  if seconds.last() is some(last) {
    spec others = seconds[..seconds.size - 1]
    shift_sums(firsts, others, shift)
    prove shifted(seconds, shift) == shifted(others, shift) + [last + shift]
  }
}

proof fn sums_associate(firsts: [Int], seconds: [Int], thirds: [Int]) {
  decreases thirds.size
  claim sums(sums(firsts, seconds), thirds) == sums(firsts, sums(seconds, thirds))

  if thirds.last() is some(last) {
    spec others = thirds[..thirds.size - 1]
    sums_associate(firsts, seconds, others)
    shift_sums(firsts, seconds, last)
  }
}

// These totals come from putting two halves together, whichever way around they are.
pub spec fn are_halves(one: [Int], other: [Int], whole: [Int]) -> Bool {
  is_permutation(sums(one, other), whole) and is_permutation(sums(other, one), whole)
}

// Adding a type to one half adds it to the whole.
pub proof fn add_to_half(kept: [Int], half: [Int], whole: [Int], added: [Int], grown: [Int]) {
  require are_halves(kept, half, whole), is_permutation(grown, sums(half, added))
  claim are_halves(kept, grown, sums(whole, added))

  sums_associate(kept, half, added)
  sums_commute(sums(kept, half), added)
  reorder_seconds(added, sums(kept, half), whole)
}

// One number from each list, added up in every way.
pub spec fn all_sums(lists: [List<Int>]) -> [Int] {
  decreases lists.size

  last = lists.last() else return [0]
  sums(all_sums(lists[..lists.size - 1]), last)
}

proof fn reorder_both(firsts: [Int], seconds: [Int], other_firsts: [Int], other_seconds: [Int]) {
  require is_permutation(firsts, other_firsts), is_permutation(seconds, other_seconds)
  claim is_permutation(sums(firsts, seconds), sums(other_firsts, other_seconds))

  sums_commute(firsts, other_seconds)
  reorder_seconds(other_seconds, firsts, other_firsts)
}

// Any of the lists can be added last.
proof fn move_to_end(before: [List<Int>], moved: List<Int>, after: [List<Int>]) {
  decreases after.size
  claim is_permutation(all_sums(before + [moved] + after), sums(all_sums(before + after), moved))

  if after.last() is some(last) {
    spec others = after[..after.size - 1]
    spec rest = all_sums(before + others)
    move_to_end(before, moved, others)
    reorder_both(all_sums(before + [moved] + others), last, sums(rest, moved), last)
    sums_associate(rest, moved, last)
    sums_commute(moved, last)
    reorder_seconds(rest, sums(moved, last), sums(last, moved))
    sums_associate(rest, last, moved)
  }
}

pub proof fn reorder_lists(lists: [List<Int>], reordered: [List<Int>]) {
  require is_permutation(lists, reordered)
  decreases lists.size
  claim is_permutation(all_sums(lists), all_sums(reordered))

  if lists.last() is some(last) {
    if reordered.find_where(list => list == last) is some(at) {
      spec others = lists[..lists.size - 1]
      spec rest = reordered[..at] + reordered[at + 1..]
      reorder_lists(others, rest)
      reorder_both(all_sums(others), last, all_sums(rest), last)
      move_to_end(reordered[..at], last, reordered[at + 1..])
    }
  }
}

pub proof fn estimates_are_all_sums(
  types: [ForestType],
  takes: [Int],
  scale: Int,
  lists: [List<Int>],
) {
  require lists.size <= types.size, lists.size <= takes.size
  require every i in 0..lists.size {
    is_permutation(lists[i], type_estimates(types[i].volumes(), takes[i], scale))
  }

  decreases lists.size
  claim is_permutation(all_sums(lists), estimates(types, takes, scale, lists.size))

  spec last = lists.size - 1
  if last >= 0 {
    estimates_are_all_sums(types, takes, scale, lists[..last])
    reorder_both(
      all_sums(lists[..last]),
      lists[last],
      estimates(types, takes, scale, last),
      type_estimates(types[last].volumes(), takes[last], scale),
    )
  }
}

// Weighting each plot's volume weights each sample's total.
pub proof fn weighted_totals(volumes: [Int], values: [Int], factor: Int, count: Int, size: Int) {
  require values.size == volumes.size, count <= volumes.size
  require every i in 0..volumes.size { values[i] == volumes[i] * factor }
  decreases count
  claim totals(values, count, size) == totals(volumes, count, size).map(total => total * factor)

  if count > 0 {
    weighted_totals(volumes, values, factor, count - 1, size)
    weighted_totals(volumes, values, factor, count - 1, size - 1)
    spec smaller = totals(volumes, count - 1, size - 1)
    prove shifted(smaller.map(total => total * factor), values[count - 1])
      == shifted(smaller, volumes[count - 1]).map(total => total * factor)
  }
}

pub spec fn has_extremes(numbers: [Int], lowest: Int, highest: Int) -> Bool {
  numbers.has(lowest)
    and numbers.has(highest)
    and every number in numbers { lowest <= number <= highest }
}

pub proof fn sum_is_in_sums(firsts: [Int], seconds: [Int], first: Int, second: Int) {
  require firsts.has(first), seconds.has(second)
  claim sums(firsts, seconds).has(first + second)
}

pub proof fn bounds_of_sums(
  firsts: [Int],
  seconds: [Int],
  low: Int,
  high: Int,
  other_low: Int,
  other_high: Int,
) {
  require every first in firsts { low <= first <= high }
  require every second in seconds { other_low <= second <= other_high }
  decreases seconds.size
  claim every sum in sums(firsts, seconds) { low + other_low <= sum <= high + other_high }

  if seconds.size > 0 {
    bounds_of_sums(firsts, seconds[..seconds.size - 1], low, high, other_low, other_high)
  }
}
