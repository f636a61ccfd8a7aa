// Counts samples by their totals, without listing them.
part combining
part grid
part packing
part proofs/tallies
part proofs/pairs
part proofs/packed
part proofs/limits
part proofs/members

import big { Nat }
import ./fraction { Fraction, natural }
import ./samples { shifted, sums }

pub type Total = Int where it >= 0

// How many samples have this total.
pub data Entry { total: Total, count: Nat }

// A tally is a list of entries in rising order of total, with one entry for each total that occurs.
pub type Tally = List<Entry>

pub spec fn is_rising(tally: [Entry]) -> Bool {
  every i in 0..tally.size {
    every j in 0..i { tally[j].total < tally[i].total }
  }
}

// Every total in the tally belongs to some sample.
pub spec fn has_no_zero(tally: [Entry]) -> Bool {
  every entry in tally { entry.count.value() > 0 }
}

// The total of each of the tally's samples.
pub spec fn listed(tally: [Entry]) -> [Int] {
  tally.flat_map(entry => repeated(entry.total, entry.count.value()))
}

pub spec fn repeated(total: Int, count: Int) -> [Int] {
  decreases count

  if count <= 0 { [] } else { repeated(total, count - 1) + [total] }
}

// The tally counts just these totals, each as often as it occurs.
pub spec fn tallies(tally: [Entry], totals: [Int]) -> Bool { is_permutation(listed(tally), totals) }

// The tally of one sample that has no plots.
pub fn of_empty_sample() -> Tally {
  claim is_rising(result) and has_no_zero(result) and listed(result) == [0]

  [Entry { total: 0, count: natural(1) }]
}

// The tally of every way to take `size` different plots, each of which adds its value to the total.
pub fn of_samples(values: [Total], size: Size) -> Tally {
  require size <= values.size
  claim is_rising(result) and tallies(result, samples.totals(values, values.size, size))
  claim has_no_zero(result)

  // by_size[k] tallies the samples of k plots from among those seen so far.
  var by_size = List.filled(size + 1, Tally())
  by_size[0] = of_empty_sample()
  prove every k in 1..size + 1 { tallies(by_size[k], samples.totals(values, 0, k)) }
  for at, value in values {
    invariant by_size.size == size + 1
      and every row in by_size { is_rising(row) and has_no_zero(row) }
    invariant every k in max(size - (values.size - at), 0)..size + 1 {
      tallies(by_size[k], samples.totals(values, at, k))
    }

    // A smaller sample than this can no longer be filled from the plots that remain.
    smallest = max(size - (values.size - at - 1), 1)
    largest = min(at + 1, size)
    spec before = by_size

    // Going down means that by_size[k - 1] doesn't have this plot yet, so it's never taken twice.
    for k in reverse smallest..largest + 1 {
      invariant by_size.size == size + 1
        and every row in by_size { is_rising(row) and has_no_zero(row) }
      invariant every i in 0..size + 1 {
        if i < k or i > largest { identical(by_size[i], before[i]) }
      }

      invariant every i in k..largest + 1 { tallies(by_size[i], samples.totals(values, at + 1, i)) }

      by_size[k] = merge(replace(edit by_size[k], []), by_size[k - 1], value)
      proof merge_joins_lists(
        by_size[k],
        before[k],
        before[k - 1],
        value,
        samples.totals(values, at, k),
        samples.totals(values, at, k - 1),
      )
    }

    prove every k in largest + 1..size + 1 {
      tallies(by_size[k], samples.totals(values, at + 1, k))
    } by {
      no_samples(values, at, k)
    }

    proof one_empty_sample(values, at)
    proof one_empty_sample(values, at + 1)
    if smallest > 1 { by_size[smallest - 1] = [] }
  }

  by_size.swap_remove(size)
}

pub fn sample_count(tally: [Entry]) -> Nat {
  claim result.value() == listed(tally).size

  proof size_of_listed(tally)
  var count = Nat.zero()
  for entry in tally { count = count.add(entry.count) }
  count
}

// The sum of all the samples' totals.
pub fn sum_of_totals(tally: [Entry]) -> Nat {
  claim result.value() == listed(tally).sum()

  proof sum_by_entries(tally, total => total)
  var sum = Nat.zero()
  for at, entry in tally {
    // Without this, the proof takes a long search.
    invariant sum.value() == tally[..at].sum(done => done.count.value() * done.total)

    sum = sum.add(entry.count.mul(natural(entry.total)))
  }

  sum
}

// The average squared distance of the samples' totals from their mean.
pub fn variance(tally: [Entry]) -> Fraction {
  claim result.numerator.value() == samples.scatter(listed(tally))
  claim result.denominator.value() == listed(tally).size * listed(tally).size

  proof sum_by_entries(tally, total => total * total)
  var squares = Nat.zero()
  for at, entry in tally {
    invariant squares.value()
      == tally[..at].sum(done => done.count.value() * (done.total * done.total))

    squares = squares.add(entry.count.mul(natural(entry.total).pow(2)))
  }

  count = sample_count(tally)
  Fraction {
    numerator: squares.mul(count).checked_sub(sum_of_totals(tally).pow(2))
      else panic("a variance is never negative"),
    denominator: count.pow(2),
  }
}

// How many of the samples in `combine(first, second)` have a total below each limit. This doesn't
// build that tally, which may be as long as the product of the two. Pass the longer one first.
pub fn count_pairs_below(first: [Entry], second: [Entry], limits: [Nat]) -> List<Nat> {
  proved require is_rising(first)
  claim result.size == limits.size
  claim every i in 0..limits.size {
    result[i].value()
      == sums(listed(first), listed(second)).count(total => total < limits[i].value())
  }

  running = running_counts(first)
  limits.map(limit => count_below(first, running, second, limit))
}

// Item i is the number of samples in `tally[..i]`.
fn running_counts(tally: [Entry]) -> List<Nat> {
  claim is_running(result, tally)

  var running: List<Nat> = [Nat.zero()]
  for at, entry in tally { running.push(running[at].add(entry.count)) }

  running
}

fn count_below(first: [Entry], running: [Nat], second: [Entry], limit: Nat) -> Nat {
  proved require is_rising(first), is_running(running, first)
  claim result.value() == sums(listed(first), listed(second)).count(total => total < limit.value())

  proof sums_below(first, listed(second), limit.value())
  proof sum_by_entries(second, other => shifted_below(first, other, limit.value()))

  // A limit that's too large for a u64 is above any sum of two totals.
  small_limit = limit.to_u64()
  var count = Nat.zero()
  for at, other in second {
    invariant count.value() == second[..at].sum(
      entry => entry.count.value() * shifted_below(first, entry.total, limit.value())
    )

    end = if small_limit is some(bound) {
      first.partition_point(entry => i128(entry.total) + other.total < bound)
    } else {
      first.size
    }

    proof prefix_is_below(first, end, other.total, limit.value())
    count = count.add(running[end].mul(other.count))
  }

  count
}

// The samples of `base`, along with those of `extra` once `shift` is added to their totals.
fn merge(take base: Tally, extra: [Entry], shift: Total) -> Tally {
  claim is_merge(result, old base, extra, shift)
  claim if is_rising(old base) and is_rising(extra) { is_rising(result) }
  claim if has_no_zero(old base) and has_no_zero(extra) { has_no_zero(result) }

  spec bases = base
  spec are_rising = is_rising(base) and is_rising(extra)
  var merged = Tally(), next = 0
  merged.reserve(max(base.size, extra.size))
  for at, entry in take base {
    // What's been read of both tallies has been merged.
    invariant 0 <= next <= extra.size and is_merge(merged, bases[..at], extra[..next], shift)

    // It stays in order, since it's all below what comes next from either.
    invariant if are_rising {
      is_rising(merged) and is_below(merged, bases, at, 0) and is_below(merged, extra, next, shift)
    }

    while next < extra.size and extra[next].total + shift < entry.total {
      invariant 0 <= next <= extra.size and is_merge(merged, bases[..at], extra[..next], shift)
      invariant if are_rising {
        is_rising(merged)
          and is_below(merged, bases, at, 0)
          and is_below(merged, extra, next, shift)
      }

      merged.push(Entry { total: extra[next].total + shift, count: extra[next].count })
      next += 1
    }

    if next < extra.size and extra[next].total + shift == entry.total {
      merged.push(Entry { total: entry.total, count: entry.count.add(extra[next].count) })
      next += 1
    } else {
      merged.push(entry)
    }
  }

  for at in next..extra.size {
    invariant if are_rising { is_rising(merged) and is_below(merged, extra, at, shift) }

    merged.push(Entry { total: extra[at].total + shift, count: extra[at].count })
  }

  merged
}
