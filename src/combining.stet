// Combines two tallies, which is where a large plan spends most of its time.
part of tally

// The tally of every way to put a sample of `first` together with a sample of `second`.
pub fn combine(first: [Entry], second: [Entry]) -> Tally {
  if first.is_empty() or second.is_empty() { return [] }

  // A grid pays off if it has fewer slots than there are pairs of entries to fill them.
  step = max(common_step(first).gcd(common_step(second)), 1)
  if i128(span(first) / step) + span(second) / step < i128(first.size) * second.size {
    combine_by_digits(first, second, step, natural(1))
  } else {
    combine_by_merging(first, second)
  }
}

// The greatest common divisor of the totals.
pub fn common_step(tally: [Entry]) -> Total {
  var step: Total = 0
  for entry in tally { step = step.gcd(entry.total) }
  step
}

// How far the highest total is above the lowest.
pub fn span(tally: [Entry]) -> Int {
  require not tally.is_empty()

  tally[tally.size - 1].total - tally[0].total
}

fn combine_by_merging(first: [Entry], second: [Entry]) -> Tally {
  require not second.is_empty()

  if second is [only] {
    return first.map(entry => Entry {
      total: entry.total + only.total,
      count: entry.count.mul(only.count),
    })
  }

  // Halving keeps the two sides of each merge about the same size.
  middle = second.size / 2
  merge(combine_by_merging(first, second[..middle]), combine_by_merging(first, second[middle..]), 0)
}

// Counts are cut into digits of this base, so that 2^31 products of two can be added in an i128.
const digit_base = 1 << 48

type Digit = Int where 0 <= it < digit_base

// Combines the tallies by long multiplication, and multiplies each count by `factor`.
fn combine_by_digits(first: [Entry], second: [Entry], step: Int, factor: Nat) -> Tally {
  if has_long_count(first) {
    (low, high) = split_off_digit(first)
    carried = combine_by_digits(high, second, step, factor.mul(natural(digit_base)))
    return merge(carried, combine_by_digits(low, second, step, factor), 0)
  }

  if has_long_count(second) { return combine_by_digits(second, first, step, factor) }

  // The inner loop should be the short one, so that the slots it touches stay in the cache.
  if first.size < second.size {
    combine_on_grid(second, first, step, factor)
  } else {
    combine_on_grid(first, second, step, factor)
  }
}

fn has_long_count(tally: [Entry]) -> Bool {
  base = natural(digit_base)
  tally.any(entry => entry.count.compare(base) >= 0)
}

// The last digit of each count, and the rest of it. Both keep every total, even with a count of 0.
fn split_off_digit(tally: [Entry]) -> (Tally, Tally) {
  base = natural(digit_base)
  var low = Tally(), high = Tally()
  for entry in tally {
    parts = entry.count.div_rem(base) else panic("the base isn't 0")
    low.push(Entry { total: entry.total, count: parts.remainder })
    high.push(Entry { total: entry.total, count: parts.quotient })
  }

  (low, high)
}

// An entry whose total is `slot` steps above its tally's lowest.
data Term { slot: Size, count: Digit }

fn terms(tally: [Entry], step: Int) -> List<Term> {
  tally.map(entry => Term {
    slot: (entry.total - tally[0].total) / step,
    count: Int(entry.count.to_u64() else panic("the count is one digit")),
  })
}

fn combine_on_grid(first: [Entry], second: [Entry], step: Int, factor: Nat) -> Tally {
  slots =
    multiply(terms(first, step), terms(second, step), span(first) / step + span(second) / step + 1)
  lowest = first[0].total + second[0].total
  var combined = Tally()
  for slot, count in slots {
    if count == 0 { continue }
    combined.push(Entry {
      total: lowest + slot * step,
      count: big.Integer.from_i128(count).magnitude.mul(factor),
    })
  }

  combined
}

fn multiply(outer: [Term], inner: [Term], slot_count: Size) -> List<i128> {
  var slots = List.filled(slot_count, i128(0))
  for a in outer {
    for b in inner { slots[a.slot + b.slot] += i128(a.count) * b.count }
  }

  slots
}
