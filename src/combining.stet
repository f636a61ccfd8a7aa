// Combines two tallies, which is where a large plan spends most of its time.
part of tally

// Packing takes about as long for each slot as a grid does for this many pairs of entries.
const pairs_per_packed_slot = 200

// The tally of every way to put a sample of `first` together with a sample of `second`.
pub fn combine(first: [Entry], second: [Entry]) -> Tally {
  claim tallies(result, sums(listed(first), listed(second)))
  claim if is_rising(first) { is_rising(result) }
  claim if has_no_zero(first) and has_no_zero(second) { has_no_zero(result) }

  if first.is_empty() or second.is_empty() { return [] }

  first_step = common_step(first)
  second_step = common_step(second)
  step = max(first_step.gcd(second_step), 1)

  // The step divides each tally's own step, and so all of its totals.
  proof finer_grid(first, first_step, step)

  // The same goes for the second.
  proof finer_grid(second, second_step, step)

  slots = i128(span(first) / step) + span(second) / step
  pairs = i128(first.size) * second.size
  if slots * pairs_per_packed_slot < pairs { return combine_by_packing(first, second, step) }

  // A grid pays off if it has fewer slots than there are pairs of entries to fill them.
  combined = if slots < pairs {
    combine_by_digits(first, second, step, natural(1))
  } else {
    combine_by_merging(first, second)
  }

  // Either way gives the right count at each total, and so tallies the list of all the sums.
  proof pairs_are_sums(combined, first, second)
  combined
}

// The greatest common divisor of the totals.
pub fn common_step(tally: [Entry]) -> Total {
  claim is_on_grid(tally, result)

  var step: Total = 0
  for entry in tally { step = step.gcd(entry.total) }

  step
}

// How far the highest total is above the lowest.
pub fn span(tally: [Entry]) -> Int {
  require not tally.is_empty()

  tally[tally.size - 1].total - tally[0].total
}

fn combine_by_merging(first: [Entry], second: [Entry]) -> Tally {
  require not second.is_empty()

  claim counts_pairs(result, first, second, 1)
  claim if is_rising(first) { is_rising(result) }
  claim if has_no_zero(first) and has_no_zero(second) { has_no_zero(result) }

  if second is [only] {
    combined = first.map(entry => Entry {
      total: entry.total + only.total,
      count: entry.count.mul(only.count),
    })

    prove every total: u64 { count_at(combined, total) == pairs_at(first, second, total) } by {
      count_with_one_entry(combined, first, only, total)
    }

    return combined
  }

  // Halving keeps the two sides of each merge about the same size.
  middle = second.size / 2
  merge(combine_by_merging(first, second[..middle]), combine_by_merging(first, second[middle..]), 0)
}

// Counts are cut into digits of this base, so that 2^31 products of two can be added in an i128.
const digit_base = 1 << 48

type Digit = Int where 0 <= it < digit_base

// Combines the tallies by long multiplication, and multiplies each count by `factor`.
fn combine_by_digits(first: [Entry], second: [Entry], step: Int, factor: Nat) -> Tally {
  proved require step >= 1, is_on_grid(first, step), is_on_grid(second, step)
  claim is_rising(result) and counts_pairs(result, first, second, factor.value())
  claim if factor.value() > 0 { has_no_zero(result) }

  proof pairs_commute(first, second)
  if has_long_count(first) {
    (low, high) = split_off_digit(first)
    prove every total: u64 {
      factor.value() * pairs_at(first, second, total)
        == factor.value() * pairs_at(low, second, total)
          + factor.value() * digit_base * pairs_at(high, second, total)
    } by {
      pairs_by_digits(first, low, high, second, total)
    }

    carried = combine_by_digits(high, second, step, factor.mul(natural(digit_base)))
    return merge(carried, combine_by_digits(low, second, step, factor), 0)
  }

  if has_long_count(second) { return combine_by_digits(second, first, step, factor) }

  // The inner loop should be the short one, so that the slots it touches stay in the cache.
  if first.size < second.size {
    combine_on_grid(second, first, step, factor)
  } else {
    combine_on_grid(first, second, step, factor)
  }
}

fn has_long_count(tally: [Entry]) -> Bool {
  base = natural(digit_base)
  tally.any(entry => entry.count.compare(base) >= 0)
}

// The last digit of each count, and the rest of it. Both keep every total, even with a count of 0.
fn split_off_digit(tally: [Entry]) -> (Tally, Tally) {
  claim is_split(tally, result.0, result.1)

  base = natural(digit_base)
  var low = Tally(), high = Tally()
  for entry in tally {
    parts = entry.count.div_rem(base) else panic("the base isn't 0")
    low.push(Entry { total: entry.total, count: parts.remainder })
    high.push(Entry { total: entry.total, count: parts.quotient })
  }

  (low, high)
}

// An entry whose total is `slot` steps above its tally's lowest.
data Term { slot: Size, count: Digit }

fn terms(tally: [Entry], step: Int) -> List<Term> {
  require not tally.is_empty()
  proved require step >= 1, is_on_grid(tally, step)
  claim are_terms(result, tally, tally[0].total, step)

  tally.map(entry => Term {
    slot: (entry.total - tally[0].total) / step,
    count: Int(entry.count.to_u64() else panic("the count is one digit")),
  })
}

fn combine_on_grid(first: [Entry], second: [Entry], step: Int, factor: Nat) -> Tally {
  proved require step >= 1, is_on_grid(first, step), is_on_grid(second, step)
  claim is_rising(result) and counts_pairs(result, second, first, factor.value())
  claim if factor.value() > 0 { has_no_zero(result) }

  outer = terms(first, step)
  inner = terms(second, step)
  slots = multiply(outer, inner, span(first) / step + span(second) / step + 1, proof_only(step))
  lowest = first[0].total + second[0].total
  prove every total: u64 {
    pairs_at(second, first, total) == slots_at(slots, slots.size, step, total - lowest)
  } by {
    pairs_in_terms(outer, first, first[0].total, inner, second, second[0].total, step, total)
  }

  var combined = Tally()
  for slot, count in slots {
    invariant every total: u64 {
      count_at(combined, total) == factor.value() * slots_at(slots, slot, step, total - lowest)
    }

    if count == 0 { continue }
    combined.push(Entry {
      total: lowest + slot * step,
      count: big.Integer.from_i128(count).magnitude.mul(factor),
    })
  }

  combined
}

fn multiply(outer: [Term], inner: [Term], slot_count: Size, step: ProofOnly<Int>) -> List<i128> {
  claim every count in result { count >= 0 }
  claim every offset: i128 {
    slots_at(result, result.size, step, offset) == products_at(outer, inner, step, offset)
  }

  var slots = List.filled(slot_count, i128(0))
  for i, a in outer {
    for j, b in inner {
      invariant every offset: i128 {
        slots_at(slots, slot_count, step, offset)
          == products_at(outer[..i], inner, step, offset)
            + a.count * terms_at(inner[..j], step, offset - a.slot * step)
      }

      spec before = slots
      slots[a.slot + b.slot] += i128(a.count) * b.count
      prove every offset: i128 {
        slots_at(slots, slot_count, step, offset)
          == slots_at(before, slot_count, step, offset)
            + if b.slot * step == offset - a.slot * step { a.count * b.count } else { 0 }
      } by {
        add_to_slot(before, slots, a.slot + b.slot, slot_count, step, offset)
      }
    }
  }

  slots
}
