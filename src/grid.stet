// Combines two tallies on a grid, which has a slot for each step above the lowest combined total.
// Each pair of entries adds the product of its counts to the slot for its total.
part of tally

// Counts are cut into digits of this base, so that 2^31 products of two can be added in an i128.
const digit_base = 1 << 48

type Digit = Int where 0 <= it < digit_base

// Combines the tallies by long multiplication, and multiplies each count by `factor`.
fn combine_by_grid(first: [Entry], second: [Entry], step: Int, factor: Nat) -> Tally {
  proved require step >= 1, is_on_grid(first, step), is_on_grid(second, step)
  claim is_rising(result) and counts_pairs(result, first, second, factor.value())
  claim if factor.value() > 0 { has_no_zero(result) }

  proof pairs_commute(first, second)
  if has_long_count(first) {
    (low, high) = split_off_digit(first)
    prove every total: u64 {
      factor.value() * pairs_at(first, second, total)
        == factor.value() * pairs_at(low, second, total)
          + factor.value() * digit_base * pairs_at(high, second, total)
    } by {
      pairs_by_digits(first, low, high, second, total)
    }

    carried = combine_by_grid(high, second, step, factor.mul(natural(digit_base)))
    return merge(carried, combine_by_grid(low, second, step, factor), 0)
  }

  if has_long_count(second) { return combine_by_grid(second, first, step, factor) }

  // The inner loop should be the short one, so that the slots it touches stay in the cache.
  if first.size < second.size {
    combine_short_counts(second, first, step, factor)
  } else {
    combine_short_counts(first, second, step, factor)
  }
}

fn has_long_count(tally: [Entry]) -> Bool {
  base = natural(digit_base)
  tally.any(entry => entry.count.compare(base) >= 0)
}

// The last digit of each count, and the rest of it. Both keep every total, even with a count of 0.
fn split_off_digit(tally: [Entry]) -> (Tally, Tally) {
  claim is_split(tally, result.0, result.1)

  base = natural(digit_base)
  var low = Tally(), high = Tally()
  for entry in tally {
    parts = entry.count.div_rem(base) else panic("the base isn't 0")
    low.push(Entry { total: entry.total, count: parts.remainder })
    high.push(Entry { total: entry.total, count: parts.quotient })
  }

  (low, high)
}

// An entry whose total is `slot` steps above its tally's lowest.
data Term { slot: Size, count: Digit }

fn terms(tally: [Entry], step: Int) -> List<Term> {
  require not tally.is_empty()
  proved require step >= 1, is_on_grid(tally, step)
  claim are_terms(result, tally, tally[0].total, step)

  tally.map(entry => Term {
    slot: (entry.total - tally[0].total) / step,
    count: Int(entry.count.to_u64() else panic("the count is one digit")),
  })
}

// The same, where every count is one digit.
fn combine_short_counts(first: [Entry], second: [Entry], step: Int, factor: Nat) -> Tally {
  proved require step >= 1, is_on_grid(first, step), is_on_grid(second, step)
  claim is_rising(result) and counts_pairs(result, second, first, factor.value())
  claim if factor.value() > 0 { has_no_zero(result) }

  outer = terms(first, step)
  inner = terms(second, step)
  slots = multiply(outer, inner, span(first) / step + span(second) / step + 1, proof_only(step))
  lowest = first[0].total + second[0].total
  prove every total: u64 {
    pairs_at(second, first, total) == slots_at(slots, slots.size, step, total - lowest)
  } by {
    pairs_in_terms(outer, first, first[0].total, inner, second, second[0].total, step, total)
  }

  var combined = Tally()
  for slot, count in slots {
    invariant every total: u64 {
      count_at(combined, total) == factor.value() * slots_at(slots, slot, step, total - lowest)
    }

    if count == 0 { continue }
    combined.push(Entry {
      total: lowest + slot * step,
      count: big.Integer.from_i128(count).magnitude.mul(factor),
    })
  }

  combined
}

fn multiply(outer: [Term], inner: [Term], slot_count: Size, step: ProofOnly<Int>) -> List<i128> {
  claim every count in result { count >= 0 }
  claim every offset: i128 {
    slots_at(result, result.size, step, offset) == products_at(outer, inner, step, offset)
  }

  var slots = List.filled(slot_count, i128(0))
  for i, a in outer {
    for j, b in inner {
      invariant every offset: i128 {
        slots_at(slots, slot_count, step, offset)
          == products_at(outer[..i], inner, step, offset)
            + a.count * terms_at(inner[..j], step, offset - a.slot * step)
      }

      spec before = slots
      slots[a.slot + b.slot] += i128(a.count) * b.count
      prove every offset: i128 {
        slots_at(slots, slot_count, step, offset)
          == slots_at(before, slot_count, step, offset)
            + if b.slot * step == offset - a.slot * step { a.count * b.count } else { 0 }
      } by {
        add_to_slot(before, slots, a.slot + b.slot, slot_count, step, offset)
      }
    }
  }

  slots
}
