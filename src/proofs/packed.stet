// Why the slots of the product of two packed tallies hold the counts of their pairs.
part of tally

// The totals that a long number stands for.
spec data Packed { totals: List<Int> }

// What a slot of this many limbs counts up to.
spec fn base_of(width: Int) -> Int { big.place_value(2 * width) }

spec fn are_in_slots(totals: [Int], lowest: Int, step: Int) -> Bool {
  every total in totals { total >= lowest and divides(step, total - lowest) }
}

// Each total that's `from` or more adds 1 to the slot for its number of steps above that.
spec fn packed_from(totals: [Int], from: Int, step: Int, base: Int) -> Int {
  totals.sum(total => place_of(total - from, step, base))
}

spec fn place_of(distance: Int, step: Int, base: Int) -> Int {
  if distance >= 0 and step >= 1 { big.power(base, distance / step) } else { 0 }
}

spec fn counts_below(tally: [Entry], totals: [Int], end: Int) -> Bool {
  every total: u64 {
    count_at(tally, total) == if total < end { totals.count_of(total) } else { 0 }
  }
}

proof fn place_of_slot(slot: Int, width: Int) {
  require slot >= 0, width >= 0
  decreases slot
  claim base_of(slot * width) == big.power(base_of(width), slot)

  if slot > 0 {
    place_of_slot(slot - 1, width)
    big.place_value_of_sum(2 * width, 2 * ((slot - 1) * width))
  }
}

proof fn put_slot(before: [u64], padded: [u64], count: [u64], slot: Int, width: Int) {
  require slot >= 0, width >= 0, before.size <= padded.size, padded.size == slot * width
  require padded[..before.size] == before, every i in before.size..padded.size { padded[i] == 0 }
  claim big.limbs_value(padded + count)
    == big.limbs_value(before) + big.limbs_value(count) * big.power(base_of(width), slot)

  big.value_of_zeros(padded[before.size..])
  big.value_of_concat(before, padded[before.size..])
  place_of_slot(slot, width)
}

proof fn pack_entry(totals: [Int], entry: Entry, lowest: Int, step: Int, base: Int) {
  spec added = repeated(entry.total, entry.count.value())

  require step >= 1, entry.total >= lowest, divides(step, entry.total), divides(step, lowest)
  require lowest >= 0, are_in_slots(totals, lowest, step)

  claim are_in_slots(totals + added, lowest, step)
  claim packed_from(totals + added, lowest, step, base)
    == packed_from(totals, lowest, step, base)
      + entry.count.value() * big.power(base, (entry.total - lowest) / step)

  sum_of_repeated(entry.total, entry.count.value(), total => place_of(total - lowest, step, base))
  prove every total in added { total == entry.total } by {
    count_in_repeated(entry.total, entry.count.value(), total)
  }
}

proof fn places_multiply(one: Int, other: Int, step: Int, base: Int) {
  require step >= 1, one >= 0, other >= 0, divides(step, one), divides(step, other)
  claim divides(step, one + other)
  claim place_of(one + other, step, base) == place_of(one, step, base) * place_of(other, step, base)

  big.exponents_add(base, one / step, other / step)
}

proof fn packed_shift(totals: [Int], lowest: Int, shift: Int, least: Int, step: Int, base: Int) {
  require step >= 1,
    are_in_slots(totals, lowest, step),
    shift >= least,
    divides(step, shift - least)
  decreases totals.size
  claim are_in_slots(shifted(totals, shift), lowest + least, step)
  claim packed_from(shifted(totals, shift), lowest + least, step, base)
    == packed_from(totals, lowest, step, base) * place_of(shift - least, step, base)

  if totals.last() is some(last) {
    spec others = totals[..totals.size - 1]
    packed_shift(others, lowest, shift, least, step, base)
    places_multiply(last - lowest, shift - least, step, base)
  }
}

proof fn packed_sums(
  firsts: [Int],
  first_lowest: Int,
  seconds: [Int],
  second_lowest: Int,
  step: Int,
  base: Int,
) {
  require step >= 1
  require are_in_slots(firsts, first_lowest, step), are_in_slots(seconds, second_lowest, step)
  decreases seconds.size
  claim are_in_slots(sums(firsts, seconds), first_lowest + second_lowest, step)
  claim packed_from(sums(firsts, seconds), first_lowest + second_lowest, step, base)
    == packed_from(firsts, first_lowest, step, base)
      * packed_from(seconds, second_lowest, step, base)

  if seconds.last() is some(last) {
    spec others = seconds[..seconds.size - 1]
    packed_sums(firsts, first_lowest, others, second_lowest, step, base)
    packed_shift(firsts, first_lowest, last, second_lowest, step, base)
  }
}

proof fn place_above(distance: Int, slot: Int, step: Int, base: Int) {
  spec above = distance - slot * step

  require step >= 1, slot >= 0, distance >= 0, divides(step, distance)

  claim not (0 < above < step)
  claim place_of(above, step, base) == Int(above == 0) + base * place_of(above - step, step, base)
}

proof fn lowest_slot(totals: [Int], lowest: Int, slot: Int, step: Int, base: Int) {
  spec from = lowest + slot * step

  require step >= 1, slot >= 0, are_in_slots(totals, lowest, step)
  decreases totals.size

  claim every total in totals { not (from < total < from + step) }
  claim packed_from(totals, from, step, base)
    == totals.count_of(from) + base * packed_from(totals, from + step, step, base)

  if totals.last() is some(last) {
    lowest_slot(totals[..totals.size - 1], lowest, slot, step, base)
    place_above(last - lowest, slot, step, base)
  }
}

// Nothing is carried, since no total occurs more often than there are totals.
proof fn take_slot(
  count: [u64],
  rest: [u64],
  totals: [Int],
  lowest: Int,
  slot: Int,
  step: Int,
  width: Int,
) {
  spec from = lowest + slot * step
  spec base = base_of(width)

  require step >= 1, slot >= 0, are_in_slots(totals, lowest, step), totals.size < base
  require count.size == width or (count.size < width and rest.size == 0)
  require big.limbs_value(count + rest) == packed_from(totals, from, step, base)

  claim every total in totals { not (from < total < from + step) }
  claim big.limbs_value(count) == totals.count_of(from)
  claim big.limbs_value(rest) == packed_from(totals, from + step, step, base)

  spec whole = big.limbs_value(count + rest)
  lowest_slot(totals, lowest, slot, step, base)
  big.value_of_concat(count, rest)
  big.value_upper_bound(count)
  big.place_value_of_sum(2 * count.size, 2 * (width - count.size))
  big.division_is_unique(whole, base, big.limbs_value(rest), big.limbs_value(count))
  big.division_is_unique(
    whole,
    base,
    packed_from(totals, from + step, step, base),
    totals.count_of(from),
  )
}
