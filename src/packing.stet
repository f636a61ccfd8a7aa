// Combines two tallies by one multiplication. Each is packed into a long number, with a slot for
// each step above its lowest total that holds that total's count. If the slots are too wide for
// anything to be carried, then the product's slots hold the combined counts. The library multiplies
// long numbers in time that goes by their length, and not by the pairs of their slots.
part of tally

fn combine_by_packing(first: [Entry], second: [Entry], step: Int) -> Tally {
  require not first.is_empty(), not second.is_empty()
  proved require step >= 1, is_on_grid(first, step), is_on_grid(second, step)
  claim is_rising(result) and has_no_zero(result) and counts_pairs(result, first, second, 1)

  spec all = sums(listed(first), listed(second))
  width = slot_width(first, second)
  product = packed(first, step, width).mul(packed(second, step, width))
  proof packed_sums(
    listed(first),
    first[0].total,
    listed(second),
    second[0].total,
    step,
    base_of(width),
  )
  combined = unpacked(
    product.limbs,
    first[0].total + second[0].total,
    step,
    width,
    proof_only(Packed { totals: all }),
  )
  prove every total: u64 { count_at(combined, total) == pairs_at(first, second, total) } by {
    pairs_in_lists(first, second, total)
  }

  combined
}

// How many limbs of 64 bits each slot takes. No combined count is more than the number of all the
// pairs of samples.
fn slot_width(first: [Entry], second: [Entry]) -> Size {
  claim result >= 1 and sums(listed(first), listed(second)).size < base_of(result)

  pairs = sample_count(first).mul(sample_count(second))
  proof samples.sum_of_sums(listed(first), listed(second))
  proof big.value_upper_bound(pairs.limbs)
  max(pairs.limbs.size, 1)
}

fn packed(tally: [Entry], step: Int, width: Size) -> Nat {
  require not tally.is_empty()
  proved require step >= 1, width >= 1, is_on_grid(tally, step)
  claim are_in_slots(listed(tally), tally[0].total, step)
  claim result.value() == packed_from(listed(tally), tally[0].total, step, base_of(width))

  lowest = tally[0].total
  var limbs = List<u64>()
  for at, entry in tally {
    invariant big.limbs_value(limbs)
      == packed_from(listed(tally[..at]), lowest, step, base_of(width))

    spec before = limbs
    slot = Size(entry.total - lowest) / step
    limbs.grow_by(Size(slot * width - limbs.size), 0)
    spec padded = limbs
    limbs.extend(entry.count.limbs)
    proof put_slot(before, padded, entry.count.limbs, slot, width)
    proof pack_entry(listed(tally[..at]), entry, lowest, step, base_of(width))
  }

  Nat.from_limbs(limbs)
}

fn unpacked(
  limbs: [u64],
  lowest: Total,
  step: Int,
  width: Size,
  source: ProofOnly<Packed>,
) -> Tally {
  spec totals = source.totals

  proved require step >= 1, width >= 1, totals.size < base_of(width)
  proved require are_in_slots(totals, lowest, step)
  proved require big.limbs_value(limbs) == packed_from(totals, lowest, step, base_of(width))
  claim is_rising(result) and has_no_zero(result)
  claim every total: u64 { count_at(result, total) == totals.count_of(total) }

  var tally = Tally(), slot = 0, start = 0
  while start < limbs.size {
    // The totals below this slot have their counts.
    invariant slot >= 0 and 0 <= start <= limbs.size
    invariant every entry in tally { entry.total < lowest + slot * step }
    invariant counts_below(tally, totals, lowest + slot * step)

    // The rest are still packed.
    invariant big.limbs_value(limbs[start..])
      == packed_from(totals, lowest + slot * step, step, base_of(width))

    end = min(start + width, limbs.size)
    count = Nat.from_limbs(limbs[start..end])
    proof take_slot(limbs[start..end], limbs[end..], totals, lowest, slot, step, width)
    if not count.is_zero() { tally.push(Entry { total: lowest + slot * step, count }) }

    slot += 1
    start = end
  }

  tally
}
