// Combines two tallies by one multiplication. Each is packed into a long number, with a digit for
// each step above its lowest total that holds that total's count. If the digits are too wide for
// anything to be carried, then the product's digits are the combined counts. The library multiplies
// long numbers in time that goes by their length, and not by the pairs of their digits.
part of tally

fn combine_by_packing(first: [Entry], second: [Entry], step: Int) -> Tally {
  require not first.is_empty(), not second.is_empty()
  proved require step >= 1, is_on_grid(first, step), is_on_grid(second, step)
  claim is_rising(result) and has_no_zero(result)
  claim tallies(result, sums(listed(first), listed(second)))

  width = digit_width(first, second)
  product = packed(first, step, width).mul(packed(second, step, width))
  unpacked(product.limbs, first[0].total + second[0].total, step, width)
}

// In limbs of 64 bits. No combined count is more than the number of all the pairs of samples.
fn digit_width(first: [Entry], second: [Entry]) -> Size {
  max(sample_count(first).mul(sample_count(second)).limbs.size, 1)
}

fn packed(tally: [Entry], step: Int, width: Size) -> Nat {
  var limbs = List<u64>()
  for entry in tally {
    start = (entry.total - tally[0].total) / step * width
    limbs.grow_by(Size(start - limbs.size), 0)
    limbs.extend(entry.count.limbs)
  }

  Nat.from_limbs(limbs)
}

fn unpacked(limbs: [u64], lowest: Total, step: Int, width: Size) -> Tally {
  var tally = Tally(), slot = 0, start = 0
  while start < limbs.size {
    end = min(start + width, limbs.size)
    count = Nat.from_limbs(limbs[start..end])
    if not count.is_zero() { tally.push(Entry { total: lowest + slot * step, count }) }

    slot += 1
    start = end
  }

  tally
}
