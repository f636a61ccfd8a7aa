// Why the estimates average to the true volume.
part of samples

spec fn binomial(count: Int, size: Int) -> Int {
  decreases count
  claim result >= 0
  claim (result > 0) == (0 <= size <= max(count, 0))

  if count <= 0 {
    Int(size == 0)
  } else {
    binomial(count - 1, size) + binomial(count - 1, size - 1)
  }
}

// Each plot is in size/count of the samples.
proof fn share_with_a_plot(count: Int, size: Int) {
  require count >= 1
  decreases count
  claim size * binomial(count, size) == count * binomial(count - 1, size - 1)

  if count > 1 {
    share_with_a_plot(count - 1, size)
    share_with_a_plot(count - 1, size - 1)
  }
}

proof fn sum_of_shifted(numbers: [Int], shift: Int) {
  claim shifted(numbers, shift).sum() == numbers.sum() + numbers.size * shift
}

proof fn number_of_totals(values: [Int], count: Int, size: Int) {
  decreases count
  claim totals(values, count, size).size == binomial(count, size)

  if count > 0 {
    number_of_totals(values, count - 1, size)
    number_of_totals(values, count - 1, size - 1)
  }
}

proof fn sum_of_totals(values: [Int], count: Int, size: Int) {
  require 0 <= count <= values.size
  decreases count
  claim totals(values, count, size).sum() == binomial(count - 1, size - 1) * values[..count].sum()

  if count > 0 {
    sum_of_totals(values, count - 1, size)
    sum_of_totals(values, count - 1, size - 1)
    number_of_totals(values, count - 1, size - 1)
    sum_of_shifted(totals(values, count - 1, size - 1), values[count - 1])
  }
}

// On average, a sample has its share of the sum of the values.
pub proof fn mean_of_totals(values: [Int], size: Int) {
  require 1 <= size <= values.size
  claim totals(values, values.size, size).size > 0
  claim totals(values, values.size, size).sum() * values.size
    == totals(values, values.size, size).size * size * values.sum()

  number_of_totals(values, values.size, size)
  sum_of_totals(values, values.size, size)
  share_with_a_plot(values.size, size)
}

proof fn type_is_unbiased(volumes: [Int], wanted: Int, scale: Int) {
  require 1 <= wanted <= volumes.size, (volumes.size * scale) % wanted == 0
  claim type_estimates(volumes, wanted, scale).size > 0
  claim type_estimates(volumes, wanted, scale).sum()
    == type_estimates(volumes, wanted, scale).size * scale * volumes.sum()

  spec factor = weight(volumes.size, wanted, scale)
  spec with_a_plot = binomial(volumes.size - 1, wanted - 1)
  spec all = binomial(volumes.size, wanted)
  number_of_totals(volumes, volumes.size, wanted)
  sum_of_totals(volumes, volumes.size, wanted)
  share_with_a_plot(volumes.size, wanted)
  prove with_a_plot * factor == all * scale
}

pub proof fn sum_of_sums(firsts: [Int], seconds: [Int]) {
  decreases seconds.size
  claim sums(firsts, seconds).size == firsts.size * seconds.size
  claim sums(firsts, seconds).sum() == firsts.sum() * seconds.size + seconds.sum() * firsts.size

  if seconds.last() is some(last) {
    spec others = seconds[..seconds.size - 1]
    sum_of_sums(firsts, others)
  }
}
