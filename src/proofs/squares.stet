// Why the variances of two lists add up to the variance of their sums, and what one type's is.
part of samples

proof fn squares_of_shifted(numbers: [Int], shift: Int) {
  decreases numbers.size
  claim sum_of_squares(shifted(numbers, shift))
    == sum_of_squares(numbers) + 2 * shift * numbers.sum() + numbers.size * shift * shift

  if numbers.size > 0 { squares_of_shifted(numbers[..numbers.size - 1], shift) }
}

proof fn squares_of_sums(firsts: [Int], seconds: [Int]) {
  decreases seconds.size
  claim sum_of_squares(sums(firsts, seconds))
    == sum_of_squares(firsts) * seconds.size
      + 2 * firsts.sum() * seconds.sum()
      + firsts.size * sum_of_squares(seconds)

  if seconds.last() is some(last) {
    squares_of_sums(firsts, seconds[..seconds.size - 1])
    squares_of_shifted(firsts, last)
  }
}

pub proof fn scatter_of_sums(firsts: [Int], seconds: [Int]) {
  claim scatter(sums(firsts, seconds))
    == scatter(firsts) * seconds.size * seconds.size + scatter(seconds) * firsts.size * firsts.size

  squares_of_sums(firsts, seconds)
  sum_of_sums(firsts, seconds)
}

// A plot's square is in each sample that has the plot, and the product of two plots is in each that
// has them both.
proof fn squares_of_totals(values: [Int], count: Int, size: Int) {
  require 0 <= count <= values.size
  decreases count
  claim sum_of_squares(totals(values, count, size))
    == binomial(count - 1, size - 1) * sum_of_squares(values[..count])
      + binomial(count - 2, size - 2) * cross_products(values[..count])

  if count > 0 {
    spec last = values[count - 1]
    spec others = values[..count - 1]
    squares_of_totals(values, count - 1, size)
    squares_of_totals(values, count - 1, size - 1)
    number_of_totals(values, count - 1, size - 1)
    sum_of_totals(values, count - 1, size - 1)
    squares_of_shifted(totals(values, count - 1, size - 1), last)
    prove sum_of_squares(values[..count]) == sum_of_squares(others) + last * last
    prove cross_products(values[..count]) == cross_products(others) + 2 * last * others.sum()
    prove if count <= 2 { cross_products(others) == 0 }
  }
}

spec fn cross_products(numbers: [Int]) -> Int {
  numbers.sum() * numbers.sum() - sum_of_squares(numbers)
}

// The textbook's formula for the variance of a sample's total.
pub proof fn scatter_of_totals(values: [Int], size: Int) {
  require 1 <= size <= values.size

  spec count = values.size
  spec all = totals(values, count, size)
  claim all.size > 0
  claim scatter(all) * count * count * max(count - 1, 1)
    == all.size * all.size * size * (count - size) * scatter(values)

  number_of_totals(values, count, size)
  sum_of_totals(values, count, size)
  squares_of_totals(values, count, size)
  share_with_a_plot(count, size)
  if count > 1 {
    scatter_by_shares(
      count,
      size,
      all.size,
      binomial(count - 1, size - 1),
      binomial(count - 2, size - 2),
      values.sum(),
      sum_of_squares(values),
    )
  }
}

// Of `all` the samples, `with_one` have a given plot, and `with_two` have a given pair.
proof fn scatter_by_shares(
  count: Int,
  size: Int,
  all: Int,
  with_one: Int,
  with_two: Int,
  sum: Int,
  squares: Int,
) {
  require size * all == count * with_one, (size - 1) * with_one == (count - 1) * with_two
  claim (
    all * (with_one * squares + with_two * (sum * sum - squares)) - with_one * sum * with_one * sum
  ) * count * count * (count - 1)
    == all * all * size * (count - size) * (count * squares - sum * sum)
}

proof fn sums_of_scaled(numbers: [Int], factor: Int) {
  decreases numbers.size
  claim scaled(numbers, factor).sum() == numbers.sum() * factor
  claim sum_of_squares(scaled(numbers, factor)) == sum_of_squares(numbers) * factor * factor

  if numbers.size > 0 { sums_of_scaled(numbers[..numbers.size - 1], factor) }
}

pub proof fn scatter_of_type(volumes: [Int], wanted: Int, scale: Int) {
  spec factor = weight(volumes.size, wanted, scale)
  claim scatter(type_estimates(volumes, wanted, scale))
    == scatter(totals(volumes, volumes.size, wanted)) * factor * factor

  sums_of_scaled(totals(volumes, volumes.size, wanted), factor)
}
