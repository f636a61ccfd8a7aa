// Why the variances of two lists add up to the variance of their sums.
part of samples

proof fn squares_of_shifted(numbers: [Int], shift: Int) {
  decreases numbers.size
  claim sum_of_squares(shifted(numbers, shift))
    == sum_of_squares(numbers) + 2 * shift * numbers.sum() + numbers.size * shift * shift

  if numbers.size > 0 { squares_of_shifted(numbers[..numbers.size - 1], shift) }
}

proof fn squares_of_sums(firsts: [Int], seconds: [Int]) {
  decreases seconds.size
  claim sum_of_squares(sums(firsts, seconds))
    == sum_of_squares(firsts) * seconds.size
      + 2 * firsts.sum() * seconds.sum()
      + firsts.size * sum_of_squares(seconds)

  if seconds.last() is some(last) {
    squares_of_sums(firsts, seconds[..seconds.size - 1])
    squares_of_shifted(firsts, last)
  }
}

pub proof fn scatter_of_sums(firsts: [Int], seconds: [Int]) {
  claim scatter(sums(firsts, seconds))
    == scatter(firsts) * seconds.size * seconds.size + scatter(seconds) * firsts.size * firsts.size

  squares_of_sums(firsts, seconds)
  sum_of_sums(firsts, seconds)
}
