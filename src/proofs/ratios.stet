// Arithmetic on fractions is the same whatever terms they're in.
part of fraction

pub proof fn same_ratio(number: Fraction, top: Int, bottom: Int, new_top: Int, new_bottom: Int) {
  require number.is_ratio(top, bottom), new_bottom > 0, top * new_bottom == new_top * bottom
  claim number.is_ratio(new_top, new_bottom)
}

pub proof fn add_ratios(
  sum: Fraction,
  a: Fraction,
  b: Fraction,
  a_top: Int,
  b_top: Int,
  bottom: Int,
) {
  require a.is_ratio(a_top, bottom), b.is_ratio(b_top, bottom)
  require sum.is_sum_of(a, b)
  claim sum.is_ratio(a_top + b_top, bottom)

  same_ratio(
    sum,
    a.numerator.value() * b.denominator.value() + b.numerator.value() * a.denominator.value(),
    a.denominator.value() * b.denominator.value(),
    a_top + b_top,
    bottom,
  )
}
