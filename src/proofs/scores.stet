// Why two whole-number limits mark off just the estimates that are within tolerance.
part of spread

proof fn margin_is_exact(error: Int, center: Int, tolerance: Fraction) {
  require error >= 0, center >= 0
  claim (error * tolerance.denominator.value() <= tolerance.numerator.value() * center)
    == (error <= tolerance.numerator.value() * center / tolerance.denominator.value())
}
