pub fn over(numerator: Int, denominator: Int) -> Fraction {
  Fraction { numerator: natural(numerator), denominator: natural(denominator) }
}

pub fn percent(number: Int) -> Fraction { over(number, 100) }

test "decimals are read exactly" {
  expect Fraction.parse("12") == over(12, 1)
  expect Fraction.parse("0.750") == over(750, 1000)
  expect Fraction.parse(".5") == over(5, 10)
  expect Fraction.parse(each("", ".", "-1", "+1", "1.2.3", "1e3", "1,5", " 1", "1.-2")) is none
}

test "sums are exact" { expect over(1, 10).add(over(2, 10)) == over(3, 10) }

test "fractions compare by value" {
  expect over(1, 3).is_less_than(over(34, 100))
  expect not over(1, 3).is_less_than(over(2, 6))
}

expect over(0, 7).exact_text() == "0"
expect over(12, 4).exact_text() == "3"
expect over(2, 6).exact_text() == "1/3"
expect over(2474, 6).exact_text() == "412 1/3"

expect over(0, 1).rounded_text() == "0.00"
expect over(1, 200).rounded_text() == "0.01"
expect over(100, 3).rounded_text() == "33.33"
expect over(1999, 1000).rounded_text() == "2.00"

expect over(9, 4).square_root_text() == "1.50"
expect over(2, 1).square_root_text() == "1.41"
expect over(7, 1).square_root_text() == "2.65"

expect over(0, 5).percent_text() == "0.00%"
expect over(1, 10_001).percent_text() == "<0.01%"
expect over(949_999, 1_000_000).percent_text() == "94.99%"
expect over(5, 5).percent_text() == "100.00%"
