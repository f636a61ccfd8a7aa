// Exact fractions that are 0 or more, and the ways that the program reads and prints them.
part proofs/ratios

import big { Nat }

pub data Fraction { numerator: Nat, denominator: Nat } where not denominator.is_zero()

pub fn natural(number: Int) -> Nat {
  require number >= 0
  claim result.value() == number

  Nat.from_u64(u64(number))
}

pub fn Fraction.whole(take number: Nat) -> Fraction {
  Fraction { numerator: number, denominator: natural(1) }
}

// The text is just digits, with at most one point. They're the numerator, and each one after the
// point makes it worth a tenth as much.
pub spec fn Fraction.is_written_as(self, text: [u8]) -> Bool {
  point = text.find_where(byte => byte == '.') else text.size
  decimals = text[min(point + 1, text.size)..]
  digits = text[..point] + decimals
  digits.size > 0
    and (every digit in digits { '0' <= digit <= '9' })
    and @numerator.value() == value_of_digits(digits, 10)
    and @denominator.value() == big.power(10, decimals.size)
}

// Reads a number such as 12 or 0.75.
pub fn Fraction.parse(text: Str) -> Fraction? {
  claim if result is some(number) { number.is_written_as(text) }

  (whole_digits, after_point) = text.cut('.')
  decimals = after_point else ""
  Fraction {
    numerator: try Nat.parse_decimal("{whole_digits}{decimals}"),
    denominator: natural(10).pow(decimals.size),
  }
}

pub spec fn Fraction.is_at_most(self, other: Fraction) -> Bool {
  @numerator.value() * other.denominator.value() <= other.numerator.value() * @denominator.value()
}

pub proof fn order_is_transitive(a: Fraction, b: Fraction, c: Fraction) {
  claim if a.is_at_most(b) and b.is_at_most(c) { a.is_at_most(c) }
}

// The fraction's value is `top` over `bottom`, though it may be in other terms.
pub spec fn Fraction.is_ratio(self, top: Int, bottom: Int) -> Bool {
  bottom > 0 and @numerator.value() * bottom == top * @denominator.value()
}

pub spec fn Fraction.is_sum_of(self, a: Fraction, b: Fraction) -> Bool {
  @is_ratio(
    a.numerator.value() * b.denominator.value() + b.numerator.value() * a.denominator.value(),
    a.denominator.value() * b.denominator.value(),
  )
}

pub fn Fraction.is_less_than(self, other: Fraction) -> Bool {
  claim result == not other.is_at_most(self)

  @numerator.mul(other.denominator).compare(other.numerator.mul(@denominator)) < 0
}

pub fn Fraction.add(self, other: Fraction) -> Fraction {
  claim result.is_sum_of(self, other)

  Fraction {
    numerator: @numerator.mul(other.denominator).add(other.numerator.mul(@denominator)),
    denominator: @denominator.mul(other.denominator),
  }.reduced()
}

pub fn Fraction.mul(self, other: Fraction) -> Fraction {
  Fraction {
    numerator: @numerator.mul(other.numerator),
    denominator: @denominator.mul(other.denominator),
  }
}

pub fn Fraction.floor(self) -> Nat {
  (@numerator.div_rem(@denominator) else panic("a denominator isn't 0")).quotient
}

pub fn Fraction.ceiling(self) -> Nat {
  parts = @numerator.div_rem(@denominator) else panic("a denominator isn't 0")
  if parts.remainder.is_zero() { parts.quotient } else { parts.quotient.add(natural(1)) }
}

fn Fraction.reduced(self) -> Fraction {
  claim result.is_ratio(@numerator.value(), @denominator.value())

  common = @numerator.gcd(@denominator)
  Fraction {
    numerator: exact_quotient(@numerator, common),
    denominator: exact_quotient(@denominator, common),
  }
}

// The least number that each of their denominators divides.
pub fn common_denominator(numbers: [Fraction]) -> Nat {
  claim result.value() > 0

  var common = natural(1)
  for number in numbers {
    invariant common.value() > 0

    common = common.mul(exact_quotient(number.denominator, number.denominator.gcd(common)))
  }

  common
}

// Its numerator when it's written over a multiple of its denominator.
pub fn Fraction.numerator_over(self, denominator: Nat) -> Nat {
  claim result.value() * @denominator.value() == @numerator.value() * denominator.value()

  @numerator.mul(exact_quotient(denominator, @denominator))
}

// The nearest float to `top` over `bottom`, or infinity if it's beyond them all.
pub fn float_ratio(top: Nat, bottom: Nat) -> F64 {
  top.to_integer().divide_to_float(bottom.to_integer()) else F64.infinity()
}

// The library's gcd isn't proved, so this checks that dividing by it loses nothing.
fn exact_quotient(dividend: Nat, divisor: Nat) -> Nat {
  claim result.value() * divisor.value() == dividend.value()

  parts = dividend.div_rem(divisor) else panic("the divisor isn't 0")
  if not parts.remainder.is_zero() { panic("a common divisor leaves no remainder") }

  parts.quotient
}

// The exact value, as in "412" or "412 1/3".
pub fn Fraction.exact_text(self) -> Text {
  lowest = @reduced()
  parts = lowest.numerator.div_rem(lowest.denominator) else panic("a denominator isn't 0")
  if parts.remainder.is_zero() { return "{parts.quotient}" }
  if parts.quotient.is_zero() { return "{parts.remainder}/{lowest.denominator}" }
  "{parts.quotient} {parts.remainder}/{lowest.denominator}"
}

// The value to two decimal places, with a half rounded up.
pub fn Fraction.rounded_text(self) -> Text {
  hundredths_text(half_rounded_up(@mul(Fraction.whole(natural(200))).floor()))
}

// The square root to two decimal places, with a half rounded up.
pub fn Fraction.square_root_text(self) -> Text {
  hundredths_text(half_rounded_up(@mul(Fraction.whole(natural(200 * 200))).floor().sqrt()))
}

// The value as a percentage. It's rounded down, so that a near miss never looks like a hit.
pub fn Fraction.percent_text(self) -> Text {
  hundredths = @mul(Fraction.whole(natural(10_000))).floor()
  if hundredths.is_zero() and not @numerator.is_zero() { return "<0.01%" }
  "{hundredths_text(hundredths)}%"
}

fn half_rounded_up(number: Nat) -> Nat { number.add(natural(1)).shr(1) }

fn hundredths_text(hundredths: Nat) -> Text {
  digits = hundredths.decimal().pad_start(3, '0')
  "{digits[..digits.size - 2]}.{digits[digits.size - 2..]}"
}
