// A percentage as it's typed. The sign is required, so that 0.95 can't be taken for 0.95%.
import ./fraction { Fraction, natural }

pub data Percent { typed: Text, share: Fraction }

pub Percent is Shown {
  fn text(self) -> Text { @typed }
}

pub Percent is FromText {
  misfit = "must be a percentage, such as 10% or 97.5%"

  fn read(text: Str) -> Percent? {
    // The share is a hundredth of the number that's written before the sign.
    claim if result is some(percent) {
      percent.typed == text and text.strip_suffix("%") is some(written) and any number: Fraction {
        number.is_written_as(written)
          and percent.share.is_ratio(number.numerator.value(), 100 * number.denominator.value())
      }
    }

    number = try Fraction.parse(try text.strip_suffix("%"))
    Percent {
      typed: text,
      share: number.mul(Fraction { numerator: natural(1), denominator: natural(100) }),
    }
  }
}

pub fn Percent.is_over_100(self) -> Bool { Fraction.whole(natural(1)).is_less_than(@share) }

// This share of `count` things, rounded up to a whole one.
pub fn Percent.of(self, count: Size) -> Size {
  require not @is_over_100()

  // It reaches the share, and one fewer wouldn't.
  claim result * @share.denominator.value() >= count * @share.numerator.value()
  claim (result - 1) * @share.denominator.value() < count * @share.numerator.value()

  // It never asks for more than there are, and it only takes none if the share is nothing.
  claim result <= count
  claim (result == 0) == (count == 0 or @share.numerator.value() == 0)

  rounded = @share.mul(Fraction.whole(natural(count))).ceiling()
  Size(rounded.to_u64() else panic("a share of 100% or less is at most the count"))
}
