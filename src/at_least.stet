// The fewest plots that a suggestion may take from a type, as it's written on the command line.
import big { Nat }
import system
import ./fraction { natural }

pub data AtLeast { plots: Nat } where not plots.is_zero()

pub fn AtLeast.of(plots: Int) -> AtLeast {
  require plots >= 1

  AtLeast { plots: natural(plots) }
}

pub AtLeast is Shown {
  fn text(self) -> Text { @plots.decimal() }
}

pub AtLeast is FromText {
  misfit = "must be a whole number, 1 or more"

  fn read(text: Str) -> AtLeast? {
    claim if result is some(least) {
      (every digit in text.bytes { '0' <= digit <= '9' })
        and least.plots.value() == value_of_digits(text, 10)
    }

    plots = try Nat.parse_decimal(text, system.no_limit)
    if plots.is_zero() { none } else { AtLeast { plots } }
  }
}

// A type that has fewer plots than that is taken whole.
pub fn AtLeast.out_of(self, available: Size) -> Int {
  claim result == min(@plots.value(), available)

  if @plots.to_u64() is some(plots) and plots < u64(available) { Int(plots) } else { available }
}
