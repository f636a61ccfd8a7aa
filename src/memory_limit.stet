// The most memory that a plan may be forecast to take, as it's written on the command line.
import big { Nat }
import system
import ./fraction { natural }

pub data MemoryLimit { typed: Text, megabytes: Nat }

pub fn MemoryLimit.usual() -> MemoryLimit { MemoryLimit { typed: "4GB", megabytes: natural(4000) } }

pub MemoryLimit is Shown {
  fn text(self) -> Text { @typed }
}

pub MemoryLimit is FromText {
  misfit = "must be a whole number, 1 or more, followed by MB or GB, such as 500MB or 16GB"

  fn read(text: Str) -> MemoryLimit? {
    claim if result is some(limit) {
      limit.typed == text
        and limit.megabytes.value() >= 1
        and (is_written(text, "MB", 1, limit.megabytes)
          or is_written(text, "GB", 1000, limit.megabytes))
    }

    megabytes = if text.strip_suffix("GB") is some(digits) {
      (try Nat.parse_decimal(digits, system.no_limit)).mul(natural(1000))
    } else {
      try Nat.parse_decimal(try text.strip_suffix("MB"), system.no_limit)
    }

    if megabytes.is_zero() { none } else { MemoryLimit { typed: text, megabytes } }
  }
}

// The text is just digits and then `unit`, which is worth `unit_megabytes`.
spec fn is_written(text: [u8], unit: [u8], unit_megabytes: Int, megabytes: Nat) -> Bool {
  text.strip_suffix(unit) is some(digits)
    and (every digit in digits { '0' <= digit <= '9' })
    and megabytes.value() == unit_megabytes * value_of_digits(digits, 10)
}

pub fn MemoryLimit.allows(self, megabytes: Nat) -> Bool { megabytes.compare(@megabytes) <= 0 }
