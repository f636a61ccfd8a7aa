// The most memory that a plan may be forecast to take, as it's written on the command line.
import big { Nat }
import system
import ./fraction { natural }

pub data MemoryLimit { typed: Text, megabytes: Nat }

pub fn MemoryLimit.usual() -> MemoryLimit { MemoryLimit { typed: "4GB", megabytes: natural(4000) } }

pub MemoryLimit is Shown {
  fn text(self) -> Text { @typed }
}

pub MemoryLimit is FromText {
  misfit = "must be a whole number, 1 or more, followed by MB or GB, such as 500MB or 16GB"

  fn read(text: Str) -> MemoryLimit? {
    megabytes = if text.strip_suffix("GB") is some(digits) {
      (try Nat.parse_decimal(digits, system.no_limit)).mul(natural(1000))
    } else {
      try Nat.parse_decimal(try text.strip_suffix("MB"), system.no_limit)
    }

    if megabytes.is_zero() { none } else { MemoryLimit { typed: text, megabytes } }
  }
}

pub fn MemoryLimit.allows(self, megabytes: Nat) -> Bool { megabytes.compare(@megabytes) <= 0 }
