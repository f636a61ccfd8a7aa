// Finds the plans that are too large, without counting any samples.
import big { Nat }
import ./forecast
import ./forest { Forest }
import ./memory_limit { MemoryLimit }
import ./plan { Plan }
import ./samples
import ./spread

pub data Oversized { proposal: Plan, reason: Reason }
pub type Reason = uncountable | over_limit(megabytes: Nat)

// The plan is refused, and so takes nothing, or else it can be counted exactly within the limit.
pub spec fn is_small_enough(
  proposal: Plan,
  forest: Forest,
  lists_all: Bool,
  limit: MemoryLimit,
) -> Bool {
  if samples.is_usable(forest.types, proposal.takes) {
    spread.exact_scale(forest.types, proposal.takes) is some(scale)
      and forecast.megabytes(forest, proposal.takes, scale, lists_all).value()
        <= limit.megabytes.value()
  }
}

pub fn find_all(
  forest: Forest,
  proposals: [Plan],
  lists_all: Bool,
  limit: MemoryLimit,
) -> List<Oversized> {
  // Each plan that's too large is named, and no other.
  claim every proposal in proposals {
    is_small_enough(proposal, forest, lists_all, limit)
      or any found in result { found.proposal == proposal }
  }

  claim every found in result {
    any proposal in proposals {
      proposal == found.proposal and not is_small_enough(proposal, forest, lists_all, limit)
    }
  }

  var oversized = List<Oversized>()
  for proposal in proposals {
    if reason(forest, proposal, lists_all, limit) is some(why) {
      oversized.push(Oversized { proposal, reason: why })
    }
  }

  oversized
}

// Why the plan is too large, if it is.
pub fn reason(forest: Forest, proposal: Plan, lists_all: Bool, limit: MemoryLimit) -> Reason? {
  claim (result is none) == is_small_enough(proposal, forest, lists_all, limit)

  if proposal.refusal(forest) is not none { return none }

  scale = spread.exact_scale(forest.types, proposal.takes) else return :uncountable
  megabytes = forecast.megabytes(forest, proposal.takes, scale, lists_all)
  if limit.allows(megabytes) { none } else { :over_limit(megabytes) }
}
