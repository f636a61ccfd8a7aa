// Finds the plans that are too large, without counting any samples.
import big { Nat }
import ./forecast
import ./forest { Forest }
import ./memory_limit { MemoryLimit }
import ./plan { Plan }
import ./samples
import ./spread

// The plans that failed the checks, in the order that they were given.
pub data TooLarge { plans: List<Oversized> }

pub data Oversized { proposal: Plan, reason: Reason }
pub type Reason = uncountable | over_limit(megabytes: Nat)

// The plan is refused, and so takes nothing, or else it can be counted exactly within the limit.
pub spec fn is_small_enough(
  proposal: Plan,
  forest: Forest,
  lists_all: Bool,
  limit: MemoryLimit,
) -> Bool {
  if samples.is_usable(forest.types, proposal.takes) {
    spread.exact_scale(forest.types, proposal.takes) is some(scale)
      and forecast.megabytes(forest, proposal.takes, scale, lists_all).value()
        <= limit.megabytes.value()
  }
}

// The checks of size, which every plan has to pass before it's counted. `lists_all` adds the
// listing of every estimate to the forecast.
pub fn check(forest: Forest, proposals: [Plan], lists_all: Bool, limit: MemoryLimit) {
  claim succeeds
    == every proposal in proposals { is_small_enough(proposal, forest, lists_all, limit) }

  plans = find_all(forest, proposals, lists_all, limit)
  if not plans.is_empty() { fail TooLarge { plans } }
}

fn find_all(
  forest: Forest,
  proposals: [Plan],
  lists_all: Bool,
  limit: MemoryLimit,
) -> List<Oversized> {
  // Each plan that's too large is named, and no other.
  claim every proposal in proposals {
    is_small_enough(proposal, forest, lists_all, limit)
      or any found in result { found.proposal == proposal }
  }

  claim every found in result {
    any proposal in proposals {
      proposal == found.proposal and not is_small_enough(proposal, forest, lists_all, limit)
    }
  }

  var oversized = List<Oversized>()
  for proposal in proposals {
    if reason(forest, proposal, lists_all, limit) is some(why) {
      oversized.push(Oversized { proposal, reason: why })
    }
  }

  oversized
}

// Why the plan is too large, if it is.
fn reason(forest: Forest, proposal: Plan, lists_all: Bool, limit: MemoryLimit) -> Reason? {
  claim (result is none) == is_small_enough(proposal, forest, lists_all, limit)

  if proposal.refusal(forest) is not none { return none }

  scale = spread.exact_scale(forest.types, proposal.takes) else return :uncountable
  megabytes = forecast.megabytes(forest, proposal.takes, scale, lists_all)
  if limit.allows(megabytes) { none } else { :over_limit(megabytes) }
}
