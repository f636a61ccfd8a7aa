// Searches the efficient plans for one that's accurate often enough, while the one before it isn't.
import ./at_least { AtLeast }
import ./efficient
import ./forest { Forest }
import ./fraction { Fraction }
import ./guess { Guesser }
import ./memory_limit { MemoryLimit }
import ./oversize
import ./plan { Plan }
import ./rehearsal { Candidate }

pub const name = "suggested"

// The search stops at a plan that's too large, since that could have been the one to suggest.
pub data Stopped { proposal: Plan, reason: oversize.Reason }

// Calls `on_tried` after counting each plan. Only one plan's counts are held at a time, so that the
// search takes no more memory than was forecast.
pub fn find(
  forest: Forest,
  tolerance: Fraction,
  confidence: Fraction,
  least: AtLeast,
  limit: MemoryLimit,
  on_tried: fn(Plan, Candidate),
) -> Plan {
  plans = efficient.plans(forest, least)
  var guesser = Guesser(forest, plans, tolerance, confidence)

  // The plan at `low` isn't accurate often enough, and the one at `high` is. Each starts just
  // outside the list.
  var low = -1, high = plans.size
  while high - low > 1 {
    place = guesser.between(low, high)
    proposal = Plan { name, takes: plans[place].takes }
    tried = count(forest, proposal, tolerance, limit)
    on_tried(proposal, tried)
    guesser.learn(place, tried.hit_rate)
    if tried.is_accurate(confidence) { high = place } else { low = place }
  }

  found = plans.get(high) else panic("the dearest plan has no error")
  Plan { name, takes: found.takes }
}

fn count(forest: Forest, proposal: Plan, tolerance: Fraction, limit: MemoryLimit) -> Candidate {
  check_size(forest, proposal, false, limit)
  found = rehearsal.rehearse(forest, proposal, tolerance) catch _ {
    panic("an efficient plan isn't refused, and its size was checked")
  }

  found.candidate
}

pub fn check_size(forest: Forest, proposal: Plan, lists_all: Bool, limit: MemoryLimit) {
  if oversize.reason(forest, proposal, lists_all, limit) is some(reason) {
    fail Stopped { proposal, reason }
  }
}
