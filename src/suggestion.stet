// Searches the efficient plans for one that's accurate often enough, while the one before it isn't.
import ./at_least { AtLeast }
import ./efficient { Efficient, Shortlist }
import ./forest { Forest }
import ./fraction { Fraction }
import ./guess { Guesser }
import ./memory_limit { MemoryLimit }
import ./oversize
import ./plan { Plan, Take }
import ./rehearsal { Candidate }
import ./samples

pub const name = "suggested"

// What the team relies on, in terms of the plans' own samples.
pub spec fn is_sound(
  takes: [Int],
  forest: Forest,
  tolerance: Fraction,
  confidence: Fraction,
  least: AtLeast,
) -> Bool {
  // Nobody is told to pay more for a standard error that they could have had for less.
  is_never_undercut = every other: List<Take> {
    if efficient.is_allowed(other, forest.types, least)
        and not samples.is_as_cheap(forest.types, takes, other) {
      not samples.is_as_precise(forest.types, other, takes)
    }
  }

  efficient.is_efficient(takes, forest.types, least)
    and samples.is_accurate(forest.types, takes, tolerance, confidence)
    and is_never_undercut
}

// The efficient plan just before this one, if there is one, isn't accurate often enough.
spec fn follows_a_miss(
  takes: [Int],
  forest: Forest,
  tolerance: Fraction,
  confidence: Fraction,
  least: AtLeast,
) -> Bool {
  any plans: List<Efficient> {
    efficient.are_efficient(plans, forest.types, least) and any at in 0..plans.size {
      plans[at].takes == takes
        and (at == 0
          or not samples.is_accurate(forest.types, plans[at - 1].takes, tolerance, confidence))
    }
  }
}

// Calls `on_tried` after counting each plan. Only one plan's counts are held at a time, so that the
// search takes no more memory than was forecast.
pub fn find(
  forest: Forest,
  tolerance: Fraction,
  confidence: Fraction,
  least: AtLeast,
  limit: MemoryLimit,
  on_tried: fn(Plan, Candidate),
) -> Plan {
  claim if succeeds {
    result.name == "suggested" and is_sound(result.takes, forest, tolerance, confidence, least)
  }

  claim if succeeds {
    follows_a_miss(result.takes, forest, tolerance, confidence, least)
  }

  // Each plan is checked before it's counted, and one that's too large isn't passed over.
  claim before rehearsal.rehearse(counted_in, counted, _) {
    oversize.is_small_enough(counted, counted_in, false, limit)
  }

  claim succeeds == not oversize.check failed _

  var shortlist = Shortlist(forest, least), guesser = Guesser(forest, tolerance, confidence)

  // The plan at `low` isn't accurate often enough, and the one at `high` is. Each starts just
  // outside the list.
  var low = -1, high = shortlist.plans.size
  loop {
    invariant -1 <= low < high <= shortlist.plans.size
    invariant low == -1
      or not samples.is_accurate(forest.types, shortlist.plans[low].takes, tolerance, confidence)
    invariant high == shortlist.plans.size
      or samples.is_accurate(forest.types, shortlist.plans[high].takes, tolerance, confidence)

    // The list is kept long enough for each guess to be what it would be with every plan listed.
    is_open = high == shortlist.plans.size and not shortlist.is_complete()
    if is_open and guesser.needs_more(shortlist.plans, low) {
      shortlist.lengthen()
      high = shortlist.plans.size
      continue
    }

    if high - low == 1 { break }

    place = guesser.between(shortlist.plans, low, high)
    proposal = Plan { name, takes: shortlist.plans[place].takes }
    tried = count(forest, proposal, tolerance, limit)
    on_tried(proposal, tried)
    guesser.learn(shortlist.plans[place], tried.hit_rate)
    if tried.is_accurate(confidence) { high = place } else { low = place }
  }

  found = shortlist.plans.get(high) else panic("the dearest plan has no error")
  Plan { name, takes: found.takes }
}

fn count(forest: Forest, proposal: Plan, tolerance: Fraction, limit: MemoryLimit) -> Candidate {
  claim if succeeds { result.describes(proposal, forest, tolerance) }

  // A plan that's too large stops the search, since it could have been the one to suggest.
  oversize.check(forest, [proposal], lists_all: false, limit: limit)
  found = rehearsal.rehearse(forest, proposal, tolerance) catch _ {
    panic("an efficient plan isn't refused")
  }

  found.candidate
}
