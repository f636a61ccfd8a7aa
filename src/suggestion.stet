// Searches the efficient plans for one that's accurate often enough, while the one before it isn't.
import ./at_least { AtLeast }
import ./efficient { Efficient, Shortlist }
import ./forest { Forest }
import ./fraction { Fraction }
import ./guess { Guesser }
import ./memory_limit { MemoryLimit }
import ./oversize
import ./plan { Plan, Take }
import ./rehearsal { Candidate }
import ./samples

// What the team relies on, in terms of the plans' own samples.
pub spec fn is_sound(
  takes: [Int],
  forest: Forest,
  tolerance: Fraction,
  confidence: Fraction,
  least: AtLeast,
) -> Bool {
  // Nobody is told to pay more for a standard error that they could have had for less.
  is_never_undercut = every other: List<Take> {
    if efficient.is_allowed(other, forest.types, least)
        and not samples.is_as_cheap(forest.types, takes, other) {
      not samples.is_as_precise(forest.types, other, takes)
    }
  }

  efficient.is_efficient(takes, forest.types, least)
    and samples.is_accurate(forest.types, takes, tolerance, confidence)
    and is_never_undercut
}

// The efficient plan just before this one, if there is one, isn't accurate often enough.
spec fn follows_a_miss(
  takes: [Int],
  forest: Forest,
  tolerance: Fraction,
  confidence: Fraction,
  least: AtLeast,
) -> Bool {
  any plans: List<Efficient> {
    efficient.are_efficient(plans, forest.types, least) and any at in 0..plans.size {
      plans[at].takes == takes
        and (at == 0
          or not samples.is_accurate(forest.types, plans[at - 1].takes, tolerance, confidence))
    }
  }
}

// Calls `on_tried` after counting each plan. Only one plan's counts are held at a time, so that the
// search takes no more memory than was forecast.
pub fn find(
  forest: Forest,
  tolerance: Fraction,
  confidence: Fraction,
  least: AtLeast,
  limit: MemoryLimit,
  on_tried: fn(Plan, Candidate),
) -> Plan {
  claim if succeeds {
    result.name == "suggested" and is_sound(result.takes, forest, tolerance, confidence, least)
  }

  claim if succeeds {
    follows_a_miss(result.takes, forest, tolerance, confidence, least)
  }

  // Each plan is checked before it's counted, and one that's too large isn't passed over.
  claim before rehearsal.rehearse(counted_in, counted, _) {
    oversize.is_small_enough(counted, counted_in, false, limit)
  }

  claim succeeds == not oversize.check failed _

  search = Search { forest, tolerance, confidence, limit }
  var shortlist = Shortlist(forest, least), guesser = Guesser(forest, tolerance, confidence)
  bracket = search.climb(edit shortlist, edit guesser, on_tried)
  place = search.narrow(bracket, shortlist.plans, edit guesser, on_tried)
  Plan { name: plan.suggested_name, takes: shortlist.plans[place].takes }
}

// What stays the same throughout a search.
data Search { forest: read Forest, tolerance: Fraction, confidence: Fraction, limit: MemoryLimit }

// Two places in a list of plans. The plan at `hit` is accurate often enough, and the earlier one at
// `miss` isn't. If no plan has missed, `miss` is -1.
data Bracket { miss: Int, hit: Int }

spec fn Search.is_hit(self, found: Efficient) -> Bool {
  samples.is_accurate(@forest.types, found.takes, @tolerance, @confidence)
}

spec fn Search.is_miss(self, plans: [Efficient], place: Int) -> Bool {
  place == -1 or (0 <= place < plans.size and not @is_hit(plans[place]))
}

spec fn Search.is_bracket(self, plans: [Efficient], miss: Int, hit: Int) -> Bool {
  -1 <= miss < hit < plans.size and @is_miss(plans, miss) and @is_hit(plans[hit])
}

// The first stage tries dearer and dearer plans, until one is accurate often enough.
fn Search.climb(
  self,
  edit shortlist: Shortlist,
  edit guesser: Guesser,
  on_tried: fn(Plan, Candidate),
) -> Bracket {
  claim identical(shortlist.source, old shortlist.source)
  claim if succeeds { @is_bracket(shortlist.plans, result.miss, result.hit) }

  var miss = -1
  loop {
    invariant @is_miss(shortlist.plans, miss)

    // The list is made long enough for the guess to be what it would be with every plan listed.
    while not shortlist.is_complete() and guesser.needs_more(shortlist.plans, miss) {
      shortlist.lengthen()
    }

    if miss == shortlist.plans.size - 1 { panic("the dearest plan has no error") }

    place = guesser.between(shortlist.plans, miss, shortlist.plans.size)
    if @try_plan(shortlist.plans[place], edit guesser, on_tried) {
      return Bracket { miss, hit: place }
    }

    miss = place
  }
}

// The second stage tries plans inside the bracket, until its hit comes just after its miss. Returns
// the place of that hit.
fn Search.narrow(
  self,
  bracket: Bracket,
  plans: [Efficient],
  edit guesser: Guesser,
  on_tried: fn(Plan, Candidate),
) -> Int {
  proved require @is_bracket(plans, bracket.miss, bracket.hit)
  claim if succeeds { @is_bracket(plans, result - 1, result) }

  var Bracket { miss, hit } = bracket
  while hit - miss > 1 {
    place = guesser.between(plans, miss, hit)
    if @try_plan(plans[place], edit guesser, on_tried) { hit = place } else { miss = place }
  }

  hit
}

// Counts the plan's samples, and returns whether it's accurate often enough.
fn Search.try_plan(
  self,
  next: Efficient,
  edit guesser: Guesser,
  on_tried: fn(Plan, Candidate),
) -> Bool {
  claim if succeeds { result == @is_hit(next) }

  proposal = Plan { name: plan.suggested_name, takes: next.takes }
  tried = count(@forest, proposal, @tolerance, @limit)
  on_tried(proposal, tried)
  guesser.learn(next, tried.hit_rate)
  tried.is_accurate(@confidence)
}

fn count(forest: Forest, proposal: Plan, tolerance: Fraction, limit: MemoryLimit) -> Candidate {
  claim if succeeds { result.describes(proposal, forest, tolerance) }

  // A plan that's too large stops the search, since it could have been the one to suggest.
  oversize.check(forest, [proposal], lists_all: false, limit: limit)
  found = rehearsal.rehearse(forest, proposal, tolerance) catch _ {
    panic("an efficient plan isn't refused")
  }

  found.candidate
}
