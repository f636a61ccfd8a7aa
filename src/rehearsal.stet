// Tries each plan on the forest, and chooses among them.
part proofs/choices

import ./forest { Forest }
import ./fraction { Fraction }
import ./plan { Plan, Refusal }
import ./samples
import ./spread { Score, Spread }
import ./walking

// What the choice knows of a plan. `hit_rate` is the share of its samples that are within
// tolerance.
pub data Candidate { name: Text, cost: Fraction, hit_rate: Fraction }

// The candidate has the plan's name, and the cost and the hit rate of the plan's own samples.
pub spec fn Candidate.describes(self, proposal: Plan, forest: Forest, tolerance: Fraction) -> Bool {
  @name == proposal.name
    and samples.is_average_cost(@cost, forest.types, proposal.takes)
    and samples.is_hit_rate(@hit_rate, forest.types, proposal.takes, tolerance)
}

// There's a candidate for each plan that can be used, in the plans' order, and no other.
pub spec fn are_candidates(
  candidates: [Candidate],
  proposals: [Plan],
  forest: Forest,
  tolerance: Fraction,
) -> Bool {
  usable = proposals.filter(proposal => samples.is_usable(forest.types, proposal.takes))
  candidates.size == usable.size
    and every i in 0..usable.size { candidates[i].describes(usable[i], forest, tolerance) }
}

// What the team relies on, in terms of the plans' own samples.
pub spec fn is_right_choice(
  chosen: Candidate?,
  proposals: [Plan],
  forest: Forest,
  tolerance: Fraction,
  confidence: Fraction,
) -> Bool {
  // What's named is one of the plans, which skips no type and is accurate often enough.
  is_accurate = if chosen is some(named) {
    any proposal in proposals {
      named.describes(proposal, forest, tolerance)
        and samples.is_usable(forest.types, proposal.takes)
        and samples.is_accurate(forest.types, proposal.takes, tolerance, confidence)
    }
  } else {
    true
  }

  // If any plan would do, then one is named, and it costs no more than that plan.
  is_cheapest = every other in proposals {
    if samples.is_usable(forest.types, other.takes)
        and samples.is_accurate(forest.types, other.takes, tolerance, confidence) {
      chosen is some(named) and samples.costs_at_least(forest.types, other.takes, named.cost)
    }
  }

  is_accurate and is_cheapest
}

pub data Rehearsal { candidate: Candidate, spread: Spread, score: Score }

// Fails with a Refusal if the plan can't be used. Check its size first, by `oversize`.
pub fn rehearse(forest: Forest, proposal: Plan, tolerance: Fraction) -> Rehearsal {
  require proposal.takes.size == forest.types.size

  // A plan is refused just when it skips a forest type, or would have to take some plot twice.
  claim (fails Refusal)
    == any i, forest_type in forest.types { not (1 <= proposal.takes[i] <= forest_type.plots.size) }

  claim if succeeds { result.candidate.describes(proposal, forest, tolerance) }

  // The spread and the score that are reported are those of this plan's samples.
  claim if succeeds {
    spec scale = result.spread.scale
    spec all = samples.estimates(forest.types, proposal.takes, scale, forest.types.size)
    samples.is_exact_plan(forest.types, proposal.takes, scale)
      and is_permutation(result.spread.totals(), all)
      and result.score.counts(all, samples.true_volume(forest.types) * scale, tolerance)
  }

  // The factors that are reported are the ones behind those estimates.
  claim if succeeds {
    samples.are_factors(result.spread.factors, forest.types, proposal.takes, result.spread.scale)
  }

  // The mean that's reported is the true volume exactly.
  claim if succeeds {
    if result.spread.mean() returns mean {
      mean.numerator.value() == samples.true_volume(forest.types) * mean.denominator.value()
    }
  }

  if proposal.refusal(forest) is some(refusal) { fail refusal }

  estimates = Spread.of(forest, proposal.takes)
  score = estimates.score(forest.true_volume(), tolerance)
  spec all = samples.estimates(forest.types, proposal.takes, estimates.scale, forest.types.size)
  proof samples.estimates_are_unbiased(
    forest.types, proposal.takes, estimates.scale, forest.types.size,
  )
  prove estimates.totals().sum() == all.sum()

  candidate = Candidate {
    name: proposal.name,
    cost: walking.average_cost(forest, proposal.takes),
    hit_rate: Fraction { numerator: score.within, denominator: estimates.sample_count() },
  }

  proof samples.any_scale_gives_the_hit_rate(
    candidate.hit_rate, forest.types, proposal.takes, tolerance, estimates.scale,
  )
  Rehearsal { candidate, spread: estimates, score }
}

pub fn Candidate.is_accurate(self, confidence: Fraction) -> Bool {
  not @hit_rate.is_less_than(confidence)
}

// The cheapest plan that's accurate enough. A tie goes to the more accurate, and then the earlier.
pub fn choose(candidates: [Candidate], confidence: Fraction) -> Candidate? {
  // The chosen plan meets the requested accuracy.
  claim if result is some(chosen) {
    candidates.has(chosen) and confidence.is_at_most(chosen.hit_rate)
  }

  // If any plan meets it, then one is chosen, and it costs no more than that plan.
  claim every other in candidates {
    if confidence.is_at_most(other.hit_rate) {
      result is some(chosen) and chosen.cost.is_at_most(other.cost)
    }
  }

  // No plan that's as cheap is more accurate, and none that's as good on both counts comes first.
  claim if result is some(chosen) {
    any place in 0..candidates.size {
      candidates[place] == chosen and wins_ties(candidates, place, confidence)
    }
  }

  var best: Candidate? = none
  spec var best_at = 0
  for at, candidate in candidates {
    invariant every other in candidates[..at] {
      if confidence.is_at_most(other.hit_rate) {
        best is some(leader) and leader.cost.is_at_most(other.cost)
      }
    }

    invariant if best is some(leader) {
      0 <= best_at < at
        and candidates[best_at] == leader
        and wins_ties(candidates[..at], best_at, confidence)
    }

    if not candidate.is_accurate(confidence) { continue }
    if best is some(leader) and not candidate.beats(leader) { continue }

    prove every other in candidates[..at] {
      if confidence.is_at_most(other.hit_rate) {
        candidate.cost.is_at_most(other.cost)
          and not (other.cost.is_at_most(candidate.cost)
            and candidate.hit_rate.is_at_most(other.hit_rate))
      }
    } by {
      if best is some(leader) {
        fraction.order_is_transitive(candidate.cost, leader.cost, other.cost)
        fraction.order_is_transitive(leader.cost, other.cost, candidate.cost)
        fraction.order_is_transitive(other.cost, candidate.cost, leader.cost)
        fraction.order_is_transitive(candidate.hit_rate, other.hit_rate, leader.hit_rate)
      }
    }

    best = candidate
    spec best_at = at
  }

  best
}

spec fn wins_ties(candidates: [Candidate], place: Int, confidence: Fraction) -> Bool {
  0 <= place < candidates.size and every i, other in candidates {
    chosen = candidates[place]
    if confidence.is_at_most(other.hit_rate) and other.cost.is_at_most(chosen.cost) {
      other.hit_rate.is_at_most(chosen.hit_rate)
        and (i >= place or not chosen.hit_rate.is_at_most(other.hit_rate))
    }
  }
}

fn Candidate.beats(self, other: Candidate) -> Bool {
  if other.cost.is_less_than(@cost) { return false }
  @cost.is_less_than(other.cost) or other.hit_rate.is_less_than(@hit_rate)
}
