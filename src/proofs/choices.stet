// Why the best of the candidates is the best of the plans.
part of rehearsal

pub proof fn choice_is_right(
  chosen: Candidate?,
  candidates: [Candidate],
  proposals: [Plan],
  forest: Forest,
  tolerance: Fraction,
  confidence: Fraction,
) {
  require are_candidates(candidates, proposals, forest, tolerance)
  require if chosen is some(named) {
    candidates.has(named) and confidence.is_at_most(named.hit_rate)
  }

  require every other in candidates {
    if confidence.is_at_most(other.hit_rate) {
      chosen is some(named) and named.cost.is_at_most(other.cost)
    }
  }

  claim is_right_choice(chosen, proposals, forest, tolerance, confidence)

  spec usable = proposals.filter(proposal => samples.is_usable(forest.types, proposal.takes))
  prove every i in 0..usable.size {
    confidence.is_at_most(candidates[i].hit_rate)
      == samples.is_accurate(forest.types, usable[i].takes, tolerance, confidence)
  }

  if chosen is some(named) {
    prove every i in 0..usable.size {
      if named.cost.is_at_most(candidates[i].cost) {
        samples.costs_at_least(forest.types, usable[i].takes, named.cost)
      }
    } by {
      no_dearer(named.cost, candidates[i].cost, forest, usable[i].takes)
    }

    if candidates.find_where(c => c == named) is some(at) {
      prove proposals.has(usable[at]) and samples.is_usable(forest.types, usable[at].takes)
      prove named.describes(usable[at], forest, tolerance)
    }
  }
}

proof fn no_dearer(cost: Fraction, average: Fraction, forest: Forest, takes: [Int]) {
  require samples.is_average_cost(average, forest.types, takes), cost.is_at_most(average)
  claim samples.costs_at_least(forest.types, takes, cost)
}
