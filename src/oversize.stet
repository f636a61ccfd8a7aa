// Finds the plans that are too large, without counting any samples.
import ./forest { Forest }
import ./plan { Plan }
import ./samples
import ./spread

pub data Oversized { name: Text }

// The plan is refused, and so costs nothing, or else it can be counted exactly.
pub spec fn is_small_enough(proposal: Plan, forest: Forest) -> Bool {
  if samples.is_usable(forest.types, proposal.takes) {
    spread.exact_scale(forest.types, proposal.takes) is not none
  }
}

pub fn find_all(forest: Forest, proposals: [Plan]) -> List<Oversized> {
  claim result.map(found => found.name)
    == proposals
      .filter(proposal => not is_small_enough(proposal, forest))
      .map(proposal => proposal.name)

  proposals.filter_map(proposal => check(forest, proposal))
}

fn check(forest: Forest, proposal: Plan) -> Oversized? {
  claim (result is none) == is_small_enough(proposal, forest)
  claim if result is some(found) { found.name == proposal.name }

  if proposal.refusal(forest) is not none { return none }
  if spread.exact_scale(forest.types, proposal.takes) is not none { return none }
  Oversized { name: proposal.name }
}
