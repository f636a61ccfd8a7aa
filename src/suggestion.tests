import random
import ./every_plan { Fewest }
import ./expected { Confidence, Tolerance }
import ./fraction { over }
import ./oversize { Oversized, TooLarge }
import ./trials { Stand, Stands }

// The goal's shares are in tenths of a percent.
fn check_search(stands: [Stand], least: Int, tolerance: Int, confidence: Int) {
  var tried = List<Plan>()
  found = find(
    trials.forest_of(stands),
    over(tolerance, 1000),
    over(confidence, 1000),
    AtLeast.of(least),
    MemoryLimit.usual(),
    (proposal, _) => tried.push(proposal),
  )

  expect every_plan.fit_to_suggest(stands, least, tolerance, confidence)
    .any(fit => "{fit.takes}" == "{found.takes}")
  expect tried.has(found)
  expect tried.all(proposal => tried.count(other => other == proposal) == 1)
}

test "the suggestion is accurate often enough, and the plan before it isn't" (
  stands: Stands,
  least: Fewest,
  tolerance: Tolerance,
  confidence: Confidence,
) {
  check_search(stands, least, tolerance, confidence)
}

test "that holds on drawn forests, with goals that their plans often miss" {
  var rng = random.new(u64(each(0..60)))
  stands = every_plan.drawn_forest(edit rng, 40)
  check_search(stands, 1 + rng.below(2), rng.below(400), each(0, 500, 900, 1000))
}

test "a plan that can't be counted stops the search" {
  tract = Forest.parse("plot,type,volume,cost\na,oak,9223372036854775807,1\nb,oak,1,1")
  stop = Oversized { proposal: Plan { name: "suggested", takes: [1] }, reason: :uncountable }
  expect find(
    tract,
    over(100, 1000),
    over(0, 1000),
    AtLeast.of(1),
    MemoryLimit.usual(),
    (_, _) => {},
  ) fails TooLarge { plans: [stop] }
}
