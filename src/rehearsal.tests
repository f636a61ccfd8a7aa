import ./fraction { over }
import ./trials { Stands }

fn candidate(take name: Text, cost: Int, percent: Int) -> Candidate {
  Candidate { name, cost: over(cost, 1), hit_rate: over(percent, 100) }
}

fn chosen(candidates: [Candidate]) -> Text { choose(candidates, over(9, 10))?.name else "none" }

test "the cheapest accurate plan is chosen" {
  expect chosen([candidate("dear", 9, 100), candidate("rough", 1, 89), candidate("fair", 5, 90)])
    == "fair"
  expect chosen([candidate("rough", 1, 89)]) == "none"
  expect chosen([]) == "none"
}

test "a tie goes to the more accurate plan, and then to the earlier" {
  expect chosen([candidate("a", 5, 91), candidate("b", 5, 95), candidate("c", 5, 95)]) == "b"
}

test "a refused plan isn't rehearsed" {
  tract = Forest.parse("plot,type,volume,cost\na,pine,1,1\nb,oak,0,1")
  expect rehearse(tract, Plan { name: "A", takes: [1, 0] }, over(1, 10)) fails Refusal.skips("oak")
}

test "a plan's cost and hit rate match a list of every sample" (stands: Stands) {
  proposal = Plan { name: "A", takes: trials.takes_of(stands) }
  found = rehearse(trials.forest_of(stands), proposal, over(1, 10)).candidate

  costs = trials.costs(stands)
  expect found.cost.exact_text() == over(costs.sum(), 4 * costs.size).exact_text()

  truth = trials.true_volume(stands) * trials.parts
  hits = trials.estimates(stands).count(estimate => 10 * (estimate - truth).abs() <= truth)
  expect found.hit_rate == over(hits, costs.size)
}
