// The efficient plans of a small forest, found straight from their definition: by listing every
// sample of every plan, and comparing each plan with all the others.
import random
import ./trials { Stand }

pub type Fewest = Int where 1 <= it <= 6

// `stands` make this plan's choices. `cost` and `variance` are means over its samples, times a
// multiple of the number of those.
pub data Listed { stands: List<Stand>, takes: List<Int>, cost: Int, variance: Int }

// In order of how many they take from the first type, then from the second, and so on.
fn all_plans(stands: [Stand], at_least: Int) -> List<List<Stand>> {
  var plans: List<List<Stand>> = [[]]
  for stand in stands {
    choices = List
      .filled_by(stand.plots.size, i => Stand { ..stand, choice: u8(i) })
      .filter(choice => choice.wanted() >= at_least or choice.wanted() == stand.plots.size)
    plans = plans.flat_map(so_far => choices.map(choice => so_far + [choice]))
  }

  plans
}

fn listed(stands: [Stand]) -> Listed {
  truth = trials.true_volume(stands) * trials.parts
  estimates = trials.estimates(stands)
  weight = trials.parts.pow(stands.size) / estimates.size
  Listed {
    stands,
    takes: stands.map(stand => Int(stand.wanted())),
    cost: trials.costs(stands).sum() * weight,
    variance: estimates.sum(estimate => (estimate - truth).pow(2)) * weight,
  }
}

fn Listed.beats(self, other: Listed) -> Bool {
  (@cost < other.cost and @variance <= other.variance)
    or (@variance < other.variance and @cost <= other.cost)
}

pub fn efficient(stands: [Stand], at_least: Int) -> List<Listed> {
  plans = all_plans(stands, at_least).map(plan => listed(plan))
  var kept = List<Listed>()
  for plan in plans {
    has_equal = kept.any(other => other.cost == plan.cost and other.variance == plan.variance)
    if not has_equal and not plans.any(other => other.beats(plan)) { kept.push(plan) }
  }

  kept.sorted_by(plan => plan.cost)
}

// A forest with many ties, if `largest` is small: between types, and at no cost or no error.
pub fn drawn_forest(edit rng: random.Rng, largest: trials.Volume) -> List<Stand> {
  var stands = List<Stand>()
  for _ in 0..1 + rng.below(4) {
    if stands.last() is some(last) and rng.below(3) == 0 {
      stands.push(last)
      continue
    }

    dearest = rng.below(6)
    stands.push(Stand {
      plots: List.filled_by(1 + rng.below(5), _ => trials.Plot {
        volume: rng.below(largest + 1),
        cost: rng.below(dearest + 1),
      }),
      choice: 0,
    })
  }

  stands
}

// The goal's shares are in tenths of a percent.
fn Listed.is_accurate(self, tolerance: Int, confidence: Int) -> Bool {
  truth = trials.true_volume(@stands) * trials.parts
  estimates = trials.estimates(@stands)
  hits = estimates.count(estimate => 1000 * (estimate - truth).abs() <= tolerance * truth)
  1000 * hits >= confidence * estimates.size
}

// Each efficient plan that's accurate often enough, while the one before it isn't.
pub fn fit_to_suggest(
  stands: [Stand],
  at_least: Int,
  tolerance: Int,
  confidence: Int,
) -> List<Listed> {
  var fit = List<Listed>(), was_accurate = false
  for plan in efficient(stands, at_least) {
    is_accurate = plan.is_accurate(tolerance, confidence)
    if is_accurate and not was_accurate { fit.push(plan) }

    was_accurate = is_accurate
  }

  fit
}
