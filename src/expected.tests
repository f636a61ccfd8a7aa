// The whole report for a small forest, worked out from a list of every sample with plain Ints. It
// shares no arithmetic or formatting with the program. Columns are one space apart.
import ./listing
import ./trials { Stand, parts }

// A plan for up to four types. Its flaw is in the type at `flawed`. A type that has an intensity
// goes by that, and not by its choice.
pub data Proposal {
  choices: [u8; 4],
  flaw: Flaw?,
  flawed: u8,
  intensities: [Intensity?; 4] = [none, none, none, none],
}

pub type Intensity = Int where 1 <= it <= 1000  // In tenths of a percent.
pub type Flaw = skips | wants_too_many
pub type Proposals = List<Proposal> where 1 <= it.size <= 4

// The shares are in tenths of a percent.
pub data Goal { tolerance: Tolerance, confidence: Confidence, lists_all: Bool }
pub type Tolerance = Int where 0 <= it <= 1500
pub type Confidence = Int where 0 <= it <= 1000

pub fn Goal.options(self) -> Text {
  flag = if @lists_all { " --every-estimate" } else { "" }
  "-t {typed(@tolerance)} -c {typed(@confidence)}{flag}"
}

fn typed(tenths: Int) -> Text { "{tenths / 10}.{tenths % 10}%" }

fn Proposal.applied(self, stands: [Stand]) -> List<Stand> {
  List.filled_by(stands.size, i => {
    tenths = @intensities[i] else return Stand { ..stands[i], choice: @choices[i] }
    Stand { ..stands[i], choice: u8(fewest_reaching(tenths, stands[i].plots.size) - 1) }
  })
}

fn fewest_reaching(tenths: Intensity, available: Int) -> Int {
  var taken = 0
  while 1000 * taken < tenths * available { taken += 1 }
  taken
}

fn Proposal.takes(self, stands: [Stand]) -> List<Int> {
  var takes = @applied(stands).map(stand => Int(stand.wanted()))
  at = Int(@flawed) % stands.size
  if @flaw is some(flaw) {
    takes[at] = if flaw == :skips { 0 } else { stands[at].plots.size + 1 }
  }

  takes
}

// Too many plots can only be written as a number.
fn Proposal.cells(self, stands: [Stand]) -> List<Text> {
  takes = @takes(stands)
  List.filled_by(stands.size, i => match @intensities[i] {
    some(_) if takes[i] == 0 => "0%"
    some(tenths) if takes[i] <= stands[i].plots.size => typed(tenths)
    else => "{takes[i]}"
  })
}

pub fn plans_file(stands: [Stand], proposals: [Proposal]) -> Text {
  var file = "plan,{List.filled_by(stands.size, i => "t{i}").join(",")}\n"
  for number, proposal in proposals { file.add("{number},{proposal.cells(stands).join(",")}\n") }

  file
}

fn exact(top: Int, bottom: Int) -> Text {
  common = top.gcd(bottom)
  rest = "{top % bottom / common}/{bottom / common}"
  if top % bottom == 0 { return "{top / bottom}" }
  if top < bottom { rest } else { "{top / bottom} {rest}" }
}

fn decimal(hundredths: Int) -> Text { "{hundredths / 100}.{(hundredths % 100).zero_pad(2)}" }

// No plan here has over 10,000 samples, so a share that isn't 0 is at least 0.01%.
fn share(count: Int, samples: Int) -> Text { "{decimal(10_000 * count / samples)}%" }

fn standard_error(estimates: [Int], truth: Int) -> Text {
  squares = estimates.sum(estimate => (estimate - truth).pow(2))
  decimal(((200 * 200 * squares / (estimates.size * parts * parts)).isqrt() + 1) / 2)
}

fn spread_rows(estimates: [Int], lists_all: Bool) -> List<Text> {
  different = listing.frequencies(estimates).map(row => row.0)
  if lists_all or different.size <= 40 {
    return different.map(estimate => {
      count = estimates.count(other => other == estimate)
      "{exact(estimate, parts)} {count} {share(count, estimates.size)}"
    })
  }

  low = different[0] / parts
  high = different[different.size - 1] / parts
  width = [1, 2, 5, 10, 20, 50].first_where(tried => high / tried - low / tried < 20)
    else panic("no estimate is over 800")
  var rows = List<Text>()
  for band in low / width..=high / width {
    count = estimates.count(estimate => estimate / (parts * width) == band)
    rows.push("{band * width} to under {(band + 1) * width} {count} {share(count, estimates.size)}")
  }

  rows
}

// An accurate plan. The least rank wins.
data Entrant { rank: (Int, F64, Int), closing: List<Text> }

fn rehearsed(stands: [Stand], number: Int, goal: Goal, edit entrants: List<Entrant>) -> List<Text> {
  truth = trials.true_volume(stands) * parts
  estimates = trials.estimates(stands).sorted()
  samples = estimates.size
  low = estimates.count(estimate => 1000 * estimate < (1000 - goal.tolerance) * truth)
  high = estimates.count(estimate => 1000 * estimate > (1000 + goal.tolerance) * truth)
  hits = samples - low - high
  is_accurate = 1000 * hits >= goal.confidence * samples
  quarters = trials.costs(stands).sum()
  cost = decimal((50 * quarters / samples + 1) / 2)
  if is_accurate {
    entrants.push(Entrant {
      rank: (quarters * parts / samples, -F64(hits) / F64(samples), number),
      closing: [
        "Cheapest plan that is accurate often enough: {number}",
        "It costs {cost} on average, and {share(hits, samples)} of its samples are within tolerance.",
      ],
    })
  }

  factors =
    List.filled_by(stands.size, i => "t{i} {exact(stands[i].plots.size, stands[i].wanted())}")
  summary: List<Text> = [
    "Scale up by {factors.join(", ")}",
    "Possible samples {samples}",
    "Too low {low} ({share(low, samples)})",
    "Within tolerance {hits} ({share(hits, samples)})",
    "Too high {high} ({share(high, samples)})",
    "Accurate enough {if is_accurate { "yes" } else { "no" }}",
    "Average walking cost {cost}",
    "Lowest estimate {exact(estimates[0], parts)}",
    "Mean estimate {exact(estimates.sum(), samples * parts)}",
    "Highest estimate {exact(estimates[samples - 1], parts)}",
    "Standard error {standard_error(estimates, truth)}",
    "",
    "Estimate Samples Share",
  ]

  summary + spread_rows(estimates, goal.lists_all)
}

// The report's lines, and the exit code.
pub fn report(stands: [Stand], proposals: [Proposal], goal: Goal) -> (List<Text>, Int) {
  truth = trials.true_volume(stands)
  plots = stands.sum(stand => stand.plots.size).with_noun("plot", "plots")
  margin = exact(truth * goal.tolerance, 1000)
  var entrants = List<Entrant>()
  var lines: List<Text> = [
    "Forest: {plots} of {stands.size.with_noun("type", "types")}, with a true volume of {truth}",
    "Goal: within {typed(goal.tolerance)} of that (give or take {margin}) in at least {typed(goal.confidence)} of samples",
    "",
  ]

  for number, proposal in proposals {
    takes = proposal.takes(stands)
    shown = List.filled_by(stands.size, i => "t{i} {takes[i]} of {stands[i].plots.size}")
    lines.push("Plan {number}: {shown.join(", ")}")

    at = Int(proposal.flawed) % stands.size
    match proposal.flaw {
      none => lines.append(rehearsed(proposal.applied(stands), number, goal, edit entrants))
      some(:skips) => lines.push("Refused: it skips the forest type t{at}.")
      some(:wants_too_many) =>
        lines.push("Refused: it takes {takes[at]} plots of t{at}, which has only {takes[at] - 1}.")
    }

    lines.push("")
  }

  best = entrants.min_by(entrant => entrant.rank)
    else return (lines + ["No plan is accurate often enough."], 1)
  (lines + best.closing, 0)
}
