// The text that the command prints, a section at a time.
import big { Nat }
import printf
import unicode
import ./forest { Forest }
import ./fraction { Fraction, natural }
import ./memory_limit { MemoryLimit }
import ./oversize { Oversized }
import ./percent { Percent }
import ./plan { Plan, Refusal }
import ./rehearsal { Candidate, Rehearsal }
import ./spread { Spread }

// A plan with more different estimates than this has them grouped into bands.
const most_listed = 40

const advice = "what helps: volumes in coarser units, the same share of each type after rounding to whole plots, or a higher --memory-limit"

// The lines for standard error, which take the place of the whole report.
pub fn too_large(forest: Forest, plans: [Oversized], limit: MemoryLimit) -> List<Text> {
  plans.map(found => size_line(forest, found, limit)) + [advice]
}

fn size_line(forest: Forest, found: Oversized, limit: MemoryLimit) -> Text {
  why = match found.reason {
    :uncountable => "its estimates are too large or too finely divided to count exactly"
    :over_limit(megabytes) =>
      "it's forecast to need {memory_text(megabytes)}, and the limit is {limit}"
  }

  "plan \"{found.proposal.name}\": {why} (it takes {takes_text(forest, found.proposal)})"
}

// As in 950MB or 8.7GB. It's rounded up, so that it never seems to be within the limit.
fn memory_text(megabytes: Nat) -> Text {
  if megabytes.compare(natural(1000)) < 0 { return "{megabytes}MB" }

  tenths =
    Fraction { numerator: megabytes.add(natural(99)), denominator: natural(100) }.floor().decimal()
  "{tenths[..tenths.size - 1]}.{tenths[tenths.size - 1..]}GB"
}

pub fn opening(forest: Forest, tolerance: Percent, confidence: Percent) -> Text {
  plots = forest.types.sum(forest_type => forest_type.plots.size)
  truth = forest.true_volume()
  margin = tolerance.share.mul(Fraction.whole(truth))
  lines([
    "Forest: {plots.with_noun("plot", "plots")} of {forest.types.size.with_noun("type", "types")}, with a true volume of {truth}",
    "Goal: within {tolerance} of that (give or take {margin.exact_text()}) in at least {confidence} of samples",
  ])
}

pub fn plan_heading(forest: Forest, proposal: Plan) -> Text {
  lines(["", "Plan {proposal.name}: {takes_text(forest, proposal)}"])
}

fn takes_text(forest: Forest, proposal: Plan) -> Text {
  List
    .filled_by(
      forest.types.size,
      i => "{forest.types[i].name.typed} {proposal.takes[i]} of {forest.types[i].plots.size}",
    )
    .join(", ")
}

// The line for standard error, once the search has counted a plan.
pub fn tried(forest: Forest, proposal: Plan, found: Candidate) -> Text {
  "tried {takes_text(forest, proposal)}: cost {found.cost.rounded_text()}, {found.hit_rate.percent_text()} within tolerance"
}

pub fn refusal(reason: Refusal) -> Text {
  lines([
    match reason {
      :skips(name) => "  Refused: it skips the forest type {name}."
      :too_few_plots(name, wanted, available) =>
        "  Refused: it takes {wanted} plots of {name}, which has only {available}."
    },
  ])
}

pub fn results(forest: Forest, found: Rehearsal, confidence: Percent, lists_all: Bool) -> Text {
  samples = found.spread.sample_count()
  verdict = if found.candidate.is_accurate(confidence.share) { "yes" } else { "no" }
  factors = List.filled_by(
    forest.types.size,
    i => "{forest.types[i].name.typed} {found.spread.factors[i].exact_text()}",
  )

  summary: List<List<Text>> = [
    ["Scale up by", factors.join(", ")],
    ["Possible samples", "{samples}"],
    ["Too low", count_text(found.score.too_low, samples)],
    ["Within tolerance", count_text(found.score.within, samples)],
    ["Too high", count_text(found.score.too_high, samples)],
    ["Accurate enough", verdict],
    ["Average walking cost", found.candidate.cost.rounded_text()],
    ["Lowest estimate", found.spread.lowest().exact_text()],
    ["Mean estimate", found.spread.mean().exact_text()],
    ["Highest estimate", found.spread.highest().exact_text()],
    ["Standard error", found.spread.variance().square_root_text()],
  ]

  "{indented_table(summary, [])}\n{spread_table(found.spread, lists_all)}"
}

fn spread_table(estimates: Spread, lists_all: Bool) -> Text {
  samples = estimates.sample_count()
  var rows: List<List<Text>> = [["Estimate", "Samples", "Share"]]
  listed = if lists_all {
    some(estimates.frequencies())
  } else {
    estimates.few_frequencies(most_listed)
  }

  if listed is some(frequencies) {
    for row in frequencies {
      rows.push([row.estimate.exact_text(), "{row.count}", share_text(row.count, samples)])
    }
  } else {
    for band in estimates.bands() {
      rows.push([
        "{band.from} to under {band.below}",
        "{band.count}",
        share_text(band.count, samples),
      ])
    }
  }

  indented_table(rows, [:left, :right, :right])
}

pub fn closing(chosen: Candidate?) -> Text {
  best = chosen else return "\nNo plan is accurate often enough.\n"
  lines([
    "",
    "Cheapest plan that is accurate often enough: {best.name}",
    "  It costs {best.cost.rounded_text()} on average, and {best.hit_rate.percent_text()} of its samples are within tolerance.",
  ])
}

fn count_text(count: Nat, samples: Nat) -> Text { "{count} ({share_text(count, samples)})" }

fn share_text(count: Nat, samples: Nat) -> Text {
  Fraction { numerator: count, denominator: samples }.percent_text()
}

fn indented_table(rows: [List<Text>], alignments: [unicode.Align]) -> Text {
  lines(unicode.format_table(rows, alignments).lines().map(line => "  {line}"))
}

// Names come from the input files, so they're kept from breaking a line or driving the terminal.
fn lines(texts: [Text]) -> Text {
  texts.map(text => "{printf.replace_control_chars(text)}\n").join("")
}
