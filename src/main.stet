// rehearse PLOTS PLANS --tolerance 10% --confidence 95%
// rehearse PLOTS [PLANS] --tolerance 10% --confidence 95% --suggest
import cli
import io
import system
import ./at_least { AtLeast }
import ./forest { Forest }
import ./memory_limit { MemoryLimit }
import ./oversize
import ./percent { Percent }
import ./plan { Plan }
import ./rehearsal { Candidate, are_candidates, is_right_choice }
import ./report
import ./samples
import ./sheet { Mistake }
import ./suggestion

// Counts how many of each plan's samples would estimate a forest's timber volume within tolerance,
// and finds the cheapest plan that does so often enough.
data Options {
  plots: cli.File,       // CSV with the columns plot, type, volume and cost
  plans: cli.File?,      // CSV with the column plan, and then a column for each forest type
  tolerance: Percent,    // how far from the true volume an estimate may be, as in 10%
  confidence: Percent,   // how many of the samples must be within tolerance, as in 95%
  every_estimate: Bool,  // list each estimate, even if there are millions, and not bands of them
  suggest: Bool,         // search for a plan, and add it to the plans, which may be left out
  at_least: AtLeast?,    // have the suggestion take N or more plots of each type (1 by default)
  // stop at once if a plan is forecast to need more than this, as in 500MB or 16GB
  memory_limit: MemoryLimit = MemoryLimit.usual(),
}
  where not confidence.is_over_100(), "--confidence can't be over 100%",
    suggest or plans is not none, "too few arguments for PLOTS PLANS: expected 2",
    suggest or at_least is none, "--at-least needs --suggest"

Options is cli.Cli {
  plots as "PLOTS"
  plans as "PLANS"
  tolerance as "-t --tolerance PERCENT"
  confidence as "-c --confidence PERCENT"
  at_least as "--at-least N"
  memory_limit as "--memory-limit SIZE"
}

fn Options.least(self) -> AtLeast {
  claim result.plots.value() == if @at_least is some(typed) { typed.plots.value() } else { 1 }

  @at_least else AtLeast.of(1)
}

// The ways that a run can fail. Each one holds what to tell the user.
type Failure = bad_input(Text) | too_large(List<Text>) | write_failed(Text)

fn read(file: cli.File) -> Text {
  io.read_text(file.path()) catch e { fail Failure.bad_input(e.unquoted()) }
}

fn mistake_in(file: cli.File, mistake: Mistake) -> Failure {
  :bad_input("{file.text()}: line {mistake.line}: {mistake.message}")
}

fn print(text: Str) {
  io.write_stdout(text) catch e {
    fail Failure.write_failed("the output is incomplete: {e.text()}")
  }
}

// Prints a plan's part of the report as soon as it's known, since a large plan takes a while.
// Returns none if the plan is refused.
fn try_plan(tract: Forest, proposal: Plan, options: Options) -> Candidate? {
  claim if succeeds {
    (result is not none) == samples.is_usable(tract.types, proposal.takes)
  }

  claim if succeeds and result is some(candidate) {
    candidate.describes(proposal, tract, options.tolerance.share)
  }

  print(report.plan_heading(tract, proposal))
  found = rehearsal.rehearse(tract, proposal, options.tolerance.share) catch refusal {
    print(report.refusal(refusal))
    return none
  }

  print(report.results(tract, found, options.confidence, options.every_estimate))
  found.candidate
}

fn try_plans(tract: Forest, proposals: [Plan], options: Options) -> List<Candidate> {
  claim if succeeds {
    are_candidates(result, proposals, tract, options.tolerance.share)
  }

  var candidates = List<Candidate>()
  for at, proposal in proposals {
    // No plan so far has been dropped, unless it was refused.
    invariant are_candidates(candidates, proposals[..at], tract, options.tolerance.share)

    if try_plan(tract, proposal, options) is some(candidate) { candidates.push(candidate) }
  }

  candidates
}

data Inputs { tract: Forest, proposals: List<Plan> }

fn read_inputs(options: Options) -> Inputs {
  // The forest and the plans are those in the files that the command line names.
  claim before Forest.parse(text) { read(options.plots) returned text }
  claim before plan.parse_all(text, given, _) {
    options.plans is some(file) and read(file) returned text and Forest.parse(_) returned given
  }

  claim before plan.parse_all(_, _, adds_suggestion) { adds_suggestion == options.suggest }

  claim if succeeds {
    any Forest.parse(_) returned forest_read { forest_read == result.tract }
  }

  claim if succeeds {
    if options.plans is none {
      result.proposals.is_empty()
    } else {
      any plan.parse_all(_, _, _) returned plans_read { plans_read == result.proposals }
    }
  }

  plots_text = read(options.plots)
  plans_text = if options.plans is some(file) { read(file) } else { "" }
  tract = Forest.parse(plots_text) catch e { fail mistake_in(options.plots, e) }
  file = options.plans else return Inputs { tract, proposals: [] }

  proposals = plan.parse_all(plans_text, tract, options.suggest) catch e {
    fail mistake_in(file, e)
  }

  Inputs { tract, proposals }
}

fn suggest(tract: Forest, options: Options) -> Plan {
  claim if succeeds {
    result.name == "suggested"
      and suggestion.is_sound(
        result.takes,
        tract,
        options.tolerance.share,
        options.confidence.share,
        options.least(),
      )
  }

  // The search is for the goal, and within the limit, that the command line gives.
  claim before suggestion.find(searched, tolerance, confidence, least, limit, _) {
    searched == tract
      and tolerance == options.tolerance.share
      and confidence == options.confidence.share
      and least == options.least()
      and limit == options.memory_limit
  }

  // It's only stopped if a plan fails the checks of size.
  claim if fails { oversize.check failed _ }

  found = suggestion.find(
    tract,
    options.tolerance.share,
    options.confidence.share,
    options.least(),
    options.memory_limit,
    (proposal, tried) => log(report.tried(tract, proposal, tried)),
  )

  // The search lists no estimates, so only this plan's forecast includes them.
  oversize.check(tract, [found], options.every_estimate, options.memory_limit)
  found
}

// Prints the report, and returns the plan that it names.
fn compare(tract: Forest, proposals: [Plan], options: Options) -> Candidate? {
  // The plan that the report names is the right one.
  claim before report.closing(named) {
    is_right_choice(named, proposals, tract, options.tolerance.share, options.confidence.share)
  }

  // The plans reach the choice in their order, which settles the last kind of tie.
  claim before report.closing(named) {
    any rehearsal.choose(offered, confidence) returned winner {
      are_candidates(offered, proposals, tract, options.tolerance.share)
        and confidence == options.confidence.share
        and winner == named
    }
  }

  claim if succeeds {
    any report.closing(named) returned _ { named == result }
  }

  print(report.opening(tract, options.tolerance, options.confidence))
  candidates = try_plans(tract, proposals, options)
  chosen = rehearsal.choose(candidates, options.confidence.share)
  proof rehearsal.choice_is_right(
    chosen, candidates, proposals, tract, options.tolerance.share, options.confidence.share,
  )
  print(report.closing(chosen))
  chosen
}

fn run(options: Options) -> Candidate? {
  // The report is on the forest and the plans that were read, and then the suggestion if there's
  // one.
  claim before compare(forest, compared, given) {
    given == options and any read_inputs(named) returned inputs {
      named == options
        and forest == inputs.tract
        and if options.suggest {
          any suggest(searched, asked) returned suggested {
            searched == forest and asked == options and compared == inputs.proposals + [suggested]
          }
        } else {
          compared == inputs.proposals
        }
    }
  }

  // Nothing is printed unless every plan is refused, or can be counted within the limit.
  claim never uses print except [compare]
  claim before compare(forest, compared, _) {
    every proposal in compared {
      oversize.is_small_enough(proposal, forest, options.every_estimate, options.memory_limit)
    }
  }

  // Nor is anything counted, even by the search, unless that holds of the plans that were read.
  claim before rehearsal.rehearse(_, _, _) {
    any read_inputs(_) returned inputs {
      every proposal in inputs.proposals {
        oversize.is_small_enough(
          proposal, inputs.tract, options.every_estimate, options.memory_limit,
        )
      }
    }
  }

  // The run is only stopped as too large if a plan in the file is, or one in the search.
  claim before report.too_large(_, _, _) {
    suggest failed _ or any read_inputs(_) returned inputs {
      any proposal in inputs.proposals {
        not oversize.is_small_enough(
          proposal, inputs.tract, options.every_estimate, options.memory_limit,
        )
      }
    }
  }

  claim if succeeds {
    any report.closing(named) returned _ { named == result }
  }

  var Inputs { tract, proposals } = read_inputs(options)

  // A plan that's too large might be the cheapest, so none can be chosen without it.
  {
    oversize.check(tract, proposals, options.every_estimate, options.memory_limit)
    if options.suggest { proposals.push(suggest(tract, options)) }
  } catch oversize.TooLarge(stop) {
    fail Failure.too_large(report.too_large(tract, stop.plans, options.memory_limit))
  }

  compare(tract, proposals, options)
}

// Prints the message on standard error, with any control characters escaped.
fn log(message: Str) { Log.line("rehearse: {system.unquoted_line(message)}") }

fn report_error(exit_code: u8, message: Str) -> u8 {
  log(message)
  exit_code
}

fn main() -> u8 {
  claim (result == 1) == (run returned none)
  claim if run returned some(_) { result == 0 }

  // The only other way to exit with 0 is from the command line, as with --help.
  claim if result == 0 { run returned some(_) or cli.report called }

  options = cli.read<Options>("rehearse") catch e { return cli.report(e) }
  chosen = run(options) catch failure {
    return match failure {
      :bad_input(message) => report_error(2, message)
      :too_large(messages) => {
        for message in messages { log(message) }
        2
      }
      :write_failed(message) => report_error(3, message)
    }
  }

  if chosen is none { 1 } else { 0 }
}
