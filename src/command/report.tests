// What the report says of each plan.
import random
import server/scenarios { CommandResult, run_command, write_file }
import ../expected { Goal, Proposal, Proposals }
import ../listing
import ../trials { Stands }
import ./harness { with_tool }

const eleven_pines: [u8] = embed "../../test/forests/eleven-pines.csv"
const factors_report: [u8] = embed "../../test/expected/report/factors.txt"
const listed_report: [u8] = embed "../../test/expected/report/every-estimate.txt"
const no_timber_report: [u8] = embed "../../test/expected/report/no-timber.txt"

fn check_report(stands: Stands, proposals: [Proposal], goal: Goal) {
  (lines, exit_code) = expected.report(stands, proposals, goal)
  with_tool(() => {
    write_file("plots", trials.plots_file(stands))
    write_file("plans", expected.plans_file(stands, proposals))
    run = run_command("plots plans {goal.options()}")
    expect run.stdout.lines().map(line => line.words().list().join(" ")) == lines
    expect run.exit_code == exit_code and run.stderr == ""
  })
}

// Reads a number such as 3, 1/2 or 5 1/2, in 60ths.
fn in_parts(words: [Str]) -> Int {
  words.sum(word => {
    (top, bottom) = word.cut('/')
    numerator = top.to_int() else panic("that's a number")
    numerator * trials.parts / ((bottom else "1").to_int() else panic("so is that"))
  })
}

test "the whole report matches a list of every sample" (
  stands: Stands,
  proposals: Proposals,
  goal: Goal,
) with scenarios {
  check_report(stands, proposals, goal)
}

// The generated inputs above didn't notice too low being printed for too high. These are drawn
// evenly, with tolerances that samples often miss.
test "the whole report matches on a hundred drawn forests" with scenarios {
  var rng = random.new(u64(each(0..100)))
  stands = List.filled_by(1 + rng.below(4), _ => trials.Stand {
    plots: List.filled_by(1 + rng.below(5), _ => trials.Plot {
      volume: rng.below(41),
      cost: rng.below(6),
    }),
    choice: 0,
  })

  flaws: List<expected.Flaw?> = [none, none, none, none, :skips, :wants_too_many]
  var proposals = List.filled_by(4, _ => Proposal {
    choices: [u8(rng.below(60)), u8(rng.below(60)), u8(rng.below(60)), u8(rng.below(60))],
    flaw: flaws[rng.below(flaws.size)],
    flawed: u8(rng.below(12)),
  })

  goal = Goal {
    tolerance: rng.below(400),
    confidence: rng.below(1001),
    lists_all: rng.below(4) == 0,
  }

  // Each is tried again with most of its cells as percentages.
  if each(false, true) {
    for edit proposal in proposals {
      for edit intensity in proposal.intensities {
        if rng.below(4) > 0 { intensity = expected.Intensity(1 + rng.below(1000)) }
      }
    }
  }

  check_report(stands, proposals, goal)
}

// Generated forests seldom have enough different estimates for bands.
test "the whole report matches when its spreads are long enough for bands" with scenarios {
  largest = each(1, 2, 5, 10, 20, 40)
  stands = List.filled_by(4, i => trials.Stand {
    plots: List.filled_by(5 - i % 2, j => trials.Plot {
      volume: (i * 17 + j * j * 13 + j) % (largest + 1),
      cost: (i + j) % 6,
    }),
    choice: 0,
  })

  check_report(
    stands,
    [
      Proposal { choices: [0, 0, 0, 0], flaw: none, flawed: 0 },
      Proposal { choices: [0, 0, 0, 0], flaw: :skips, flawed: 3 },
      Proposal { choices: [2, 2, 1, 1], flaw: none, flawed: 0 },
      Proposal { choices: [3, 2, 2, 1], flaw: none, flawed: 0 },
    ],
    Goal { tolerance: 255, confidence: 800, lists_all: each(false, true) },
  )
}

test "over 40 estimates are grouped, unless every one is asked for" with scenarios {
  rows = List.filled_by(41, i => "{i},oak,{i},1\n")
  with_tool(() => {
    write_file("plans", "plan,oak\nA,1")
    write_file("plots", "plot,type,volume,cost\n{rows[..40].join("")}")
    expect run_command("plots plans -t 1% -c 0%").stdout.contains("\n  1560            1  2.50%\n")

    write_file("plots", "plot,type,volume,cost\n{rows.join("")}")
    expect run_command("plots plans -t 1% -c 0%").stdout
      .contains("\n  100 to under 200          2  4.87%\n")
    expect run_command("plots plans -t 1% -c 0% --every-estimate").stdout
      .contains("\n  1640            1  2.43%\n")
  })
}

test "--every-estimate lists each one exactly, with its count" with scenarios {
  with_tool(() => {
    write_file(
      "plots",
      """
        plot,type,volume,cost
        P1,pine,41,2
        P2,pine,44,3
        P3,pine,49,2.5
        P4,pine,58,4
        P5,pine,75,3
        O1,oak,10,5
        O2,oak,23,6
        O3,oak,31,10
        O4,oak,60,7
        """,
    )
    write_file("plans", "plan,pine,oak\nlight,2,2\n")
    expect run_command("plots plans -t 15% -c 60% --every-estimate")
      == CommandResult { stdout: listed_report.utf8_lossy() }
  })
}

test "a plan that isn't refused says what to scale each type up by" with scenarios {
  with_tool(() => {
    write_file("plots", eleven_pines)
    write_file("plans", "plan,pine,oak\ncruise,10%,100%\nno oak,10%,0%\nhalf,50%,50%\n")
    expect run_command("plots plans -t 20% -c 90%")
      == CommandResult { stdout: factors_report.utf8_lossy() }
  })
}

test "a crew that multiplies by the report's factors gets the report's estimates" (stands: Stands)
    with scenarios {
  // The plans' columns are in the opposite order to the types.
  names = List.filled_by(stands.size, i => "t{i}")
  cells = trials.takes_of(stands).map(wanted => "{wanted}")
  with_tool(() => {
    write_file("plots", trials.plots_file(stands))
    write_file("plans", "plan,{names.reversed().join(",")}\nA,{cells.reversed().join(",")}")
    run = run_command("plots plans -t 1% -c 0% --every-estimate")
    lines = run.stdout.lines()
    factors = lines[4].strip_prefix("  Scale up by") else panic("the report gives no factors")

    var estimates: List<Int> = [0]
    for i, factor in factors.split(',').list() {
      words = factor.words().list()
      expect words[0] == names[i]
      totals = listing.totals(stands[i].plots.map(plot => Int(plot.volume)), stands[i].wanted())
      estimates = listing.sums(estimates, totals.map(total => total * in_parts(words[1..])))
    }

    heading = lines.find_where(line => line.starts_with("  Estimate")) else panic("there's a table")
    printed = lines[heading + 1..lines.size - 3].map(line => {
      words = line.words().list()
      (in_parts(words[..words.size - 2]), copy words[words.size - 2])
    })

    expect printed == listing.frequencies(estimates)
  })
}

test "a forest with no timber is estimated exactly, and half a cent is rounded up" with scenarios {
  with_tool(() => {
    write_file("plots", "plot,type,volume,cost\nB1,burn,0,3\nB2,burn,0,1.005\nB3,burn,0,2\n")
    write_file("plans", "plan,burn\nall,3\none,1\n")
    expect run_command("plots plans -t 0% -c 100%")
      == CommandResult { stdout: no_timber_report.utf8_lossy() }
  })
}

test "a name can't drive the terminal" with scenarios {
  with_tool(() => {
    write_file("plans", "plan,pine,oak\n\"a\u{1b}[2J\u{b}b\",4,3")
    expect run_command("plots plans -t 0% -c 100%").stdout
      .contains("often enough: a\u{fffd}[2J\u{fffd}b\n")
  })
}
