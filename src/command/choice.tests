// Which plan the command chooses.
import server/scenarios { CommandResult, run_command, write_file }
import ../trials { Stands }
import ./harness { with_tool }

const equal_costs_report: [u8] = embed "../../test/expected/choice/equal-costs.txt"

type Share = Int where 0 <= it <= 100

// The best of five plans, found by listing every sample of each, and the text of their file.
fn best_by_listing(stands: Stands, tolerance: Int, confidence: Int) -> (Int?, Text) {
  var file = "plan,{List.filled_by(stands.size, i => "t{i}").join(",")}\n"
  var ranks = List<(Int, F64, Int)>()
  for number in 0..5 {
    var varied = copy stands
    for i, edit stand in varied { stand.choice = stand.choice +% u8(number * (i + 1)) }
    file.add("{number},{trials.takes_of(varied).map(wanted => "{wanted}").join(",")}\n")

    truth = trials.true_volume(varied) * trials.parts
    costs = trials.costs(varied)
    hits = trials.estimates(varied)
      .count(estimate => 100 * (estimate - truth).abs() <= tolerance * truth)
    if 100 * hits >= confidence * costs.size {
      ranks.push((costs.sum() * trials.parts / costs.size, -F64(hits) / F64(costs.size), number))
    }
  }

  (ranks.min_by(rank => rank)?.2, file)
}

test "the exact share decides, and not the printed one" with scenarios {
  with_tool(() => {
    expect run_command("plots plans -t 10% -c 50%").stdout.contains("often enough: quick\n")
    expect run_command("plots plans -t 10% -c 66.666%").stdout.contains("often enough: balanced\n")
    expect run_command("plots plans -t 10% -c 66.667%").stdout.contains("often enough: careful\n")
  })
}

test "of equally cheap plans, the more accurate is chosen" with scenarios {
  with_tool(() => {
    write_file(
      "plots",
      """
        plot,type,volume,cost
        P1,pine,45,4
        P2,pine,55,4
        O1,oak,20,4
        O2,oak,25,4
        O3,oak,25,4
        O4,oak,30,4
        """,
    )
    write_file("plans", "plan,pine,oak\nmore pine,2,1\nmore oak,1,2\n")
    expect run_command("plots plans -t 5% -c 50%")
      == CommandResult { stdout: equal_costs_report.utf8_lossy() }
  })
}

test "if no plan will do, it says so and exits with 1" with scenarios {
  with_tool(() => {
    inaccurate = run_command("plots plans -t 10% -c 100%")
    expect inaccurate.exit_code == 1
    expect inaccurate.stdout.ends_with("\n\nNo plan is accurate often enough.\n")

    // Even a goal that anything meets doesn't let a refused plan through.
    write_file("plans", "plan,pine,oak\nnone,0,0\ngreedy,4,4")
    refused = run_command("plots plans -t 500% -c 0%")
    expect refused.exit_code == 1
    expect refused.stdout.contains("  Refused: it skips the forest type pine.\n")
    expect refused.stdout.contains("  Refused: it takes 4 plots of oak, which has only 3.\n")
  })
}

test "the choice matches a list of every sample" (
  stands: Stands,
  tolerance: Share,
  confidence: Share,
) with scenarios {
  (best, plans_file) = best_by_listing(stands, tolerance, confidence)
  with_tool(() => {
    write_file("plots", trials.plots_file(stands))
    write_file("plans", plans_file)
    run = run_command("plots plans -t {tolerance}% -c {confidence}%")
    if best is some(number) {
      expect run.exit_code == 0 and run.stdout.contains("often enough: {number}\n")
    } else {
      expect run.exit_code == 1
    }
  })
}
