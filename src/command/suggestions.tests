// --suggest and --at-least. A search that comes to a plan that's too large is in sizes.tests.
import server/scenarios { run_command, write_file }
import ../every_plan
import ../expected { Goal, Proposals }
import ../trials { Stands }
import ./harness { error, with_tool }

const eight_pines: [u8] = embed "../../test/forests/eight-pines.csv"
const alone_report: [u8] = embed "../../test/expected/suggestions/alone.txt"
const tie_report: [u8] = embed "../../test/expected/suggestions/tie.txt"
const free_types_report: [u8] = embed "../../test/expected/suggestions/free-types.txt"
const no_error_report: [u8] = embed "../../test/expected/suggestions/no-error.txt"
const beaten_report: [u8] = embed "../../test/expected/suggestions/beaten.txt"
const at_least_report: [u8] = embed "../../test/expected/suggestions/at-least.txt"
const percent_suggest_report: [u8] = embed "../../test/expected/suggestions/percentages.txt"

// Returns the search's lines on standard error.
fn check_suggestion(arguments: Str, wanted: [u8]) -> List<Text> {
  run = run_command(arguments)
  expect run.exit_code == 0 and run.stdout == wanted.utf8_lossy()
  expect run.stderr.lines().all(line => line.starts_with("rehearse: tried "))
  run.stderr.lines().map(line => copy line)
}

test "with no plans, the suggestion is the only one, and each try has a line" with scenarios {
  with_tool(() => {
    expect check_suggestion("plots -t 10% -c 90% --suggest", alone_report) == [
      "rehearse: tried pine 3 of 4, oak 2 of 3: cost 23.00, 91.66% within tolerance",
      "rehearse: tried pine 2 of 4, oak 2 of 3: cost 20.00, 83.33% within tolerance",
    ]
  })
}

test "a plan in the file wins a full tie with the suggestion" with scenarios {
  with_tool(() => {
    write_file("plans", "plan,pine,oak\nquick,1,1\npine only,4,0\nthorough,3,3\n")
    _ = check_suggestion("plots plans -t 5% -c 75% --suggest", tie_report)
  })
}

test "a suggestion among types that are equal, free or all alike" with scenarios {
  with_tool(() => {
    write_file(
      "plots",
      """
        plot,type,volume,cost
        P1,pine,10,4
        P2,pine,20,4
        P3,pine,30,4
        F1,fir,30,4
        F2,fir,40,4
        F3,fir,50,4
        R1,roadside,5,0
        R2,roadside,9,0
        R3,roadside,7,0
        B1,bog,0,0
        B2,bog,0,0
        """,
    )
    _ = check_suggestion("plots -t 25% -c 90% --suggest", free_types_report)
  })
}

test "a goal that allows no error takes just one plot of a type that is all alike" with scenarios {
  with_tool(() => {
    write_file(
      "plots",
      """
        plot,type,volume,cost
        P1,pine,40,2
        P2,pine,44,3
        P3,pine,48,2.5
        P4,pine,52,4.5
        B1,bog,7,9
        B2,bog,7,8
        B3,bog,7,10
        O1,oak,10,5
        O2,oak,25,6
        O3,oak,31,10
        """,
    )
    _ = check_suggestion("plots -t 0% -c 100% --suggest", no_error_report)
  })
}

test "a plan that isn't efficient can beat the suggestion" with scenarios {
  with_tool(() => {
    write_file(
      "plots",
      """
        plot,type,volume,cost
        P1,pine,60,2
        P2,pine,37,2
        P3,pine,35,2
        P4,pine,56,2
        O1,oak,46,3
        O2,oak,38,3
        O3,oak,18,3
        O4,oak,33,3
        """,
    )
    write_file("plans", "plan,pine,oak\nmine,2,3\n")
    _ = check_suggestion("plots plans -t 10% -c 75% --suggest", beaten_report)
  })
}

test "a suggestion competes with plans in percentages" with scenarios {
  with_tool(() => {
    write_file("plots", eight_pines)
    write_file("plans", "plan,pine,oak\nquarter,25%,25%\nhalf,50%,50%\n")
    _ = check_suggestion("plots plans -t 5% -c 80% --suggest", percent_suggest_report)
  })
}

test "--at-least takes a small type whole, and doesn't apply to the file's plans" with scenarios {
  with_tool(() => {
    write_file(
      "plots",
      """
        plot,type,volume,cost
        P1,pine,40,2
        P2,pine,44,3
        P3,pine,48,2.5
        P4,pine,52,4.5
        P5,pine,61,3
        Y1,yew,90,20
        O1,oak,10,5
        O2,oak,25,6
        O3,oak,31,10
        O4,oak,18,7
        """,
    )
    write_file("plans", "plan,pine,yew,oak\nlight,2,1,2\n")
    _ = check_suggestion("plots plans -t 10% -c 75% --suggest --at-least 3", at_least_report)
  })
}

test "--at-least is a whole number, 1 or more, and needs --suggest" with scenarios {
  with_tool(() => {
    for typed in ["0", "00", "-1", "+2", "1.5", "2.0", "1e1", "two", ""] {
      expect run_command("plots -t 1% -c 0% --suggest --at-least={typed}")
        == error("--at-least must be a whole number, 1 or more (see --help)")
    }

    for typed in ["4", "004", "9223372036854775808", "99999999999999999999999"] {
      expect run_command("plots -t 1% -c 0% --suggest --at-least {typed}").stdout
        .contains("\nPlan suggested: pine 4 of 4, oak 3 of 3\n")
    }

    expect run_command("plots plans -t 1% -c 0% --at-least 1")
      == error("--at-least needs --suggest (see --help)")
  })
}

test "the name suggested is only a mistake with --suggest" with scenarios {
  name = each("Suggested", "SUG\u{200b}GESTED")
  with_tool(() => {
    write_file("plans", "plan,pine,oak\nquick,1,1\n {name} ,3,2\n")
    mistaken = run_command("plots plans -t 10% -c 90% --suggest")
    expect mistaken.exit_code == 2 and mistaken.stdout == ""
    expect mistaken.stderr.starts_with(`rehearse: plans: line 3: a plan can't be called "S`)
    expect run_command("plots plans -t 10% -c 90%").exit_code == 0
  })
}

test "the plans can only be left out with --suggest" with scenarios {
  with_tool(() => {
    expect run_command("plots -t 10% -c 90%")
      == error("too few arguments for PLOTS PLANS: expected 2 (see --help)")
    expect run_command("plots x -t 10% -c 90% --suggest") == error("x: no such file or folder")
  })
}

test "the report is what it would be with a fit suggestion as the last row" (
  stands: Stands,
  proposals: Proposals,
  goal: Goal,
  least: every_plan.Fewest,
) with scenarios {
  plans_file = expected.plans_file(stands, proposals)
  with_tool(() => {
    write_file("plots", trials.plots_file(stands))
    write_file("plans", plans_file)
    suggested = run_command("plots plans {goal.options()} --suggest --at-least {least}")
    expect suggested.exit_code == 0

    var typed_in = List<Text>()
    for fit in every_plan.fit_to_suggest(stands, least, goal.tolerance, goal.confidence) {
      write_file("plans", "{plans_file}suggested,{fit.takes.map(wanted => "{wanted}").join(",")}")
      typed_in.push(run_command("plots plans {goal.options()}").stdout)
    }

    expect typed_in.has(suggested.stdout)
  })
}
