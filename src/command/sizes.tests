// The checks of size, for the plans in the file and then for those in the search.
import server/scenarios { CommandResult, run_command, write_file }
import ./harness { error, with_tool }

// Taking 25, 18 and 14 of its 83, 61 and 47 plots needs 8.7 GB.
const large_plots: [u8] = embed "../../test/forests/tract.csv"
const coarse_plots: [u8] = embed "../../test/forests/tract-in-20s.csv"
const uneven_plots: [u8] = embed "../../test/forests/uneven.csv"
const large_report: [u8] = embed "../../test/expected/sizes/small-plans.txt"
const advice = "rehearse: what helps: volumes in coarser units, the same share of each type after rounding to whole plots, or a higher --memory-limit\n"

type Cruise = Int where 2 <= it <= 90  // A percentage.
type Cruises = List<[Cruise; 3]> where 1 <= it.size <= 3

fn too_large(lines: [Text]) -> CommandResult {
  CommandResult { exit_code: 2, stderr: lines.map(line => "rehearse: {line}\n").join("") + advice }
}

fn uncountable(name: Str, takes: Str) -> Text {
  "plan \"{name}\": its estimates are too large or too finely divided to count exactly (it takes {takes})"
}

fn over_limit(name: Str, forecast: Str, limit: Str, takes: Str) -> Text {
  "plan \"{name}\": it's forecast to need {forecast}, and the limit is {limit} (it takes {takes})"
}

fn of_tract(pine: Int, fir: Int, oak: Int) -> Text {
  "pine {pine} of 83, fir {fir} of 61, oak {oak} of 47"
}

test "nothing is printed or chosen if a plan can't be counted" with scenarios {
  with_tool(() => {
    write_file("plots", "plot,type,volume,cost\na,oak,9223372036854775807,1\nb,oak,1,1")
    write_file("plans", "plan,oak\nA,1")
    expect run_command("plots plans -t 1% -c 1%") == too_large([uncountable("A", "oak 1 of 2")])

    write_file("plots", "plot,type,volume,cost\nP1,pine,9000000000000000000,2\nP2,pine,40,2\n")
    write_file("plans", "plan,pine\nnone,0\none,1\n")
    expect run_command("plots plans -t 10% -c 90%")
      == too_large([uncountable("one", "pine 1 of 2")])
  })
}

test "a plan that needs over 4GB stops the run before anything is printed" with scenarios {
  with_tool(() => {
    write_file("plots", large_plots)
    write_file("plans", "plan,pine,fir,oak\nquick,1,1,1\nthorough,25,18,14\n")
    expect run_command("plots plans -t 10% -c 90%")
      == too_large([over_limit("thorough", "16.9GB", "4GB", of_tract(25, 18, 14))])
  })
}

test "small plans and refused ones run on a large forest" with scenarios {
  with_tool(() => {
    write_file("plots", large_plots)
    write_file("plans", "plan,pine,fir,oak\nquick,1,1,1\nno oak,25,18,0\nall,83,61,47\n")
    limit = each("1MB", "1GB", "99999999999999999999GB")
    expect run_command("plots plans -t 10% -c 90% --memory-limit {limit}")
      == CommandResult { stdout: large_report.utf8_lossy() }
  })
}

test "coarser units lower the forecast, and a lower limit still stops the run" with scenarios {
  with_tool(() => {
    write_file("plots", coarse_plots)
    write_file("plans", "plan,pine,fir,oak\nthorough,25,18,14\n")
    expect run_command("plots plans -t 10% -c 90% --memory-limit 50MB")
      == too_large([over_limit("thorough", "843MB", "50MB", of_tract(25, 18, 14))])
  })
}

test "the listing is forecast only if it's asked for" with scenarios {
  with_tool(() => {
    write_file("plots", large_plots)
    write_file("plans", "plan,pine,fir,oak\nquick,1,1,1\n")
    expect run_command("plots plans -t 10% -c 0% --memory-limit 50MB").exit_code == 0
    expect run_command("plots plans -t 10% -c 0% --memory-limit 50MB --every-estimate")
      == too_large([over_limit("quick", "94MB", "50MB", of_tract(1, 1, 1))])
  })
}

test "a plan runs at exactly its forecast, and the last limit counts" with scenarios {
  with_tool(() => {
    write_file("plots", large_plots)
    write_file("plans", "plan,pine,fir,oak\nA,3,1,1\n")
    expect run_command("plots plans -t 1% -c 0% --memory-limit 1MB --memory-limit 10MB").exit_code
      == 0
    expect run_command("plots plans -t 1% -c 0% --memory-limit 10MB --memory-limit 9MB")
      == too_large([over_limit("A", "10MB", "9MB", of_tract(3, 1, 1))])
  })
}

test "each plan that's too large has one line, in the file's order" with scenarios {
  with_tool(() => {
    // With this plot, totals fit in whole numbers, but not in fractions such as 25ths.
    write_file("plots", "{large_plots.utf8_lossy()}giant,elm,1000000000000000000,1\n")
    write_file(
      "plans",
      """
        plan,pine,fir,oak,elm
        "z\u{b}z",1,1,47,1
        fine,25,18,14,1
        greedy,25,18,14,2
        all,83,61,47,1
        a,3,1,47,1
        """,
    )
    expect run_command("plots plans -t 1% -c 0% --memory-limit 1MB --every-estimate") == too_large([
      over_limit(`z\x0bz`, "2MB", "1MB", "{of_tract(1, 1, 47)}, elm 1 of 1"),
      uncountable("fine", "{of_tract(25, 18, 14)}, elm 1 of 1"),
      over_limit("a", "566MB", "1MB", "{of_tract(3, 1, 47)}, elm 1 of 1"),
    ])
  })
}

test "mistakes come before sizes" with scenarios {
  with_tool(() => {
    write_file("plots", large_plots)
    write_file("plans", "plan,pine,fir,oak\nthorough,25,18,14\nthorough,1,1,1\n")
    expect run_command("plots plans -t 10% -c 90%")
      == error(`plans: line 3: plan "thorough" is already on line 2`)
    expect run_command("plots plans -t 10% -c 90% --memory-limit 4") == error(
      "--memory-limit must be a whole number, 1 or more, followed by MB or GB, such as 500MB or 16GB (see --help)"
    )
  })
}

test "a plan in percentages has the same checks of size" with scenarios {
  with_tool(() => {
    write_file("plots", large_plots)
    write_file("plans", "plan,pine,fir,oak\nthorough,30%,29%,29%\n")  // 25, 18 and 14 plots.
    expect run_command("plots plans -t 10% -c 90%")
      == too_large([over_limit("thorough", "16.9GB", "4GB", of_tract(25, 18, 14))])
  })
}

test "a plan that's too large shows how its percentages were rounded" with scenarios {
  (option, limit) = each(("", "4GB"), (" --memory-limit 500MB", "500MB"))
  with_tool(() => {
    write_file("plots", uneven_plots)
    write_file("plans", "plan,pine,fir,oak,birch\ncruise,10%,10%,10%,10%\n")
    stopped = run_command("plots plans -t 10% -c 90%{option}")
    expect stopped.exit_code == 2 and stopped.stdout == ""
    expect stopped.stderr.lines() == [
      "rehearse: plan \"cruise\": it's forecast to need 10.9GB, and the limit is {limit} (it takes pine 11 of 101, fir 21 of 203, oak 30 of 298, birch 41 of 401)",
      "rehearse: what helps: volumes in coarser units, the same share of each type after rounding to whole plots, or a higher --memory-limit",
    ]
  })
}

test "each line about a plan that's too large ends with what it takes" (cruises: Cruises)
    with scenarios {
  // With the giant, a plan that has fractions in its factors can't be counted exactly.
  elm = each(1, 1_000_000_000_000_000_000)
  rows = List.filled_by(cruises.size, i => "{i},{cruises[i].map(share => "{share}%").join(",")},1")
  with_tool(() => {
    write_file("plots", "{large_plots.utf8_lossy()}last,elm,{elm},1\n")
    write_file("plans", "plan,pine,fir,oak,elm\n{rows.join("\n")}")
    stopped = run_command("plots plans -t 1% -c 0% --memory-limit 1MB --every-estimate")
    lines = stopped.stderr.lines()
    expect lines.size == cruises.size + 1
    for i, shares in cruises {
      pine = (83 * shares[0]).ceil_div(100)
      fir = (61 * shares[1]).ceil_div(100)
      oak = (47 * shares[2]).ceil_div(100)
      expect lines[i].starts_with("rehearse: plan \"{i}\": ")
      expect lines[i].ends_with(
        " (it takes pine {pine} of 83, fir {fir} of 61, oak {oak} of 47, elm 1 of 1)"
      )
    }
  })
}

test "a plan that's too large stops the search, and its line says what it takes" with scenarios {
  with_tool(() => {
    write_file("plots", coarse_plots)
    expect run_command("plots -t 10% -c 90% --suggest --memory-limit 20MB")
      == too_large([over_limit("suggested", "1.1GB", "20MB", of_tract(20, 11, 13))])

    write_file("plots", "plot,type,volume,cost\na,oak,9223372036854775807,1\nb,oak,1,1")
    expect run_command("plots -t 1% -c 0% --suggest")
      == too_large([uncountable("suggested", "oak 1 of 2")])
  })
}

test "mistakes and the file's sizes come before the search" with scenarios {
  with_tool(() => {
    write_file("plots", large_plots)
    write_file("plans", "plan,pine,fir,oak\nthorough,25,18,14\nsuggested,0,0,0\n")
    expect run_command("plots plans -t 10% -c 0% --suggest")
      == error(`plans: line 3: a plan can't be called "suggested" with --suggest`)

    write_file("plans", "plan,pine,fir,oak\nthorough,25,18,14\n")
    expect run_command("plots plans -t 10% -c 0% --suggest")
      == too_large([over_limit("thorough", "16.9GB", "4GB", of_tract(25, 18, 14))])
  })
}

test "the listing is forecast only once the search has ended" with scenarios {
  with_tool(() => {
    write_file("plots", large_plots)
    arguments = "plots -t 10% -c 0% --suggest --memory-limit 50MB"
    searched = run_command(arguments)
    expect searched.exit_code == 0 and searched.stderr.lines().size == 1

    stopped = too_large([over_limit("suggested", "94MB", "50MB", of_tract(1, 1, 1))])
    expect run_command("{arguments} --every-estimate")
      == CommandResult { ..stopped, stderr: searched.stderr + stopped.stderr }
  })
}
