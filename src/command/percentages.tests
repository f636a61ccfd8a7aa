// Plans that are written in percentages.
import server/scenarios { CommandResult, run_command, write_file }
import ./harness { error, with_tool }

const eight_pines: [u8] = embed "../../test/forests/eight-pines.csv"
const eleven_pines: [u8] = embed "../../test/forests/eleven-pines.csv"
const whole_report: [u8] = embed "../../test/expected/percentages/whole.txt"
const mixed_report: [u8] = embed "../../test/expected/percentages/mixed.txt"
const exact_report: [u8] = embed "../../test/expected/percentages/exact.txt"
const refused_report: [u8] = embed "../../test/expected/percentages/refused.txt"

test "plans in percentages, alone or beside numbers" with scenarios {
  with_tool(() => {
    write_file("plots", eight_pines)
    write_file("plans", "plan,pine,oak\nquarter,25%,25%\nhalf,50%,50%\nfull,100%,100%\n")
    expect run_command("plots plans -t 10% -c 90%")
      == CommandResult { stdout: whole_report.utf8_lossy() }

    write_file("plans", "plan,pine,oak\nmixed,12.5%,3\nby share,62.50%,75%\nby number,5,3\n")
    expect run_command("plots plans -t 10% -c 95%")
      == CommandResult { stdout: mixed_report.utf8_lossy() }
  })
}

test "7% of 100 plots and 28% of 25 are both 7" with scenarios {
  volumes = [20, 21, 20, 22, 21, 22, 22, 23, 22, 20, 23, 20]
  pines = List.filled_by(100, i => "P{i + 1},pine,{volumes[i % 12]},{2 + i % 2}\n")
  firs = List.filled_by(25, i => "F{i + 1},fir,{8 + i % 3},4\n")
  with_tool(() => {
    write_file("plots", "plot,type,volume,cost\n{pines.join("")}{firs.join("")}")
    write_file("plans", "plan,pine,fir\nlight,7%,28%\n")
    expect run_command("plots plans -t 2% -c 90%")
      == CommandResult { exit_code: 1, stdout: exact_report.utf8_lossy() }
  })
}

test "0% is refused, and a heading gives the plots once they're rounded up" with scenarios {
  with_tool(() => {
    write_file("plots", eleven_pines)
    write_file(
      "plans",
      "plan,pine,oak\nno oak,10%,0%\ntoo many,0.01%,5\nnearly all,99%,\nhalf the oak,1,50%\n",
    )
    expect run_command("plots plans -t 5% -c 90%")
      == CommandResult { exit_code: 1, stdout: refused_report.utf8_lossy() }
  })
}

// Scaled up by 10, as the percentage alone would have it, the pine's 2 plots would stand for 20.
test "a percentage that's rounded up still averages to the true volume" with scenarios {
  rows = List.filled_by(11, i => "P{i},pine,{10 * i},1\n")
  with_tool(() => {
    write_file("plots", "plot,type,volume,cost\n{rows.join("")}")
    write_file("plans", "plan,pine\ncruise,10%")
    cruise = run_command("plots plans -t 10% -c 90%")
    expect cruise.stdout.contains("with a true volume of 550\n")
    expect cruise.stdout.contains("\nPlan cruise: pine 2 of 11\n")
    expect cruise.stdout.contains("\n  Mean estimate         550\n")

    write_file("plans", "plan,pine\ncruise,2")
    expect run_command("plots plans -t 10% -c 90%") == cruise
  })
}

test "a bad percentage exits with 2, and names its line" with scenarios {
  wanted = "a percentage must be from 0% to 100%, such as 25% or 12.5%"
  with_tool(() => {
    write_file("plots", eight_pines)
    write_file("plans", "plan,pine,oak\nfull,100%,100%\nover,50%,100.01%\n")
    expect run_command("plots plans -t 10% -c 90%")
      == error("plans: line 3: {wanted}, but is \"100.01%\"")

    write_file("plans", "plan,pine,oak\nquarter,25%,25%\nhalf,50%,2\ntypo,25%%,2\n")
    expect run_command("plots plans -t 10% -c 90%")
      == error("plans: line 4: {wanted}, but is \"25%%\"")

    write_file("plans", "plan,pine,oak\nquarter,25%,25%\nno sign,0.25,25%\n")
    expect run_command("plots plans -t 10% -c 90%")
      == error(`plans: line 3: a number of plots must be a whole number, 0 or more, but is "0.25"`)
  })
}
