// The example, and how a run ends when it can't start or can't print. The command's other tests are
// in command/, with a file for each subject.
import server/scenarios { CommandResult, run_command, start_command }
import ./command/harness { error, with_tool }

const example_report: [u8] = embed "../examples/report.txt"

test "the example's report" with scenarios {
  with_tool(() => {
    expect run_command("plots plans --tolerance 10% --confidence 90%")
      == CommandResult { stdout: example_report.utf8_lossy() }
  })
}

test "bad input exits with 2" with scenarios {
  with_tool(() => {
    expect run_command("plots x -t 1% -c 1%") == error("x: no such file or folder")
    expect run_command("plans plots -t 1% -c 1%")
      == error(`plans: line 1: there's no column called "plot"`)
    expect run_command("plots plots -t 1% -c 1%")
      == error(`plots: line 1: the first column must be called "plan"`)
    expect run_command("plots plans -t 1% -c 0.95")
      == error("--confidence must be a percentage, such as 10% or 97.5% (see --help)")
    expect run_command("plots plans -t 1% -c 100.1%")
      == error("--confidence can't be over 100% (see --help)")
  })
}

test "output that can't be written exits with 3" with scenarios {
  with_tool(() => {
    process = start_command("plots plans -t 10% -c 90%")
    process.close_output()
    expect process.wait_for_exit(1m) == 3
  })
}
