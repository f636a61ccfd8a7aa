// Reading the two files: names, columns, quotes and damage.
import server/scenarios { CommandResult, run_command, write_file }
import ../forest { Forest }
import ../fraction
import ../plan
import ../rehearsal
import ./harness { error, example_plans, example_plots, with_tool }

const quoted_report: [u8] = embed "../../test/expected/files/quoted.txt"
const spreadsheet_report: [u8] = embed "../../test/expected/files/spreadsheet.txt"

fn noted_plots(second: Str, third: Str, fourth: Str) -> Text {
  """
    plot,type,volume,cost,notes
    P1,pine,40,2,steep
    P2,pine,50,2,{second}
    P3,pine,90,2,{third}
    P4,pine,60,2,{fourth}
    P5,pine,45,2,
    """
}

test "a spreadsheet's files are read, and types that differ only in case are one" with scenarios {
  with_tool(() => {
    write_file(
      "plots",
      "\u{feff}Cost,Notes,Volume,Type,Plot\r\n2,\"wet, steep\",40,Pl,1\r\n5,,10,Sw,2\r\n,,,,\r\n3,,44,PL,3\r\n6.5,,25,sw,4\r\n2.25,,60, pl ,5\r\n",
    )
    write_file("plans", "Plan,SW,PL\r\nA,1,2\r\n")
    expect run_command("plots plans -t 10% -c 50%")
      == CommandResult { stdout: spreadsheet_report.utf8_lossy() }
  })
}

test "a plot that's repeated in another case and type is a mistake" with scenarios {
  with_tool(() => {
    write_file(
      "plots",
      "plot,type,volume,cost\nP1,pine,40,2\nP2,pine,44,3\nO1,oak,10,5\nO2,oak,25,6\n\np1,oak,31,10\n",
    )
    write_file("plans", "plan,pine,oak\nA,1,1\n")
    expect run_command("plots plans -t 10% -c 90%")
      == error(`plots: line 7: plot "p1" is already on line 2`)
  })
}

test "a column for a type that no plot has is a mistake, even if it's empty" with scenarios {
  with_tool(() => {
    write_file(
      "plots",
      "plot,type,volume,cost\nP1,pine,40,2\nP2,pine,44,3\nO1,oak,10,5\nO2,oak,25,6\n",
    )
    write_file("plans", "plan,pine,oak,elm\nA,1,1,\n")
    expect run_command("plots plans -t 10% -c 90%")
      == error(`plans: line 1: no plot has the forest type "elm"`)
  })
}

test "blank columns in the plans are ignored" with scenarios {
  (plain, saved) = each(
    ("plan,pine,oak\ncareful,3,2\n", "plan,pine,oak,\ncareful,3,2,\n"),
    (
      "plan,pine,oak\nbalanced,1,2\ncareful,3,2\n",
      ",plan,oak,,pine,,\n,balanced,2,,1,,\n,careful,2, ,3,,\n",
    ),
  )

  with_tool(() => {
    write_file("plans", plain)
    usual = run_command("plots plans -t 10% -c 90%")
    expect usual.exit_code == 0 and usual.stdout.contains("often enough: careful\n")

    write_file("plans", saved)
    expect run_command("plots plans -t 10% -c 90%") == usual
  })
}

test "something in a column with no heading is a mistake" with scenarios {
  with_tool(() => {
    write_file("plans", "plan,pine,oak,\nquick,1,1,\ncareful,3,2,1\n")
    expect run_command("plots plans -t 10% -c 90%")
      == error(`plans: line 3: "1" is in a column that has no heading`)
  })
}

test "ditto marks don't hide the plots between them" with scenarios {
  with_tool(() => {
    write_file("plots", noted_plots(`"`, "wet", `"`))
    write_file("plans", "plan,pine\nA,2\n")
    expect run_command("plots plans -t 10% -c 90%")
      == error("plots: line 3: a quoted cell runs past the end of this line")
  })
}

test "a plan's name can't run over two lines" with scenarios {
  with_tool(() => {
    write_file("plans", "plan,pine\r\nA,2\r\n\r\n\"all\r\nfive\",5\r\n")
    expect run_command("plots plans -t 10% -c 90%")
      == error("plans: line 4: a quoted cell runs past the end of this line")
  })
}

test "quotes that close on their own line hide nothing" with scenarios {
  with_tool(() => {
    write_file("plots", noted_plots(`""""`, `"wet, 12"" deep"`, `""""`))
    write_file("plans", "plan,pine\nA,2\n")
    expect run_command("plots plans -t 10% -c 90%")
      == CommandResult { exit_code: 1, stdout: quoted_report.utf8_lossy() }
  })
}

test "a damaged file is read or refused, without a panic" (
  position: u16,
  new_byte: u8?,
  damages_plots: Bool,
) {
  var plots = copy example_plots, plans = copy example_plans
  edit damaged = if damages_plots { plots } else { plans }
  index = Int(position) % damaged.size
  if new_byte is some(byte) { damaged[index] = byte } else { damaged.truncate(index) }

  tract = Forest.parse(plots.utf8_lossy()) catch _ { return }
  proposals = plan.parse_all(plans.utf8_lossy(), tract) catch _ { return }
  for proposal in proposals {
    found = rehearsal.rehearse(tract, proposal, fraction.percent(0)) catch plan.Refusal(_) {
      continue
    }

    expect found.spread.mean().exact_text() == "{tract.true_volume()}"
  }
}
