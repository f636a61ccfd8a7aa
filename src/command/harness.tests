// What the tests of the whole command share. They run the real main on a simulated machine.
import server/scenarios { CommandResult, write_file }
import ../main

pub const example_plots: [u8] = embed "../../examples/plots.csv"
pub const example_plans: [u8] = embed "../../examples/plans.csv"

// Runs a test's commands on a machine that starts with the example's files.
pub fn with_tool(scene: fn()) {
  scenarios.run(main.main, autostart: false, () => {
    write_file("plots", example_plots)
    write_file("plans", example_plans)
    scene()
  })
}

pub fn error(message: Str) -> CommandResult {
  CommandResult { exit_code: 2, stderr: "rehearse: {message}\n" }
}
