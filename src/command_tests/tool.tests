// Runs the real main on a simulated machine, for main.tests and the tests in this folder.
import server/scenarios { CommandResult, run_command, write_file }
import /src/helpers { log_text }
import /src/main as program

pub const example: Str = embed "../../examples/log.csv"
pub const coverages: Str = embed "../../examples/coverages.csv"

// The machine has the logs in examples/.
pub fn with_tool(scene: fn()) {
  scenarios.run(
    program.main,
    autostart: false,
    files: [("log.csv", example), ("coverages.csv", coverages)],
    scene,
  )
}

pub fn expect_output(arguments: Str, lines: Str) {
  expect run_command(arguments) == CommandResult { stdout: "{lines}\n" }
}

// These rows take the place of log.csv.
pub fn expect_output_for(rows: [Str], arguments: Str, lines: Str) {
  with_tool(() => {
    write_file("log.csv", log_text(rows))
    expect_output(arguments, lines)
  })
}

// What `table --csv` prints for these rows, at the end of 2023.
pub fn csv_of(measure: Str, rows: [Str]) -> CommandResult {
  run_command("table - --csv --measure {measure} --as-of 2023-12-31", input: log_text(rows))
}
