// Runs the real main on a simulated machine, and tests its command line. The tests in end_to_end/
// run it in the same way, with a file for each subject.
import server/scenarios { CommandResult, run_command, start_command }
import ./fixtures { five_days, thin_boards }

fn with_files(list: [u8], readings: [u8], scene: fn()) {
  scenarios.run(main, autostart: false, files: [("list.csv", list), ("log.csv", readings)], scene)
}

// Runs the tool once, on a machine that has the list in list.csv and the readings in log.csv.
pub fn run_tool(
  list: [u8],
  readings: [u8],
  options: Str = "",
  operands: Str = "list.csv log.csv",
) -> CommandResult {
  var result: CommandResult? = none
  with_files(list, readings, () => { result = run_command("{operands} {options}") })
  result else panic("the scene has run")
}

test "the help shows the options, and says why one year can mislead" with scenarios {
  help = run_tool(thin_boards, five_days, "--help", operands: "").stdout
  expect help.contains(each("--from DATE", "--years N", "--humidistat", "One year can mislead"))
}

test "a missing file or argument exits with 2" with scenarios {
  expect run_tool(thin_boards, five_days, operands: "x log.csv")
    == CommandResult { exit_code: 2, stderr: "panelcast: \"x\": no such file or folder\n" }
  expect run_tool(thin_boards, five_days, operands: "list.csv").exit_code == 2
  expect run_tool(thin_boards, five_days, "--help", operands: "").stdout.contains("usage")
}

test "a reader that goes away ends the tool with 141" with scenarios {
  with_files(thin_boards, five_days, () => {
    process = start_command("list.csv log.csv")
    process.close_output()
    expect process.wait_for_exit(1m) == 141
  })
}
