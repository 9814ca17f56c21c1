// These tests run the real main on a simulated machine.
import server/scenarios { CommandResult, run_command }
import ./samples { scooter_json }

// Runs the command on a machine where brief.json holds `source`.
fn run_on(source: Str, arguments: Str = "brief.json") -> CommandResult {
  var outcome = CommandResult {}
  scenarios.run(main, autostart: false, files: [("brief.json", source)], () => {
    outcome = run_command(arguments)
  })

  outcome
}

test "the old design is printed" with scenarios {
  expect run_on(scooter_json) == CommandResult { stdout: "14:41 19:35 23:31 27:27\n" }
}

test "a missing brief is reported" with scenarios {
  expect run_on("", "other.json")
    == CommandResult { exit_code: 2, stderr: "teeth: \"other.json\": no such file or folder\n" }
}

test "a mistake in the brief is reported with its place" with scenarios {
  expect run_on(scooter_json.replace("2600", "0")) == CommandResult {
    exit_code: 2,
    stderr: "teeth: brief.json: \"input_rpm\": must be 1 to 30000\n",
  }
}
