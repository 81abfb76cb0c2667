// These tests run the real main on a simulated machine.
import server/scenarios { CommandResult, run_command }

const example: [u8] = embed "../examples/station.json"
const example_report: [u8] = embed "../examples/station.txt"

fn with_tool(scene: fn()) {
  scenarios.run(main, autostart: false, files: [("station.json", example)], scene)
}

test "the example's report" with scenarios {
  with_tool(() => {
    expect run_command("station.json --hours 24")
      == CommandResult { stdout: example_report.utf8_lossy() }
  })
}

test "a station that can't be read ends with 2, and no plan" with scenarios {
  with_tool(() => {
    expect run_command("x")
      == CommandResult { exit_code: 2, stderr: "pipefreeze: \"x\": no such file or folder\n" }
    expect run_command("-", input: example.utf8_lossy().replace(`"from_hour": 0`, `"from_hour": 1`))
      == CommandResult { exit_code: 2, stderr: "pipefreeze: the weather must begin at hour 0\n" }
  })
}
