// Runs the real main on a simulated machine. The tests here are of its input and its exit codes.
// Those in command/ are of what it prints, by subject.
import json
import server/scenarios { CommandResult, run_command }
import ./builders
import ./sites

pub const example: [u8] = embed "../examples/station.json"
const example_report: [u8] = embed "../examples/station.txt"

pub fn with_tool(scene: fn()) {
  scenarios.run(main, autostart: false, files: [("station.json", example)], scene)
}

// Runs the tool on the example, after one change to it.
pub fn run_changed(before: Str, after: Str) -> CommandResult {
  run_command("- --hours 12", input: example.utf8_lossy().replace(before, after))
}

pub fn expect_line(outcome: CommandResult, line: Str) { expect outcome.stdout.lines().has(line) }

// Runs the tool on this station, on a machine of its own.
pub fn run_on(site: Station, options: Str) -> CommandResult {
  var outcome: CommandResult? = none
  with_tool(() => {
    outcome = run_command("- {options}", input: json.encode(site))
  })

  outcome else panic("the command has run")
}

pub fn expect_output(site: Station, options: Str, exit_code: u8, lines: Str) {
  expect run_on(site, options) == CommandResult { exit_code, stdout: lines + "\n" }
}

test "the example's report is the one in examples/station.txt" with scenarios {
  with_tool(() => {
    expect run_command("station.json --hours 24")
      == CommandResult { exit_code: 1, stdout: example_report.utf8_lossy() }
  })
}

test "the example ends with 0 once its bare union is lagged" with scenarios {
  with_tool(() => {
    outcome = run_changed(`"length_m": 0.1`, `"length_m": 0.1, "insulation_mm": 19`)
    expect outcome.exit_code == 0
    expect_line(outcome, "Saved 5 of the 5 runs that would block before 12:00.")
  })
}

test "a station that can't be read ends with 2, and no plan" with scenarios {
  with_tool(() => {
    expect run_command("station.json --hours 0").exit_code == 2
    expect run_command("x")
      == CommandResult { exit_code: 2, stderr: "pipefreeze: \"x\": no such file or folder\n" }
    expect run_changed(`"from_hour": 0`, `"from_hour": 1`)
      == CommandResult { exit_code: 2, stderr: "pipefreeze: the weather must begin at hour 0\n" }
  })
}

test "a switch at an unknown point ends with 2" with scenarios {
  var site = sites.ring_main()
  site.flows[0].switch = station.Switch { at: "boathouse", work_minutes: 2 }
  outcome = run_on(site, "")
  expect outcome.exit_code == 2 and outcome.stdout == "" and outcome.stderr.contains("boathouse")
}

test "a flow that's neither supplied nor a loop ends with 2" with scenarios {
  var site = sites.galley_feed()
  flow = builders.pump("pump", ["galley feed"], none)
  site.flows = [
    station.Flow { ..flow, litres_per_minute: 10, stops_after_minutes: 30, switch: none },
  ]
  outcome = run_on(site, "--hours 6")
  expect outcome.exit_code == 2 and outcome.stdout == "" and outcome.stderr.contains("supply_c")
}

test "a wrong or missing time of day ends with 2, and the message names --card" with scenarios {
  time = each("24:00", "7:05", "12:60", "-1:00", "07:05:00", "--hours 24", "")
  with_tool(() => {
    outcome = run_command("station.json --card {time}")
    expect outcome.exit_code == 2 and outcome.stdout == ""
    expect outcome.stderr.lines()[0].contains("--card")
  })
}
