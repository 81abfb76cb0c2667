// These tests run the real main on a simulated machine.
import server/scenarios { CommandResult, run_command }

const example: [u8] = embed "../examples/station.json"
const example_report: [u8] = embed "../examples/station.txt"

fn with_tool(scene: fn()) {
  scenarios.run(main, autostart: false, files: [("station.json", example)], scene)
}

test "the example's report" with scenarios {
  with_tool(() => {
    expect run_command("station.json --hours 24")
      == CommandResult { exit_code: 1, stdout: example_report.utf8_lossy() }
  })
}

// Runs the tool on the example, after one change to it.
fn run_changed(before: Str, after: Str) -> CommandResult {
  run_command("- --hours 12", input: example.utf8_lossy().replace(before, after))
}

fn expect_line(outcome: CommandResult, line: Str) { expect outcome.stdout.lines().has(line) }

test "it ends with 0 once the bare union is lagged" with scenarios {
  with_tool(() => {
    outcome = run_changed(`"length_m": 0.1`, `"length_m": 0.1, "insulation_mm": 19`)
    expect outcome.exit_code == 0
    expect_line(outcome, "Saved 5 of the 5 runs that would block before 12:00.")
  })
}

test "in mild weather there's nothing to do, and the full runs are still named" with scenarios {
  with_tool(() => {
    outcome = run_changed(`"air_c": -`, `"air_c": `)
    expect outcome.exit_code == 0
    expect_line(outcome, "Draining round: no jobs")
    expect_line(outcome, "  lab feed: left full, since it's still open at 12:00")
    expect_line(outcome, "No run blocks before 12:00.")
  })
}

test "a lost run's line says why it's lost" with scenarios {
  with_tool(() => {
    expect_line(
      run_changed(`"at": "gully"`, `"at": "garage"`),
      "  garage up: blocks at 1:41, and no valve drains it",
    )
    expect_line(
      run_changed(`"to": "gully", "minutes"`, `"to": "lab", "minutes"`),
      "  garage up: blocks at 1:41, and no walk leads to gully drain",
    )
    expect_line(
      run_changed(`"name": "gully", "height_m": 0`, `"name": "gully", "height_m": 1.8`),
      "  garage up: blocks at 1:41, and no valve drains it",
    )
  })
}

test "a run that blocks under a trickle is lost, and the flow is blamed" with scenarios {
  with_tool(() => {
    input = example.utf8_lossy()
      .replace(`"litres_per_minute": 12`, `"litres_per_minute": 0.01`)
      .replace(`"stops_after_minutes": 120`, `"stops_after_minutes": 9000`)
    outcome = run_command("- --hours 12", input: input)
    expect outcome.exit_code == 1
    expect outcome.stdout.lines().any(line => {
      line.starts_with("  galley feed: blocks at ")
        and line.contains("a flow keeps road drain shut")
    })
  })
}

test "a run is lost if the pipe below it blocks first" with scenarios {
  with_tool(() => {
    input = example.utf8_lossy()
      .replace(`"name": "garage", "height_m": 1.5`, `"name": "garage", "height_m": -1`)
      .replace(`"at": "gully"`, `"at": "garage"`)
      .replace(
        `"from": "gully", "to": "garage", "length_m": 20,`,
        `"from": "gully", "to": "garage", "length_m": 20, "insulation_w_per_m_k": 1,`,
      )
    expect_line(
      run_command("- --hours 12", input: input),
      "  garage down: blocks at 0:49 (its way to the valve at 0:05), and going first to gully drain would finish at 0:31",
    )
  })
}

test "a station that can't be read ends with 2, and no plan" with scenarios {
  with_tool(() => {
    expect run_command("station.json --hours 0").exit_code == 2
    expect run_command("x")
      == CommandResult { exit_code: 2, stderr: "pipefreeze: \"x\": no such file or folder\n" }
    expect run_changed(`"from_hour": 0`, `"from_hour": 1`)
      == CommandResult { exit_code: 2, stderr: "pipefreeze: the weather must begin at hour 0\n" }
  })
}
