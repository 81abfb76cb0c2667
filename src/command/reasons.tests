// Tests the reasons that the whole command gives for the runs that it doesn't save.
import server/scenarios { run_command }
import ../main { example, expect_line, expect_output, run_changed, run_on, with_tool }
import ../sites

test "each lost run has its own reason, in the order of their deadlines" with scenarios {
  site = sites.lost_causes()
  expected = """
    Time to blockage (40% ice), in hours:minutes after the fault
      Run        Blocks at  Worst segment
      lower           0:05  bare union at 4 m
      tank line       2:09  pipe from 0 to 30 m
      yard line       2:44  pipe from 0 to 20 m
      upper           5:52  pipe from 0 to 40 m

    Draining round: no jobs

    Not saved
      lower: blocks at 0:05, and going first to foot drain would finish at 0:29
      tank line: blocks at 2:09, and no walk leads to pit drain
      yard line: blocks at 2:44, and no valve drains it
      upper: blocks at 5:52 (its way to the valve at 0:05), and going first to foot drain would finish at 0:29

    Saved 0 of the 4 runs that would block before 12:00.
    """
  expect_output(site, "--hours 12", 1, expected)
}

test "a lost run's line says why it's lost" with scenarios {
  with_tool(() => {
    expect_line(
      run_changed(`"at": "gully"`, `"at": "garage"`),
      "  garage up: blocks at 1:41, and no valve drains it",
    )
    expect_line(
      run_changed(`"to": "gully", "minutes"`, `"to": "lab", "minutes"`),
      "  garage up: blocks at 1:41, and no walk leads to gully drain",
    )
    expect_line(
      run_changed(`"name": "gully", "height_m": 0`, `"name": "gully", "height_m": 1.8`),
      "  garage up: blocks at 1:41, and no valve drains it",
    )
  })
}

test "a run is lost if the pipe below it blocks first" with scenarios {
  with_tool(() => {
    input = example.utf8_lossy()
      .replace(`"name": "garage", "height_m": 1.5`, `"name": "garage", "height_m": -1`)
      .replace(`"at": "gully"`, `"at": "garage"`)
      .replace(
        `"from": "gully", "to": "garage", "length_m": 20,`,
        `"from": "gully", "to": "garage", "length_m": 20, "insulation_w_per_m_k": 1,`,
      )
    expect_line(
      run_command("- --hours 12", input: input),
      "  garage down: blocks at 0:49 (its way to the valve at 0:05), and going first to gully drain would finish at 0:31",
    )
  })
}

test "a run is given up for two that share a valve, and the other job is blamed" with scenarios {
  site = sites.feed_and_stubs()
  expected = """
    Time to blockage (25% ice), in hours:minutes after the fault
      Run          Blocks at  Worst segment
      galley feed       1:00  pipe from 0 to 100 m
      shed stub         1:00  pipe from 0 to 5 m
      lab stub          1:09  pipe from 0 to 5 m

    Draining round, leaving hut at 0:10
      Job  Valve       Walk  Start  Finish  Saves      To spare
        1  road drain  0:06   0:16    0:47  shed stub      0:13
                                            lab stub       0:22

    Not saved
      galley feed: blocks at 1:00, and the other jobs leave no time for gully drain

    Saved 2 of the 3 runs that would block before 12:00.
    """
  expect_output(site, "--hours 12", 1, expected)
}

test "a run that blocks under a trickle is lost, and the flow is blamed" with scenarios {
  with_tool(() => {
    input = example.utf8_lossy()
      .replace(`"litres_per_minute": 12`, `"litres_per_minute": 0.01`)
      .replace(`"stops_after_minutes": 120`, `"stops_after_minutes": 9000`)
    outcome = run_command("- --hours 12", input: input)
    expect outcome.exit_code == 1
    expect outcome.stdout.lines().any(line => {
      line.starts_with("  galley feed: blocks at ")
        and line.contains("a flow keeps road drain shut")
    })
  })
}

test "a reason gives the time that a blocked line's supply stops" with scenarios {
  outcome = run_on(sites.fed_ring(), "--hours 24")
  expect_line(outcome, "  up: blocks at 3:30, and a flow keeps dip drain shut until 166:39")
}

test "a job that chilling rules out is given as the reason" with scenarios {
  too_soon = "and block it before end drain finishes at 1:08"
  outcome = run_on(sites.main_and_tail(3), "--hours 24")
  expect_line(outcome, "  tail: blocks at 1:35, and draining would chill it, {too_soon}")
  expect_line(outcome, "  main: blocks at 13:04, and draining would chill its way down, {too_soon}")
}

test "an earlier job's chill is given as the reason that a later job is too late" with scenarios {
  outcome = run_on(sites.main_and_dip(), "--hours 24")
  expect_line(
    outcome,
    "  tail: blocks at 1:46, and draining would chill it, and block it before mid drain finishes at 2:23",
  )
}

test "a run that's given up for one that stays open names it" with scenarios {
  outcome = run_on(sites.main_and_dip(), "--hours 3")
  expect_line(
    outcome,
    "  spur: blocks at 1:07, and draining would chill tail, which stays open if left alone",
  )
}

test "chilling isn't blamed for a job that's too slow anyway" with scenarios {
  outcome = run_on(sites.main_and_tail(2), "--hours 24")
  expect_line(outcome, "  tail: blocks at 1:35, and going first to end drain would finish at 1:42")
}
