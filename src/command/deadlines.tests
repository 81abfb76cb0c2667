// Tests the deadlines that the whole command gives, and the order that it drains in.
import server/scenarios
import ../freezing
import ../main { expect_line, expect_output, run_changed, with_tool }
import ../sites

test "in mild weather there's nothing to do, and the full runs are still named" with scenarios {
  with_tool(() => {
    outcome = run_changed(`"air_c": -`, `"air_c": `)
    expect outcome.exit_code == 0
    expect_line(outcome, "Draining round: no jobs")
    expect_line(outcome, "  lab feed: left full, since it's still open at 12:00")
    expect_line(outcome, "No run blocks before 12:00.")
  })
}

test "above freezing, the table gives the coldest water at the end of the look-ahead"
    with scenarios {
  var site = sites.galley_feed()
  site.weather[0].air_c = 2.0
  expected = """
    Time to blockage (25% ice), in hours:minutes after the fault
      Run          Blocks at  Worst segment
      galley feed          -  pipe from 0 to 60 m: water at 4.1 C at 6:00

    Draining round: no jobs

    Not saved
      galley feed: left full, since it's still open at 6:00

    No run blocks before 6:00.
    """
  expect_output(site, "--hours 6", 0, expected)
}

test "hot bare pipe in a dead calm is cooled by its own draught" with scenarios {
  expected = """
    Fault at 00:00. No jobs.
    Not saved: bare.
    Saved 0 of the 1 run that would block before 00:00+1.
    """
  expect_output(sites.hot_bare_pipe(), "--hours 24 --card 00:00", 1, expected)
  expect freezing.forecast(sites.hot_bare_pipe(), 24).deadline(0) == 3 * 60 + 52
}

test "a cold plug that has passed through twelve runs isn't called saved" with scenarios {
  expected = """
    Fault at 00:00. No jobs.
    Not saved: r123, r0, r3, r13, r23, r33, r43, r53, r63, r73, r83, r93, r103, r113.
    Saved 0 of the 1 run that would block before 03:00.
    """
  expect_output(sites.cold_plug(12), "--hours 3 --card 00:00", 1, expected)
}

test "a less urgent job fills the wait for a flow, and the report says so" with scenarios {
  site = sites.fed_and_still_lines()
  expected = """
    Time to blockage (25% ice), in hours:minutes after the fault
      Run         Blocks at  Worst segment
      fed line         2:04  pipe from 16 to 17 m
      still line       2:16  pipe from 0 to 20 m

    Draining round, leaving hut at 0:10
      Job  Valve        Walk  Start  Finish  Saves       To spare
        1  road drain   0:06   0:16    1:07  still line      1:09
        2  gully drain  0:12   1:20    1:26  fed line        0:38
      Keep gully drain shut until its pipes stop flowing, at 1:20.
      This isn't deadline order, which would save fewer runs.

    Not saved: none

    Saved 2 of the 2 runs that would block before 12:00.
    """
  expect_output(site, "--hours 12", 0, expected)
}
