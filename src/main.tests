// These tests run the real main on a simulated machine.
import json
import server/scenarios { CommandResult, run_command }
import ./builders
import ./sites

const example: [u8] = embed "../examples/station.json"
const example_report: [u8] = embed "../examples/station.txt"

fn with_tool(scene: fn()) {
  scenarios.run(main, autostart: false, files: [("station.json", example)], scene)
}

// Runs the tool on the example, after one change to it.
fn run_changed(before: Str, after: Str) -> CommandResult {
  run_command("- --hours 12", input: example.utf8_lossy().replace(before, after))
}

fn expect_line(outcome: CommandResult, line: Str) { expect outcome.stdout.lines().has(line) }

// Runs the tool on this station, on a machine of its own.
fn run_on(site: Station, options: Str) -> CommandResult {
  var outcome: CommandResult? = none
  with_tool(() => {
    outcome = run_command("- {options}", input: json.encode(site))
  })

  outcome else panic("the command has run")
}

fn expect_output(site: Station, options: Str, exit_code: u8, lines: Str) {
  expect run_on(site, options) == CommandResult { exit_code, stdout: lines + "\n" }
}

test "the example's report is the one in examples/station.txt" with scenarios {
  with_tool(() => {
    expect run_command("station.json --hours 24")
      == CommandResult { exit_code: 1, stdout: example_report.utf8_lossy() }
  })
}

test "the example ends with 0 once its bare union is lagged" with scenarios {
  with_tool(() => {
    outcome = run_changed(`"length_m": 0.1`, `"length_m": 0.1, "insulation_mm": 19`)
    expect outcome.exit_code == 0
    expect_line(outcome, "Saved 5 of the 5 runs that would block before 12:00.")
  })
}

test "in mild weather there's nothing to do, and the full runs are still named" with scenarios {
  with_tool(() => {
    outcome = run_changed(`"air_c": -`, `"air_c": `)
    expect outcome.exit_code == 0
    expect_line(outcome, "Draining round: no jobs")
    expect_line(outcome, "  lab feed: left full, since it's still open at 12:00")
    expect_line(outcome, "No run blocks before 12:00.")
  })
}

test "a lost run's line says why it's lost" with scenarios {
  with_tool(() => {
    expect_line(
      run_changed(`"at": "gully"`, `"at": "garage"`),
      "  garage up: blocks at 1:41, and no valve drains it",
    )
    expect_line(
      run_changed(`"to": "gully", "minutes"`, `"to": "lab", "minutes"`),
      "  garage up: blocks at 1:41, and no walk leads to gully drain",
    )
    expect_line(
      run_changed(`"name": "gully", "height_m": 0`, `"name": "gully", "height_m": 1.8`),
      "  garage up: blocks at 1:41, and no valve drains it",
    )
  })
}

test "a run that blocks under a trickle is lost, and the flow is blamed" with scenarios {
  with_tool(() => {
    input = example.utf8_lossy()
      .replace(`"litres_per_minute": 12`, `"litres_per_minute": 0.01`)
      .replace(`"stops_after_minutes": 120`, `"stops_after_minutes": 9000`)
    outcome = run_command("- --hours 12", input: input)
    expect outcome.exit_code == 1
    expect outcome.stdout.lines().any(line => {
      line.starts_with("  galley feed: blocks at ")
        and line.contains("a flow keeps road drain shut")
    })
  })
}

test "a run is lost if the pipe below it blocks first" with scenarios {
  with_tool(() => {
    input = example.utf8_lossy()
      .replace(`"name": "garage", "height_m": 1.5`, `"name": "garage", "height_m": -1`)
      .replace(`"at": "gully"`, `"at": "garage"`)
      .replace(
        `"from": "gully", "to": "garage", "length_m": 20,`,
        `"from": "gully", "to": "garage", "length_m": 20, "insulation_w_per_m_k": 1,`,
      )
    expect_line(
      run_command("- --hours 12", input: input),
      "  garage down: blocks at 0:49 (its way to the valve at 0:05), and going first to gully drain would finish at 0:31",
    )
  })
}

test "a station that can't be read ends with 2, and no plan" with scenarios {
  with_tool(() => {
    expect run_command("station.json --hours 0").exit_code == 2
    expect run_command("x")
      == CommandResult { exit_code: 2, stderr: "pipefreeze: \"x\": no such file or folder\n" }
    expect run_changed(`"from_hour": 0`, `"from_hour": 1`)
      == CommandResult { exit_code: 2, stderr: "pipefreeze: the weather must begin at hour 0\n" }
  })
}

test "a ring main's pump is stopped, and all four runs are drained" with scenarios {
  site = sites.ring_main()
  expected = """
    Time to blockage (25% ice), in hours:minutes after the fault
      Run       Blocks at  If left on  Worst segment
      lab spur       1:21        1:21  pipe from 0 to 30 m
      up             3:10        3:41  flange at 12 m
      out            4:06        4:24  flange at 12 m
      back           4:52        4:59  flange at 12 m

    Draining round, leaving plant at 0:10
      Job  Valve      Walk  Start  Finish  Saves     To spare
        1  stop pump  0:00   0:10    0:12
        2  dip drain  0:06   0:18    0:44  out           3:22
                                           up            2:26
                                           back          2:26
                                           lab spur      0:37
      Keep dip drain shut until its pipes stop flowing, at 0:12.

    Not saved: none

    Saved 4 of the 4 runs that would block before 24:00.
    """
  expect_output(site, "--hours 24", 0, expected)
}

test "a stop waits for a more urgent job" with scenarios {
  site = sites.main_and_garage()
  expected = """
    Time to blockage (25% ice), in hours:minutes after the fault
      Run          Blocks at  If left on  Worst segment
      garage line       0:38        0:38  pipe from 0 to 20 m
      lab spur          1:21        1:21  pipe from 0 to 30 m
      main              1:49           -  union at 59.75 m

    Draining round, leaving plant at 0:10
      Job  Valve        Walk  Start  Finish  Saves        To spare
        1  gully drain  0:06   0:16    0:37  garage line      0:01
        2  stop pump    0:06   0:43    0:45
        3  dip drain    0:06   0:51    1:06  main             0:43
                                             lab spur         0:15
      Keep dip drain shut until its pipes stop flowing, at 0:45.

    Not saved: none

    Saved 3 of the 3 runs that would block before 24:00.
    """
  expect_output(site, "--hours 24", 0, expected)
}

test "a pump that keeps a bare union open is left on, though that loses two runs" with scenarios {
  site = sites.bare_union()
  expected = """
    Time to blockage (25% ice), in hours:minutes after the fault
      Run         Blocks at  Worst segment
      lab spur         1:21  pipe from 0 to 30 m
      sauna spur       1:29  pipe from 0 to 10 m
      main                -  union at 59.75 m: water at 5.8 C at 24:00

    Draining round: no jobs
      Leave pump switched on.

    Not saved
      lab spur: blocks at 1:21, and a flow keeps dip drain shut until 166:39
      sauna spur: blocks at 1:29, and a flow keeps dip drain shut until 166:39
      main: left full, since it's still open at 24:00

    Saved 0 of the 2 runs that would block before 24:00.
    """
  expect_output(site, "--hours 24", 1, expected)
}

test "a run that would block anyway may be given up sooner" with scenarios {
  var site = sites.bare_union()
  site.flows[0].stops_after_minutes = 600
  expected = """
    Time to blockage (25% ice), in hours:minutes after the fault
      Run         Blocks at  If left on  Worst segment
      main             0:20       10:08  union at 59.75 m
      lab spur         1:21        1:21  pipe from 0 to 30 m
      sauna spur       1:29        1:29  pipe from 0 to 10 m

    Draining round, leaving plant at 0:10
      Job  Valve      Walk  Start  Finish  Saves       To spare
        1  stop pump  0:00   0:10    0:12
        2  dip drain  0:06   0:18    0:33  lab spur        0:48
                                           sauna spur      0:56
      Keep dip drain shut until its pipes stop flowing, at 0:12.

    Not saved
      main: blocks at 0:20, and going first to dip drain would finish at 0:31

    Saved 2 of the 3 runs that would block before 24:00.
    """
  expect_output(site, "--hours 24", 1, expected)
}

test "a pump that stops soon enough by itself is left on" with scenarios {
  var site = sites.ring_main()
  site.flows[0].stops_after_minutes = 45
  expected = """
    Time to blockage (25% ice), in hours:minutes after the fault
      Run       Blocks at  Worst segment
      lab spur       1:21  pipe from 0 to 30 m
      up             3:24  flange at 12 m
      out            4:14  flange at 12 m
      back           4:55  flange at 12 m

    Draining round, leaving plant at 0:10
      Job  Valve      Walk  Start  Finish  Saves     To spare
        1  dip drain  0:06   0:45    1:11  out           3:03
                                           up            2:13
                                           back          2:13
                                           lab spur      0:10
      Keep dip drain shut until its pipes stop flowing, at 0:45.
      Leave pump switched on.

    Not saved: none

    Saved 4 of the 4 runs that would block before 24:00.
    """
  expect_output(site, "--hours 24", 0, expected)
}

test "each flow needs its own stop" with scenarios {
  site = sites.two_pumps()
  expected = """
    Time to blockage (25% ice), in hours:minutes after the fault
      Run        Blocks at  If left on  Worst segment
      lab spur        1:21        1:21  pipe from 0 to 30 m
      melt line       2:49           -  flange at 12 m
      main            3:15           -  union at 59.75 m

    Draining round, leaving plant at 0:10
      Job  Valve           Walk  Start  Finish  Saves      To spare
        1  stop pump       0:00   0:10    0:12
        2  stop melt pump  0:20   0:32    0:35
        3  dip drain       0:09   0:44    1:00  main           2:15
                                                melt line      1:49
                                                lab spur       0:21
      Keep dip drain shut until its pipes stop flowing, at 0:35.

    Not saved: none

    Saved 3 of the 3 runs that would block before 24:00.
    """
  expect_output(site, "--hours 24", 0, expected)
}

test "a switch that no walk leads to isn't used" with scenarios {
  var site = sites.main_and_garage()
  site.flows[0].switch = station.Switch { at: "lab", work_minutes: 2 }
  site.valves[1].work_minutes = 12
  site.walks.retain(walk => walk.to != "lab")
  expected = """
    Time to blockage (25% ice), in hours:minutes after the fault
      Run          Blocks at  Worst segment
      garage line       0:38  pipe from 0 to 20 m
      lab spur          1:21  pipe from 0 to 30 m
      main                 -  union at 59.75 m: water at 5.8 C at 24:00

    Draining round, leaving plant at 0:10
      Job  Valve        Walk  Start  Finish  Saves        To spare
        1  gully drain  0:06   0:16    0:29  garage line      0:09
      Leave pump switched on.

    Not saved
      lab spur: blocks at 1:21, and a flow keeps dip drain shut until 166:39
      main: left full, since it's still open at 24:00

    Saved 1 of the 2 runs that would block before 24:00.
    """
  expect_output(site, "--hours 24", 1, expected)
}

test "a switch at an unknown point ends with 2" with scenarios {
  var site = sites.ring_main()
  site.flows[0].switch = station.Switch { at: "boathouse", work_minutes: 2 }
  outcome = run_on(site, "")
  expect outcome.exit_code == 2 and outcome.stdout == "" and outcome.stderr.contains("boathouse")
}

test "a card gives the round in times of day" with scenarios {
  expected = """
    Fault at 14:05. Set out from plant at 14:15.
    1. 14:15 to 14:17 stop pump
    2. 14:23 to 14:49 dip drain
    Keep dip drain shut until 14:17.
    Saved 4 of the 4 runs that would block before 14:05+1.
    """
  expect_output(sites.ring_main(), "--hours 24 --card 14:05", 0, expected)
}

test "a card's job may cross midnight" with scenarios {
  expected = """
    Fault at 23:49. Set out from plant at 23:59.
    1. 23:59 to 00:01+1 stop pump
    2. 00:07+1 to 00:33+1 dip drain
    Keep dip drain shut until 00:01+1.
    Saved 4 of the 4 runs that would block before 23:49+1.
    """
  expect_output(sites.ring_main(), "--hours 24 --card 23:49", 0, expected)
}

test "a card only says to keep a valve shut if it has a flow" with scenarios {
  expected = """
    Fault at 09:55. Set out from plant at 10:05.
    1. 10:11 to 10:32 gully drain
    2. 10:38 to 10:40 stop pump
    3. 10:46 to 11:01 dip drain
    Keep dip drain shut until 10:40.
    Saved 3 of the 3 runs that would block before 09:55+1.
    """
  expect_output(sites.main_and_garage(), "--hours 24 --card 09:55", 0, expected)
}

test "a card says which switches to leave on" with scenarios {
  var site = sites.ring_main()
  site.flows[0].stops_after_minutes = 45
  expected = """
    Fault at 00:00. Set out from plant at 00:10.
    1. 00:45 to 01:11 dip drain
    Keep dip drain shut until 00:45.
    Leave pump switched on.
    Saved 4 of the 4 runs that would block before 00:00+1.
    """
  expect_output(site, "--hours 24 --card 00:00", 0, expected)
}

test "a card for still pipes has just the jobs and the summary" with scenarios {
  expected = """
    Fault at 03:07. Set out from hut at 03:17.
    1. 03:23 to 03:34 gully drain
    2. 03:46 to 04:09 road drain
    Saved 2 of the 2 runs that would block before 15:07.
    """
  expect_output(sites.hut_lines(), "--hours 12 --card 03:07", 0, expected)
}

test "a card's times may be several days on" with scenarios {
  expected = """
    Fault at 22:55. Set out from hut at 23:05.
    1. 23:55+1 to 00:09+2 road drain
    Keep road drain shut until 23:55+1.
    Saved 1 of the 1 run that would block before 22:55+3.
    """
  expect_output(sites.day_long_flow(), "--card 22:55", 0, expected)
}

test "a card names the runs that aren't saved, and ends with the report's 1" with scenarios {
  expected = """
    Fault at 23:00. Set out from galley at 23:10.
    1. 23:19 to 23:35 gully drain
    2. 01:00+1 to 01:25+1 road drain
    Keep road drain shut until 01:00+1.
    Not saved: lab feed, fire main.
    Saved 4 of the 5 runs that would block before 23:00+1.
    """
  expect_output(station.parse(example), "--hours 24 --card 23:00", 1, expected)
}

test "a card with no jobs still has its switches and its unsaved runs" with scenarios {
  expected = """
    Fault at 23:49. No jobs.
    Leave pump switched on.
    Not saved: lab spur, sauna spur, main.
    Saved 0 of the 2 runs that would block before 23:49+1.
    """
  expect_output(sites.bare_union(), "--hours 24 --card 23:49", 1, expected)
}

test "if no run blocks, a card says until when, and names those left full" with scenarios {
  expected = """
    Fault at 23:00. No jobs.
    Not saved: galley feed, melter line.
    No run blocks before 00:00+1.
    """
  expect_output(sites.hut_lines(), "--hours 1 --card 23:00", 0, expected)
}

test "a wrong or missing time of day ends with 2, and the message names --card" with scenarios {
  time = each("24:00", "7:05", "12:60", "-1:00", "07:05:00", "--hours 24", "")
  with_tool(() => {
    outcome = run_command("station.json --card {time}")
    expect outcome.exit_code == 2 and outcome.stdout == ""
    expect outcome.stderr.lines()[0].contains("--card")
  })
}

test "a blocked line's valve stays shut if its supply can't be switched off" with scenarios {
  expected = """
    Fault at 00:00. No jobs.
    Leave pump switched on.
    Not saved: lab spur, up, out, back.
    Saved 0 of the 4 runs that would block before 00:00+1.
    """
  expect_output(sites.fed_ring(), "--hours 24 --card 00:00", 1, expected)
}

test "a blocked line's supply is switched off before its valve is opened" with scenarios {
  expected = """
    Fault at 00:00. Set out from plant at 00:30.
    1. 00:30 to 00:32 stop pump
    2. 00:38 to 00:49 dip drain
    Keep dip drain shut until 00:32.
    Not saved: feed.
    Saved 1 of the 2 runs that would block before 00:00+1.
    """
  expect_output(sites.blocked_feed(), "--hours 24 --card 00:00", 1, expected)
}

test "a reason gives the time that a blocked line's supply stops" with scenarios {
  outcome = run_on(sites.fed_ring(), "--hours 24")
  expect_line(outcome, "  up: blocks at 3:30, and a flow keeps dip drain shut until 166:39")
}

test "a card warns of a run that's left full after its pump is stopped" with scenarios {
  expected = """
    Fault at 00:00. Set out from plant at 00:10.
    1. 00:10 to 00:12 stop pump
    2. 00:18 to 00:29 dip drain
    Keep dip drain shut until 00:12.
    main is left full after stopping pump, and may block later.
    Not saved: main.
    Saved 1 of the 1 run that would block before 00:00+3.
    """
  expect_output(sites.main_below_spur(), "--card 00:00", 0, expected)
}

test "a report warns of a run that's left full, just after the switches to leave on"
    with scenarios {
  var site = sites.main_below_spur()
  site.flows.push(station.Flow { ..site.flows[0], name: "booster", stops_after_minutes: 5 })
  expected = """
      Leave booster switched on.
      main is left full after stopping pump, and may block later.

    Not saved
    """
  outcome = run_on(site, "--hours 24")
  expect outcome.exit_code == 0 and outcome.stdout.contains(expected)
}

test "hot bare pipe in a dead calm is cooled by its own draught" with scenarios {
  expected = """
    Fault at 00:00. No jobs.
    Not saved: bare.
    Saved 0 of the 1 run that would block before 00:00+1.
    """
  expect_output(sites.hot_bare_pipe(), "--hours 24 --card 00:00", 1, expected)
  expect freezing.forecast(sites.hot_bare_pipe(), 24).deadline(0) == 3 * 60 + 52
}

test "a cold plug that has passed through twelve runs isn't called saved" with scenarios {
  expected = """
    Fault at 00:00. No jobs.
    Not saved: r123, r0, r3, r13, r23, r33, r43, r53, r63, r73, r83, r93, r103, r113.
    Saved 0 of the 1 run that would block before 03:00.
    """
  expect_output(sites.cold_plug(12), "--hours 3 --card 00:00", 1, expected)
}

test "a tail that its main's water would block isn't saved, and nor is the main" with scenarios {
  expected = """
    Fault at 00:00. No jobs.
    Not saved: tail, main.
    Saved 0 of the 2 runs that would block before 00:00+1.
    """
  expect_output(sites.main_and_tail(3), "--hours 24 --card 00:00", 1, expected)
}

test "a tail that's left full of its main's water blocks before the next job ends" with scenarios {
  expected = """
    Fault at 00:00. Set out from end at 00:00.
    1. 00:00 to 00:25 end drain
    2. 00:35 to 02:23 mid drain
    Not saved: tail.
    Saved 3 of the 4 runs that would block before 00:00+1.
    """
  expect_output(sites.main_and_dip(), "--hours 24 --card 00:00", 1, expected)
}

test "a tail that outlasts its main's water keeps its printed times" with scenarios {
  var site = sites.main_and_tail(20)
  site.technician.ready_after_minutes = 45
  expected = """
    Time to blockage (25% ice), in hours:minutes after the fault
      Run   Blocks at  Worst segment
      tail       1:35  union at 2 m
      main      13:04  pipe from 0 to 40 m

    Draining round, leaving end at 0:45
      Job  Valve      Walk  Start  Finish  Saves  To spare
        1  end drain  0:00   0:45    0:56  main       0:39
                                           tail       0:39

    Not saved: none

    Saved 2 of the 2 runs that would block before 24:00.
    """
  expect_output(site, "--hours 24", 0, expected)
}

test "the table has the earlier deadline of a run that a job chills and leaves full"
    with scenarios {
  outcome = run_on(sites.main_and_dip(), "--hours 24")
  expect_line(outcome, "  tail            1:46  pipe from 0 to 10 m")
}

test "no job is done that would chill a run that stays open, and leave it to block" with scenarios {
  expected = """
    Fault at 00:00. No jobs.
    Not saved: spur, shed spur, main, tail.
    Saved 0 of the 2 runs that would block before 03:00.
    """
  expect_output(sites.main_and_dip(), "--hours 3 --card 00:00", 1, expected)
}

test "a run that only blocks once it's been chilled counts in the summary" with scenarios {
  var site = sites.main_and_dip()
  site.valves[1].work_minutes = 45
  expected = """
    Fault at 00:00. Set out from end at 00:00.
    1. 00:00 to 00:25 end drain
    2. 00:35 to 01:38 mid drain
    Saved 3 of the 3 runs that would block before 03:00.
    """
  expect_output(site, "--hours 3 --card 00:00", 0, expected)
}

test "a job that chilling rules out is given as the reason" with scenarios {
  too_soon = "and block it before end drain finishes at 1:08"
  outcome = run_on(sites.main_and_tail(3), "--hours 24")
  expect_line(outcome, "  tail: blocks at 1:35, and draining would chill it, {too_soon}")
  expect_line(outcome, "  main: blocks at 13:04, and draining would chill its way down, {too_soon}")
}

test "an earlier job's chill is given as the reason that a later job is too late" with scenarios {
  outcome = run_on(sites.main_and_dip(), "--hours 24")
  expect_line(
    outcome,
    "  tail: blocks at 1:46, and draining would chill it, and block it before mid drain finishes at 2:23",
  )
}

test "a run that's given up for one that stays open names it" with scenarios {
  outcome = run_on(sites.main_and_dip(), "--hours 3")
  expect_line(
    outcome,
    "  spur: blocks at 1:07, and draining would chill tail, which stays open if left alone",
  )
}

test "chilling isn't blamed for a job that's too slow anyway" with scenarios {
  outcome = run_on(sites.main_and_tail(2), "--hours 24")
  expect_line(outcome, "  tail: blocks at 1:35, and going first to end drain would finish at 1:42")
}

test "each lost run has its own reason, in the order of their deadlines" with scenarios {
  site = sites.lost_causes()
  expected = """
    Time to blockage (40% ice), in hours:minutes after the fault
      Run        Blocks at  Worst segment
      lower           0:05  bare union at 4 m
      tank line       2:09  pipe from 0 to 30 m
      yard line       2:44  pipe from 0 to 20 m
      upper           5:52  pipe from 0 to 40 m

    Draining round: no jobs

    Not saved
      lower: blocks at 0:05, and going first to foot drain would finish at 0:29
      tank line: blocks at 2:09, and no walk leads to pit drain
      yard line: blocks at 2:44, and no valve drains it
      upper: blocks at 5:52 (its way to the valve at 0:05), and going first to foot drain would finish at 0:29

    Saved 0 of the 4 runs that would block before 12:00.
    """
  expect_output(site, "--hours 12", 1, expected)
}

test "a run is given up for two that share a valve, and the other job is blamed" with scenarios {
  site = sites.feed_and_stubs()
  expected = """
    Time to blockage (25% ice), in hours:minutes after the fault
      Run          Blocks at  Worst segment
      galley feed       1:00  pipe from 0 to 100 m
      shed stub         1:00  pipe from 0 to 5 m
      lab stub          1:09  pipe from 0 to 5 m

    Draining round, leaving hut at 0:10
      Job  Valve       Walk  Start  Finish  Saves      To spare
        1  road drain  0:06   0:16    0:47  shed stub      0:13
                                            lab stub       0:22

    Not saved
      galley feed: blocks at 1:00, and the other jobs leave no time for gully drain

    Saved 2 of the 3 runs that would block before 12:00.
    """
  expect_output(site, "--hours 12", 1, expected)
}

test "a less urgent job fills the wait for a flow, and the report says so" with scenarios {
  site = sites.fed_and_still_lines()
  expected = """
    Time to blockage (25% ice), in hours:minutes after the fault
      Run         Blocks at  Worst segment
      fed line         2:04  pipe from 16 to 17 m
      still line       2:16  pipe from 0 to 20 m

    Draining round, leaving hut at 0:10
      Job  Valve        Walk  Start  Finish  Saves       To spare
        1  road drain   0:06   0:16    1:07  still line      1:09
        2  gully drain  0:12   1:20    1:26  fed line        0:38
      Keep gully drain shut until its pipes stop flowing, at 1:20.
      This isn't deadline order, which would save fewer runs.

    Not saved: none

    Saved 2 of the 2 runs that would block before 12:00.
    """
  expect_output(site, "--hours 12", 0, expected)
}

test "a job that chilling rules out leaves the table's deadlines as they were" with scenarios {
  site = sites.main_and_tail(3)
  expected = """
    Time to blockage (25% ice), in hours:minutes after the fault
      Run   Blocks at  Worst segment
      tail       1:35  union at 2 m
      main      13:04  pipe from 0 to 40 m

    Draining round: no jobs

    Not saved
      tail: blocks at 1:35, and draining would chill it, and block it before end drain finishes at 1:08
      main: blocks at 13:04, and draining would chill its way down, and block it before end drain finishes at 1:08

    Saved 0 of the 2 runs that would block before 24:00.
    """
  expect_output(site, "--hours 24", 1, expected)
}

test "a spur is given up if draining it would doom a tail that stays open" with scenarios {
  var site = sites.main_and_dip()
  site.runs.retain(run => run.name != "shed spur")
  expected = """
    Time to blockage (25% ice), in hours:minutes after the fault
      Run   Blocks at  Worst segment
      spur       1:07  pipe from 0 to 10 m
      main          -  pipe from 0 to 180 m: 9% ice at 3:00
      tail          -  pipe from 0 to 10 m: 20% ice at 3:00

    Draining round: no jobs

    Not saved
      spur: blocks at 1:07, and draining would chill tail, which stays open if left alone
      main: left full, since it's still open at 3:00
      tail: left full, since it's still open at 3:00

    Saved 0 of the 1 run that would block before 3:00.
    """
  expect_output(site, "--hours 3", 1, expected)
}

test "a report warns of a main that's left full after its pump is stopped" with scenarios {
  site = sites.main_below_spur()
  expected = """
    Time to blockage (25% ice), in hours:minutes after the fault
      Run       Blocks at  If left on  Worst segment
      lab spur       1:21        1:21  pipe from 0 to 30 m
      main              -           -  pipe from 20 to 21 m: 1% ice at 24:00

    Draining round, leaving plant at 0:10
      Job  Valve      Walk  Start  Finish  Saves     To spare
        1  stop pump  0:00   0:10    0:12
        2  dip drain  0:06   0:18    0:29  lab spur      0:52
      Keep dip drain shut until its pipes stop flowing, at 0:12.
      main is left full after stopping pump, and may block later.

    Not saved
      main: left full, since it's still open at 24:00

    Saved 1 of the 1 run that would block before 24:00.
    """
  expect_output(site, "--hours 24", 0, expected)
}

test "above freezing, the table gives the coldest water at the end of the look-ahead"
    with scenarios {
  var site = sites.galley_feed()
  site.weather[0].air_c = 2.0
  expected = """
    Time to blockage (25% ice), in hours:minutes after the fault
      Run          Blocks at  Worst segment
      galley feed          -  pipe from 0 to 60 m: water at 4.1 C at 6:00

    Draining round: no jobs

    Not saved
      galley feed: left full, since it's still open at 6:00

    No run blocks before 6:00.
    """
  expect_output(site, "--hours 6", 0, expected)
}

test "a flow that's neither supplied nor a loop ends with 2" with scenarios {
  var site = sites.galley_feed()
  flow = builders.pump("pump", ["galley feed"], none)
  site.flows = [
    station.Flow { ..flow, litres_per_minute: 10, stops_after_minutes: 30, switch: none },
  ]
  outcome = run_on(site, "--hours 6")
  expect outcome.exit_code == 2 and outcome.stdout == "" and outcome.stderr.contains("supply_c")
}
