// Tests when the whole command stops a flow, and what it warns of then.
import server/scenarios
import ../main { expect_output, run_on }
import ../sites
import ../station

test "a ring main's pump is stopped, and all four runs are drained" with scenarios {
  site = sites.ring_main()
  expected = """
    Time to blockage (25% ice), in hours:minutes after the fault
      Run       Blocks at  If left on  Worst segment
      lab spur       1:21        1:21  pipe from 0 to 30 m
      up             3:10        3:41  flange at 12 m
      out            4:06        4:24  flange at 12 m
      back           4:52        4:59  flange at 12 m

    Draining round, leaving plant at 0:10
      Job  Valve      Walk  Start  Finish  Saves     To spare
        1  stop pump  0:00   0:10    0:12
        2  dip drain  0:06   0:18    0:44  out           3:22
                                           up            2:26
                                           back          2:26
                                           lab spur      0:37
      Keep dip drain shut until its pipes stop flowing, at 0:12.

    Not saved: none

    Saved 4 of the 4 runs that would block before 24:00.
    """
  expect_output(site, "--hours 24", 0, expected)
}

test "a stop waits for a more urgent job" with scenarios {
  site = sites.main_and_garage()
  expected = """
    Time to blockage (25% ice), in hours:minutes after the fault
      Run          Blocks at  If left on  Worst segment
      garage line       0:38        0:38  pipe from 0 to 20 m
      lab spur          1:21        1:21  pipe from 0 to 30 m
      main              1:49           -  union at 59.75 m

    Draining round, leaving plant at 0:10
      Job  Valve        Walk  Start  Finish  Saves        To spare
        1  gully drain  0:06   0:16    0:37  garage line      0:01
        2  stop pump    0:06   0:43    0:45
        3  dip drain    0:06   0:51    1:06  main             0:43
                                             lab spur         0:15
      Keep dip drain shut until its pipes stop flowing, at 0:45.

    Not saved: none

    Saved 3 of the 3 runs that would block before 24:00.
    """
  expect_output(site, "--hours 24", 0, expected)
}

test "each flow needs its own stop" with scenarios {
  site = sites.two_pumps()
  expected = """
    Time to blockage (25% ice), in hours:minutes after the fault
      Run        Blocks at  If left on  Worst segment
      lab spur        1:21        1:21  pipe from 0 to 30 m
      melt line       2:49           -  flange at 12 m
      main            3:15           -  union at 59.75 m

    Draining round, leaving plant at 0:10
      Job  Valve           Walk  Start  Finish  Saves      To spare
        1  stop pump       0:00   0:10    0:12
        2  stop melt pump  0:20   0:32    0:35
        3  dip drain       0:09   0:44    1:00  main           2:15
                                                melt line      1:49
                                                lab spur       0:21
      Keep dip drain shut until its pipes stop flowing, at 0:35.

    Not saved: none

    Saved 3 of the 3 runs that would block before 24:00.
    """
  expect_output(site, "--hours 24", 0, expected)
}

test "a run that would block anyway may be given up sooner" with scenarios {
  var site = sites.bare_union()
  site.flows[0].stops_after_minutes = 600
  expected = """
    Time to blockage (25% ice), in hours:minutes after the fault
      Run         Blocks at  If left on  Worst segment
      main             0:20       10:08  union at 59.75 m
      lab spur         1:21        1:21  pipe from 0 to 30 m
      sauna spur       1:29        1:29  pipe from 0 to 10 m

    Draining round, leaving plant at 0:10
      Job  Valve      Walk  Start  Finish  Saves       To spare
        1  stop pump  0:00   0:10    0:12
        2  dip drain  0:06   0:18    0:33  lab spur        0:48
                                           sauna spur      0:56
      Keep dip drain shut until its pipes stop flowing, at 0:12.

    Not saved
      main: blocks at 0:20, and going first to dip drain would finish at 0:31

    Saved 2 of the 3 runs that would block before 24:00.
    """
  expect_output(site, "--hours 24", 1, expected)
}

test "a pump that keeps a bare union open is left on, though that loses two runs" with scenarios {
  site = sites.bare_union()
  expected = """
    Time to blockage (25% ice), in hours:minutes after the fault
      Run         Blocks at  Worst segment
      lab spur         1:21  pipe from 0 to 30 m
      sauna spur       1:29  pipe from 0 to 10 m
      main                -  union at 59.75 m: water at 5.8 C at 24:00

    Draining round: no jobs
      Leave pump switched on.

    Not saved
      lab spur: blocks at 1:21, and a flow keeps dip drain shut until 166:39
      sauna spur: blocks at 1:29, and a flow keeps dip drain shut until 166:39
      main: left full, since it's still open at 24:00

    Saved 0 of the 2 runs that would block before 24:00.
    """
  expect_output(site, "--hours 24", 1, expected)
}

test "a pump that stops soon enough by itself is left on" with scenarios {
  var site = sites.ring_main()
  site.flows[0].stops_after_minutes = 45
  expected = """
    Time to blockage (25% ice), in hours:minutes after the fault
      Run       Blocks at  Worst segment
      lab spur       1:21  pipe from 0 to 30 m
      up             3:24  flange at 12 m
      out            4:14  flange at 12 m
      back           4:55  flange at 12 m

    Draining round, leaving plant at 0:10
      Job  Valve      Walk  Start  Finish  Saves     To spare
        1  dip drain  0:06   0:45    1:11  out           3:03
                                           up            2:13
                                           back          2:13
                                           lab spur      0:10
      Keep dip drain shut until its pipes stop flowing, at 0:45.
      Leave pump switched on.

    Not saved: none

    Saved 4 of the 4 runs that would block before 24:00.
    """
  expect_output(site, "--hours 24", 0, expected)
}

test "a switch that no walk leads to isn't used" with scenarios {
  var site = sites.main_and_garage()
  site.flows[0].switch = station.Switch { at: "lab", work_minutes: 2 }
  site.valves[1].work_minutes = 12
  site.walks.retain(walk => walk.to != "lab")
  expected = """
    Time to blockage (25% ice), in hours:minutes after the fault
      Run          Blocks at  Worst segment
      garage line       0:38  pipe from 0 to 20 m
      lab spur          1:21  pipe from 0 to 30 m
      main                 -  union at 59.75 m: water at 5.8 C at 24:00

    Draining round, leaving plant at 0:10
      Job  Valve        Walk  Start  Finish  Saves        To spare
        1  gully drain  0:06   0:16    0:29  garage line      0:09
      Leave pump switched on.

    Not saved
      lab spur: blocks at 1:21, and a flow keeps dip drain shut until 166:39
      main: left full, since it's still open at 24:00

    Saved 1 of the 2 runs that would block before 24:00.
    """
  expect_output(site, "--hours 24", 1, expected)
}

test "a blocked line's valve stays shut if its supply can't be switched off" with scenarios {
  expected = """
    Fault at 00:00. No jobs.
    Leave pump switched on.
    Not saved: lab spur, up, out, back.
    Saved 0 of the 4 runs that would block before 00:00+1.
    """
  expect_output(sites.fed_ring(), "--hours 24 --card 00:00", 1, expected)
}

test "a blocked line's supply is switched off before its valve is opened" with scenarios {
  expected = """
    Fault at 00:00. Set out from plant at 00:30.
    1. 00:30 to 00:32 stop pump
    2. 00:38 to 00:49 dip drain
    Keep dip drain shut until 00:32.
    Not saved: feed.
    Saved 1 of the 2 runs that would block before 00:00+1.
    """
  expect_output(sites.blocked_feed(), "--hours 24 --card 00:00", 1, expected)
}

test "a report warns of a main that's left full after its pump is stopped" with scenarios {
  site = sites.main_below_spur()
  expected = """
    Time to blockage (25% ice), in hours:minutes after the fault
      Run       Blocks at  If left on  Worst segment
      lab spur       1:21        1:21  pipe from 0 to 30 m
      main              -           -  pipe from 20 to 21 m: 1% ice at 24:00

    Draining round, leaving plant at 0:10
      Job  Valve      Walk  Start  Finish  Saves     To spare
        1  stop pump  0:00   0:10    0:12
        2  dip drain  0:06   0:18    0:29  lab spur      0:52
      Keep dip drain shut until its pipes stop flowing, at 0:12.
      main is left full after stopping pump, and may block later.

    Not saved
      main: left full, since it's still open at 24:00

    Saved 1 of the 1 run that would block before 24:00.
    """
  expect_output(site, "--hours 24", 0, expected)
}

test "a report warns of a run that's left full, just after the switches to leave on"
    with scenarios {
  var site = sites.main_below_spur()
  site.flows.push(station.Flow { ..site.flows[0], name: "booster", stops_after_minutes: 5 })
  expected = """
      Leave booster switched on.
      main is left full after stopping pump, and may block later.

    Not saved
    """
  outcome = run_on(site, "--hours 24")
  expect outcome.exit_code == 0 and outcome.stdout.contains(expected)
}
