// Tests the pocket card that the whole command prints.
import server/scenarios
import ../main { example, expect_output }
import ../sites
import ../station

test "a card gives the round in times of day" with scenarios {
  expected = """
    Fault at 14:05. Set out from plant at 14:15.
    1. 14:15 to 14:17 stop pump
    2. 14:23 to 14:49 dip drain
    Keep dip drain shut until 14:17.
    Saved 4 of the 4 runs that would block before 14:05+1.
    """
  expect_output(sites.ring_main(), "--hours 24 --card 14:05", 0, expected)
}

test "a card's job may cross midnight" with scenarios {
  expected = """
    Fault at 23:49. Set out from plant at 23:59.
    1. 23:59 to 00:01+1 stop pump
    2. 00:07+1 to 00:33+1 dip drain
    Keep dip drain shut until 00:01+1.
    Saved 4 of the 4 runs that would block before 23:49+1.
    """
  expect_output(sites.ring_main(), "--hours 24 --card 23:49", 0, expected)
}

test "a card's times may be several days on" with scenarios {
  expected = """
    Fault at 22:55. Set out from hut at 23:05.
    1. 23:55+1 to 00:09+2 road drain
    Keep road drain shut until 23:55+1.
    Saved 1 of the 1 run that would block before 22:55+3.
    """
  expect_output(sites.day_long_flow(), "--card 22:55", 0, expected)
}

test "a card for still pipes has just the jobs and the summary" with scenarios {
  expected = """
    Fault at 03:07. Set out from hut at 03:17.
    1. 03:23 to 03:34 gully drain
    2. 03:46 to 04:09 road drain
    Saved 2 of the 2 runs that would block before 15:07.
    """
  expect_output(sites.hut_lines(), "--hours 12 --card 03:07", 0, expected)
}

test "a card only says to keep a valve shut if it has a flow" with scenarios {
  expected = """
    Fault at 09:55. Set out from plant at 10:05.
    1. 10:11 to 10:32 gully drain
    2. 10:38 to 10:40 stop pump
    3. 10:46 to 11:01 dip drain
    Keep dip drain shut until 10:40.
    Saved 3 of the 3 runs that would block before 09:55+1.
    """
  expect_output(sites.main_and_garage(), "--hours 24 --card 09:55", 0, expected)
}

test "a card says which switches to leave on" with scenarios {
  var site = sites.ring_main()
  site.flows[0].stops_after_minutes = 45
  expected = """
    Fault at 00:00. Set out from plant at 00:10.
    1. 00:45 to 01:11 dip drain
    Keep dip drain shut until 00:45.
    Leave pump switched on.
    Saved 4 of the 4 runs that would block before 00:00+1.
    """
  expect_output(site, "--hours 24 --card 00:00", 0, expected)
}

test "a card warns of a run that's left full after its pump is stopped" with scenarios {
  expected = """
    Fault at 00:00. Set out from plant at 00:10.
    1. 00:10 to 00:12 stop pump
    2. 00:18 to 00:29 dip drain
    Keep dip drain shut until 00:12.
    main is left full after stopping pump, and may block later.
    Not saved: main.
    Saved 1 of the 1 run that would block before 00:00+3.
    """
  expect_output(sites.main_below_spur(), "--card 00:00", 0, expected)
}

test "a card names the runs that aren't saved, and ends with the report's 1" with scenarios {
  expected = """
    Fault at 23:00. Set out from galley at 23:10.
    1. 23:19 to 23:35 gully drain
    2. 01:00+1 to 01:25+1 road drain
    Keep road drain shut until 01:00+1.
    Not saved: lab feed, fire main.
    Saved 4 of the 5 runs that would block before 23:00+1.
    """
  expect_output(station.parse(example), "--hours 24 --card 23:00", 1, expected)
}

test "a card with no jobs still has its switches and its unsaved runs" with scenarios {
  expected = """
    Fault at 23:49. No jobs.
    Leave pump switched on.
    Not saved: lab spur, sauna spur, main.
    Saved 0 of the 2 runs that would block before 23:49+1.
    """
  expect_output(sites.bare_union(), "--hours 24 --card 23:49", 1, expected)
}

test "if no run blocks, a card says until when, and names those left full" with scenarios {
  expected = """
    Fault at 23:00. No jobs.
    Not saved: galley feed, melter line.
    No run blocks before 00:00+1.
    """
  expect_output(sites.hut_lines(), "--hours 1 --card 23:00", 0, expected)
}
