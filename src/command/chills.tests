// Tests what the whole command does where a draining would chill a run.
import server/scenarios
import ../main { expect_line, expect_output, run_on }
import ../sites

test "a tail that its main's water would block isn't saved, and nor is the main" with scenarios {
  expected = """
    Fault at 00:00. No jobs.
    Not saved: tail, main.
    Saved 0 of the 2 runs that would block before 00:00+1.
    """
  expect_output(sites.main_and_tail(3), "--hours 24 --card 00:00", 1, expected)
}

test "a job that chilling rules out leaves the table's deadlines as they were" with scenarios {
  site = sites.main_and_tail(3)
  expected = """
    Time to blockage (25% ice), in hours:minutes after the fault
      Run   Blocks at  Worst segment
      tail       1:35  union at 2 m
      main      13:04  pipe from 0 to 40 m

    Draining round: no jobs

    Not saved
      tail: blocks at 1:35, and draining would chill it, and block it before end drain finishes at 1:08
      main: blocks at 13:04, and draining would chill its way down, and block it before end drain finishes at 1:08

    Saved 0 of the 2 runs that would block before 24:00.
    """
  expect_output(site, "--hours 24", 1, expected)
}

test "a tail that outlasts its main's water keeps its printed times" with scenarios {
  var site = sites.main_and_tail(20)
  site.technician.ready_after_minutes = 45
  expected = """
    Time to blockage (25% ice), in hours:minutes after the fault
      Run   Blocks at  Worst segment
      tail       1:35  union at 2 m
      main      13:04  pipe from 0 to 40 m

    Draining round, leaving end at 0:45
      Job  Valve      Walk  Start  Finish  Saves  To spare
        1  end drain  0:00   0:45    0:56  main       0:39
                                           tail       0:39

    Not saved: none

    Saved 2 of the 2 runs that would block before 24:00.
    """
  expect_output(site, "--hours 24", 0, expected)
}

test "a tail that's left full of its main's water blocks before the next job ends" with scenarios {
  expected = """
    Fault at 00:00. Set out from end at 00:00.
    1. 00:00 to 00:25 end drain
    2. 00:35 to 02:23 mid drain
    Not saved: tail.
    Saved 3 of the 4 runs that would block before 00:00+1.
    """
  expect_output(sites.main_and_dip(), "--hours 24 --card 00:00", 1, expected)
}

test "the table has the earlier deadline of a run that a job chills and leaves full"
    with scenarios {
  outcome = run_on(sites.main_and_dip(), "--hours 24")
  expect_line(outcome, "  tail            1:46  pipe from 0 to 10 m")
}

test "a run that only blocks once it's been chilled counts in the summary" with scenarios {
  var site = sites.main_and_dip()
  site.valves[1].work_minutes = 45
  expected = """
    Fault at 00:00. Set out from end at 00:00.
    1. 00:00 to 00:25 end drain
    2. 00:35 to 01:38 mid drain
    Saved 3 of the 3 runs that would block before 03:00.
    """
  expect_output(site, "--hours 3 --card 00:00", 0, expected)
}

test "no job is done that would chill a run that stays open, and leave it to block" with scenarios {
  expected = """
    Fault at 00:00. No jobs.
    Not saved: spur, shed spur, main, tail.
    Saved 0 of the 2 runs that would block before 03:00.
    """
  expect_output(sites.main_and_dip(), "--hours 3 --card 00:00", 1, expected)
}

test "a spur is given up if draining it would doom a tail that stays open" with scenarios {
  var site = sites.main_and_dip()
  site.runs.retain(run => run.name != "shed spur")
  expected = """
    Time to blockage (25% ice), in hours:minutes after the fault
      Run   Blocks at  Worst segment
      spur       1:07  pipe from 0 to 10 m
      main          -  pipe from 0 to 180 m: 9% ice at 3:00
      tail          -  pipe from 0 to 10 m: 20% ice at 3:00

    Draining round: no jobs

    Not saved
      spur: blocks at 1:07, and draining would chill tail, which stays open if left alone
      main: left full, since it's still open at 3:00
      tail: left full, since it's still open at 3:00

    Saved 0 of the 1 run that would block before 3:00.
    """
  expect_output(site, "--hours 3", 1, expected)
}
