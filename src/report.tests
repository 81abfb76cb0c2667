import ./builders { Errand, hub_survey, plain_run, station_of }
import ./station { Flow, Switch, Valve }
import ./survey { Shutoff, Survey }

test clock {
  0    => "0:00"
  65   => "1:05"
  4320 => "72:00"
}

fn two_runs() -> Station {
  var site = station_of([plain_run("a", "p", "q"), plain_run("b", "r", "s")])
  site.valves = [
    Valve { name: "A", at: "q", work_minutes: 3, litres_per_minute: 1 },
    Valve { name: "B", at: "s", work_minutes: 3, litres_per_minute: 1 },
  ]
  site
}

const errand = Errand { walk: 1, work: 3, deadline: 8 }

test "a run that's crowded out is named, and a search that was cut short is owned up to" {
  survey = hub_survey([errand, errand])
  plan = planner.plan(survey)
  expect not_saved(two_runs(), plan.round)
    == "Not saved\n  b: blocks at 0:08, and the other jobs leave no time for B\n"
  expect remarks(plan) == ""
  expect remarks(Plan { ..plan, is_best: false }).contains("another may save more")
}

test "a round that isn't in deadline order says so" {
  survey = hub_survey([
    Errand { ..errand, deadline: 50, open_from: 45 },
    Errand { ..errand, deadline: 52 },
  ])
  plan = planner.plan(survey)
  expect not_saved(two_runs(), plan.round) == "Not saved: none\n"
  expect remarks(plan) == "  This isn't deadline order, which would save fewer runs.\n"
}

test "a stop has a short row, and each other switch is left on, in the file's order" {
  plain = Flow {
    name: "gravity",
    through: ["a"],
    litres_per_minute: 9,
    supply_c: 5.0,
    stops_after_minutes: 99,
  }

  switch = Switch { at: "p", work_minutes: 2 }
  switched = ["z", "pump", "y"].map(name => Flow { ..plain, name, switch })
  site = Station { ..two_runs(), flows: [plain] + switched }
  shutoff = Shutoff {
    point: 2,
    walk_minutes: [1, 1, 0],
    work_minutes: 2,
    off_from: 2,
    is_connected: [true, false],
  }

  survey = Survey { ..hub_survey([errand, errand]), shutoffs: [none, shutoff, shutoff, shutoff] }
  var round = Round(survey)
  round.add_stop(2)
  builders.add_job(edit round, 0)
  expect draining_round(site, round).lines()[1..] == [
    "  Job  Valve      Walk  Start  Finish  Saves  To spare",
    "    1  stop pump  0:00   0:00    0:02",
    "    2  A          0:01   0:03    0:07  a          0:01",
  ]
  expect indented(wording.switch_remarks(site, round))
    == "  Leave z switched on.\n  Leave y switched on.\n"
}

test "a round with a stop also gives each deadline with no switch touched" {
  span = Span { from_m: 0, to_m: 1, fitting: "tee" }
  stopped = Outlook { last_minute: 600, fates: [:blocks(70, span), :blocks(9, span)], off_from: [] }

  left_on = Outlook {
    ..stopped,
    fates: [:blocks(80, span), :stays_open(Water { celsius: 5.0 }, span)],
  }

  expect blockage_times(two_runs(), stopped, left_on.fates).lines()[1..] == [
    "  Run  Blocks at  If left on  Worst segment",
    "  b         0:09           -  tee at 0 m",
    "  a         1:10        1:20  tee at 0 m",
  ]
}
