import ./samples { Errand, hub_survey, plain_run, station_of }
import ./station { Valve }

test clock {
  0    => "0:00"
  65   => "1:05"
  4320 => "72:00"
}

fn two_runs() -> Station {
  var site = station_of([plain_run("a", "p", "q"), plain_run("b", "r", "s")])
  site.valves = [
    Valve { name: "A", at: "q", work_minutes: 3, litres_per_minute: 1 },
    Valve { name: "B", at: "s", work_minutes: 3, litres_per_minute: 1 },
  ]
  site
}

const errand = Errand { walk: 1, work: 3, deadline: 8 }

test "a run that's crowded out is named, and a search that was cut short is owned up to" {
  survey = hub_survey([errand, errand])
  plan = planner.plan(survey)
  expect not_saved(two_runs(), plan.round)
    == "Not saved\n  b: blocks at 0:08, and the other jobs leave no time for B\n"
  expect remarks(plan) == ""
  expect remarks(Plan { ..plan, is_best: false }).contains("another may save more")
}

test "a round that isn't in deadline order says so" {
  survey = hub_survey([
    Errand { ..errand, deadline: 50, open_from: 45 },
    Errand { ..errand, deadline: 52 },
  ])
  plan = planner.plan(survey)
  expect not_saved(two_runs(), plan.round) == "Not saved: none\n"
  expect remarks(plan) == "  This isn't deadline order, which would save fewer runs.\n"
}
