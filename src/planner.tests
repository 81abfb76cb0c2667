import ./samples { Errand, hub_survey }
import ./survey { Outlet }

fn order(survey: Survey) -> List<Size> { plan(survey).jobs.map(job => job.valve) }

fn due(deadline: Int) -> Errand { Errand { walk: 1, work: 3, deadline } }

test "jobs are in the order of their deadlines" {
  expect order(hub_survey([due(90), due(30), due(60)])) == [1, 2, 0]
}

test "no time is spent on a run that's past saving, or on one that won't block" {
  survey = hub_survey([due(90), due(5), due(60)])
  expect order(survey) == [2, 0]
  expect order(Survey { ..survey, is_at_risk: [false, true, true] }) == [2]
}

test "of two valves for the most urgent run, the one that saves more is chosen" {
  hub = hub_survey([due(30), due(60)])
  lower = Outlet { ..hub.outlets[1], cutoffs: [30, 60], millilitres: [1000, 1000] }
  expect order(Survey { ..hub, outlets: [hub.outlets[0], lower] }) == [1]
}
