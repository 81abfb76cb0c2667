import ./planner
import ./builders { Errand, hub_survey }
import ./survey { Outlet }

const errand = Errand { walk: 1, work: 3, deadline: 8 }

fn reasons(survey: Survey) -> List<Reason> {
  explain_unsaved(planner.plan(survey).round).map(each => each.reason)
}

test "a saved run isn't listed, and one that there's no time left for is" {
  expect reasons(hub_survey([errand])) == []
  expect explain_unsaved(planner.plan(hub_survey([errand, errand])).round)
    == [Unsaved { run: 1, reason: :crowded_out(1) }]
}

test "each run that couldn't be saved anyway has its own reason" {
  hub = hub_survey([errand])
  outlet = hub.outlets[0]
  expect reasons(Survey { ..hub, is_forecast_to_block: [false] }) == [Reason.outlasts_forecast]
  expect reasons(Survey { ..hub, outlets: [] }) == [Reason.no_valve]
  expect reasons(Survey { ..hub, outlets: [Outlet { ..outlet, walk_minutes: [0, none] }] })
    == [Reason.no_way_to(0)]
  expect reasons(Survey { ..hub, outlets: [Outlet { ..outlet, open_from: 8 }] })
    == [Reason.still_flowing(0, 8)]
  expect reasons(Survey { ..hub, ready_at: 3 })
    == [Reason.too_slow(Job { task: :drain(0), walk_minutes: 1, starts_at: 4, finishes_at: 8 }, 8)]
}

test "a run that blocks in the first minute isn't blamed on a flow" {
  expect reasons(hub_survey([Errand { ..errand, deadline: 0 }]))[0] is :too_slow(_, 0)
}
