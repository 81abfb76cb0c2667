import ./builders { Errand, hub_survey }
import ./survey { Shutoff }

fn round_of(survey: Survey, valves: [Size]) -> Round {
  var round = Round(survey)
  for valve in valves { builders.add_job(edit round, valve) }
  round
}

test "jobs follow each other, with walks and waits between" {
  survey = hub_survey([
    Errand { walk: 3, work: 4, deadline: 99 },
    Errand { walk: 5, work: 2, deadline: 99 },
    Errand { walk: 1, work: 2, deadline: 99, open_from: 60 },
  ])
  expect round_of(survey, [0, 1, 2]).jobs == [
    Job { task: :drain(0), walk_minutes: 3, starts_at: 3, finishes_at: 8 },
    Job { task: :drain(1), walk_minutes: 8, starts_at: 16, finishes_at: 19 },
    Job { task: :drain(2), walk_minutes: 6, starts_at: 60, finishes_at: 63 },
  ]
}

test "a job that finishes just at the deadline saves nothing" {
  deadline = each(7, 8, 9)
  survey = hub_survey([Errand { walk: 3, work: 4, deadline }])
  expect round_of(survey, [0]).saved_at_risk_count() == if deadline == 9 { 1 } else { 0 }
}

test "a part of a minute's draining takes the whole minute, and saved runs take none" {
  errand = Errand { walk: 0, work: 0, deadline: 99 }
  hub = hub_survey([errand, errand])
  lower = Outlet { ..hub.outlets[1], cutoffs: [99, 99], millilitres: [5000, 1001] }
  survey = Survey { ..hub, outlets: [hub.outlets[0], lower] }
  expect round_of(survey, [1]).free_at() == 7
  expect round_of(survey, [0, 1]).free_at() == 1 + 2
  expect round_of(survey, [0, 1]).saved_by == [0, 1]
}

test "there's no job at a valve that can't be reached" {
  hub = hub_survey([Errand { walk: 0, work: 0, deadline: 99 }])
  survey = Survey { ..hub, outlets: [Outlet { ..hub.outlets[0], walk_minutes: [0, none] }] }
  expect Round(survey).next_job(0) is none
}

test "a stop starts on arrival, and the next walk is from its switch" {
  hub = hub_survey([
    Errand { walk: 3, work: 4, deadline: 99 },
    Errand { walk: 5, work: 2, deadline: 99 },
  ])
  shutoff = Shutoff {
    point: 1,
    walk_minutes: [none, 0, 5],
    work_minutes: 2,
    off_from: 7,
    is_connected: [true, false],
  }

  survey = Survey { ..hub, shutoffs: [none, shutoff] }
  var round = Round(survey)
  expect round.next_stop(0) is none

  round.add_stop(1)
  builders.add_job(edit round, 0)
  expect round.jobs == [
    Job { task: :stop(1), walk_minutes: 5, starts_at: 5, finishes_at: 7 },
    Job { task: :drain(0), walk_minutes: 8, starts_at: 15, finishes_at: 20 },
  ]
  expect round.stops() == [Stop { flow: 1, minute: 7 }] and round.saved_by == [1, none]
  expect round.next_stop(1) is none
}
