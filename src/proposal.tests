import ./sites
import ./station { Station }
import ./planner

// Checks a round of these tasks against a forecast in which the pump stops at this minute.
fn objection_to(site: Station, tasks: [Task], minute: Int) -> Objection? {
  stops = [Stop { flow: 0, minute }]
  left_on = Survey(site, freezing.forecast(site, 12))
  moved = Survey(site, freezing.forecast(site, 12, stops))
  objection(Round.of(moved, tasks), stops, planner.plan(left_on).round)
}

test "a round is refused if it was forecast with another time for its stop" {
  expect objection_to(sites.ring_main(), [:stop(0), :drain(0)], 12) is none
  expect objection_to(sites.ring_main(), [:stop(0), :drain(0)], each(11, 13)) == :other_stops
}

test "a round is refused if it loses a run that would have stayed open" {
  expect objection_to(sites.bare_union(), [:stop(0), :drain(0)], 12) == :loses_an_open_run
}

test "a round is refused if it loses more runs than the one with no stops" {
  expect objection_to(sites.ring_main(), [:stop(0)], 12) == :loses_more
}
