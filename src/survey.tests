import ./freezing { Stop }
import ./builders { plain_run, station_of }
import ./station { Flow, Switch, Walk }

// Runs a and b slope down from p through q to r, and run c is apart from them.
fn hillside() -> Station {
  var site =
    station_of([plain_run("a", "p", "q"), plain_run("b", "q", "r"), plain_run("c", "s", "t")])
  site.points[0].height_m = 2
  site.points[1].height_m = 1
  site.valves = [
    Valve { name: "foot", at: "r", work_minutes: 3, litres_per_minute: 2.5 },
    Valve { name: "apart", at: "t", work_minutes: 3, litres_per_minute: 2.5 },
  ]
  site
}

fn survey_of(site: Station) -> Survey { Survey(site, freezing.forecast(site, 6)) }

test "an outlet has the deadlines and the volumes, rounded up, of its own runs" {
  var site = hillside()
  site.runs[0].insulation_mm = 500.0
  site.runs[0].water_c = 60.0
  survey = survey_of(site)
  expect survey.is_forecast_to_block == [false, true, true] and survey.deadlines[0] == 360
  expect survey.outlets[0].cutoffs == [survey.deadlines[1], survey.deadlines[1], none]
  expect survey.outlets[0].millilitres == [24_544, 24_544, 0]
  expect survey.outlets[0].millilitres_per_minute == 2500
}

test "the technician takes the shortest way, in either direction" {
  var site = hillside()
  site.walks = [
    Walk { from: "p", to: "r", minutes: 30 },
    Walk { from: "p", to: "s", minutes: 4 },
    Walk { from: "r", to: "s", minutes: 5 },
  ]
  expect survey_of(site).outlets[0].walk_minutes == [9, none, 0, 5, none]
}

test "a valve waits for flows in the pipes that are connected to it, and no others" {
  var site = hillside()
  site.flows = [
    Flow {
      name: "f",
      through: ["a"],
      litres_per_minute: 9,
      supply_c: 5.0,
      stops_after_minutes: 45,
    },
  ]
  expect survey_of(site).outlets.map(outlet => outlet.open_from) == [45, 0]
}

test "a valve waits for the last flow to stop, even one in pipe that it doesn't drain" {
  var site = hillside()
  site.valves[0].at = "q"
  early = Flow {
    name: "early",
    through: ["a", "b"],
    litres_per_minute: 9,
    supply_c: 5.0,
    stops_after_minutes: 20,
  }

  site.flows = [Flow { ..early, name: "late", through: ["b"], stops_after_minutes: 70 }, early]
  outlet = survey_of(site).outlets[0]
  expect outlet.cutoffs[1] is none and outlet.open_from == 70
}

test "a switch has its own walks, and its stop opens the valve sooner" {
  var site = hillside()
  site.walks = [Walk { from: "p", to: "s", minutes: 4 }]
  plain = Flow {
    name: "plain",
    through: ["a"],
    litres_per_minute: 9,
    supply_c: 5.0,
    stops_after_minutes: 3,
  }

  switch = Switch { at: "s", work_minutes: 2 }
  site.flows = [plain, Flow { ..plain, name: "switched", stops_after_minutes: 45, switch }]
  survey = Survey(site, freezing.forecast(site, 6, [Stop { flow: 1, minute: 6 }]))
  expect survey.shutoffs == [
    none,
    Shutoff {
      point: 3,
      walk_minutes: [4, none, none, 0, none],
      work_minutes: 2,
      off_from: 6,
      is_connected: [true, true, false],
    },
  ]
  expect survey.outlets[0].open_from == 6
}
