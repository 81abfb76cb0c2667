// The parts that tests build stations, surveys and rounds from. Whole stations are in sites.tests.
import ./round { Round }
import ./station {
  Fitting, Flow, Height, Length, LitresPerMinute, Name, Point, Run, Station, Switch, Technician,
  Valve, Walk, Weather,
}
import ./survey { Outlet, Survey }

pub const breeze = Weather { from_hour: 0.0, air_c: -35.0, wind_m_per_s: 10.0 }
pub const gale = Weather { from_hour: 0.0, air_c: -40.0, wind_m_per_s: 15.0 }

// 50 m of insulated 25 mm steel pipe.
pub fn plain_run(name: Str, from: Str, to: Str) -> Run {
  Run {
    name,
    from,
    to,
    length_m: 50,
    bore_mm: 25.0,
    wall_mm: 2.5,
    material: :steel,
    insulation_mm: 30.0,
    water_c: 10.0,
  }
}

// Polyethylene, with water at 6 °C.
pub fn pipe(
  name: Str,
  from: Str,
  to: Str,
  length_m: Length,
  bore_mm: F64,
  insulation_mm: F64,
  fittings: [Fitting] = [],
) -> Run {
  Run {
    name,
    from,
    to,
    length_m,
    bore_mm,
    wall_mm: 3.0,
    material: :polyethylene,
    insulation_mm,
    water_c: 6.0,
    fittings: copy fittings,
  }
}

pub fn points(heights: [(Str, Height)]) -> List<Point> {
  heights.map(((name, height_m)) => Point { name, height_m })
}

pub fn drain(at: Str, work_minutes: Int, litres_per_minute: LitresPerMinute = 20) -> Valve {
  Valve { name: "{at} drain", at, work_minutes, litres_per_minute }
}

// It runs for a week, unless it's switched off at the plant.
pub fn pump(name: Str, through: [Name], supply_c: F64?) -> Flow {
  Flow {
    name,
    through: copy through,
    litres_per_minute: 30,
    supply_c,
    stops_after_minutes: 9999,
    switch: Switch { at: "plant", work_minutes: 2 },
  }
}

// Each point is six minutes from the plant.
pub fn add_point(edit site: Station, name: Str, height_m: Height) {
  site.points.push(Point { name, height_m })
  site.walks.push(Walk { from: "plant", to: name, minutes: 6 })
}

pub fn add_drain(edit site: Station, at: Str, work_minutes: Int) {
  add_point(edit site, at, 0)
  site.valves.push(drain(at, work_minutes))
}

// A level station in a gale, with the points that these runs name.
pub fn station_of(runs: [Run]) -> Station {
  var points = List<Point>()
  for run in runs {
    for name in [run.from, run.to] { points.push_unique(Point { name, height_m: 0 }) }
  }

  technician = Technician { at: points[0].name, ready_after_minutes: 0 }
  Station { weather: [gale], points, runs: copy runs, valves: [], walks: [], technician }
}

// A valve with a run of its own, for tests that make up a survey.
pub data Errand { walk: Size, work: Size, deadline: Int, open_from: Int = 0 }

// The technician starts at a hub, and goes from valve to valve by way of it. Each run holds a
// minute's worth of water.
pub fn hub_survey(errands: [Errand]) -> Survey {
  count = errands.size
  outlets = List.filled_by(count, valve => Outlet {
    point: valve,
    walk_minutes: List.filled_by(count + 1, from => {
      if from == valve { return 0 }
      errands[valve].walk + if from == count { 0 } else { errands[from].walk }
    }),
    open_from: errands[valve].open_from,
    work_minutes: errands[valve].work,
    millilitres_per_minute: 1000,
    cutoffs: List.filled_by(count, run => if run == valve { errands[run].deadline } else { none }),
    millilitres: List.filled_by(count, run => if run == valve { 1000 } else { 0 }),
  })

  Survey {
    start_point: count,
    ready_at: 0,
    deadlines: errands.map(errand => errand.deadline),
    is_forecast_to_block: List.filled(count, true),
    outlets,
  }
}

// Adds the job at this valve, whether or not it saves a run.
pub fn add_job(edit round: Round, valve: Size) {
  draining = round.work_out(round.next_job(valve) else panic("there's a way to the valve"))
  round.add(draining)
}
