// Small stations for other modules' tests.
import ./round { Round }
import ./station { Point, Run, Station, Technician, Weather }
import ./survey { Outlet, Survey }

// 50 m of insulated 25 mm steel pipe.
pub fn plain_run(name: Str, from: Str, to: Str) -> Run {
  Run {
    name,
    from,
    to,
    length_m: 50,
    bore_mm: 25.0,
    wall_mm: 2.5,
    material: :steel,
    insulation_mm: 30.0,
    water_c: 10.0,
  }
}

pub const gale = Weather { from_hour: 0.0, air_c: -40.0, wind_m_per_s: 15.0 }

// A level station in a gale, with the points that these runs name.
pub fn station_of(runs: [Run]) -> Station {
  var points = List<Point>()
  for run in runs {
    for name in [run.from, run.to] { points.push_unique(Point { name, height_m: 0 }) }
  }

  technician = Technician { at: points[0].name, ready_after_minutes: 0 }
  Station { weather: [gale], points, runs: copy runs, valves: [], walks: [], technician }
}

// A valve with a run of its own, for tests that make up a survey.
pub data Errand { walk: Size, work: Size, deadline: Int, open_from: Int = 0 }

// The technician starts at a hub, and goes from valve to valve by way of it. Each run holds a
// minute's worth of water.
pub fn hub_survey(errands: [Errand]) -> Survey {
  count = errands.size
  outlets = List.filled_by(count, valve => Outlet {
    point: valve,
    walk_minutes: List.filled_by(count + 1, from => {
      if from == valve { return 0 }
      errands[valve].walk + if from == count { 0 } else { errands[from].walk }
    }),
    open_from: errands[valve].open_from,
    work_minutes: errands[valve].work,
    millilitres_per_minute: 1000,
    cutoffs: List.filled_by(count, run => if run == valve { errands[run].deadline } else { none }),
    millilitres: List.filled_by(count, run => if run == valve { 1000 } else { 0 }),
  })

  Survey {
    start_point: count,
    ready_at: 0,
    deadlines: errands.map(errand => errand.deadline),
    is_forecast_to_block: List.filled(count, true),
    outlets,
  }
}

// Adds the job at this valve, whether or not it saves a run.
pub fn add_job(edit round: Round, valve: Size) {
  draining = round.work_out(round.next_job(valve) else panic("there's a way to the valve"))
  round.add(draining)
}
