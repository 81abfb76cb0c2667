// Small stations for other modules' tests.
import ./station { Point, Run, Station, Technician, Weather }

// 50 m of insulated 25 mm steel pipe.
pub fn plain_run(name: Str, from: Str, to: Str) -> Run {
  Run {
    name,
    from,
    to,
    length_m: 50,
    bore_mm: 25.0,
    wall_mm: 2.5,
    material: :steel,
    insulation_mm: 30.0,
    water_c: 10.0,
  }
}

pub const gale = Weather { from_hour: 0.0, air_c: -40.0, wind_m_per_s: 15.0 }

// A level station in a gale, with the points that these runs name.
pub fn station_of(runs: [Run]) -> Station {
  var points = List<Point>()
  for run in runs {
    for name in [run.from, run.to] { points.push_unique(Point { name, height_m: 0 }) }
  }

  technician = Technician { at: points[0].name, ready_after_minutes: 0 }
  Station { weather: [gale], points, runs: copy runs, valves: [], walks: [], technician }
}
