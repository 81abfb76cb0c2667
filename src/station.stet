// The station file: its records, and the checks that it has to pass.
//
// The ranges are far wider than any real station needs. They catch a slip of units, and keep the
// physics finite.
import json { Json }
import math { pi }
import scan

const max_metres_per_second = 20.0

pub type Name = Text where is_one_line(it), "must be one line of printable text, and not blank"

// Exact, so that "level" and "overlaps" never depend on rounding.
pub type Metres = Decimal(3)
pub type Height = Metres where -10_000 <= it <= 10_000
pub type Distance = Metres where 0 <= it <= 100_000
pub type Length = Metres where 0.01 <= it <= 100_000

pub type Minutes = Int where 0 <= it <= 1_000_000
pub type Rate = Decimal(3)
pub type LitresPerMinute = Rate where 0.001 <= it <= 1_000_000

type Bore = F64 where 2.0 <= it <= 2000.0
type Thickness = F64 where 0.0 <= it <= 2000.0
type Conductivity = F64 where 0.001 <= it <= 10.0
type SurfaceRatio = F64 where 1.0 <= it <= 100.0
type WaterTemperature = F64 where 0.0 <= it <= 100.0
type AirTemperature = F64 where -100.0 <= it <= 60.0
type WindSpeed = F64 where 0.0 <= it <= 150.0
type Hour = F64 where it >= 0.0
type Percent = Int where 1 <= it <= 100

// Conductivity is in W/(m K), and heat capacity in J/(m³ K).
pub table Material | conductivity: F64 | heat_capacity: F64 {
  copper           | 390.0             | 3.4e6
  steel            | 50.0              | 3.6e6
  stainless        | 15.0              | 3.7e6
  polyethylene     | 0.45              | 1.7e6
}

// A place where runs end or meet, or that the technician walks through.
pub data Point { name: Name, height_m: Height }

// A valve body, a flange or a gap in the insulation.
pub data Fitting {
  name: Name,
  at_m: Distance,  // where it begins, from the start of its run
  length_m: Length,
  insulation_mm: Thickness = 0.0,
  surface_ratio: SurfaceRatio = 1.0,  // its surface, as a multiple of the same length of pipe's
}

pub fn Fitting.end_m(self) -> Metres { @at_m + @length_m }

// A pipe of one size, with one steady slope between two points.
pub data Run {
  name: Name,
  from: Name,
  to: Name,
  length_m: Length,
  bore_mm: Bore,
  wall_mm: Thickness,
  material: Material,
  insulation_mm: Thickness,
  insulation_w_per_m_k: Conductivity = 0.035,
  water_c: WaterTemperature,
  fittings: List<Fitting> = [],
}

pub fn Run.bore_area(self) -> F64 { pi * (@bore_mm / 2000.0).powi(2) }

// Where the technician can stop a flow for good.
pub data Switch { at: Name, work_minutes: Minutes }

// Water that keeps moving after the fault, by gravity or by a pump on a battery. It passes along
// each of its runs from `from` to `to`. With no supply, it goes round a closed loop.
pub data Flow {
  name: Name,
  through: List<Name>,
  litres_per_minute: LitresPerMinute,
  supply_c: WaterTemperature?,
  stops_after_minutes: Minutes,  // It has no default, since "never" would be an unsafe guess.
  switch: Switch? = none,
}

pub fn Flow.cubic_metres_per_second(self) -> F64 { F64(@litres_per_minute) / 60_000.0 }

pub data Valve {
  name: Name,
  at: Name,
  work_minutes: Minutes,               // to dig it out and open it, before any water runs
  litres_per_minute: LitresPerMinute,  // the average over a whole draining
}

// It takes the same time both ways.
pub data Walk { from: Name, to: Name, minutes: Minutes }

pub data Technician { at: Name, ready_after_minutes: Minutes }

// Holds from its hour until the next entry's, and the last entry holds for good.
pub data Weather { from_hour: Hour, air_c: AirTemperature, wind_m_per_s: WindSpeed }

// Its hour is taken to the nearest second.
pub fn Weather.has_begun(self, second: Int) -> Bool { (@from_hour * 3600.0).round() <= F64(second) }

pub data Station {
  ice_limit_percent: Percent = 25,
  weather: List<Weather>,
  points: List<Point>,
  runs: List<Run>,
  flows: List<Flow> = [],
  valves: List<Valve>,
  walks: List<Walk>,
  technician: Technician,
}

pub Station is Json

pub data Invalid { message: Text }

pub fn parse(source: [u8]) -> Station {
  station = json.decode_strict<Station>(source, accepts_non_finite: false) catch e {
    offset = e.offset else fail Invalid { message: "{e}" }
    fail Invalid { message: "line {scan.position(source.utf8_lossy(), offset).line}: {e}" }
  }

  check_weather(station.weather)
  check_unique("points", station.points.map(point => point.name))
  check_unique("runs", station.runs.map(run => run.name))
  if station.runs.is_empty() { fail Invalid { message: "there are no runs" } }
  for run in station.runs { station.check_run(run) }
  check_unique("flows", station.flows.map(flow => flow.name))
  for flow in station.flows { station.check_flow(flow) }
  station.check_access()
  station
}

// The position of a point that the station names. `parse` has checked that there is one.
pub fn Station.point_index(self, name: Str) -> Size {
  @points.find_where(point => point.name == name) else panic("a station names only its own points")
}

pub fn Station.run_index(self, name: Str) -> Size {
  @runs.find_where(run => run.name == name) else panic("a station names only its own runs")
}

pub fn Station.flow_index(self, name: Str) -> Size {
  @flows.find_where(flow => flow.name == name) else panic("a station names only its own flows")
}

pub fn Station.height(self, point: Str) -> Height { @points[@point_index(point)].height_m }

pub fn Station.switch_count(self) -> Int { @flows.count(flow => flow.switch is not none) }

fn is_one_line(text: Str) -> Bool {
  not text.is_blank() and text.chars.all(c => c >= ' ' and not c.is_unsafe_to_print())
}

fn check_unique(kind: Str, names: [Text]) {
  var seen = Set<Text>()
  for name in names {
    if seen.has(name) { fail Invalid { message: "two {kind} are named \"{name}\"" } }
    seen.add(name)
  }
}

fn check_weather(weather: [Weather]) {
  if weather.is_empty() or weather[0].from_hour != 0.0 {
    fail Invalid { message: "the weather must begin at hour 0" }
  }

  for at in 1..weather.size {
    if weather[at].from_hour <= weather[at - 1].from_hour {
      fail Invalid { message: "the weather's hours must rise from each entry to the next" }
    }
  }
}

fn Station.check_point(self, owner: Str, name: Str) {
  if not @points.any(point => point.name == name) {
    fail Invalid { message: "{owner}: there's no point named \"{name}\"" }
  }
}

fn Station.check_run(self, run: Run) {
  owner = "run \"{run.name}\""
  @check_point(owner, run.from)
  @check_point(owner, run.to)
  if run.from == run.to { fail Invalid { message: "{owner}: it ends where it starts" } }
  if (@height(run.to) - @height(run.from)).abs() > run.length_m {
    fail Invalid { message: "{owner}: it's shorter than the height between its ends" }
  }

  var covered: Metres = 0
  for fitting in run.fittings.sorted_by(fitting => fitting.at_m) {
    if fitting.at_m < covered {
      fail Invalid { message: "{owner}: fitting \"{fitting.name}\" overlaps another" }
    }

    covered = fitting.end_m()
    if covered > run.length_m {
      fail Invalid { message: "{owner}: fitting \"{fitting.name}\" goes past its end" }
    }
  }
}

fn Station.check_flow(self, flow: Flow) {
  owner = "flow \"{flow.name}\""
  first = flow.through.first() else fail Invalid { message: "{owner}: it goes through no runs" }
  var reached: Text? = none
  for name in flow.through {
    run = @runs.first_where(run => run.name == name)
      else fail Invalid { message: "{owner}: there's no run named \"{name}\"" }
    if flow.through.count(other => other == name) > 1 {
      fail Invalid { message: "{owner}: it goes through \"{name}\" twice" }
    }

    if reached is some(point) and point != run.from {
      fail Invalid { message: "{owner}: run \"{name}\" doesn't start at \"{point}\"" }
    }

    if flow.cubic_metres_per_second() > max_metres_per_second * run.bore_area() {
      fail Invalid {
        message: "{owner}: it would go over {max_metres_per_second} m/s in \"{name}\"",
      }
    }

    reached = run.to
  }

  if flow.supply_c is none and reached != @runs[@run_index(first)].from {
    fail Invalid { message: "{owner}: it needs supply_c, since it isn't a closed loop" }
  }
}

fn Station.check_access(self) {
  check_unique("valves", @valves.map(valve => valve.name))
  for valve in @valves { @check_point("valve \"{valve.name}\"", valve.at) }
  for flow in @flows {
    switch = flow.switch else continue
    @check_point("the switch of flow \"{flow.name}\"", switch.at)
  }

  for walk in @walks {
    @check_point("a walk", walk.from)
    @check_point("a walk", walk.to)
  }

  @check_point("the technician", @technician.at)
}
