// Steps every run through the weather, as if nobody drained it, and finds when each one blocks.
import graph
import ./joint { Inlet }
import ./segments { Chain }
import ./standing { StillRun }
import ./station { Run, Station }
import ./stepping { Conditions, Fate, long_step_seconds, severity }

// All the water that leaves a run within one step is mixed, which would hide a pocket of cold water
// in the warm around it. So steps are short while a front may be moving fast.
const short_step_seconds = 1

const settled_celsius = 1e-9

pub data Outlook {
  last_minute: Int,   // of the look-ahead
  fates: List<Fate>,  // for each of the station's runs

  // For each of its flows, the first whole minute at which it's off. A closed loop is off once it
  // blocks. A blocked supply stays on until it stops or is switched off, though its water is still.
  off_from: List<Int>,

  // Each run as it is once its water, and all that flows with it, has stopped. It's none if that's
  // after it blocks, or after the look-ahead.
  still_runs: List<Frozen<StillRun>?> = [],
}

// The minute before which a run has to be drained. Nothing is known past the look-ahead.
pub fn Outlook.deadline(self, run: Int) -> Int {
  match @fates[run] {
    :blocks(minute, _) => minute
    :stays_open(_, _) => @last_minute
  }
}

// One flow's way into a run.
data Feed { flow: Size, source: Source, cubic_metres_per_second: F64 }
type Source = supply(celsius: F64) | run(Size)

// The runs that a flow goes through, in order.
data Course { flow: Size, runs: List<Size> }

// One flow that brings no colder water into evenly warm pipe has no cold water to wear away.
fn has_cold_front(site: Station) -> Bool {
  [flow] = site.flows else return site.flows.size > 1
  celsius = site.runs[0].water_c
  site.runs.any(run => run.water_c != celsius) or (flow.supply_c is some(fed) and fed < celsius)
}

// The flows along which slugs need to be lined up, the largest first.
fn courses_of(site: Station) -> List<Course> {
  if not has_cold_front(site) { return [] }

  courses = List.filled_by(site.flows.size, flow => Course {
    flow,
    runs: site.flows[flow].through.map(name => site.run_index(name)),
  })

  courses.sorted_by(course => -site.flows[course.flow].litres_per_minute)
}

data RunState { chain: Chain, feeds: List<Feed>, blocked_second: Int? = none }

fn feeds_of(site: Station, run: Run) -> List<Feed> {
  var feeds = List<Feed>()
  for index, flow in site.flows {
    at = flow.through.find(run.name) else continue
    source: Source = if at == 0 and flow.supply_c is some(celsius) {
      :supply(celsius)
    } else {
      :run(site.run_index(flow.through[(at - 1).floor_mod(flow.through.size)]))
    }

    feeds.push(Feed {
      flow: index,
      source,
      cubic_metres_per_second: flow.cubic_metres_per_second(),
    })
  }

  feeds
}

fn RunState.new(site: Station, run: Run) -> RunState {
  feeds = feeds_of(site, run)
  RunState { chain: Chain(run, site.weather[0], has_flow: not feeds.is_empty()), feeds }
}

fn RunState.fate(self) -> Fate {
  worst =
    @chain.segments.max_by(segment => severity(segment.water)) else panic("a run has a segment")
  Fate.of(worst.water, @chain.pieces[worst.piece].span, @blocked_second)
}

fn flow_rate(feeds: [Feed], is_flowing: [Bool]) -> F64 {
  feeds.sum(feed => if is_flowing[feed.flow] { feed.cubic_metres_per_second } else { 0.0 })
}

// All that's flowing into a run, mixed by the flows' rates.
fn inlet_of(runs: [RunState], run: RunState, is_flowing: [Bool]) -> Inlet {
  var rate = 0.0, warmth = 0.0, excess = 0.0
  for feed in run.feeds {
    if not is_flowing[feed.flow] { continue }
    arriving = match feed.source {
      :supply(celsius) => Inlet { celsius }
      :run(upstream) => runs[upstream].chain.outlet.inlet(run.chain.head)
    }

    rate += feed.cubic_metres_per_second
    warmth += feed.cubic_metres_per_second * arriving.celsius
    excess += feed.cubic_metres_per_second * arriving.head_excess
  }

  if rate == 0.0 { return Inlet { celsius: 0.0 } }
  Inlet { celsius: warmth / rate, head_excess: excess / rate }
}

// Lines up each run's slugs with those of the run before it, on the first of `courses` that it's
// on. So water is only mixed where flows join, and where a loop closes.
fn begin_steps(edit runs: List<RunState>, courses: [Course], is_flowing: [Bool], seconds: F64) {
  var has_begun = runs.map(run => run.blocked_second is not none)
  for course in courses {
    if not is_flowing[course.flow] { continue }
    var lag_share = 0.0
    for at in course.runs {
      edit run = runs[at]
      if not has_begun[at] {
        run.chain.begin_step(flow_rate(run.feeds, is_flowing), seconds, lag_share)
      }

      has_begun[at] = true
      lag_share = run.chain.lag_at_end()
    }
  }

  for at, edit run in runs {
    if not has_begun[at] {
      run.chain.begin_step(flow_rate(run.feeds, is_flowing), seconds)
    }
  }
}

// A run's inlet is another's outlet at the end of the same step, and in a loop it depends on its
// own. So runs are tried again until no inlet changes, which has to happen because each run passes
// on only a part of any change. The last step's outlets wouldn't do: a loop would then act as if it
// held an extra step's worth of warm water, and its deadline would be late.
fn try_runs(edit runs: List<RunState>, open: [Size], is_flowing: [Bool]) {
  var tried_inlets: List<Inlet?> = List.filled(open.size, none), is_settled = false
  while not is_settled {
    is_settled = true
    for index, at in open {
      inlet = inlet_of(runs, runs[at], is_flowing)
      if tried_inlets[index] is some(tried) and tried.is_within(settled_celsius, inlet) { continue }
      runs[at].chain.try_step(inlet)
      tried_inlets[index] = inlet
      is_settled = false
    }
  }
}

// A station or a part of one, some seconds after the fault.
type Simulation {
  conditions: Conditions,
  runs: List<RunState>,
  courses: List<Course>,
  open: List<Size>,         // the runs that haven't blocked
  stop_seconds: List<Int>,  // for each flow
  second: Int = 0,
  weather: Size = 0,            // the entry that the runs are exposed to
  had_fast_front: Bool = true,  // in the last step
}

fn Simulation.new(site: Station, hours: Int) -> Simulation {
  Simulation {
    conditions: Conditions(site, hours * 60),
    runs: site.runs.map(run => RunState.new(site, run)),
    courses: courses_of(site),
    open: List.filled_by(site.runs.size, at => Size(at)),
    stop_seconds: site.flows.map(flow => flow.stops_after_minutes * 60),
  }
}

fn Simulation.is_over(self) -> Bool { @second >= @conditions.last_minute * 60 or @open.is_empty() }

// A flow that stops makes a front in any other that it was mixed with. Long steps keep in time with
// the minutes, at which flows stop.
fn Simulation.next_step_seconds(self) -> Int {
  is_steady = not @had_fast_front and not @stop_seconds.has(@second)
  if is_steady and @second % long_step_seconds == 0 {
    long_step_seconds
  } else {
    short_step_seconds
  }
}

fn Simulation.step(edit self) {
  (start, seconds) = (@second, @next_step_seconds())
  @second += seconds
  while @conditions.is_weather_over(@weather, start) {
    @weather += 1
    for edit run in @runs { run.chain.expose(@conditions.weather[@weather]) }
  }

  is_flowing = @stop_seconds.map(stop => start < stop)
  begin_steps(edit @runs, @courses, is_flowing, F64(seconds))
  try_runs(edit @runs, @open, is_flowing)
  @had_fast_front = @open.any(at => @runs[at].chain.has_fast_front())
  for at in @open { @runs[at].chain.finish_step() }

  for at in @open {
    edit run = @runs[at]
    if not run.chain.segments.any(segment => @conditions.is_blocked_by(segment.water)) { continue }
    run.blocked_second = start
    for feed in run.feeds {
      @stop_seconds[feed.flow] = min(@stop_seconds[feed.flow], @second)
    }
  }

  @open.retain(at => @runs[at].blocked_second is none)
}

// The station's runs and flows, in parts that pass no water to each other.
fn separate_parts(site: Station) -> List<Station> {
  var joined = graph.UnionFind()
  for flow in site.flows {
    first = site.run_index(flow.through[0])
    for name in flow.through { _ = joined.union(first, site.run_index(name)) }
  }

  labels = joined.labels(site.runs.size)
  groups = List.filled_by(site.runs.size, run => run).group_by(run => labels[run])
  groups.values().map(group => {
    runs = group.map(run => site.runs[run])
    flows = site.flows.filter(flow => runs.any(run => flow.through.has(run.name)))
    Station { ..site, runs, flows, points: [], valves: [], walks: [] }
  })
}

// The technician has switched this flow off by this minute.
pub data Stop { flow: Size, minute: Int }

// When a flow stops by itself, or is switched off.
fn off_minute(site: Station, flow: Size, stops: [Stop]) -> Int {
  own = site.flows[flow].stops_after_minutes
  stop = stops.first_where(each => each.flow == flow) else return own
  min(stop.minute, own)
}

// When each of a part's flows stops, unless it's blocked first.
fn stop_minutes(site: Station, part: Station, stops: [Stop]) -> List<Int> {
  part.flows.map(flow => off_minute(site, site.flow_index(flow.name), stops))
}

// `effort` is how many steps it took, counted once for each segment.
data PartForecast {
  fates: List<Fate>,
  still_runs: List<Frozen<StillRun>?>,
  stop_seconds: List<Int>,
  effort: Int,
}

// Each part keeps its own time, so that one's short steps don't slow the others.
fn forecast_part(part: Station, hours: Int, minutes: [Int]) -> PartForecast {
  var simulation = Simulation(part, hours), effort = 0
  simulation.stop_seconds = minutes.map(minute => minute * 60)
  var still_runs: List<Frozen<StillRun>?> = List.filled(part.runs.size, none), is_still = false
  while not simulation.is_over() {
    if not is_still and simulation.stop_seconds.all(stop => stop <= simulation.second) {
      is_still = true
      for at in simulation.open {
        still_runs[at] = Frozen.of(StillRun(simulation.runs[at].chain, simulation.second))
      }
    }

    effort += simulation.open.sum(at => simulation.runs[at].chain.segments.size)
    simulation.step()
  }

  fates = simulation.runs.map(run => run.fate())
  PartForecast { fates, still_runs, stop_seconds: simulation.stop_seconds, effort }
}

// A blockage halts a supply's water, but the supply would still refill a pipe that was drained.
pub spec fn keeps_supplies_on(outlook: Outlook, site: Station, stops: [Stop]) -> Bool {
  outlook.off_from.size == site.flows.size and every at, flow in site.flows {
    flow.supply_c is none
      or flow.stops_after_minutes <= outlook.off_from[at]
      or any stop in stops { stop.flow == at and stop.minute <= outlook.off_from[at] }
  }
}

fn combined(
  site: Station,
  hours: Int,
  stops: [Stop],
  parts: [Station],
  forecasts: [PartForecast],
) -> Outlook {
  claim keeps_supplies_on(result, site, stops)

  var fates = Map<Text, Fate>(), stop_seconds = Map<Text, Int>()
  var still_runs = Map<Text, Frozen<StillRun>?>()
  for index, part in parts {
    for at, run in part.runs {
      fates[run.name] = forecasts[index].fates[at]
      still_runs[run.name] = forecasts[index].still_runs[at]
    }

    for at, flow in part.flows { stop_seconds[flow.name] = forecasts[index].stop_seconds[at] }
  }

  Outlook {
    last_minute: hours * 60,
    fates: site.runs.map(run => fates[run.name]),
    still_runs: site.runs.map(run => still_runs[run.name]),
    off_from: List.filled_by(site.flows.size, at => {
      flow = site.flows[at]
      if flow.supply_c is none {
        stop_seconds[flow.name].ceil_div(60)
      } else {
        off_minute(site, at, stops)
      }
    }),
  }
}

pub fn forecast(site: Station, hours: Int, stops: [Stop] = []) -> Outlook {
  parts = separate_parts(site)
  forecasts = parts.map(part => forecast_part(part, hours, stop_minutes(site, part, stops)))
  combined(site, hours, stops, parts, forecasts)
}

// Forecasts one station with many choices of stops, and only steps the parts that a choice changes.
pub type Forecaster {
  pub readonly site: read Station,
  pub readonly hours: Int,
  parts: List<Station>,
  known: List<Map<List<Int>, PartForecast>>,  // for each part, by when its flows stop
  spent: List<Int>,  // for each part, the effort of its forecasts with stops
}
  claim identical(@parts, separate_parts(@site)) and @known.size == @parts.size
  claim every at, part in @parts {
    every minutes, found in @known[at] { identical(found, forecast_part(part, @hours, minutes)) }
  }

pub fn Forecaster.new(site: Station, hours: Int) -> Forecaster {
  claim identical(result.site, site) and result.hours == hours

  parts = separate_parts(site)
  Forecaster {
    site,
    hours,
    known: List.filled(parts.size, Map()),
    spent: List.filled(parts.size, 0),
    parts,
  }
}

pub fn Forecaster.outlook(edit self, stops: [Stop]) -> Outlook {
  claim if forecast(@site, @hours, stops) returns fresh { identical(result, fresh) }
  claim keeps_supplies_on(result, @site, stops)
  claim identical(@site, old @site) and @hours == old @hours

  var forecasts = List<PartForecast>()
  for at, part in @parts {
    invariant forecasts.size == at and every done in 0..at {
      identical(
        forecasts[done],
        forecast_part(@parts[done], @hours, stop_minutes(@site, @parts[done], stops)),
      )
    }

    minutes = stop_minutes(@site, part, stops)
    if not @known[at].has(minutes) {
      @known[at][minutes] = forecast_part(part, @hours, minutes)
      if not stops.is_empty() { @spent[at] += @known[at][minutes].effort }
    }

    forecasts.push(@known[at][minutes])
  }

  combined(@site, @hours, stops, @parts, forecasts)
}

// Whether each part that these stops change has some of its share of `effort` left. Each switch has
// an equal share, so that a part that's slow to step can't use up another's.
pub fn Forecaster.can_afford(self, stops: [Stop], effort: Int) -> Bool {
  for at, part in @parts {
    if @known[at].has(stop_minutes(@site, part, stops)) { continue }
    if @spent[at] * @site.switch_count() > effort * part.switch_count() { return false }
  }

  true
}
