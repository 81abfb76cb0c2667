// Steps every run through the weather, as if nobody drained it, and finds when each one blocks.
import ./heat { Exposure, Inflow, Section, Water }
import ./station { Metres, Run, Station, Weather }

const step_seconds = 10
const max_segments_per_stretch = 100
const settled_celsius = 1e-9

// Where a segment is on its run.
pub data Span { from_m: Metres, to_m: Metres, fitting: Text? = none }

// Times count from the fault.
pub type Fate =
  // the last whole minute at which the run is below the ice limit
  | blocks(minute: Int, span: Span)
  | stays_open(worst: Water, span: Span)  // its worst segment when the look-ahead ends

pub data Outlook {
  last_minute: Int,       // of the look-ahead
  fates: List<Fate>,      // for each of the station's runs
  still_from: List<Int>,  // for each of its flows, the first whole minute at which it has stopped
}

// The minute before which a run has to be drained. Nothing is known past the look-ahead.
pub fn Outlook.deadline(self, run: Int) -> Int {
  match @fates[run] {
    :blocks(minute, _) => minute
    :stays_open(_, _) => @last_minute
  }
}

// A length of a run that has the same cross-section and the same water throughout.
data Segment {
  span: Span,
  length: F64,
  section: Section,
  exposure: Exposure,
  water: Water,
  next: Water,  // the latest try at the step that's under way
}

// One flow's way into a run.
data Feed { flow: Size, source: Source, cubic_metres_per_second: F64 }
type Source = supply(celsius: F64) | run(Size)

data RunState { segments: List<Segment>, feeds: List<Feed>, blocked_at: Int? = none }

// Cuts a run into its fittings and the plain pipe between them, from its start to its end.
fn stretches(run: Run) -> List<(Span, Section)> {
  plain = Section.of_run(run)
  var found = List<(Span, Section)>(), covered: Metres = 0
  for fitting in run.fittings.sorted_by(fitting => fitting.at_m) {
    if covered < fitting.at_m {
      found.push((Span { from_m: covered, to_m: fitting.at_m }, plain))
    }

    covered = fitting.end_m()
    span = Span { from_m: fitting.at_m, to_m: covered, fitting: fitting.name }
    found.push((span, Section.of_fitting(run, fitting)))
  }

  if covered < run.length_m {
    found.push((Span { from_m: covered, to_m: run.length_m }, plain))
  }

  found
}

// Flowing water cools along its way, so it's followed a metre at a time, or in a hundred parts.
fn divided(span: Span) -> List<Span> {
  length = span.to_m - span.from_m
  count = min(length.to_int(:up), max_segments_per_stretch)
  List.filled_by(count, at => Span {
    ..span,
    from_m: span.from_m + (length * at).div(count, :down),
    to_m: span.from_m + (length * (at + 1)).div(count, :down),
  })
}

fn feeds_of(site: Station, run: Run) -> List<Feed> {
  var feeds = List<Feed>()
  for index, flow in site.flows {
    at = flow.through.find(run.name) else continue
    source: Source = if at == 0 and flow.supply_c is some(celsius) {
      :supply(celsius)
    } else {
      :run(site.run_index(flow.through[(at - 1).floor_mod(flow.through.size)]))
    }

    feeds.push(Feed {
      flow: index,
      source,
      cubic_metres_per_second: flow.cubic_metres_per_second(),
    })
  }

  feeds
}

fn RunState.new(site: Station, run: Run) -> RunState {
  feeds = feeds_of(site, run)
  water = Water { celsius: run.water_c }
  var segments = List<Segment>()
  for (stretch, section) in stretches(run) {
    exposure = section.exposure(site.weather[0])
    spans: List<Span> = if feeds.is_empty() { [stretch] } else { divided(stretch) }
    for span in spans {
      length = F64(span.to_m - span.from_m)
      segments.push(Segment { span, length, section, exposure, water, next: water })
    }
  }

  RunState { segments, feeds }
}

fn RunState.expose(edit self, weather: Weather) {
  for edit segment in @segments { segment.exposure = segment.section.exposure(weather) }
}

// Works out each segment's next water from the one upstream of it, and keeps its present water.
fn RunState.try_step(edit self, cubic_metres_per_second: F64, inlet_celsius: F64) {
  var celsius = inlet_celsius
  for edit segment in @segments {
    inflow = Inflow { cubic_metres_per_second, celsius, length: segment.length }
    segment.next = segment.section.step(segment.water, segment.exposure, F64(step_seconds), inflow)
    celsius = segment.next.celsius
  }
}

fn RunState.outlet_celsius(self) -> F64 { @segments[@segments.size - 1].next.celsius }

fn RunState.fate(self) -> Fate {
  worst = @segments.max_by(segment => (segment.water.ice, -segment.water.celsius))
    else panic("a run has a segment")
  if @blocked_at is some(minute) { return :blocks(minute, worst.span) }
  :stays_open(worst.water, worst.span)
}

// The rate and the temperature of all that's flowing into a run.
fn mixed_inflow(runs: [RunState], feeds: [Feed], is_flowing: [Bool]) -> (F64, F64) {
  var rate = 0.0, warmth = 0.0
  for feed in feeds {
    if not is_flowing[feed.flow] { continue }
    rate += feed.cubic_metres_per_second
    warmth += feed.cubic_metres_per_second * match feed.source {
      :supply(celsius) => celsius
      :run(upstream) => runs[upstream].outlet_celsius()
    }
  }

  (rate, if rate == 0.0 { 0.0 } else { warmth / rate })
}

// A run's inlet is another's outlet at the end of the same step, and in a loop it depends on its
// own. So runs are tried again until no inlet changes, which has to happen because each run passes
// on only a part of any change. The last step's outlets wouldn't do: a loop would then act as if it
// held an extra step's worth of warm water, and its deadline would be late.
fn step_runs(edit runs: List<RunState>, is_flowing: [Bool]) {
  var tried_inlets: List<F64?> = List.filled(runs.size, none), is_settled = false
  while not is_settled {
    is_settled = true
    for at in 0..runs.size {
      if runs[at].blocked_at is not none { continue }
      (rate, inlet) = mixed_inflow(runs, runs[at].feeds, is_flowing)
      if tried_inlets[at] is some(tried) and (tried - inlet).abs() <= settled_celsius { continue }
      runs[at].try_step(rate, inlet)
      tried_inlets[at] = inlet
      is_settled = false
    }
  }

  for edit run in runs {
    for edit segment in run.segments { segment.water = segment.next }
  }
}

// The whole station, some seconds after the fault.
type Simulation {
  site: read Station,
  runs: List<RunState>,
  stop_seconds: List<Int>,  // for each flow
  second: Int = 0,
  next_weather: Int = 1,
}

fn Simulation.new(site: Station) -> Simulation {
  Simulation {
    site,
    runs: site.runs.map(run => RunState.new(site, run)),
    stop_seconds: site.flows.map(flow => flow.stops_after_minutes * 60),
  }
}

fn Simulation.step(edit self) {
  start = @second
  @second += step_seconds
  while @site.weather.get(@next_weather) is some(weather)
      and weather.from_hour * 3600.0 <= F64(start) {
    for edit run in @runs { run.expose(weather) }
    @next_weather += 1
  }

  step_runs(edit @runs, @stop_seconds.map(stop => start < stop))

  ice_limit = F64(@site.ice_limit_percent) / 100.0
  for edit run in @runs {
    if run.blocked_at is not none { continue }
    if run.segments.all(segment => segment.water.ice < ice_limit) { continue }

    // The limit was reached at some time in this step, so the step's start is the safe answer.
    run.blocked_at = start / 60
    for feed in run.feeds {
      @stop_seconds[feed.flow] = min(@stop_seconds[feed.flow], @second)
    }
  }
}

pub fn forecast(site: Station, hours: Int) -> Outlook {
  var simulation = Simulation(site)
  while simulation.second < hours * 3600 { simulation.step() }

  Outlook {
    last_minute: hours * 60,
    fates: simulation.runs.map(run => run.fate()),
    still_from: simulation.stop_seconds.map(stop => stop.ceil_div(60)),
  }
}
