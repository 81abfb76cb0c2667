// Steps every run through the weather, as if nobody drained it, and finds when each one blocks.
import ./heat { Exposure, Section, Water }
import ./station { Metres, Run, Station, Weather }

const step_seconds = 10

// Where a segment is on its run.
pub data Span { from_m: Metres, to_m: Metres, fitting: Text? = none }

// Times count from the fault.
pub type Fate =
  // the last whole minute at which the run is below the ice limit
  | blocks(minute: Int, span: Span)
  | stays_open(worst: Water, span: Span)  // its worst segment when the look-ahead ends

// A stretch of a run that has the same cross-section and the same water throughout.
data Segment { span: Span, section: Section, exposure: Exposure, water: Water }

data RunState { segments: List<Segment>, blocked_at: Int? = none }

// Cuts a run into its fittings and the plain pipe between them, from its start to its end.
fn stretches(run: Run) -> List<(Span, Section)> {
  plain = Section.of_run(run)
  var found = List<(Span, Section)>(), covered: Metres = 0
  for fitting in run.fittings.sorted_by(fitting => fitting.at_m) {
    if covered < fitting.at_m {
      found.push((Span { from_m: covered, to_m: fitting.at_m }, plain))
    }

    covered = fitting.end_m()
    span = Span { from_m: fitting.at_m, to_m: covered, fitting: fitting.name }
    found.push((span, Section.of_fitting(run, fitting)))
  }

  if covered < run.length_m {
    found.push((Span { from_m: covered, to_m: run.length_m }, plain))
  }

  found
}

fn RunState.new(run: Run, weather: Weather) -> RunState {
  water = Water { celsius: run.water_c }
  var segments = List<Segment>()
  for (span, section) in stretches(run) {
    segments.push(Segment { span, section, exposure: section.exposure(weather), water })
  }

  RunState { segments }
}

fn RunState.expose(edit self, weather: Weather) {
  for edit segment in @segments { segment.exposure = segment.section.exposure(weather) }
}

fn RunState.step(edit self) {
  for edit segment in @segments {
    segment.water = segment.section.step(segment.water, segment.exposure, F64(step_seconds))
  }
}

fn RunState.fate(self) -> Fate {
  worst = @segments.max_by(segment => (segment.water.ice, -segment.water.celsius))
    else panic("a run has a segment")
  if @blocked_at is some(minute) { return :blocks(minute, worst.span) }
  :stays_open(worst.water, worst.span)
}

// Returns the fate of each of the station's runs.
pub fn forecast(site: Station, hours: Int) -> List<Fate> {
  ice_limit = F64(site.ice_limit_percent) / 100.0
  var runs = site.runs.map(run => RunState.new(run, site.weather[0])), next_weather = 1
  for second in 0..hours * 3600 by step_seconds {
    while site.weather.get(next_weather) is some(weather)
        and weather.from_hour * 3600.0 <= F64(second) {
      for edit run in runs { run.expose(weather) }
      next_weather += 1
    }

    for edit run in runs {
      if run.blocked_at is not none { continue }
      run.step()

      // The limit was reached at some time in this step, so the step's start is the safe answer.
      if run.segments.any(segment => segment.water.ice >= ice_limit) {
        run.blocked_at = second / 60
      }
    }
  }

  runs.map(run => run.fate())
}
