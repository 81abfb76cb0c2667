// Steps every run through the weather, as if nobody drained it, and finds when each one blocks.
import ./heat { Exposure, Section, Water }
import ./station { Run, Station, Weather }

const step_seconds = 10

// Times count from the fault.
pub type Fate =
  | blocks(minute: Int)       // the last whole minute at which the run is below the ice limit
  | stays_open(worst: Water)  // its iciest, or else coldest, water when the look-ahead ends

// A stretch of a run that has the same cross-section throughout.
data Segment { section: Section, exposure: Exposure, water: Water }

data RunState { segments: List<Segment>, blocked_at: Int? = none }

fn RunState.new(run: Run, weather: Weather) -> RunState {
  section = Section.of_run(run)
  water = Water { celsius: run.water_c }
  RunState { segments: [Segment { section, exposure: section.exposure(weather), water }] }
}

fn RunState.expose(edit self, weather: Weather) {
  for edit segment in @segments { segment.exposure = segment.section.exposure(weather) }
}

fn RunState.step(edit self) {
  for edit segment in @segments {
    segment.water = segment.section.step(segment.water, segment.exposure, F64(step_seconds))
  }
}

fn RunState.worst(self) -> Water {
  worst = @segments.max_by(segment => (segment.water.ice, -segment.water.celsius))
    else panic("a run has a segment")
  worst.water
}

fn RunState.fate(self) -> Fate {
  if @blocked_at is some(minute) { :blocks(minute) } else { :stays_open(@worst()) }
}

// Returns the fate of each of the station's runs.
pub fn forecast(site: Station, hours: Int) -> List<Fate> {
  ice_limit = F64(site.ice_limit_percent) / 100.0
  var runs = site.runs.map(run => RunState.new(run, site.weather[0])), next_weather = 1
  for second in 0..hours * 3600 by step_seconds {
    while site.weather.get(next_weather) is some(weather)
        and weather.from_hour * 3600.0 <= F64(second) {
      for edit run in runs { run.expose(weather) }
      next_weather += 1
    }

    for edit run in runs {
      if run.blocked_at is not none { continue }
      run.step()

      // The limit was reached at some time in this step, so the step's start is the safe answer.
      if run.worst().ice >= ice_limit { run.blocked_at = second / 60 }
    }
  }

  runs.map(run => run.fate())
}
