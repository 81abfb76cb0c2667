// The rules for stepping a run through time, which are the same for a whole station's forecast and
// for one still run: which weather a step has, when the run has blocked, and what its fate is.
import ./heat { Water }
import ./segments { Span }
import ./station { Station, Weather }

pub const long_step_seconds = 10

// All that a run's fate depends on, apart from itself and the water that flows into it.
pub data Conditions { weather: List<Weather>, ice_limit: F64, last_minute: Int }

pub fn Conditions.new(site: Station, last_minute: Int) -> Conditions {
  Conditions { weather: site.weather, ice_limit: F64(site.ice_limit_percent) / 100.0, last_minute }
}

// The entry of the weather that holds for a step that begins at this second.
pub fn Conditions.weather_at(self, second: Int) -> Size {
  @weather.partition_point(entry => entry.has_begun(second)) - 1
}

// Whether a later entry holds by then. It's quicker than `weather_at`.
pub fn Conditions.is_weather_over(self, entry: Size, second: Int) -> Bool {
  @weather.get(entry + 1) is some(next) and next.has_begun(second)
}

pub fn Conditions.is_blocked_by(self, water: Water) -> Bool { water.ice >= @ice_limit }

// A run's worst segment has the most ice, and then the coldest water.
pub fn severity(water: Water) -> (F64, F64) { (water.ice, -water.celsius) }

// Times count from the fault.
pub type Fate =
  // the last whole minute at which the run is below the ice limit
  | blocks(minute: Int, span: Span)
  | stays_open(worst: Water, span: Span)  // its worst segment when the look-ahead ends

// `blocked_second` is the second at which the step that blocked the run began. The limit was
// reached at some time in that step, so its start is the safe answer.
pub fn Fate.of(worst: Water, span: Span, blocked_second: Int?) -> Fate {
  if blocked_second is some(second) { :blocks(second / 60, span) } else { :stays_open(worst, span) }
}
