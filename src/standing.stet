// A run whose flows have all stopped. It can be stepped on by itself, and chilled on the way.
import ./heat { Section, Water }
import ./segments { Chain, Span }
import ./stepping { Conditions, Fate, long_step_seconds, severity }

data Patch { span: Span, section: Section, water: Water }

pub type StillRun { patches: List<Patch>, second: Int, blocked_second: Int? = none }

// A segment is left out if one with the same cross-section is as cold and has as much ice, since it
// can never be the colder or the first to block.
pub fn StillRun.new(chain: Chain, second: Int) -> StillRun {
  var patches = List<Patch>()
  for segment in chain.segments.sorted_by(each => (each.water.celsius, -each.water.ice)) {
    (piece, water) = (chain.pieces[segment.piece], segment.water)
    if patches.any(patch => patch.water.ice >= water.ice and patch.section == piece.section) {
      continue
    }

    patches.push(Patch { span: piece.span, section: piece.section, water })
  }

  StillRun { patches, second }
}

pub fn StillRun.coldest_celsius(self) -> F64 {
  @patches.map(patch => patch.water.celsius).min() else panic("a run has a segment")
}

// Cools any water that's warmer than this, and keeps the ice. Returns whether there was any.
pub fn StillRun.chill(edit self, celsius: F64) -> Bool {
  was_warmer = @patches.any(patch => patch.water.celsius > celsius)
  for edit patch in @patches { patch.water.celsius = min(patch.water.celsius, celsius) }
  was_warmer
}

// Steps on until this minute, the end of the look-ahead or a blockage. Returns how many steps that
// took, counted once for each segment.
pub fn StillRun.wait_until(edit self, minute: Int, conditions: Conditions) -> Int {
  end = min(minute, conditions.last_minute) * 60
  var steps = 0
  while @second < end and @blocked_second is none {
    weather = conditions.weather_at(@second)
    exposures = @patches.map(patch => patch.section.exposure(conditions.weather[weather]))
    while @second < end
        and @blocked_second is none
        and not conditions.is_weather_over(weather, @second) {
      seconds = long_step_seconds - @second % long_step_seconds
      for at, edit patch in @patches {
        patch.water = patch.section.step(patch.water, exposures[at], F64(seconds), heat.still)
        if conditions.is_blocked_by(patch.water) { @blocked_second = @second }
      }

      @second += seconds
      steps += @patches.size
    }
  }

  steps
}

// So far.
pub fn StillRun.fate(self) -> Fate {
  worst = @patches.max_by(patch => severity(patch.water)) else panic("a run has a segment")
  Fate.of(worst.water, worst.span, @blocked_second)
}
