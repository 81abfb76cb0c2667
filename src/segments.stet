// Cuts one run into segments, and passes water along them.
import ./heat { Exposure, Inflow, Section, Water }
import ./station { Metres, Run, Weather }

pub const step_seconds = 10
const max_segments_per_stretch = 100

// Where a segment is on its run.
pub data Span { from_m: Metres, to_m: Metres, fitting: Text? = none }

// A length of a run that has the same cross-section and the same water throughout.
pub data Segment {
  span: Span,
  length: F64,
  section: Section,
  exposure: Exposure,
  water: Water,
  next: Water,  // the latest try at the step that's under way
}

// A run's segments, from its start to its end.
pub type Chain { pub readonly segments: List<Segment> }

// Cuts a run into its fittings and the plain pipe between them, from its start to its end.
fn stretches(run: Run) -> List<(Span, Section)> {
  plain = Section.of_run(run)
  var found = List<(Span, Section)>(), covered: Metres = 0
  for fitting in run.fittings.sorted_by(fitting => fitting.at_m) {
    if covered < fitting.at_m {
      found.push((Span { from_m: covered, to_m: fitting.at_m }, plain))
    }

    covered = fitting.end_m()
    span = Span { from_m: fitting.at_m, to_m: covered, fitting: fitting.name }
    found.push((span, Section.of_fitting(run, fitting)))
  }

  if covered < run.length_m {
    found.push((Span { from_m: covered, to_m: run.length_m }, plain))
  }

  found
}

// Flowing water cools along its way, so it's followed a metre at a time, or in a hundred parts.
fn divided(span: Span) -> List<Span> {
  length = span.to_m - span.from_m
  count = min(length.to_int(:up), max_segments_per_stretch)
  List.filled_by(count, at => Span {
    ..span,
    from_m: span.from_m + (length * at).div(count, :down),
    to_m: span.from_m + (length * (at + 1)).div(count, :down),
  })
}

pub fn Chain.new(run: Run, weather: Weather, has_flow: Bool) -> Chain {
  water = Water { celsius: run.water_c }
  var segments = List<Segment>()
  for (stretch, section) in stretches(run) {
    exposure = section.exposure(weather)
    spans: List<Span> = if has_flow { divided(stretch) } else { [stretch] }
    for span in spans {
      length = F64(span.to_m - span.from_m)
      segments.push(Segment { span, length, section, exposure, water, next: water })
    }
  }

  Chain { segments }
}

pub fn Chain.expose(edit self, weather: Weather) {
  for edit segment in @segments { segment.exposure = segment.section.exposure(weather) }
}

// Works out each segment's next water from the one upstream of it, and keeps its present water.
pub fn Chain.try_step(edit self, cubic_metres_per_second: F64, inlet_celsius: F64) {
  var celsius = inlet_celsius
  for edit segment in @segments {
    inflow = Inflow { cubic_metres_per_second, celsius, length: segment.length }
    segment.next = segment.section.step(segment.water, segment.exposure, F64(step_seconds), inflow)
    celsius = segment.next.celsius
  }
}

// The water that left the run in the latest try.
pub fn Chain.outlet_celsius(self) -> F64 { @segments[@segments.size - 1].next.celsius }

pub fn Chain.finish_step(edit self) {
  for edit segment in @segments { segment.water = segment.next }
}
