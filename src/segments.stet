// Cuts one run into segments, and passes water along them.
//
// A segment mixes the water that enters it with its own. That's only safe if the two are nearly as
// warm as each other: a metre of cold water would be lost in ten metres of warm, and the deadline
// would be late. So at a front between two waters, segments are cut into slugs. A slug holds one
// step's flow, and its water is pushed out by the water behind it, without mixing. A slug may lie
// across the joint of two runs, since cutting it there would mix a little at every joint.
import ./heat { Exposure, Inflow, Section, Water }
import ./station { Metres, Run, Weather }

const max_segments_per_stretch = 100
const many_segments = 1000.0
const max_ice_difference = 0.0005  // between segments that are joined again
const steep_ice = 0.005            // a rise from one segment to the next
const finest_ice_metres = 0.1
const fast_metres_per_second = 0.05
const abrupt_celsius_per_second = 0.2  // well over what cutting and joining segments can cause

// Where a segment is on its run.
pub data Span { from_m: Metres, to_m: Metres, fitting: Text? = none }

// A distance along a run. It's whole, so that cuts never leave a gap or a sliver. The slowest flow
// in the widest pipe goes a little under one in a second.
type Nanometres = Int

fn nanometres(distance: Metres) -> Nanometres { distance.units * 1_000_000 }

// A length of a run that has one cross-section. The report names these, and they never change.
pub data Piece { span: Span, section: Section, exposure: Exposure }

// As much of a piece as has the same water throughout.
pub data Segment {
  piece: Size,
  from: Nanometres,
  to: Nanometres,
  is_mid_slug: Bool = false,  // whether the next segment is in the same slug
  water: Water,
  next: Water,  // the latest try at the step that's under way
}

pub fn Segment.length(self) -> F64 { F64(@to - @from) * 1e-9 }

// The water that passes a run's end in one step. The last of it may be the head of another slug.
pub data Discharge { celsius: F64, head_share: F64 = 0.0, head_celsius: F64 = 0.0 }

// The temperature of this share of the water, counted from the last to pass.
pub fn Discharge.last_celsius(self, share: F64) -> F64 {
  if share <= @head_share { return @head_celsius }
  weight = @head_share * (1.0 - share) / (share * (1.0 - @head_share))
  @celsius + weight * (@head_celsius - @celsius)
}

// A run's segments, from its start to its end.
pub type Chain {
  pub readonly pieces: List<Piece>,
  pub readonly segments: List<Segment>,
  pub readonly outlet: Discharge,  // in the latest try
  cubic_metres_per_second: F64 = 0.0,
  seconds: F64 = 0.0,        // of the step that's under way
  needs_recut: Bool = true,  // even if the flow and the step stay the same

  // The first slug begins `lag` before the run does, so the run has only its head. The latest try
  // leaves that warmer than the water that passed through it by `head_excess`.
  lag: Nanometres = 0,
  pub readonly head_share: F64 = 1.0,
  head_excess: F64 = 0.0,
}

// Cuts a run into its fittings and the plain pipe between them, from its start to its end.
fn stretches(run: Run) -> List<(Span, Section)> {
  plain = Section.of_run(run)
  var found = List<(Span, Section)>(), covered: Metres = 0
  for fitting in run.fittings.sorted_by(fitting => fitting.at_m) {
    if covered < fitting.at_m {
      found.push((Span { from_m: covered, to_m: fitting.at_m }, plain))
    }

    covered = fitting.end_m()
    span = Span { from_m: fitting.at_m, to_m: covered, fitting: fitting.name }
    found.push((span, Section.of_fitting(run, fitting)))
  }

  if covered < run.length_m {
    found.push((Span { from_m: covered, to_m: run.length_m }, plain))
  }

  found
}

// Flowing water cools along its way, so it's followed a metre at a time, or in a hundred parts.
fn divided(span: Span) -> List<Span> {
  length = span.to_m - span.from_m
  count = min(length.to_int(:up), max_segments_per_stretch)
  List.filled_by(count, at => Span {
    ..span,
    from_m: span.from_m + (length * at).div(count, :down),
    to_m: span.from_m + (length * (at + 1)).div(count, :down),
  })
}

pub fn Chain.new(run: Run, weather: Weather, has_flow: Bool) -> Chain {
  water = Water { celsius: run.water_c }
  var pieces = List<Piece>(), segments = List<Segment>()
  for (stretch, section) in stretches(run) {
    exposure = section.exposure(weather)
    spans: List<Span> = if has_flow { divided(stretch) } else { [stretch] }
    for span in spans {
      (from, to) = (nanometres(span.from_m), nanometres(span.to_m))
      segments.push(Segment { piece: pieces.size, from, to, water, next: water })
      pieces.push(Piece { span, section, exposure })
    }
  }

  Chain { pieces, segments, outlet: Discharge { celsius: run.water_c } }
}

pub fn Chain.expose(edit self, weather: Weather) {
  for edit piece in @pieces { piece.exposure = piece.section.exposure(weather) }
}

// How far apart two waters can be and still be mixed. Small differences matter most near freezing.
fn mixing_limit(a: Segment, b: Segment) -> F64 {
  0.002 + 0.005 * min(a.water.celsius, b.water.celsius)
}

// How much of that limit a run may use. Even slight mixing adds up over hours of flow, and all that
// it saves is work. So a run mixes next to nothing until it has many segments.
fn leeway_for(segment_count: Int) -> F64 { min(F64(segment_count) / many_segments, 1.0).powi(2) }

fn is_front(a: Segment, b: Segment, leeway: F64) -> Bool {
  (a.water.celsius - b.water.celsius).abs() > leeway * mixing_limit(a, b)
}

// A slug's halves are joined once their ice has melted. Outside slugs, the limit is much stricter
// than for mixing, since the water behind a front may be joined at every step.
fn can_join(a: Segment, b: Segment, slugs_end: Nanometres, leeway: F64) -> Bool {
  if a.piece != b.piece { return false }
  if b.from <= slugs_end {
    return a.is_mid_slug and a.water.ice == 0.0 and b.water.ice == 0.0
  }

  (a.water.celsius - b.water.celsius).abs() <= leeway * mixing_limit(a, b) / 8.0
    and (a.water.ice - b.water.ice).abs() <= max_ice_difference
}

fn Segment.join(edit self, next: Segment) {
  share = next.length() / (@length() + next.length())
  @water.celsius += share * (next.water.celsius - @water.celsius)
  @water.ice += share * (next.water.ice - @water.ice)
  @to = next.to
  @is_mid_slug = next.is_mid_slug
}

// Cuts slugs as far as `first_reach`, and wherever a front may get to in the next step. Joins up
// what was cut for fronts that have gone. Slugs end `lag` short of the multiples of `travel`, so a
// front that leaves one slug fills the next exactly.
fn recut(
  segments: [Segment],
  travel: Nanometres,
  first_reach: Nanometres,
  lag: Nanometres = 0,
) -> List<Segment> {
  require travel > 0

  run_end = segments[segments.size - 1].to
  leeway = leeway_for(segments.size)
  var cut = List<Segment>(), reach = first_reach
  cut.reserve(segments.size)
  for whole in segments {
    var rest = Segment { ..whole, is_mid_slug: false }
    if cut.last() is some(last) and is_front(last, rest, leeway) {
      reach = max(reach, (rest.from + travel + lag).round_up(travel) - lag)
    }

    while rest.from < reach {
      edge = (rest.from + 1 + lag).round_up(travel) - lag
      if rest.to <= edge {
        rest.is_mid_slug = rest.to < min(edge, run_end)
        break
      }

      cut.push(Segment { ..rest, to: edge })
      rest.from = edge
    }

    if edit cut.last() is some(last) and can_join(last, rest, reach, leeway) {
      last.join(rest)
    } else {
      cut.push(rest)
    }
  }

  cut
}

fn Chain.is_still(self) -> Bool { @cubic_metres_per_second == 0.0 }

// In metres. A run's fittings have its bore and its wall, so any piece will do.
fn Chain.travel(self) -> F64 {
  @pieces[0].section.travel(@cubic_metres_per_second, @seconds)
}

fn Chain.whole_travel(self) -> Nanometres {
  max(@travel() * 1e9, 1.0).floor().to_int() else panic("a flow's speed is bounded")
}

// The share of a slug that lies before the run's end, in the step that's under way.
pub fn Chain.lag_at_end(self) -> F64 {
  travel = @whole_travel()
  F64((@segments[@segments.size - 1].to + @lag) % travel) / F64(travel)
}

// Fast water can go from clear to frozen over within one slug. The mean would hide the thickest
// ice, so segments are halved where it rises steeply.
fn Chain.halve_steep_ice(edit self, travel: Nanometres) {
  for at in reverse 1..@segments.size {
    whole = @segments[at]
    if whole.water.ice - @segments[at - 1].water.ice <= steep_ice { continue }
    if whole.length() <= finest_ice_metres or whole.to - whole.from > travel { continue }
    middle = (whole.from + whole.to) / 2
    @segments[at].from = middle
    @segments.insert(at, Segment { ..whole, to: middle, is_mid_slug: true })
    @needs_recut = true
  }
}

// Cuts the run to suit the next step's flow. The inlet is always a slug, since any water may arrive
// there, and `lag_share` of that slug lies in the run before. If the flow passes through every
// segment within a step, then they're all slugs.
pub fn Chain.begin_step(
  edit self,
  cubic_metres_per_second: F64,
  seconds: F64,
  lag_share: F64 = 0.0,
) {
  is_same_step = cubic_metres_per_second == @cubic_metres_per_second and seconds == @seconds
  @cubic_metres_per_second = cubic_metres_per_second
  @seconds = seconds
  if @is_still() { return }

  travel = @whole_travel()
  lag = (lag_share * F64(travel)).floor().to_int() else panic("a share is below 1")
  if @needs_recut or not is_same_step or lag != @lag {
    @lag = lag
    @head_share = F64(travel - lag) / F64(travel)
    is_fast = @segments.all(segment => segment.to - segment.from < travel)
    first_whole_slug_end = (travel + lag).round_up(travel) - lag
    reach = if is_fast { Int.max_value() } else { first_whole_slug_end }
    @segments = recut(@segments, travel, reach, lag)
    @needs_recut = not is_fast or @segments.any(segment => segment.water.ice > 0.0)
  }

  @halve_steep_ice(travel)
}

// Works out each segment's next water from the one upstream of it, and keeps its present water.
// The last `head_share` of the water to arrive is warmer than the whole by `head_excess`.
pub fn Chain.try_step(edit self, inlet_celsius: F64, head_excess: F64 = 0.0) {
  seconds = @seconds
  if @is_still() {
    for edit segment in @segments {
      piece = @pieces[segment.piece]
      segment.next = piece.section.step(segment.water, piece.exposure, seconds, heat.still)
    }

    return
  }

  (cubic_metres_per_second, travel) = (@cubic_metres_per_second, @travel())
  var celsius = inlet_celsius, slug_length = 0.0, slug_warmth = 0.0
  var is_first_slug = true, room = 0.0, kept_celsius = 0.0
  for edit segment in @segments {
    piece = @pieces[segment.piece]
    inflow = Inflow { cubic_metres_per_second, celsius, length: segment.length() }
    leaving = min(inflow.length, travel)
    section = piece.section.keeping(1.0 - leaving / inflow.length)
    segment.next = section.step(segment.water, piece.exposure, seconds, inflow)
    celsius = segment.next.celsius

    slug_length += leaving
    slug_warmth += leaving * segment.water.celsius
    if not segment.is_mid_slug {
      // The old water leaves first, and then any new water that there isn't room for.
      if slug_length < travel { slug_warmth += (travel - slug_length) * celsius }
      room = travel - slug_length
      kept_celsius = celsius
      if is_first_slug {
        // It keeps the last to arrive. The excess shrinks with cooling, so no water is below 0 °C.
        @head_excess = head_excess
        if celsius < inlet_celsius { @head_excess *= celsius / inlet_celsius }
        slug_warmth -= slug_length * @head_excess
        kept_celsius += @head_excess
        room = @head_share * travel - slug_length
        is_first_slug = false
      }

      celsius = slug_warmth * (1.0 / travel)
      slug_length = 0.0
      slug_warmth = 0.0
    }
  }

  @outlet = Discharge { celsius, head_share: room / travel, head_celsius: kept_celsius }
}

// Whether the flow is fast, and the latest try changes some segment's water abruptly.
pub fn Chain.has_fast_front(self) -> Bool {
  if @is_still() or @travel() <= fast_metres_per_second * @seconds { return false }
  @segments.any(segment => {
    change = (segment.next.celsius - segment.water.celsius).abs()
    not segment.is_mid_slug and change > abrupt_celsius_per_second * @seconds
  })
}

// Keeps the latest try. A slug is left full of the water that reached its end.
pub fn Chain.finish_step(edit self) {
  is_still = @is_still()
  var celsius = 0.0
  for edit segment in reverse @segments {
    if is_still or not segment.is_mid_slug { celsius = segment.next.celsius }
    segment.water = Water { celsius, ice: segment.next.ice }
  }

  if is_still { return }
  for edit segment in @segments {
    segment.water.celsius += @head_excess
    if not segment.is_mid_slug { break }
  }
}
