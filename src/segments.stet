// Cuts one run into segments, and passes water along them.
//
// A segment mixes the water that enters it with its own. That's only safe if the two are nearly as
// warm as each other: a metre of cold water would be lost in ten metres of warm, and the deadline
// would be late. So at a front between two waters, segments are cut into slugs. A slug holds one
// step's flow, and its water is pushed out by the water behind it, without mixing. A slug may lie
// across the joint of two runs, as joint.stet explains.
import ./heat { Exposure, Inflow, Section, Water }
import ./joint { Discharge, Head, Inlet }
import ./station { Metres, Run, Weather }

const max_segments_per_stretch = 100
const max_ice_difference = 0.0005  // between segments that are joined again
const steep_ice = 0.005            // a rise from one segment to the next
const finest_ice_metres = 0.1
const fast_metres_per_second = 0.05
const abrupt_celsius_per_second = 0.2  // well over what cutting and joining segments can cause

// The next four figures aren't physics. They trade accuracy for speed, and were set by trial. After
// changing one, see that no deadline comes out late in segments.tests and freezing.tests.

// Two waters may be mixed if they differ by this share of the colder's temperature, which moves the
// time that it takes to reach 0 °C by no more than that share.
const mixing_share = 0.005

// At 0 °C that share is nothing, so this much is allowed too. It's the heat of 0.003% ice.
const mixing_floor_celsius = 0.002

// A run may use all of that limit once it has this many segments, which is ten times what a stretch
// begins with. When every run could, 83 of 711 made-up lines were over a minute late.
const many_segments = 1000.0

// Segments are only joined within this share of the limit. The water behind a front may be joined
// at every step, so the little that each join mixes adds up.
const joining_share = 1.0 / 8.0

// Where a segment is on its run.
pub data Span { from_m: Metres, to_m: Metres, fitting: Text? = none }

// A distance along a run. It's whole, so that cuts never leave a gap or a sliver. The slowest flow
// in the widest pipe goes a little under one in a second.
type Nanometres = Int

fn nanometres(distance: Metres) -> Nanometres { distance.units * 1_000_000 }

// A length of a run that has one cross-section. The report names these, and they never change.
pub data Piece { span: Span, section: Section, exposure: Exposure }

// As much of a piece as has the same water throughout.
pub data Segment {
  piece: Size,
  from: Nanometres,
  to: Nanometres,
  is_mid_slug: Bool = false,  // whether the next segment is in the same slug
  water: Water,
  next: Water,  // the latest try at the step that's under way
}

pub fn Segment.length(self) -> F64 { F64(@to - @from) * 1e-9 }

// A run's segments, from its start to its end.
pub type Chain {
  pub readonly pieces: List<Piece>,
  pub readonly segments: List<Segment>,
  pub readonly head: Head = Head {},
  pub readonly outlet: Discharge,  // in the latest try
  cubic_metres_per_second: F64 = 0.0,
  seconds: F64 = 0.0,        // of the step that's under way
  needs_recut: Bool = true,  // even if the flow and the step stay the same
}

// Cuts a run into its fittings and the plain pipe between them, from its start to its end.
fn stretches(run: Run) -> List<(Span, Section)> {
  plain = Section.of_run(run)
  var found = List<(Span, Section)>(), covered: Metres = 0
  for fitting in run.fittings.sorted_by(fitting => fitting.at_m) {
    if covered < fitting.at_m {
      found.push((Span { from_m: covered, to_m: fitting.at_m }, plain))
    }

    covered = fitting.end_m()
    span = Span { from_m: fitting.at_m, to_m: covered, fitting: fitting.name }
    found.push((span, Section.of_fitting(run, fitting)))
  }

  if covered < run.length_m {
    found.push((Span { from_m: covered, to_m: run.length_m }, plain))
  }

  found
}

// Flowing water cools along its way, so it's followed a metre at a time, or in a hundred parts.
fn divided(span: Span) -> List<Span> {
  length = span.to_m - span.from_m
  count = min(length.to_int(:up), max_segments_per_stretch)
  List.filled_by(count, at => Span {
    ..span,
    from_m: span.from_m + (length * at).div(count, :down),
    to_m: span.from_m + (length * (at + 1)).div(count, :down),
  })
}

pub fn Chain.new(run: Run, weather: Weather, has_flow: Bool) -> Chain {
  water = Water { celsius: run.water_c }
  var pieces = List<Piece>(), segments = List<Segment>()
  for (stretch, section) in stretches(run) {
    exposure = section.exposure(weather)
    spans: List<Span> = if has_flow { divided(stretch) } else { [stretch] }
    for span in spans {
      (from, to) = (nanometres(span.from_m), nanometres(span.to_m))
      segments.push(Segment { piece: pieces.size, from, to, water, next: water })
      pieces.push(Piece { span, section, exposure })
    }
  }

  Chain { pieces, segments, outlet: Discharge { celsius: run.water_c } }
}

pub fn Chain.expose(edit self, weather: Weather) {
  for edit piece in @pieces { piece.exposure = piece.section.exposure(weather) }
}

// How far apart two waters can be and still be mixed. Small differences matter most near freezing.
fn mixing_limit(a: Segment, b: Segment) -> F64 {
  mixing_floor_celsius + mixing_share * min(a.water.celsius, b.water.celsius)
}

// How much of that limit a run may use. Even slight mixing adds up over hours of flow, and all that
// it saves is work. So a run mixes next to nothing until it has many segments.
fn leeway_for(segment_count: Int) -> F64 { min(F64(segment_count) / many_segments, 1.0).powi(2) }

fn is_front(a: Segment, b: Segment, leeway: F64) -> Bool {
  (a.water.celsius - b.water.celsius).abs() > leeway * mixing_limit(a, b)
}

// A slug's halves are joined once their ice has melted, and other segments once they're alike.
fn can_join(a: Segment, b: Segment, slugs_end: Nanometres, leeway: F64) -> Bool {
  if a.piece != b.piece { return false }
  if b.from <= slugs_end {
    return a.is_mid_slug and a.water.ice == 0.0 and b.water.ice == 0.0
  }

  (a.water.celsius - b.water.celsius).abs() <= leeway * mixing_limit(a, b) * joining_share
    and (a.water.ice - b.water.ice).abs() <= max_ice_difference
}

fn Segment.join(edit self, next: Segment) {
  share = next.length() / (@length() + next.length())
  @water.celsius += share * (next.water.celsius - @water.celsius)
  @water.ice += share * (next.water.ice - @water.ice)
  @to = next.to
  @is_mid_slug = next.is_mid_slug
}

// Cuts slugs as far as `first_reach`, and wherever a front may get to in the next step. Joins up
// what was cut for fronts that have gone. Slugs end `lag` short of the multiples of `travel`, so a
// front that leaves one slug fills the next exactly.
fn recut(
  segments: [Segment],
  travel: Nanometres,
  first_reach: Nanometres,
  lag: Nanometres = 0,
) -> List<Segment> {
  require travel > 0

  run_end = segments[segments.size - 1].to
  leeway = leeway_for(segments.size)
  var cut = List<Segment>(), reach = first_reach
  cut.reserve(segments.size)
  for whole in segments {
    var rest = Segment { ..whole, is_mid_slug: false }
    if cut.last() is some(last) and is_front(last, rest, leeway) {
      reach = max(reach, (rest.from + travel + lag).round_up(travel) - lag)
    }

    while rest.from < reach {
      edge = (rest.from + 1 + lag).round_up(travel) - lag
      if rest.to <= edge {
        rest.is_mid_slug = rest.to < min(edge, run_end)
        break
      }

      cut.push(Segment { ..rest, to: edge })
      rest.from = edge
    }

    if edit cut.last() is some(last) and can_join(last, rest, reach, leeway) {
      last.join(rest)
    } else {
      cut.push(rest)
    }
  }

  cut
}

fn Chain.is_still(self) -> Bool { @cubic_metres_per_second == 0.0 }

// In metres. A run's fittings have its bore and its wall, so any piece will do.
fn Chain.travel(self) -> F64 {
  @pieces[0].section.travel(@cubic_metres_per_second, @seconds)
}

fn Chain.whole_travel(self) -> Nanometres {
  max(@travel() * 1e9, 1.0).floor().to_int() else panic("a flow's speed is bounded")
}

// The share of a slug that lies before the run's end, in the step that's under way.
pub fn Chain.lag_at_end(self) -> F64 {
  travel = @whole_travel()
  F64((@segments[@segments.size - 1].to + @head.lag_nanometres) % travel) / F64(travel)
}

// Fast water can go from clear to frozen over within one slug. The mean would hide the thickest
// ice, so segments are halved where it rises steeply.
fn Chain.halve_steep_ice(edit self, travel: Nanometres) {
  for at in reverse 1..@segments.size {
    whole = @segments[at]
    if whole.water.ice - @segments[at - 1].water.ice <= steep_ice { continue }
    if whole.length() <= finest_ice_metres or whole.to - whole.from > travel { continue }
    middle = (whole.from + whole.to) / 2
    @segments[at].from = middle
    @segments.insert(at, Segment { ..whole, to: middle, is_mid_slug: true })
    @needs_recut = true
  }
}

// Cuts the run to suit the next step's flow. The inlet is always a slug, since any water may arrive
// there, and `lag_share` of that slug lies in the run before. If the flow passes through every
// segment within a step, then they're all slugs.
pub fn Chain.begin_step(
  edit self,
  cubic_metres_per_second: F64,
  seconds: F64,
  lag_share: F64 = 0.0,
) {
  is_same_step = cubic_metres_per_second == @cubic_metres_per_second and seconds == @seconds
  @cubic_metres_per_second = cubic_metres_per_second
  @seconds = seconds
  if @is_still() { return }

  travel = @whole_travel()
  lag = (lag_share * F64(travel)).floor().to_int() else panic("a share is below 1")
  if @needs_recut or not is_same_step or lag != @head.lag_nanometres {
    @head = Head { lag_nanometres: lag, share: F64(travel - lag) / F64(travel) }
    is_fast = @segments.all(segment => segment.to - segment.from < travel)
    first_whole_slug_end = (travel + lag).round_up(travel) - lag
    reach = if is_fast { Int.max_value() } else { first_whole_slug_end }
    @segments = recut(@segments, travel, reach, lag)
    @needs_recut = not is_fast or @segments.any(segment => segment.water.ice > 0.0)
  }

  @halve_steep_ice(travel)
}

// Works out each segment's next water from the one upstream of it, and keeps its present water.
pub fn Chain.try_step(edit self, inlet: Inlet) {
  if @is_still() { return @try_still_step() }

  travel = @travel()
  var slug = @try_slug(0, inlet.celsius, travel)
  @head.excess = inlet.excess_at(slug.celsius)
  slug.cut_to(@head)
  while slug.end < @segments.size { slug = @try_slug(slug.end, slug.leaving_celsius(), travel) }
  @outlet = slug.discharge()
}

inline fn Chain.try_still_step(edit self) {
  seconds = @seconds
  for edit segment in @segments {
    piece = @pieces[segment.piece]
    segment.next = piece.section.step(segment.water, piece.exposure, seconds, heat.still)
  }
}

// What a step does to one slug. A segment that's longer than a slug counts as one, which passes on
// only a step's flow of its water. Lengths are in metres.
data Slug {
  end: Size,                  // the first segment after it
  travel: F64,                // the length of a step's flow
  share: F64 = 1.0,           // of that, which lies past the run's start
  length: F64 = 0.0,          // of the old water that leaves it
  celsius: F64,               // of the water that it's left with
  leaving_warmth: F64 = 0.0,  // of all that leaves it, as length times temperature
}

fn Slug.leaving_celsius(self) -> F64 { @leaving_warmth * (1.0 / @travel) }

// A run has only the head of its first slug. That keeps the last water to arrive, so any warmth
// that it keeps above the mean is missing from what leaves.
fn Slug.cut_to(edit self, head: Head) {
  @share = head.share
  @celsius += head.excess
  @leaving_warmth -= @length * head.excess
}

// For a run's last slug. The part of it that the run has no room for is a head in the next run.
fn Slug.discharge(self) -> Discharge {
  Discharge {
    celsius: @leaving_celsius(),
    head_share: (@share * @travel - @length) / @travel,
    head_celsius: @celsius,
  }
}

// Passes water through the slug that begins at this segment.
inline fn Chain.try_slug(edit self, first: Size, arriving_celsius: F64, travel: F64) -> Slug {
  (cubic_metres_per_second, seconds) = (@cubic_metres_per_second, @seconds)
  var slug = Slug { end: first, travel, celsius: arriving_celsius }
  loop {
    edit segment = @segments[slug.end]
    piece = @pieces[segment.piece]
    inflow = Inflow { cubic_metres_per_second, celsius: slug.celsius, length: segment.length() }
    leaving = min(inflow.length, travel)
    section = piece.section.keeping(1.0 - leaving / inflow.length)
    segment.next = section.step(segment.water, piece.exposure, seconds, inflow)

    slug.end += 1
    slug.length += leaving
    slug.celsius = segment.next.celsius
    slug.leaving_warmth += leaving * segment.water.celsius
    if not segment.is_mid_slug { break }
  }

  // The old water leaves first, and then any new water that there isn't room for.
  if slug.length < travel { slug.leaving_warmth += (travel - slug.length) * slug.celsius }
  slug
}

// Whether the flow is fast, and the latest try changes some segment's water abruptly.
pub fn Chain.has_fast_front(self) -> Bool {
  if @is_still() or @travel() <= fast_metres_per_second * @seconds { return false }
  @segments.any(segment => {
    change = (segment.next.celsius - segment.water.celsius).abs()
    not segment.is_mid_slug and change > abrupt_celsius_per_second * @seconds
  })
}

// Keeps the latest try. A slug is left full of the water that reached its end, and the head gets
// its excess too.
pub fn Chain.finish_step(edit self) {
  is_still = @is_still()
  var celsius = 0.0
  for edit segment in reverse @segments {
    if is_still or not segment.is_mid_slug { celsius = segment.next.celsius }
    segment.water = Water { celsius, ice: segment.next.ice }
  }

  if is_still { return }
  for edit segment in @segments {
    segment.water.celsius += @head.excess
    if not segment.is_mid_slug { break }
  }
}
