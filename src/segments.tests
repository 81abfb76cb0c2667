import random
import ./freezing
import ./sites
import ./builders { plain_run, station_of }
import ./station { Fitting, Flow, LitresPerMinute, Name, Rate, Station }

test "the stretches cover a run with no gap" {
  fittings = [
    Fitting { name: "b", at_m: 7, length_m: 1 },
    Fitting { name: "a", at_m: 5, length_m: 2 },
  ]
  spans = stretches(Run { ..plain_run("a", "p", "q"), fittings }).map(((span, _)) => span)
  expect spans == [
    Span { from_m: 0, to_m: 5 },
    Span { from_m: 5, to_m: 7, fitting: "a" },
    Span { from_m: 7, to_m: 8, fitting: "b" },
    Span { from_m: 8, to_m: 50 },
  ]
}

data Feeding { water_c: F64, supply_c: F64, litres_per_minute: LitresPerMinute, minutes: Size }

// When a line of polyethylene first blocks, if it's given as runs of these lengths.
fn first_blockage(feeding: Feeding, lengths: [Metres]) -> Int {
  var site = station_of(List.filled_by(lengths.size, at => Run {
    ..plain_run("r{at}", "p{at}", "p{at + 1}"),
    length_m: lengths[at],
    wall_mm: 3.0,
    material: :polyethylene,
    insulation_mm: 50.0,
    water_c: feeding.water_c,
  }))

  site.weather = [Weather { from_hour: 0.0, air_c: -35.0, wind_m_per_s: 10.0 }]
  site.flows.push(Flow {
    name: "feed",
    through: site.runs.map(run => run.name),
    litres_per_minute: feeding.litres_per_minute,
    supply_c: feeding.supply_c,
    stops_after_minutes: feeding.minutes,
  })

  outlook = freezing.forecast(site, 8)
  List.filled_by(lengths.size, run => outlook.deadline(run)).min() else panic("there's a run")
}

fn kilometre_in(count: Int) -> List<Metres> { List.filled(count, Metres(1000).div(count, :down)) }

fn still_blockage(water_c: F64) -> Int {
  first_blockage(Feeding { water_c, supply_c: 0.0, litres_per_minute: 1, minutes: 0 }, [1])
}

test "a kilometre that's fed cold water blocks at the same time as one run or as many" {
  feeding = Feeding { water_c: 15.0, supply_c: 2.0, litres_per_minute: 1, minutes: 20 }
  expect first_blockage(feeding, kilometre_in(each(1, 3, 10, 64))) == 139
}

test "a little cold water in a hot pipe freezes as soon as a pipe that's full of it" {
  feeding = Feeding { water_c: 60.0, supply_c: 2.0, litres_per_minute: each(0.001, 1), minutes: 2 }
  expect first_blockage(feeding, [each(10, 1000, 100_000)]) == still_blockage(2.0)
}

test "the slowest flow in the widest pipe still brings its water in" {
  var site = station_of([Run { ..plain_run("a", "p", "q"), bore_mm: 2000.0, wall_mm: 2000.0 }])
  site.flows = [
    Flow {
      name: "f",
      through: ["a"],
      litres_per_minute: 0.001,
      supply_c: 2.0,
      stops_after_minutes: 1,
    },
  ]
  expect freezing.forecast(site, 1).fates[0] is :stays_open(worst, _) and worst.celsius < 2.0
}

test "hot water that stops short of the far end buys no time there" {
  feeding = Feeding { water_c: 2.0, supply_c: 60.0, litres_per_minute: 28, minutes: 20 }
  expect -1 <= first_blockage(feeding, kilometre_in(each(1, 10))) - still_blockage(2.0) <= 0
}

test "the coldest water isn't worn away on a long journey" {
  feeding = Feeding { water_c: 34.0, supply_c: 24.0, litres_per_minute: 1.024, minutes: 64 }
  expect -1 <= first_blockage(feeding, [60.315, 119.972, 0.112]) - still_blockage(24.0) <= 0
}

test "the coldest water isn't worn away by many joints" {
  feeding = Feeding { water_c: 60.0, supply_c: 24.0, litres_per_minute: 1, minutes: 60 }
  expect -1
    <= first_blockage(feeding, List.filled(200, Metres(0.37)) + [100]) - still_blockage(24.0)
    <= 0
}

test "the coldest water isn't worn away in a pipe that cools slowly" {
  run = Run { ..plain_run("a", "p", "q"), length_m: 400, bore_mm: 50.0, insulation_mm: 80.0 }
  var site = station_of([Run { ..run, water_c: 24.0 }])
  site.weather[0].air_c = -20.0
  unfed = freezing.forecast(site, 30).deadline(0)

  site.runs[0].water_c = 40.0
  site.flows = [
    Flow {
      name: "f",
      through: ["a"],
      litres_per_minute: 4,
      supply_c: 24.0,
      stops_after_minutes: 120,
    },
  ]
  expect -1 <= freezing.forecast(site, 30).deadline(0) - unfed <= 0
}

// Laminar water cools as still water does. So if no ice forms before the flow stops, a run's
// deadline is that of still water, counted from when its coldest water entered the line.
test "after a slow flow, each run blocks when its coldest water would have if it had stood still" (
  seed: u64,
) {
  var rng = random.new(seed)
  run = Run {
    ..plain_run("a", "p", "q"),
    length_m: Metres(rng.between(2, 100)),
    bore_mm: F64(rng.between(35, 55)),
    wall_mm: 0.0,
    insulation_mm: F64(rng.between(60, 100)),
    water_c: F64(10 * rng.between(2, 4)),
  }

  (supply_c, stop) = (F64(10 * rng.between(2, 4)), rng.between(10, 120))
  var site = station_of([run, Run { ..run, name: "b", from: "q", to: "r", water_c: supply_c }])
  site.weather[0].air_c = F64(rng.between(-40, -15))
  site.ice_limit_percent = 1
  still = freezing.forecast(site, 24)

  litres = run.bore_area() * F64(run.length_m) * 1000.0
  litres_per_minute =
    Rate.from_float(litres / (F64(rng.between(30, 80)) + 0.25), :half_even) else panic("it's small")
  site.runs[1].water_c = run.water_c
  site.flows = [
    Flow { name: "f", through: ["a", "b"], litres_per_minute, supply_c, stops_after_minutes: stop },
  ]

  fed = freezing.forecast(site, 24)
  passage = litres / F64(litres_per_minute)
  for at in 0..2 {
    // How long before the stop the supply's water reached the run's start, and its end.
    (at_start, at_end) = (F64(stop) - passage * F64(at), F64(stop) - passage * F64(at + 1))

    // A front that's within a step of either may be on either side of it.
    answers = [-0.2, 0.2].map(shift => {
      first_water = if at_end < shift { F64(still.deadline(0)) } else { 1440.0 }
      supplied = if at_start > shift { F64(still.deadline(1)) + max(at_end, 0.0) } else { 1440.0 }
      min(first_water, supplied)
    })

    expect min(answers[0], answers[1]) - 1.5
      <= F64(fed.deadline(at))
      <= max(answers[0], answers[1]) + 1.5
  }
}

test "ice that begins just before a fast run's end isn't averaged away" {
  feeding = Feeding { water_c: 34.0, supply_c: 2.0, litres_per_minute: 16.384, minutes: 128 }
  expect first_blockage(feeding, [429.19]) <= first_blockage(feeding, [400, 28, 1, 0.19]) + 1
}

// If a front is just leaving the pipe as the flow stops, a few seconds of flow are worth hours. So
// the deadline is compared with those for a minute's less and a minute's more flow too.
test "cutting a pipe into runs matters no more than a minute does" (seed: u64) {
  var rng = random.new(seed)
  feeding = Feeding {
    water_c: F64(rng.below(40)),
    supply_c: F64(rng.below(40)),
    litres_per_minute: Rate.units(1 << rng.below(16)),
    minutes: 1 << rng.below(8),
  }

  lengths =
    List.filled_by(rng.between(2, 5), _ => Metres.units(rng.between(10, 100 << rng.below(15))))
  whole = Metres.units(lengths.sum(length => length.units))
  uncut = [-1, 0, 1]
    .map(more => first_blockage(Feeding { ..feeding, minutes: feeding.minutes + more }, [whole]))
    .sorted()
  expect uncut[0] - 1 <= first_blockage(feeding, lengths) <= uncut[2] + 1
}

test "a cold plug keeps its deadline, however many runs it passes through" {
  count = each(1, 6, 12, 24, 120)
  expect freezing.forecast(sites.cold_plug(count), 4).deadline(count + 1) == 60 + 51
}

// The same station, with each run written as up to `most` runs of any lengths.
fn cut_up(site: Station, most: Int, edit rng: random.Rng) -> Station {
  var runs = List<Run>(), names = Map<Text, List<Name>>()
  for run in site.runs {
    var cuts = List.filled_by(rng.below(most), _ => rng.below(run.length_m.units / 10) * 10)
    cuts = (cuts + [0, run.length_m.units]).sorted()
    cuts.dedup()
    for at in 1..cuts.size {
      name = Name("{run.name} {at}")
      runs.push(Run { ..run, name, length_m: Metres.units(cuts[at] - cuts[at - 1]) })
      names.get_or_insert(run.name, []).push(name)
    }
  }

  flows =
    site.flows.map(flow => Flow { ..flow, through: flow.through.flat_map(name => names[name]) })
  Station { ..site, runs, flows }
}

// The plug may be much shorter than a step's flow, or much longer. The pipe may be a closed loop,
// and a second flow may join it.
test "writing a pipe as more runs doesn't move a cold plug's deadline" (seed: u64) {
  var rng = random.new(seed)
  hot = Run { ..builders.pipe("hot", "q", "r", 1, 20.0, 50.0), water_c: F64(rng.between(15, 60)) }
  litres_per_minute = Rate.units(rng.between(300, 600) << rng.below(8))
  metres_per_minute = F64(litres_per_minute) * 2.5
  minutes = rng.between(2, 4)
  length_m = Metres.from_float(metres_per_minute * F64(rng.between(5, 15)) / 10.0, :down)
    else panic("it's short")
  var site = station_of([
    Run { ..hot, name: "plug", length_m: Metres.units(rng.between(200, 5000)), water_c: 5.0 },
    Run { ..hot, length_m },
    Run { ..hot, name: "wide", length_m: length_m * 4, bore_mm: 25.0 },
  ])

  flow =
    builders.pump("pump", ["plug", "hot", "wide"], if rng.chance(0.3) { none } else { hot.water_c })
  site.flows = [Flow { ..flow, litres_per_minute, stops_after_minutes: minutes }]
  if rng.chance(0.3) {
    side = builders.pump("side", ["wide"], hot.water_c)
    site.flows.insert(0, Flow { ..side, litres_per_minute: 0.1, stops_after_minutes: minutes })
  }

  deadlines = [site, cut_up(site, 20, edit rng)].map(each => {
    outlook = freezing.forecast(each, 6)
    List.filled_by(each.runs.size, run => outlook.deadline(run)).min() else panic("there's a run")
  })

  expect (deadlines[1] - deadlines[0]).abs() <= 2
}

// If the air is as warm as the supply, all the water behind the front is alike. In a gale it isn't,
// and its 1,700 slugs have to be thinned out.
test "a front leaves no gap in its run, and the segments that it cut are joined again" {
  (air_c, most_segments) = each((40.0, 60), (-40.0, 500))
  run = Run { ..plain_run("a", "p", "q"), insulation_w_per_m_k: 0.001 }
  var chain = Chain(run, Weather { ..builders.gale, air_c }, has_flow: true)
  for _ in 0..3000 {
    chain.begin_step(2e-6, 10.0)
    chain.try_step(Inlet { celsius: 40.0 })
    chain.finish_step()

    var covered = 0
    for segment in chain.segments {
      expect covered == segment.from and segment.from < segment.to
      covered = segment.to
    }

    expect covered == nanometres(50) and chain.segments.size <= most_segments
  }

  expect chain.outlet.celsius > 35.0
}

test "hot water that melts its way along a run leaves no more segments than there were" {
  run = Run { ..plain_run("a", "p", "q"), length_m: 500, water_c: 0.0 }
  var chain = Chain(run, builders.gale, has_flow: true), counts = List<Int>()
  for step in 0..600 {
    chain.begin_step(5e-4, 10.0)
    chain.try_step(Inlet { celsius: if step < 300 { 0.0 } else { 40.0 } })
    chain.finish_step()
    counts.push(chain.segments.size)
  }

  expect counts[330] > counts[0] and counts[599] == counts[0]
}

test "a front isn't mixed into the water ahead of it when the flow changes" {
  run = Run { ..plain_run("a", "p", "q"), water_c: 0.0 }
  var chain = Chain(run, Weather { ..builders.gale, air_c: 0.0 }, has_flow: true), travelled = 0.0
  for rate in [1.0e-5, 1.1e-5] {
    chain.begin_step(rate, 10.0)
    chain.try_step(Inlet { celsius: 40.0 })
    chain.finish_step()
    travelled += chain.travel()
  }

  warmed = chain.segments.filter(segment => segment.water.celsius > 0.01)
  expect travelled <= warmed.sum(segment => segment.length()) <= travelled + chain.travel()
}

test "thick ice isn't joined with thin, even under the same water" {
  water = Water { celsius: 0.0, ice: 0.2 }
  thick = Segment { piece: 0, from: 0, to: 100, water, next: water }
  thin = Segment { ..thick, from: 100, to: 1000, water: Water { ..water, ice: 0.199 } }
  expect recut([thick, thin], 10, 10).map(segment => (segment.to, segment.water.ice))
    == [(10, 0.2), (100, 0.2), (1000, 0.199)]
}
