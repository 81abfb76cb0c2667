import math { pi }
import random
import ./heat { Inflow, Section, Water }
import ./flow_model
import ./builders { gale, plain_run, station_of }
import ./segments { Span }
import ./station { Fitting, Flow, LitresPerMinute, Metres, Name, Rate, Weather }

fn blocking_minute(site: Station, run: Int = 0) -> Int {
  :blocks(minute, _) = forecast(site, 48).fates[run] else panic("the run should block")
  minute
}

fn one_run() -> Station { station_of([plain_run("a", "p", "q")]) }

// The exact time for ice to grow inward in a 25 mm pipe of water at 0 °C (Stefan's problem).
fn minutes_to_freeze(share: F64, resistance: F64, air_c: F64) -> F64 {
  through_ice = (share + (1.0 - share) * (1.0 - share).ln()) / (4.0 * pi * 2.2)
  150_344.0 * (resistance * share + through_ice) / -air_c / 60.0
}

test "ice reaches the limit at the exact solution's time, rounded down" {
  percent = each(5, 25, 60, 99)
  var site = one_run()
  site.ice_limit_percent = percent
  site.runs[0].water_c = 0.0
  site.runs[0].insulation_mm = each(0.0, 5.0, 30.0)
  site.weather[0].wind_m_per_s = each(0.0, 15.0)

  resistance = Section.of_run(site.runs[0]).exposure(site.weather[0]).resistance
  exact = minutes_to_freeze(F64(percent) / 100.0, resistance, -40.0)
  expect exact - 1.5 < F64(blocking_minute(site)) <= exact
}

test "warm water takes the handbook's time to cool, and then the time to freeze" {
  resistance = 5.06
  cooling = 2839.2 * resistance * F64(50.0 / 40.0).ln() / 60.0
  expected = cooling + minutes_to_freeze(0.25, resistance, -40.0)
  expect F64(blocking_minute(one_run())).is_near(expected, 0.02 * expected)
}

test "mild weather at 0 °C never makes ice" {
  var site = one_run()
  site.weather[0].air_c = 0.0
  expect forecast(site, 48).fates[0] is :stays_open(worst, _) and worst.ice == 0.0
}

test "the clock starts when the cold arrives" {
  var site = one_run()
  site.weather = [Weather { ..gale, air_c: 10.0 }, Weather { ..gale, from_hour: 2.5 }]
  expect blocking_minute(site) == 150 + blocking_minute(one_run())
}

// The air is as warm as the water until the gale arrives.
fn blocking_minute_after_lull(water_c: F64, gale_hour: F64) -> Int {
  var site = station_of([Run { ..plain_run("a", "p", "q"), water_c }])
  site.weather = [Weather { ..gale, air_c: water_c }, Weather { ..gale, from_hour: gale_hour }]
  blocking_minute(site)
}

test "a gale at hour 1.1 comes just six minutes after one at hour 1" {
  expect blocking_minute_after_lull(11.0, 1.1) == blocking_minute_after_lull(11.0, 1.0) + 6
}

test "putting the cold off by whole minutes puts the deadline off by just as many" {
  for water_c in 0..12 {
    on_the_hour = blocking_minute_after_lull(F64(water_c), 1.0)
    for minute in 1..600 {
      expect blocking_minute_after_lull(F64(water_c), F64(minute) / 60.0) - minute
        == on_the_hour - 60
    }
  }
}

test "a run that has blocked stays blocked through a thaw" {
  var site = one_run()
  site.weather.push(Weather { ..gale, from_hour: 3.0, air_c: 10.0 })
  expect blocking_minute(site) == blocking_minute(one_run())
}

test "a run blocks when and where its worst fitting does" {
  var site = one_run(), bare = one_run()
  bare.runs[0].insulation_mm = 0.0
  site.runs[0].fittings = [
    Fitting { name: "union", at_m: 49.8, length_m: 0.2 },
    Fitting { name: "lagged tee", at_m: 0, length_m: 0.2, insulation_mm: 10.0 },
  ]
  expect forecast(site, 48).fates
    == [Fate.blocks(blocking_minute(bare), Span { from_m: 49.8, to_m: 50, fitting: "union" })]
}

test "a fitting with twice the surface freezes in half the time" {
  var site = one_run()
  site.runs[0].fittings = [
    Fitting { name: "valve", at_m: 5, length_m: 0.2, insulation_mm: 30.0, surface_ratio: 2.0 },
  ]
  expect (blocking_minute(site) - blocking_minute(one_run()) / 2).abs() <= 1
}

type Change = Int where 0 <= it <= 30

test "colder air, more wind or cooler water never buys time" (
  colder: Change,
  windier: Change,
  cooler: Change,
) {
  var site = one_run()
  site.weather[0].air_c -= F64(colder)
  site.weather[0].wind_m_per_s += F64(windier)
  site.runs[0].water_c -= F64(cooler) / 3.0
  expect blocking_minute(site) <= blocking_minute(one_run())
}

fn flow(through: [Name], litres_per_minute: LitresPerMinute, supply_c: F64?) -> Flow {
  name = through.join("+")
  Flow { name, through: copy through, litres_per_minute, supply_c, stops_after_minutes: 100_000 }
}

fn coldest_celsius(site: Station, run: Int) -> F64 {
  :stays_open(worst, _) = forecast(site, 6).fates[run] else panic("the run should stay open")
  worst.celsius
}

// Steady laminar flow in the plain run, which loses heat through 5.06 + 0.155 K m/W.
fn exact_outlet(inlet_c: F64, metres: F64, litres_per_minute: F64) -> F64 {
  -40.0 + (inlet_c + 40.0) * (-metres / (5.215 * 70.0 * litres_per_minute)).exp()
}

test "steady flow cools along the exact curve, through runs listed in any order" {
  var site = station_of([plain_run("b", "q", "r"), plain_run("a", "p", "q")])
  site.flows = [flow(["a", "b"], 2, 12.0)]
  expect coldest_celsius(site, 1).is_near(exact_outlet(12.0, 50.0, 2.0), 0.02)
  expect coldest_celsius(site, 0).is_near(exact_outlet(12.0, 100.0, 2.0), 0.02)
  expect forecast(site, 6).fates[0] is :stays_open(_, span)
    and span == Span { from_m: 49, to_m: 50 }
}

test "flows that join are mixed by their rates" {
  var site =
    station_of([plain_run("a", "p", "j"), plain_run("b", "q", "j"), plain_run("c", "j", "r")])
  site.flows = [flow(["a", "c"], 1, 30.0), flow(["b", "c"], 3, 6.0)]
  mixed = (exact_outlet(30.0, 50.0, 1.0) + 3.0 * exact_outlet(6.0, 50.0, 3.0)) / 4.0
  expect coldest_celsius(site, 2).is_near(exact_outlet(mixed, 50.0, 4.0), 0.05)
}

test "a loop with no supply gains no time, however fast it goes round" {
  var site = station_of([plain_run("out", "p", "q"), plain_run("back", "q", "p")])
  for edit run in site.runs { run.length_m = 5 }
  site.flows = [flow(["out", "back"], each(1, 20, 200), none)]
  expect -2 <= blocking_minute(site) - blocking_minute(one_run()) <= 0
}

// When a 40 m loop first blocks, if half of it starts at 10 °C and half at `warm_c`.
fn uneven_loop_minute(
  run_count: Int,
  litres_per_minute: LitresPerMinute,
  warm_c: F64 = 30.0,
) -> Int {
  var site = station_of(List.filled_by(run_count, at => Run {
    ..plain_run("r{at}", "p{at}", "p{(at + 1) % run_count}"),
    length_m: Metres(40).div(run_count, :down),
    water_c: if at < run_count / 2 { 10.0 } else { warm_c },
  }))

  site.flows = [
    Flow {
      ..flow(site.runs.map(run => run.name), litres_per_minute, none),
      stops_after_minutes: 40,
    },
  ]
  outlook = forecast(site, 6)
  List.filled_by(run_count, run => outlook.deadline(run)).min() else panic("there's a run")
}

test "a slow loop's warm half doesn't buy time for its cold half, however it's cut" {
  expect -1 <= uneven_loop_minute(each(2, 4, 20), 1) - blocking_minute(one_run()) <= 0
}

test "a brisk loop's warm half doesn't buy time for its cold half, as two runs or as ten" {
  expect -2 <= uneven_loop_minute(each(2, 10), 12) - blocking_minute(one_run()) <= 0
}

test "a few seconds' flow of cold water keeps its deadline when it's pushed into a hot run" {
  var site = station_of([
    Run { ..plain_run("cold", "p", "q"), length_m: 2 },
    Run { ..plain_run("hot", "q", "r"), water_c: 60.0 },
  ])
  site.flows = [Flow { ..flow(["cold", "hot"], 20, 60.0), stops_after_minutes: 1 }]
  expect -1 <= blocking_minute(site, 1) - blocking_minute(one_run()) <= 0
}

test "a fast loop is mixed at its runs' ends, but never outlasts water at its mean temperature" {
  mean = station_of([Run { ..plain_run("a", "p", "q"), water_c: 20.0 }])
  (run_count, rate) = (each(2, 4, 10, 20), each(12, 200))
  minute = uneven_loop_minute(run_count, Rate(rate))

  // Stirred water loses its heat a little faster than still water, so the cold water flows too.
  all_cold = uneven_loop_minute(run_count, Rate(rate), warm_c: 10.0)
  expect all_cold - 1 <= minute <= blocking_minute(mean)
}

test "a flow holds off the ice until it stops" {
  var site = one_run()
  site.flows = [Flow { ..flow(["a"], 200, 10.0), stops_after_minutes: 300 }]
  expect (blocking_minute(site) - 300 - blocking_minute(one_run())).abs() <= 1
  expect forecast(site, 48).off_from == [300]
}

test "a flow that stops at the fault changes nothing" {
  var site = one_run()
  site.flows = [Flow { ..flow(["a"], 200, 90.0), stops_after_minutes: 0 }]
  expect blocking_minute(site) == blocking_minute(one_run())
}

test "a blockage halts the water, so the runs upstream freeze too, but the supply stays on" {
  var site =
    station_of([plain_run("a", "p", "q"), Run { ..plain_run("b", "q", "r"), insulation_mm: 0.0 }])
  site.flows = [flow(["a", "b"], 2, 10.0)]
  first = blocking_minute(site, 1)
  expect first < blocking_minute(site, 0) <= first + 1 + blocking_minute(one_run())
  expect forecast(site, 48).off_from == [100_000]

  stopped = forecast(site, 48, [Stop { flow: 0, minute: first + 30 }])
  expect stopped.off_from == [first + 30] and stopped.fates == forecast(site, 48).fates
}

test "a blockage stops a closed loop" {
  var site =
    station_of([plain_run("a", "p", "q"), Run { ..plain_run("b", "q", "p"), insulation_mm: 0.0 }])
  site.flows = [flow(["a", "b"], 2, none)]
  expect forecast(site, 48).off_from == [blocking_minute(site, 1) + 1]
}

// Two supplies join at j and part at k, and a closed loop shares the run between those points. The
// weather changes twice, with a thaw in some stations.
fn tangled_station(seed: u64) -> Station {
  var rng = random.new(seed), runs = List<Run>()
  for name in ["pj", "qj", "jk", "kj", "kr"] {
    runs.push(Run {
      ..plain_run(name, name[..1], name[1..]),
      length_m: Metres.units(rng.between(300, 9000)),
      bore_mm: F64(rng.between(15, 40)),
      insulation_mm: F64(rng.between(2, 30)),
      water_c: F64(rng.below(20)),
      fittings: if rng.chance(0.3) {
        [Fitting { name: "tee", at_m: 0.1, length_m: 0.2 }]
      } else {
        []
      },
    })
  }

  rng.shuffle(edit runs)
  var site = station_of(runs)
  site.weather.push(Weather {
    from_hour: 0.125,
    air_c: F64(rng.between(-20, 30)),
    wind_m_per_s: 9.0,
  })

  site.weather.push(Weather { from_hour: 0.25, air_c: -60.0, wind_m_per_s: F64(rng.below(20)) })
  site.flows = [
    flow(["pj", "jk", "kr"], 1, F64(rng.below(5))),
    flow(["qj", "jk"], 1, F64(rng.below(60))),
    flow(["jk", "kj"], 1, none),
  ]
  for edit each in site.flows {
    each.litres_per_minute = Rate.units(25 << rng.below(11))
    each.stops_after_minutes = rng.below(40)
  }

  site
}

test "a run that shares no flow with the others has no bearing on them" (seed: u64) {
  site = tangled_station(seed)
  apart = Station { ..one_run(), weather: site.weather, flows: [flow(["a"], 3, 1.0)] }
  both = Station { ..site, runs: apart.runs + site.runs, flows: site.flows + apart.flows }
  (tangle, alone, together) = (forecast(site, 1), forecast(apart, 1), forecast(both, 1))
  expect together.fates == alone.fates + tangle.fates
  expect together.off_from == tangle.off_from + alone.off_from
}

test "a stop is just like an earlier stops_after_minutes, whatever was forecast before" (
  seed: u64,
) {
  tangle = tangled_station(seed)
  site = Station {
    ..tangle,
    runs: tangle.runs + one_run().runs,
    flows: [flow(["a"], 30, 1.0)] + tangle.flows,
  }

  var rng = random.new(seed), forecaster = Forecaster(site, 1)
  var rewritten = copy site, stops = List<Stop>()
  for at in [1 + rng.below(3), 0] {
    minute = rng.below(30)
    stops.push(Stop { flow: at, minute })
    rewritten.flows[at].stops_after_minutes = min(minute, site.flows[at].stops_after_minutes)
    expect forecaster.outlook(stops) == forecast(rewritten, 1)
  }
}

test "a run that's left alone once its flows stop meets its forecast fate" (seed: u64) {
  site = tangled_station(seed)
  outlook = forecast(site, 2)
  conditions = Conditions { weather: site.weather, ice_limit: 0.25, last_minute: 120 }
  for run, found in outlook.still_runs {
    stopped = found else {
      expect outlook.off_from.any(minute => outlook.deadline(run) <= minute)
      continue
    }

    var still = copy stopped.value
    _ = still.wait_until(120, conditions)
    match still.fate() {
      :blocks(minute, _) => expect (minute - outlook.deadline(run)).abs() <= 1
      :stays_open(_, _) => expect outlook.deadline(run) >= 119
    }
  }
}

test "a stop never makes a flow last longer" {
  var site = one_run()
  site.flows = [Flow { ..flow(["a"], 200, 10.0), stops_after_minutes: 30 }]
  expect forecast(site, 6, [Stop { flow: 0, minute: 29 }]).off_from == [29]
  expect forecast(site, 6, [Stop { flow: 0, minute: 31 }]) == forecast(site, 6)
}

// The joules in the whole station, counted from liquid water at 0 °C.
fn stored_heat(site: Station, simulation: Simulation) -> F64 {
  var joules = 0.0
  for at, run in site.runs {
    bore = pi * (run.bore_mm / 2000.0).powi(2)
    wall = pi * (run.bore_mm / 2000.0 + run.wall_mm / 1000.0).powi(2) - bore
    per_degree = bore * 4.2e6 + wall * run.material.heat_capacity
    for segment in simulation.runs[at].chain.segments {
      joules += segment.length()
        * (per_degree * segment.water.celsius - bore * 917.0 * 334_000.0 * segment.water.ice)
    }
  }

  joules
}

// The flows that run in the next step, going by the station file and by which runs have blocked.
fn running_flows(site: Station, simulation: Simulation) -> List<Flow> {
  site.flows.filter(each => {
    simulation.second < each.stops_after_minutes * 60
      and each.through.all(name => simulation.runs[site.run_index(name)].blocked_second is none)
  })
}

// The joules that the supplies brought in during a step, less those that left at their far ends.
fn supplied_heat(site: Station, before: Simulation, after: Simulation) -> F64 {
  seconds = F64(after.second - before.second)
  var joules = 0.0
  for each in running_flows(site, before) {
    supply_c = each.supply_c else continue
    last = after.runs[site.run_index(each.through[each.through.size - 1])]
    joules += seconds * 70.0 * F64(each.litres_per_minute) * (supply_c - last.chain.outlet.celsius)
  }

  joules
}

fn mean_water(chain: Chain, from: Int, to: Int) -> Water {
  var mean = Water { celsius: 0.0 }
  for each in chain.segments {
    share = F64(max(min(each.to, to) - max(each.from, from), 0)) / F64(to - from)
    mean.celsius += share * each.water.celsius
    mean.ice += share * each.water.ice
  }

  mean
}

// The joules that the air took during a step, from the temperature of each segment's wall. A run
// that has blocked is no longer followed, so it has to keep the heat that it had.
fn heat_to_air(site: Station, before: Simulation, after: Simulation) -> F64 {
  seconds = F64(after.second - before.second)
  weather = site.weather.last_where(each => each.from_hour * 3600.0 <= F64(before.second))
    else panic("the weather begins at hour 0")
  flows = running_flows(site, before)
  var joules = 0.0
  for index, run in site.runs {
    if before.runs[index].blocked_second is not none { continue }
    rate = flows.filter(each => each.through.has(run.name)).sum(each => F64(each.litres_per_minute))
    inflow = Inflow { cubic_metres_per_second: rate / 60_000.0, celsius: 0.0, length: 1.0 }
    chain = after.runs[index].chain
    for segment in chain.segments {
      section = chain.pieces[segment.piece].section
      water = mean_water(before.runs[index].chain, segment.from, segment.to)
      (ice, exposure) = (water.ice, section.exposure(weather))
      film = section.film(ice, inflow)
      resistance = if ice == 0.0 {
        section.resistance(water, exposure, film)
      } else {
        exposure.resistance - (1.0 - ice).ln() / (4.0 * pi * 2.2)
      }

      melting_watts = ice * run.bore_area() * 917.0 * 334_000.0 / seconds
      wall_c = if segment.next.ice > 0.0 {
        0.0
      } else {
        (film * segment.next.celsius + weather.air_c / resistance - melting_watts)
          / (film + 1.0 / resistance)
      }

      joules += seconds * segment.length() * (wall_c - weather.air_c) / resistance
    }
  }

  joules
}

test "a whole station neither makes nor loses heat, as flows join, loop and stop" (seed: u64) {
  site = tangled_station(seed)
  var simulation = Simulation(site, 48)
  var expected = stored_heat(site, simulation)
  while simulation.second < 1800 {
    before = simulation
    simulation.step()
    expected += supplied_heat(site, before, simulation) - heat_to_air(site, before, simulation)
    expect stored_heat(site, simulation).is_near(expected, 0.01)
  }
}

// Nothing shorter than a step can be told apart, so the model's flow also stops a step sooner and a
// step later. The seeds are fixed, since about one line in 1,000 meets a limit that README.md
// lists.
test "each run's deadline is that of a plain model that never mixes, to within a minute" {
  set_time_limit(120s)
  var late_count = 0
  for seed in 0..100 {
    site = flow_model.sample_line(u64(seed))
    var simulation = Simulation(site, 48)
    while simulation.runs.any(run => run.blocked_second is none) { simulation.step() }

    stop = simulation.stop_seconds[0]
    answers = [-10, 0, 10].map(shift => flow_model.blocking_seconds(site, [stop + shift]))
    for at, run in simulation.runs {
      seconds = answers.map(answer => answer[at]).sorted()
      :blocks(minute, _) = run.fate() else panic("it has blocked")
      if minute * 60 > seconds[2] + 10 { late_count += 1 }
      expect seconds[0] - 90 <= minute * 60 <= seconds[2] + 60
    }
  }

  expect late_count <= 1
}

// Here a front is often just at a run's end as the flows stop, and rounding the lengths to
// millimetres can leave a sliver of its water on the other side. That may only cost time, so a
// deadline may be as early as the model's with the two flows' stops moved by any of these ticks.
const equal_shifts: List<[Int; 2]> = [[0, 0], [-1, -1], [1, 1]]
const all_shifts: List<[Int; 2]> = equal_shifts + [[-1, 0], [0, -1]]

// The first shift has to move neither stop, since it bounds how late a deadline may be.
fn expect_junction_deadlines(seed: u64, shifts: [[Int; 2]]) {
  site = flow_model.sample_junction(seed)
  answers = shifts.map(ticks => {
    stops = List.filled_by(2, at => {
      site.flows[at].stops_after_minutes * 60 + ticks[at] * flow_model.tick_seconds
    })

    flow_model.blocking_seconds(site, stops)
  })

  outlook = forecast(site, 8)
  for run, seconds in answers[0] {
    earliest = answers.min_by(answer => answer[run]) else panic("there's an answer")
    expect earliest[run] - 90 <= outlook.deadline(run) * 60 <= seconds + 60
  }
}

test "where flows join and loop through short runs, no deadline is past the plain model's" (
  seed: u64,
) {
  expect_junction_deadlines(seed, all_shifts)
}

test "at a hundred fixed junctions, no deadline is earlier than moving both stops together allows" {
  set_time_limit(120s)
  for seed in 0..=100 {
    if seed != loop_sliver_seed { expect_junction_deadlines(u64(seed), equal_shifts) }
  }
}

test "at a junction, a sliver of water may be left by just the flow that stops last" {
  expect_junction_deadlines(8133515653027617083, all_shifts)
}

// This station's supply never runs. Moving both stops later would start it, and warm the sliver.
const loop_sliver_seed = 55

test "at a junction, a loop that runs by itself may push a sliver into its next run" {
  expect_junction_deadlines(loop_sliver_seed, [[0, 0], [0, 1]])
}
