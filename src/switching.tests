import random
import ./builders
import ./draining_model
import ./sites
import ./station {
  Fitting, Flow, Height, Length, Point, Rate, Station, Switch, Technician, Valve, Walk, Weather,
}

// Each valve has two short runs above it, and some are joined to the valve before. The flows may be
// warm, cold or closed loops, and may share a run. Some stations have a thaw.
fn sample_station(seed: Int, valve_count: Int, flow_count: Int) -> Station {
  var rng = random.new(u64(seed))
  var site = Station {
    weather: [builders.breeze],
    points: [Point { name: "plant", height_m: 0 }],
    runs: [],
    valves: [],
    walks: [],
    technician: Technician { at: "plant", ready_after_minutes: rng.below(4) },
  }

  if rng.chance(0.2) {
    site.weather.push(Weather { from_hour: 1.0, air_c: 3.0, wind_m_per_s: 5.0 })
  }

  for n in 0..valve_count {
    for (name, height) in [("low{n}", 0), ("high{n}", 1)] {
      site.points.push(Point { name, height_m: Height(height) })
      site.walks.push(Walk { from: "plant", to: name, minutes: rng.below(8) })
    }

    top = if rng.chance(0.2) { max(n - 1, 0) } else { n }
    for (name, from, to) in [("down{n}", "high{n}", "low{n}"), ("up{n}", "low{n}", "high{top}")] {
      var run = builders.pipe(name, from, to, 2, 20.0, F64(rng.between(8, 45)))
      run.water_c = [1.0, 6.0, 30.0][rng.below(3)]
      if rng.chance(0.3) {
        run.fittings = [
          Fitting { name: "tee", at_m: 0, length_m: 0.2, insulation_mm: F64(rng.below(8)) },
        ]
      }

      site.runs.push(run)
    }

    site.valves.push(Valve {
      name: "v{n}",
      at: "low{n}",
      work_minutes: rng.below(30),
      litres_per_minute: 1,
    })
  }

  for at in 0..flow_count {
    n = rng.below(flow_count)
    is_loop = site.runs[2 * n + 1].to == "high{n}" and rng.chance(0.3)
    site.flows.push(Flow {
      name: "f{at}",
      through: if is_loop or rng.chance(0.3) { ["down{n}", "up{n}"] } else { ["down{n}"] },
      litres_per_minute: 6,
      supply_c: if is_loop { none } else { [0.0, 6.0, 60.0][rng.below(3)] },
      stops_after_minutes: if rng.chance(0.3) { rng.below(90) } else { 9999 },
      switch: Switch {
        at: site.points[rng.below(site.points.size)].name,
        work_minutes: rng.below(4),
      },
    })
  }

  site
}

const sample_hours = 3

data Progress { point: Size, now: Int, stops: Int = 0, saved: List<Int> = [], dues: List<Int> = [] }

// Tries every order, with none of the search's or the round's code, and gives the fewest lost runs
// and stops, and whether those mean leaving deadline order. A stop is written into the station as
// its flow's `stops_after_minutes`.
fn least_loss(
  site: Station,
  survey: Survey,
  would_block: [Bool],
  so_far: Progress,
) -> (Int, Int, Bool) {
  full = List.filled_by(site.runs.size, run => run).filter(run => not so_far.saved.has(run))
  lost = full.filter(run => survey.is_forecast_to_block[run])
  var least = (
    if lost.all(run => would_block[run]) { lost.size } else { 99 },
    so_far.stops,
    not so_far.dues.is_sorted(),
  )
  for outlet in survey.outlets {
    start = max(so_far.now + (outlet.walk_minutes[so_far.point] else continue), outlet.open_from)
    water = full.sum(run => Int(outlet.millilitres[run]))
    now = start + outlet.work_minutes + water.ceil_div(outlet.millilitres_per_minute)
    in_time = full.filter(run => outlet.cutoffs[run] is some(cutoff) and now < cutoff)
    due = in_time.filter_map(run => outlet.cutoffs[run]).min() else continue
    next = Progress {
      ..so_far,
      point: outlet.point,
      now,
      saved: so_far.saved + in_time,
      dues: so_far.dues + [due],
    }

    least = min(least, least_loss(site, survey, would_block, next))
  }

  for flow, found in survey.shutoffs {
    shutoff = found else continue
    now = so_far.now + (shutoff.walk_minutes[so_far.point] else continue) + shutoff.work_minutes
    if now >= shutoff.off_from { continue }
    var stopped = copy site
    stopped.flows[flow].stops_after_minutes = now
    moved = Survey(stopped, freezing.forecast(stopped, sample_hours))
    next = Progress { ..so_far, point: shutoff.point, now, stops: so_far.stops + 1 }
    least = min(least, least_loss(stopped, moved, would_block, next))
  }

  least
}

fn best_of_all_orders(site: Station) -> (Int, Int, Bool) {
  survey = Survey(site, freezing.forecast(site, sample_hours))
  least_loss(site, survey, survey.is_forecast_to_block, Progress {
    point: survey.start_point,
    now: survey.ready_at,
  })
}

data Outcome {
  tasks: List<Task>,
  plain_tasks: List<Task>,
  lost: Int,
  stops: Int,
  is_in_order: Bool,
  is_best: Bool,
}

fn outcome_of(site: Station, hours: Int = sample_hours, budget: Budget = Budget {}) -> Outcome {
  var forecaster = Forecaster(site, hours)
  left_on = survey_with(edit forecaster, [])
  plain = planner.plan(left_on)
  Choice { proposal, is_best } = choose(edit forecaster, plain, budget)
  moved = survey_with(edit forecaster, proposal.stops)
  round = proposal.checked_round(moved, plain.round)
  Outcome {
    tasks: proposal.tasks,
    plain_tasks: Proposal.of(plain.round).tasks,
    lost: round.lost_count(),
    stops: proposal.stops.size,
    is_in_order: ordering.is_in_deadline_order(round),
    is_best,
  }
}

test "with four valves and two switches, the round is the best of all, whatever the budget" {
  set_time_limit(120s)
  var by_stops = [0, 0, 0], late_stops = 0
  for seed in 0..150 {
    site = sample_station(seed, 4, 2)
    found = outcome_of(site, budget: Budget { looks: 0, steps: 0 })
    expect (seed, (found.lost, found.stops, not found.is_in_order))
      == (seed, best_of_all_orders(site))
    expect found.is_best
    if found.stops == 0 { expect found.tasks == found.plain_tasks }
    by_stops[found.stops] += 1
    if found.stops > 0 and found.tasks[0] is :drain(_) { late_stops += 1 }
  }

  expect by_stops.all(count => count >= 10) and late_stops >= 10
}

// A tree whose drainings chill its pipes, with a pump in each of two runs.
fn pumped_tree(seed: Int) -> Station {
  var site = draining_model.sample_tree(seed), rng = random.new(u64(seed))
  site.flows = List.filled_by(2, at => Flow {
    ..builders.pump("f{at}", [site.runs[rng.below(6)].name], [0.0, 6.0, 60.0][rng.below(3)]),
    litres_per_minute: 2,
    stops_after_minutes: if rng.chance(0.4) { rng.below(60) } else { 9999 },
    switch: Switch { at: site.points[rng.below(7)].name, work_minutes: rng.below(4) },
  })

  site
}

// The fewest lost runs and stops of every round that begins with these tasks. What each draining
// saves is the round's own answer, which planner.tests compares with a plain model's.
fn least_chilled_loss(
  edit forecaster: Forecaster,
  would_block: [Bool],
  start: Proposal,
) -> (Int, Int) {
  survey = survey_with(edit forecaster, start.stops)
  round = Round.of(survey, start.tasks)
  lost = List.filled_by(would_block.size, run => run).filter(run => round.loses(run))
  var least = (if lost.all(run => would_block[run]) { lost.size } else { 99 }, start.stops.size)
  for task in [Task.drain(0), :drain(1), :drain(2), :drain(3), :stop(0), :stop(1)] {
    longer = Round.of(survey, start.tasks + [task])
    if longer.jobs.size == round.jobs.size { continue }
    if task is :stop(flow)
        and survey.shutoffs[flow] is some(shutoff)
        and longer.free_at() >= shutoff.off_from {
      continue
    }

    least = min(least, least_chilled_loss(edit forecaster, would_block, Proposal.of(longer)))
  }

  least
}

test "with stops and chilling together, the round is still the best of all" {
  set_time_limit(120s)
  var stopped_count = 0
  for seed in 0..100 {
    site = pumped_tree(seed)
    found = outcome_of(site)
    var forecaster = Forecaster(site, sample_hours)
    would_block = survey_with(edit forecaster, []).is_forecast_to_block
    least = least_chilled_loss(edit forecaster, would_block, Proposal { tasks: [], stops: [] })
    expect (seed, (found.lost, found.stops), found.is_best) == (seed, least, true)
    if found.stops > 0 { stopped_count += 1 }
  }

  expect stopped_count >= 15
}

test "a flow that only chills its pipe is stopped, though there's no valve" {
  var site = sites.fed_main(50.0)
  site.runs = [
    builders.pipe("main", "plant", "dip", 60, 40.0, 50.0),
    builders.pipe("on", "dip", "lab", 5, 40.0, 50.0),
  ]
  for edit run in site.runs { run.water_c = 60.0 }
  site.flows = [Flow { ..builders.pump("pump", ["main", "on"], 0.0), litres_per_minute: 3 }]
  site.valves = []
  found = outcome_of(site, 6)
  expect found.tasks == [Task.stop(0)] and found.lost == 1
}

// The hot supply takes half an hour to reach the union, which then lasts long enough to be drained.
fn warming_main() -> Station {
  var site = sites.fed_main(20.0)
  site.runs.truncate(1)
  site.flows[0].supply_c = 80.0
  site.flows[0].litres_per_minute = 3
  site.flows[0].stops_after_minutes = 300
  site.valves[0].work_minutes = 200
  site.runs.push(builders.pipe("spur", "dip", "lab", 5, 40.0, 50.0))
  site
}

test "a run that won't block is drained to put off a stop, but only if that saves more" {
  var site = warming_main()
  expect outcome_of(site, 6).lost == 1

  builders.add_point(edit site, "tank", 4)
  builders.add_drain(edit site, "hydrant", 30)
  site.runs.push(builders.pipe("fire main", "tank", "hydrant", 5, 150.0, 100.0))
  expect outcome_of(site, 6).tasks == [Task.drain(1), :stop(0), :drain(0)]
  expect outcome_of(site, 6).lost == 0 and not outcome_of(site, 6).is_in_order

  site.valves[0].work_minutes = 100
  expect outcome_of(site, 6).tasks == [Task.stop(0), :drain(0)]
}

test "deadline order goes by the draining jobs, wherever the stop comes among them" {
  var site = sites.main_and_garage()
  site.runs[2].insulation_mm = each(8.0, 12.0, 20.0, 50.0)
  found = outcome_of(site)
  expect found.stops == 1 and found.lost == 0 and found.is_in_order
}

// `outcome_of` panics if a round breaks a rule of proposal.stet.
test "a larger search that's cut short is still safe, and owns up if it may have lost more" {
  set_time_limit(120s)
  var worse_count = 0
  for seed in 0..25 {
    site = sample_station(seed, 4, 3)
    (lost, stops, _) = best_of_all_orders(site)
    full = outcome_of(site)
    expect (seed, full.lost, full.stops, full.is_best) == (seed, lost, stops, true)
    for budget in [Budget { looks: 0 }, Budget { looks: 30_000 }, Budget { steps: 0 }] {
      hurried = outcome_of(site, budget: budget)
      expect hurried.lost == lost or not hurried.is_best
      expect hurried.lost > 0 or hurried.is_best
      if hurried.lost > lost { worse_count += 1 }
    }
  }

  expect worse_count >= 10
}

test "with time for only one forecast, all the flows that hold a valve shut are stopped" {
  var site = sites.ring_main()
  site.flows = ["a", "b", "c"].map(name => Flow { ..site.flows[0], name })
  found = outcome_of(site, 6, Budget { steps: 0 })
  expect found.stops == 3 and found.lost == 0 and found.is_best
}

// What's left of a round once it's been simplified.
fn simplified(site: Station, tasks: [Task], stops: [Stop]) -> List<Task> {
  var forecaster = Forecaster(site, 6)
  left_on = survey_with(edit forecaster, [])
  best = Proposal { tasks: copy tasks, stops: copy stops }
  moved = survey_with(edit forecaster, best.stops)
  rank = rank_of(Round.of(moved, tasks), left_on) else panic("the round is allowed")
  var search = StopSearch { left_on, best, rank, budget: none }
  while search.simplify(edit forecaster) {}
  search.best.tasks
}

test "a needless stop or draining is dropped, and the rest are put in deadline order" {
  var site = sites.ring_main()
  builders.add_point(edit site, "tank", 4)
  builders.add_drain(edit site, "hydrant", 1)
  site.runs.push(builders.pipe("fire main", "tank", "hydrant", 5, 100.0, 100.0))
  site.flows.push(builders.pump("fire pump", ["fire main"], 6.0))
  stops = [Stop { flow: 1, minute: 12 }, Stop { flow: 0, minute: 29 }]
  expect simplified(site, [:stop(1), :drain(1), :stop(0), :drain(0)], stops)
    == [Task.stop(0), :drain(0)]

  site.flows.truncate(1)
  site.runs[4].bore_mm = 25.0
  expect simplified(site, [:stop(0), :drain(1), :drain(0)], [Stop { flow: 0, minute: 12 }])
    == [Task.stop(0), :drain(0), :drain(1)]
}
