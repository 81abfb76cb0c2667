// A slow, plain model of draining a station whose pipes are a tree, with no flows. It steps all the
// water through the round, and chills it as each valve opens. It takes a section's heat balance
// from the program, and from its survey the walks, the volumes and which runs are uphill.
import random
import ./builders
import ./heat { Exposure, Section, Water }
import ./station {
  Fitting, Height, Length, Point, Rate, Run, Station, Technician, Valve, Walk, Weather,
}
import ./survey { Survey }

pub const hours = 4

// Cold mains and warm tails, with dips, humps and level pipe. Each run joins a new point to an
// earlier one.
pub fn sample_tree(seed: Int, run_count: Int = 6, valve_count: Int = 4) -> Station {
  var rng = random.new(u64(seed))
  var site = Station {
    weather: [builders.breeze],
    points: [Point { name: "p0", height_m: 0 }],
    runs: [],
    valves: [],
    walks: [],
    technician: Technician { at: "p0", ready_after_minutes: rng.below(20) },
  }

  if rng.chance(0.3) {
    site.weather.push(Weather {
      from_hour: 1.0,
      air_c: F64(rng.between(-50, 5)),
      wind_m_per_s: 2.0,
    })
  }

  for n in 0..run_count {
    (below, name) = (rng.between(max(n - 2, 0), n), "p{n + 1}")
    site.points.push(Point {
      name,
      height_m: site.points[below].height_m + Height(rng.between(-1, 2)),
    })

    site.walks.push(Walk { from: "p{below}", to: name, minutes: rng.below(6) })
    var run = if rng.chance(0.4) {
      Run {
        ..builders.pipe("r{n}", name, "p{below}", 30, 50.0, F64(rng.between(20, 60))),
        water_c: 2.0,
      }
    } else {
      Run {
        ..builders.pipe("r{n}", "p{below}", name, 5, 20.0, 40.0),
        water_c: F64(rng.between(5, 70)),
      }
    }

    if rng.chance(0.4) {
      run.fittings = [
        Fitting { name: "tee", at_m: 1, length_m: 0.2, insulation_mm: F64(rng.between(3, 20)) },
      ]
    }

    site.runs.push(run)
  }

  for n in 0..valve_count {
    site.valves.push(Valve {
      name: "v{n}",
      at: site.points[rng.below(run_count)].name,
      work_minutes: rng.below(25),
      litres_per_minute: Rate(1 << rng.below(5)),
    })
  }

  site
}

data Cell { section: Section, exposures: List<Exposure>, water: Water }

// A run's water, and the minute in which it blocked.
data Pipe { cells: List<Cell>, second: Int = 0, blocked_at: Int? = none }

fn pipe_of(site: Station, run: Run) -> Pipe {
  sections = [Section.of_run(run)] + run.fittings.map(fitting => Section.of_fitting(run, fitting))
  Pipe {
    cells: sections.map(section => Cell {
      section,
      exposures: site.weather.map(weather => section.exposure(weather)),
      water: Water { celsius: run.water_c },
    }),
  }
}

fn Pipe.wait_until(edit self, site: Station, minute: Int) {
  while @second < minute * 60 and @blocked_at is none {
    weather = site.weather.count(each => each.from_hour * 3600.0 <= F64(@second)) - 1
    for edit cell in @cells {
      cell.water = cell.section.step(cell.water, cell.exposures[weather], 10.0, heat.still)
      if cell.water.ice >= 0.25 { @blocked_at = @second / 60 }
    }

    @second += 10
  }
}

fn deadline_of(site: Station, take pipe: Pipe) -> Int {
  pipe.wait_until(site, hours * 60)
  pipe.blocked_at else hours * 60
}

// For each run, the runs that lie between it and this point.
fn ways_to(site: Station, point: Str) -> List<List<Int>> {
  var ways = List.filled(site.runs.size, List<Int>()), reached = Map<Text, List<Int>>()
  reached[point] = []
  for _ in site.runs {
    for at, run in site.runs {
      for (near, far) in [(run.from, run.to), (run.to, run.from)] {
        if not reached.has(near) or reached.has(far) { continue }
        ways[at] = reached[near]
        reached[far] = ways[at] + [at]
      }
    }
  }

  ways
}

pub data Progress {
  point: Size,
  now: Int,
  pipes: List<Pipe>,
  deadlines: List<Int>,
  spare_minutes: List<Int?>,  // for each run that's saved
}

pub fn Progress.new(site: Station, survey: Survey) -> Progress {
  pipes = site.runs.map(run => pipe_of(site, run))
  Progress {
    point: survey.start_point,
    now: survey.ready_at,
    deadlines: pipes.map(pipe => deadline_of(site, pipe)),
    spare_minutes: List.filled(pipes.size, none),
    pipes,
  }
}

fn Progress.full_runs(self) -> List<Int> {
  List.filled_by(@pipes.size, run => run).filter(run => @spare_minutes[run] is none)
}

// It's none if the job would save nothing.
pub fn Progress.after_job(self, site: Station, survey: Survey, valve: Size) -> Progress? {
  (outlet, full) = (survey.outlets[valve], @full_runs())
  opens_at = @now + (try outlet.walk_minutes[@point]) + outlet.work_minutes
  water = full.sum(run => Int(outlet.millilitres[run]))
  var next = Progress {
    ..self,
    point: outlet.point,
    now: opens_at + water.ceil_div(outlet.millilitres_per_minute),
  }

  if not full.any(run => outlet.cutoffs[run] is some(cutoff) and next.now < cutoff) { return none }

  for edit pipe in next.pipes { pipe.wait_until(site, opens_at) }
  coldest = List.filled_by(@pipes.size, run => {
    if @deadlines[run] <= opens_at { return 0.0 }
    next.pipes[run].cells.map(cell => cell.water.celsius).min() else panic("a run has a cell")
  })

  ways = ways_to(site, site.valves[valve].at)
  spilling = full.filter(run => outlet.millilitres[run] > 0)
  moving = full.filter(run => spilling.any(other => other == run or ways[other].has(run)))
  for run in full {
    celsius =
      moving.filter(other => ways[other].has(run)).map(other => coldest[other]).min() else continue
    for edit cell in next.pipes[run].cells { cell.water.celsius = min(cell.water.celsius, celsius) }
    next.deadlines[run] = deadline_of(site, next.pipes[run])
  }

  saved = full.filter(run => {
    outlet.cutoffs[run] is not none
      and (ways[run] + [run]).all(each => next.now < next.deadlines[each])
  })

  for run in saved {
    next.deadlines[run] = @deadlines[run]
    next.spare_minutes[run] = (ways[run] + [run]).map(each => @deadlines[each] - next.now).min()
  }

  if saved.is_empty() { none } else { next }
}

// Of every round that goes on from here, and loses no run that would have stayed open.
pub fn Progress.fewest_lost(self, site: Station, survey: Survey) -> Int {
  lost = @full_runs().filter(run => @deadlines[run] < hours * 60)
  var fewest = if lost.all(run => survey.is_forecast_to_block[run]) { lost.size } else { 99 }
  for valve in 0..site.valves.size {
    next = @after_job(site, survey, valve) else continue
    fewest = min(fewest, next.fewest_lost(site, survey))
  }

  fewest
}
