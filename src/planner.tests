import random
import ./freezing
import ./draining_model { Progress }
import ./sites
import ./builders { Errand, hub_survey }
import ./station { Flow, Length, Rate }
import ./survey { Outlet }

fn order(survey: Survey) -> List<Size> { plan(survey).round.jobs.map(job => job.valve()) }

fn due(deadline: Int) -> Errand { Errand { walk: 1, work: 3, deadline } }

test "jobs are in the order of their deadlines" {
  expect order(hub_survey([due(90), due(30), due(60)])) == [1, 2, 0]
}

test "no time is spent on a run that's past saving, or on one that won't block" {
  survey = hub_survey([due(90), due(5), due(60)])
  expect order(survey) == [2, 0]
  expect order(Survey { ..survey, is_forecast_to_block: [false, true, true] }) == [2]
}

test "of two valves for the most urgent run, the one that saves more is chosen" {
  hub = hub_survey([due(30), due(60)])
  lower = Outlet { ..hub.outlets[1], cutoffs: [30, 60], millilitres: [1000, 1000] }
  expect order(Survey { ..hub, outlets: [hub.outlets[0], lower] }) == [1]
}

test "one long job is given up to save two short ones, which stay in deadline order" {
  survey = hub_survey([Errand { walk: 1, work: 20, deadline: 23 }, due(25), due(24)])
  expect order(survey) == [2, 1]
  expect ordering.is_in_deadline_order(plan(survey).round) and plan(survey).is_best
}

test "a later deadline goes first if the wait for a flow would lose it" {
  survey = hub_survey([Errand { ..due(50), open_from: 45 }, due(52)])
  expect order(survey) == [1, 0]
  expect not ordering.is_in_deadline_order(plan(survey).round)
}

// A main that's above a spur. The spur's own valve would take 100 minutes to let out the main too.
fn main_and_spur() -> Survey {
  hub = hub_survey([due(900), due(60)])
  spur_valve = Outlet { ..hub.outlets[1], cutoffs: [60, 60], millilitres: [100_000, 1000] }
  main_valve = Outlet {
    ..hub.outlets[0],
    millilitres_per_minute: 20_000,
    millilitres: [100_000, 0],
  }

  Survey { ..hub, outlets: [main_valve, spur_valve] }
}

test "a main that won't block is drained first, if that saves the spur below it" {
  expect order(Survey { ..main_and_spur(), is_forecast_to_block: [false, true] }) == [0, 1]
}

test "a round that has to begin with its least urgent job isn't called deadline order" {
  expect order(main_and_spur()) == [0, 1]
  expect not ordering.is_in_deadline_order(plan(main_and_spur()).round)
}

test "two jobs with the same deadline are in deadline order, whichever has to go first" {
  survey = hub_survey([
    Errand { walk: 5, work: 0, deadline: 20 },
    Errand { walk: 1, work: 9, deadline: 20 },
  ])
  expect order(survey) == [1, 0]
  expect ordering.is_in_deadline_order(plan(survey).round)
}

test "a search that's cut short says so, and is no worse than deadline order" {
  survey = hub_survey(List.filled(6, due(20)))
  hurried = plan(survey, effort: 1)
  expect not hurried.is_best and hurried.round.saved_at_risk_count() == 3
  expect plan(survey).is_best
}

test "a run that's past saving doesn't cast doubt on a round that saves all the rest" {
  found = plan(hub_survey(List.filled(20, due(900)) + [Errand { ..due(900), open_from: 900 }]))
  expect found.round.saved_at_risk_count() == 20 and found.is_best
}

type Obstacle = no_valve | no_way | long_walk | long_flow | long_work | much_water

test "no search is spent on runs that are past saving, whatever the reason" (
  obstacles: [Obstacle; 3],
) {
  hub = hub_survey(List.filled(6, due(900)))
  var outlets = hub.outlets
  for at, obstacle in obstacles {
    edit outlet = outlets[at]
    match obstacle {
      :no_valve => outlet.cutoffs[at] = none
      :no_way => outlet.walk_minutes = List.filled(7, none)
      :long_walk => outlet.walk_minutes = List.filled(7, 896)
      :long_flow => outlet.open_from = 896
      :long_work => outlet.work_minutes = 898
      :much_water => outlet.millilitres[at] = 895_001
    }
  }

  hurried = plan(Survey { ..hub, outlets }, effort: 1)
  expect hurried.round.saved_at_risk_count() == 3 and hurried.is_best
}

type Few = Int where 0 <= it <= 6
type Soon = Int where 0 <= it <= 50
data SampleRun { deadline: Soon, litres: Few, is_safe: Bool }

data SampleValve {
  place: Few,
  work: Few,
  litres_per_minute: Few,
  open_from: Soon,
  drains: List<Bool>,
}

// The valves stand along one straight path, and any of them may drain any run.
fn sample_survey(runs: [SampleRun], valves: [SampleValve]) -> Survey {
  Survey {
    start_point: 3,
    ready_at: 0,
    deadlines: runs.map(run => Int(run.deadline)),
    is_forecast_to_block: runs.map(run => not run.is_safe),
    outlets: valves.map(valve => Outlet {
      point: valve.place,
      walk_minutes: List.filled_by(7, from => Size((from - valve.place).abs())),
      open_from: valve.open_from / 2,
      work_minutes: valve.work,
      millilitres_per_minute: valve.litres_per_minute * 1000,
      cutoffs: List.filled_by(5, run => if valve.drains[run] { runs[run].deadline } else { none }),
      millilitres: List.filled_by(5, run => if valve.drains[run] {
        runs[run].litres * 1000
      } else {
        0
      }),
    }),
  }
}

// Tries every order of jobs that each save some run, with none of the program's code.
fn most_saved(runs: [SampleRun], valves: [SampleValve], place: Int, now: Int, saved: [Int]) -> Int {
  var most = saved.count(run => not runs[run].is_safe)
  for valve in valves {
    full = [0, 1, 2, 3, 4].filter(run => valve.drains[run] and not saved.has(run))
    start = max(now + (place - valve.place).abs(), valve.open_from / 2)
    litres = full.sum(run => Int(runs[run].litres))
    finish = start + valve.work + litres.ceil_div(valve.litres_per_minute)
    in_time = full.filter(run => finish < runs[run].deadline)
    if in_time.is_empty() { continue }
    most = max(most, most_saved(runs, valves, valve.place, finish, saved + in_time))
  }

  most
}

fn sample(edit rng: random.Rng) -> (List<SampleRun>, List<SampleValve>) {
  runs = List.filled_by(5, _ => SampleRun {
    deadline: rng.below(31),
    litres: rng.below(7),
    is_safe: rng.below(6) == 0,
  })

  valves = List.filled_by(4, _ => SampleValve {
    place: rng.below(7),
    work: rng.below(7),
    litres_per_minute: [1, 2, 6][rng.below(3)],
    open_from: rng.below(2) * rng.below(40),
    drains: List.filled_by(5, _ => rng.below(3) == 0),
  })

  (runs, valves)
}

test "the plan saves as many runs as the best of all orders" (seed: u64) {
  var rng = random.new(seed)
  for _ in 0..30 {
    (runs, valves) = sample(edit rng)
    survey = sample_survey(runs, valves)
    expect plan(survey).is_best
    expect plan(survey).round.saved_at_risk_count() == most_saved(runs, valves, 3, 0, [])
  }
}

test "a round leaves deadline order only to save more, and says so just when it does" (seed: u64) {
  var rng = random.new(seed)
  for _ in 0..100 {
    (runs, valves) = sample(edit rng)
    survey = sample_survey(runs, valves)
    round = plan(survey).round
    is_in_deadline_order = ordering.is_in_deadline_order(round)
    dues = List.filled_by(round.jobs.size, job => {
      saved = [0, 1, 2, 3, 4].filter(run => round.saved_by[run] == job)
      saved.map(run => runs[run].deadline).min() else panic("every job saves a run")
    })

    var sorted = Round(survey)
    for job in List.filled_by(dues.size, job => job).sorted_by(job => dues[job]) {
      builders.add_job(edit sorted, round.jobs[job].valve())
    }

    expect is_in_deadline_order == dues.is_sorted()
    expect is_in_deadline_order or sorted.saved_at_risk_count() < round.saved_at_risk_count()
  }
}

test "a round saves just the runs that its own water leaves open" (seed: u16) {
  site = draining_model.sample_tree(seed)
  survey = Survey(site, freezing.forecast(site, draining_model.hours))
  round = plan(survey).round
  var model = Progress(site, survey)
  for at, job in round.jobs {
    model = model.after_job(site, survey, job.valve()) else panic("every job saves a run")
    expect model.now == job.finishes_at
    expect round.spare_minutes(at).map(((_, spare)) => job.finishes_at + spare).min()
      == round.dues[at]
    expect model.spare_minutes.map(spare => spare is not none)
      == round.saved_by.map(found => found is some(saver) and saver <= at)
  }

  expect round.deadlines == model.deadlines
  outlook = round.chilled_outlook(freezing.forecast(site, draining_model.hours))
  for run, found in round.saved_by {
    expect outlook.deadline(run) == model.deadlines[run]
    expect found.map(at => Map.of_pairs(round.spare_minutes(at))[run]) == model.spare_minutes[run]
  }
}

test "with its own water counted, the plan loses as few runs as the best of all orders" {
  set_time_limit(120s)
  var chilled_count = 0
  for seed in 0..600 {
    site = draining_model.sample_tree(seed)
    survey = Survey(site, freezing.forecast(site, draining_model.hours))
    found = plan(survey)
    expect (seed, found.round.lost_count(), found.is_best)
      == (seed, Progress(site, survey).fewest_lost(site, survey), true)
    if found.round.lost_count() > hoped_for(survey, 1_000_000).lost_count { chilled_count += 1 }
  }

  expect chilled_count >= 30
}

test "a larger search that chilling cuts short loses no open run, and owns up if it may lose more" {
  set_time_limit(120s)
  var worse_count = 0
  for seed in 0..200 {
    site = draining_model.sample_tree(seed, run_count: 9, valve_count: 6)
    survey = Survey(site, freezing.forecast(site, draining_model.hours))
    fewest = Progress(site, survey).fewest_lost(site, survey)
    (full, hurried) = (plan(survey), plan(survey, effort: 5000))
    expect (seed, full.round.lost_count(), full.is_best) == (seed, fewest, true)
    expect hurried.round.doomed_run() is none
    expect hurried.round.lost_count() == fewest or not hurried.is_best
    if hurried.round.lost_count() > fewest { worse_count += 1 }
  }

  expect worse_count >= 3
}

// This doesn't use the rule for chilling. The main's water is written as a flow, for as long as the
// job lasts, and the forecast says whether that blocks the tail.
test "no tail is called saved if its main's water, running through it, would block it first" {
  set_time_limit(120s)
  var saved_count = 0, blocked_count = 0
  for seed in 0..400 {
    var rng = random.new(u64(seed))
    var site = sites.main_and_tail(Rate(rng.between(2, 12)))
    site.runs[0].water_c = F64(rng.below(8))
    site.runs[1].water_c = F64(rng.between(8, 60))
    site.runs[1].length_m = Length(rng.between(3, 20))
    site.runs[1].fittings[0].insulation_mm = F64(rng.between(3, 20))
    survey = Survey(site, freezing.forecast(site, 3))
    job = Round(survey).next_job(0) else panic("the technician is at the valve")

    site.flows = [
      Flow {
        name: "draining",
        through: ["main", "tail"],
        litres_per_minute: site.valves[0].litres_per_minute,
        supply_c: site.runs[0].water_c,
        stops_after_minutes: job.finishes_at,
      },
    ]
    is_saved = plan(survey).round.saved_by[1] is not none
    would_block = freezing.forecast(site, 3).deadline(1) <= job.finishes_at
    expect not (is_saved and would_block)
    if is_saved { saved_count += 1 }
    if would_block and job.finishes_at < survey.deadlines[1] { blocked_count += 1 }
  }

  expect saved_count >= 50 and blocked_count >= 10
}
