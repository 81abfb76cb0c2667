// A draining round. The planner only chooses the tasks: the times and what's saved are worked out
// here, so the rules below hold for any round that it makes.
//
// A draining joins a round in three steps: `next_job` times it, `work_out` finds what it would save
// and chill, and `add` makes it so.
part losses

import ./chilling { Chill }
import ./draining { Draining }
import ./freezing { Outlook, Stop }
import ./survey { Outlet, Survey }

pub type Task = drain(valve: Size) | stop(flow: Size)

pub fn Task.valve(self) -> Size {
  :drain(valve) = self else panic("the task is a draining")
  valve
}

// Times are minutes after the fault. The technician stays in place until the job finishes.
pub data Job { task: Task, walk_minutes: Size, starts_at: Int, finishes_at: Int }

pub fn Job.valve(self) -> Size { @task.valve() }

pub type Round {
  pub readonly survey: read Survey,
  pub readonly jobs: List<Job>,
  pub readonly dues: List<Int> = [],   // for each draining, the earliest cutoff that it meets
  pub readonly saved_by: List<Size?>,  // for each run, the job that saves it

  // A job that chills a run and leaves it full may bring its deadline forward from the survey's.
  pub readonly deadlines: List<Int>,
  pub readonly chills: List<Chill> = [],
  pub readonly steps: Int = 0,  // of every draining that it has worked out
}
  claim @saved_by.size == @survey.deadlines.size and @deadlines.size == @survey.deadlines.size
  claim every run, deadline in @deadlines { deadline <= @survey.deadlines[run] }
  claim every job in @jobs { place_of(@survey, job.task) is not none }

  // Each job leaves time to walk from the one before, and to do its work. A valve is only worked
  // once its flows are off.
  claim every at, job in @jobs { can_follow(@survey, @jobs[..at], job) }

  // Each draining lasts until all its water is out, apart from the runs that earlier jobs saved.
  claim every at, job in @jobs {
    if job.task is :drain(valve) {
      outlet = @survey.outlets[valve]
      (job.finishes_at - job.starts_at - outlet.work_minutes) * outlet.millilitres_per_minute
        >= millilitres_before(outlet, @saved_by, at)
    }
  }

  // No two jobs overlap.
  claim every at, job in @jobs {
    every earlier in @jobs[..at] { earlier.finishes_at <= job.starts_at }
  }

  // A saved run is one that its job's valve drains, and that job finishes before the run blocks.
  claim every run, found in @saved_by {
    if found is some(at) {
      at < @jobs.size
        and @jobs[at].task is :drain(valve)
        and @survey.outlets[valve].cutoffs[run] is some(cutoff)
        and @jobs[at].finishes_at < cutoff
        and @jobs[at].finishes_at < @deadlines[run]
    }
  }

spec fn millilitres_before(outlet: Outlet, saved_by: [Size?], job: Int) -> Int {
  range_list(0, saved_by.size).sum(run => {
    if saved_by[run] is some(earlier) and earlier < job { 0 } else { outlet.millilitres[run] }
  })
}

spec fn place_of(survey: Survey, task: Task) -> Size? {
  match task {
    :drain(valve) => survey.outlets.get(valve)?.point
    :stop(flow) => (try survey.shutoffs.get(flow))?.point
  }
}

spec fn can_follow(survey: Survey, earlier: [Job], job: Job) -> Bool {
  last = earlier.last() else return can_reach(survey, survey.start_point, survey.ready_at, job)
  left = place_of(survey, last.task) else return false
  can_reach(survey, left, last.finishes_at, job)
}

spec fn can_reach(survey: Survey, point: Size, free_at: Int, job: Job) -> Bool {
  match job.task {
    :drain(valve) => survey.outlets.get(valve) is some(outlet)
      and point < outlet.walk_minutes.size
      and outlet.walk_minutes[point] == job.walk_minutes
      and free_at + job.walk_minutes <= job.starts_at
      and outlet.open_from <= job.starts_at
      and job.starts_at + outlet.work_minutes <= job.finishes_at
    :stop(flow) => survey.shutoffs.get(flow) is some(some(shutoff))
      and point < shutoff.walk_minutes.size
      and shutoff.walk_minutes[point] == job.walk_minutes
      and free_at + job.walk_minutes == job.starts_at
      and job.starts_at + shutoff.work_minutes == job.finishes_at
  }
}

pub fn Round.new(survey: Survey) -> Round {
  Round {
    survey,
    jobs: [],
    saved_by: List.filled(survey.deadlines.size, none),
    deadlines: survey.deadlines,
  }
}

pub fn Round.last_chill(self, run: Size) -> read Chill? {
  @chills.last_where(chill => chill.run == run)
}

pub fn Round.point(self) -> Size {
  last = @jobs.last() else return @survey.start_point
  match last.task {
    :drain(valve) => @survey.outlets[valve].point
    :stop(flow) => @survey.shutoffs[flow]?.point else panic("a stopped flow has a switch")
  }
}

pub fn Round.free_at(self) -> Int {
  if @jobs.last() is some(last) { last.finishes_at } else { @survey.ready_at }
}

// The water that a valve has to let out. The runs that are saved are empty already.
fn Round.millilitres_left(self, outlet: Outlet) -> Int {
  require outlet.millilitres.size == @saved_by.size
  claim result == range_list(0, @saved_by.size).sum(run => {
    if @saved_by[run] is none { outlet.millilitres[run] } else { 0 }
  })

  var total = 0
  for run, found in @saved_by {
    if found is none { total += outlet.millilitres[run] }
  }

  total
}

// The job at this valve if it's done next, or none if the technician can't walk there.
pub fn Round.next_job(self, valve: Size) -> Job? {
  require valve < @survey.outlets.size
  spec chosen = @survey.outlets[valve]
  claim (result is none) == (chosen.walk_minutes[@point()] is none)
  claim if result is some(job) {
    job.task == :drain(valve) and can_follow(@survey, @jobs, job)
  }

  // The job lasts until all the water is out.
  claim if result is some(job) {
    (job.finishes_at - job.starts_at - chosen.work_minutes) * chosen.millilitres_per_minute
      >= @millilitres_left(chosen)
  }

  outlet = @survey.outlets[valve]
  walk_minutes = try outlet.walk_minutes[@point()]
  starts_at = max(@free_at() + walk_minutes, outlet.open_from)
  draining_minutes = @millilitres_left(outlet).ceil_div(outlet.millilitres_per_minute)
  Job {
    task: :drain(valve),
    walk_minutes,
    starts_at,
    finishes_at: starts_at + outlet.work_minutes + draining_minutes,
  }
}

// A run's cutoff is the minute at which it or its way down to the valve blocks. This gives it if
// the run is still full and the job finishes before then. It's a quick test, which chilling may
// overrule.
pub fn Round.cutoff_met(self, job: Job, run: Size) -> Int? {
  :drain(valve) = job.task else return none
  cutoff = min(try @survey.outlets[valve].cutoffs[run], @deadlines[run])
  if @saved_by[run] is none and job.finishes_at < cutoff { cutoff } else { none }
}

// What this job, from `next_job`, would do.
pub fn Round.work_out(edit self, job: Job) -> Draining {
  draining = Draining(self, job)
  @steps += draining.steps
  draining
}

// The draining at this valve if it's done next, or none if it wouldn't save a run.
pub fn Round.next_draining(edit self, valve: Size) -> Draining? {
  job = try @next_job(valve)
  if not @meets_a_cutoff(job) { return none }
  draining = @work_out(job)
  if draining.saves_a_run() { draining } else { none }
}

fn Round.meets_a_cutoff(self, job: Job) -> Bool {
  for run in 0..@saved_by.size {
    if @cutoff_met(job, run) is not none { return true }
  }

  false
}

pub fn Round.add(edit self, draining: Draining) {
  require @next_job(draining.job.valve()) == draining.job
  require every run in draining.saved_runs { @cutoff_met(draining.job, run) is not none }
  claim @jobs == old @jobs + [draining.job]

  // What was saved stays so, and the job saves every other run that it drains in time and that
  // chilling doesn't rule out.
  claim every run, before in old @saved_by {
    is_in_time = @survey.outlets[draining.job.valve()].cutoffs[run] is some(cutoff)
      and @free_at() < min(cutoff, (old @deadlines)[run])
      and draining.saved_runs.has(run)
    @saved_by[run] == if before is none and is_in_time { (old @jobs).size } else { before }
  }

  job = draining.job
  spec outlet = @survey.outlets[job.valve()]
  spec left = @millilitres_left(outlet)
  mark_saved(edit @saved_by, draining.saved_runs, @jobs.size)

  prove millilitres_before(outlet, @saved_by, @jobs.size) == left
  prove every at in 0..@jobs.size {
    every other in @survey.outlets {
      millilitres_before(other, @saved_by, at) == millilitres_before(other, old @saved_by, at)
    }
  }

  @jobs.push(job)
  @dues.push(draining.due_at)
  for chill in draining.chills {
    if @saved_by[chill.run] is not none { panic("a draining only lists the chills of full runs") }
    @deadlines[chill.run] = chill.deadline(@deadlines[chill.run])
    @chills.push(chill)
  }
}

fn mark_saved(edit saved_by: List<Size?>, runs: [Size], job: Size) {
  claim saved_by.size == (old saved_by).size and every run, before in old saved_by {
    saved_by[run] == if runs.has(run) { job } else { before }
  }

  for run in runs { saved_by[run] = job }
}

// The runs that this job saves, each with the time from its finish to the run's cutoff. The chills
// of earlier jobs count, but not its own.
pub fn Round.spare_minutes(self, at: Size) -> List<(Size, Int)> {
  job = @jobs[at]
  :drain(valve) = job.task else return []
  earlier = @chills[..@chills.partition_point(chill => chill.job < at)]
  deadlines = chilling.deadlines_after(earlier, @survey.deadlines)
  var spares = List<(Size, Int)>()
  for run, found in @survey.cutoffs_with(valve, deadlines) {
    if @saved_by[run] != at { continue }
    cutoff = found else panic("a saved run has a cutoff")
    spares.push((run, cutoff - job.finishes_at))
  }

  spares
}

// The stop of this flow if it's done next, or none if there's no switch that a walk leads to.
pub fn Round.next_stop(self, flow: Size) -> Job? {
  claim if result is some(job) { job.task == :stop(flow) and can_follow(@survey, @jobs, job) }

  shutoff = try @survey.shutoffs[flow]
  walk_minutes = try shutoff.walk_minutes[@point()]
  starts_at = @free_at() + walk_minutes
  Job { task: :stop(flow), walk_minutes, starts_at, finishes_at: starts_at + shutoff.work_minutes }
}

// This doesn't move the deadlines. They're only right if the survey was forecast with `stops()`.
pub fn Round.add_stop(edit self, flow: Size) {
  claim (old self).next_stop(flow) is some(job) and @jobs == old @jobs + [job]

  job = @next_stop(flow) else panic("there's a way to the switch")
  @jobs.push(job)
}

// Does these tasks in order, but leaves out any draining that would save nothing.
pub fn Round.of(survey: Survey, tasks: [Task]) -> Round {
  from survey
  claim identical(result.survey, survey)

  var round = Round(survey)
  for task in tasks {
    match task {
      :drain(valve) => if round.next_draining(valve) is some(draining) { round.add(draining) }
      :stop(flow) => round.add_stop(flow)
    }
  }

  round
}

pub fn Round.tasks(self) -> List<Task> { @jobs.map(job => job.task) }

// The positions of the jobs that aren't stops.
pub fn Round.drainings(self) -> List<Int> {
  List.filled_by(@jobs.size, at => at).filter(at => @jobs[at].task is :drain(_))
}

// Each flow stops as its job finishes.
pub fn Round.stops(self) -> List<Stop> {
  claim every job in @jobs {
    if job.task is :stop(flow) { result.has(Stop { flow, minute: job.finishes_at }) }
  }

  claim every stop in result {
    any job in @jobs {
      job.task == :stop(stop.flow) and job.finishes_at == stop.minute
    }
  }

  @jobs.filter_map(job => {
    :stop(flow) = job.task else return none
    Stop { flow, minute: job.finishes_at }
  })
}

// Each of the round's valves that a flow keeps shut, and until when. Opening one early would take
// the flow from other runs, and bring their deadlines forward.
pub fn Round.valves_kept_shut(self) -> List<(Size, Int)> {
  @jobs.filter_map(job => {
    :drain(valve) = job.task else return none
    open_from = @survey.outlets[valve].open_from
    if open_from == 0 { none } else { (valve, open_from) }
  })
}
