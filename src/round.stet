// A draining round. The planner only chooses the tasks: the times and what's saved are worked out
// here, so the rules below hold for any round that it makes.
import ./chilling { Chill, Outcome }
import ./freezing { Fate, Outlook, Stop }
import ./survey { Outlet, Survey }

pub type Task = drain(valve: Size) | stop(flow: Size)

// Times are minutes after the fault. The technician stays in place until the job finishes.
pub data Job { task: Task, walk_minutes: Size, starts_at: Int, finishes_at: Int }

pub fn Job.valve(self) -> Size {
  :drain(valve) = @task else panic("the job is a draining")
  valve
}

pub type Round {
  pub readonly survey: read Survey,
  pub readonly jobs: List<Job>,
  pub readonly saved_by: List<Size?>,  // for each run, the job that saves it

  // A job that chills a run and leaves it full may bring its deadline forward from the survey's.
  pub readonly deadlines: List<Int>,
  pub readonly chills: List<Chill> = [],
  earlier_cutoffs: Map<Size, Int> = Map(),  // of the saved runs whose cutoffs aren't the survey's
  pub readonly steps: Int = 0,              // that its chills took to work out

  // Such a round is quick to work out, and saves all that the real one does, but may save more.
  pub readonly ignores_chilling: Bool,
}
  claim @saved_by.size == @survey.deadlines.size and @deadlines.size == @survey.deadlines.size
  claim every run, deadline in @deadlines { deadline <= @survey.deadlines[run] }
  claim every job in @jobs { place_of(@survey, job.task) is not none }

  // Each job leaves time to walk from the one before, and to do its work. A valve is only worked
  // once the water is still.
  claim every at, job in @jobs { can_follow(@survey, @jobs[..at], job) }

  // Each draining lasts until all its water is out, apart from the runs that earlier jobs saved.
  claim every at, job in @jobs {
    if job.task is :drain(valve) {
      outlet = @survey.outlets[valve]
      (job.finishes_at - job.starts_at - outlet.work_minutes) * outlet.millilitres_per_minute
        >= millilitres_before(outlet, @saved_by, at)
    }
  }

  // No two jobs overlap.
  claim every at, job in @jobs {
    every earlier in @jobs[..at] { earlier.finishes_at <= job.starts_at }
  }

  // A saved run is one that its job's valve drains, and that job finishes before the run blocks.
  claim every run, found in @saved_by {
    if found is some(at) {
      at < @jobs.size
        and @jobs[at].task is :drain(valve)
        and @survey.outlets[valve].cutoffs[run] is some(cutoff)
        and @jobs[at].finishes_at < cutoff
        and @jobs[at].finishes_at < @deadlines[run]
    }
  }

spec fn millilitres_before(outlet: Outlet, saved_by: [Size?], job: Int) -> Int {
  range_list(0, saved_by.size).sum(run => {
    if saved_by[run] is some(earlier) and earlier < job { 0 } else { outlet.millilitres[run] }
  })
}

spec fn place_of(survey: Survey, task: Task) -> Size? {
  match task {
    :drain(valve) => survey.outlets.get(valve)?.point
    :stop(flow) => (try survey.shutoffs.get(flow))?.point
  }
}

spec fn can_follow(survey: Survey, earlier: [Job], job: Job) -> Bool {
  last = earlier.last() else return can_reach(survey, survey.start_point, survey.ready_at, job)
  left = place_of(survey, last.task) else return false
  can_reach(survey, left, last.finishes_at, job)
}

spec fn can_reach(survey: Survey, point: Size, free_at: Int, job: Job) -> Bool {
  match job.task {
    :drain(valve) => survey.outlets.get(valve) is some(outlet)
      and point < outlet.walk_minutes.size
      and outlet.walk_minutes[point] == job.walk_minutes
      and free_at + job.walk_minutes <= job.starts_at
      and outlet.open_from <= job.starts_at
      and job.starts_at + outlet.work_minutes <= job.finishes_at
    :stop(flow) => survey.shutoffs.get(flow) is some(some(shutoff))
      and point < shutoff.walk_minutes.size
      and shutoff.walk_minutes[point] == job.walk_minutes
      and free_at + job.walk_minutes == job.starts_at
      and job.starts_at + shutoff.work_minutes == job.finishes_at
  }
}

pub fn Round.new(survey: Survey, ignores_chilling: Bool = false) -> Round {
  Round {
    survey,
    jobs: [],
    saved_by: List.filled(survey.deadlines.size, none),
    deadlines: survey.deadlines,
    ignores_chilling,
  }
}

pub fn Round.last_chill(self, run: Size) -> read Chill? {
  @chills.last_where(chill => chill.run == run)
}

pub fn Round.point(self) -> Size {
  last = @jobs.last() else return @survey.start_point
  match last.task {
    :drain(valve) => @survey.outlets[valve].point
    :stop(flow) => @survey.shutoffs[flow]?.point else panic("a stopped flow has a switch")
  }
}

pub fn Round.free_at(self) -> Int {
  if @jobs.last() is some(last) { last.finishes_at } else { @survey.ready_at }
}

// The water that a valve has to let out. The runs that are saved are empty already.
fn Round.millilitres_left(self, outlet: Outlet) -> Int {
  require outlet.millilitres.size == @saved_by.size
  claim result == range_list(0, @saved_by.size).sum(run => {
    if @saved_by[run] is none { outlet.millilitres[run] } else { 0 }
  })

  var total = 0
  for run, found in @saved_by {
    if found is none { total += outlet.millilitres[run] }
  }

  total
}

// The job at this valve if it's done next, or none if the technician can't walk there.
pub fn Round.next_job(self, valve: Size) -> Job? {
  require valve < @survey.outlets.size
  spec chosen = @survey.outlets[valve]
  claim (result is none) == (chosen.walk_minutes[@point()] is none)
  claim if result is some(job) {
    job.task == :drain(valve) and can_follow(@survey, @jobs, job)
  }

  // The job lasts until all the water is out.
  claim if result is some(job) {
    (job.finishes_at - job.starts_at - chosen.work_minutes) * chosen.millilitres_per_minute
      >= @millilitres_left(chosen)
  }

  outlet = @survey.outlets[valve]
  walk_minutes = try outlet.walk_minutes[@point()]
  starts_at = max(@free_at() + walk_minutes, outlet.open_from)
  draining_minutes = @millilitres_left(outlet).ceil_div(outlet.millilitres_per_minute)
  Job {
    task: :drain(valve),
    walk_minutes,
    starts_at,
    finishes_at: starts_at + outlet.work_minutes + draining_minutes,
  }
}

// The run's cutoff, if no earlier job has saved it, and this one would unless it or its way down is
// chilled.
pub fn Round.cutoff_met(self, job: Job, run: Size) -> Int? {
  :drain(valve) = job.task else return none
  cutoff = min(try @survey.outlets[valve].cutoffs[run], @deadlines[run])
  if @saved_by[run] is none and job.finishes_at < cutoff { cutoff } else { none }
}

// The minute that a saved run's job has to finish before.
pub fn Round.cutoff(self, run: Size) -> Int {
  at = @saved_by[run] else panic("the run is saved")
  cutoff = @earlier_cutoffs.get(run) else @survey.outlets[@jobs[at].valve()].cutoffs[run]
  cutoff else panic("a saved run has a cutoff")
}

fn Round.outcome(edit self, job: Job) -> Outcome? {
  if @ignores_chilling { return none }
  outcome = try chilling.outcome(self, job)
  @steps += outcome.steps
  outcome
}

fn Round.saving_cutoff(self, job: Job, outcome: Outcome?, run: Size) -> Int? {
  cutoff = try @cutoff_met(job, run)
  if outcome is some(found) { found.cutoffs[run] } else { cutoff }
}

// Adds the job at a valve that the technician can walk to.
pub fn Round.add(edit self, valve: Size) {
  require valve < @survey.outlets.size
  claim (old self).next_job(valve) is some(job) and @jobs == old @jobs + [job]

  // What was saved stays so. `add_with` says what else is.
  claim every run, before in old @saved_by { before is none or @saved_by[run] == before }

  outcome = @outcome(@next_job(valve) else panic("there's a way to the valve"))
  @add_with(valve, outcome)
}

// Adds the job at this valve if it would save a run, and returns whether it did.
pub fn Round.add_if_saving(edit self, valve: Size) -> Bool {
  job = @next_job(valve) else return false
  if not @could_save(job) { return false }
  outcome = @outcome(job)
  if outcome is not none and not @could_save(job, outcome) { return false }
  @add_with(valve, outcome)
  true
}

// Adds the job at this valve if it would save a run that's at risk, and put no other at risk.
// Returns whether it did.
pub fn Round.add_if_better(edit self, valve: Size) -> Bool {
  job = @next_job(valve) else return false
  outcome = @outcome(job)
  if outcome is some(found) and found.puts_a_run_at_risk(self) { return false }
  for run in 0..@saved_by.size {
    if @saving_cutoff(job, outcome, run) is none or not @is_at_risk(run) { continue }
    @add_with(valve, outcome)
    return true
  }

  false
}

fn Round.add_with(edit self, valve: Size, outcome: Outcome?) {
  require valve < @survey.outlets.size
  claim (old self).next_job(valve) is some(job) and @jobs == old @jobs + [job]

  // What was saved stays so, and the job saves every other run that it drains in time and that
  // chilling doesn't rule out.
  claim every run, before in old @saved_by {
    is_in_time = @survey.outlets[valve].cutoffs[run] is some(cutoff)
      and @free_at() < min(cutoff, (old @deadlines)[run])
      and (outcome is none or outcome?.cutoffs.get(run) is some(some(_)))
    @saved_by[run] == if before is none and is_in_time { (old @jobs).size } else { before }
  }

  job = @next_job(valve) else panic("there's a way to the valve")
  spec outlet = @survey.outlets[valve]
  spec left = @millilitres_left(outlet)
  @saved_by = List.filled_by(@saved_by.size, run => {
    if @saving_cutoff(job, outcome, run) is none { @saved_by[run] } else { @jobs.size }
  })

  prove millilitres_before(outlet, @saved_by, @jobs.size) == left
  prove every at in 0..@jobs.size {
    every other in @survey.outlets {
      millilitres_before(other, @saved_by, at) == millilitres_before(other, old @saved_by, at)
    }
  }

  @jobs.push(job)
  if outcome is some(found) { @keep(found, valve) }
}

// Keeps what the last job did to the runs, apart from saving them.
fn Round.keep(edit self, outcome: Outcome, valve: Size) {
  for run, found in outcome.cutoffs {
    if found is some(cutoff)
        and @saved_by[run] == @jobs.size - 1
        and found != @survey.outlets[valve].cutoffs[run] {
      @earlier_cutoffs[run] = cutoff
    }
  }

  for chill in outcome.chills {
    if @saved_by[chill.run] is not none { continue }
    if chill.fate is :blocks(minute, _) {
      @deadlines[chill.run] = min(@deadlines[chill.run], minute)
    }

    @chills.push(chill)
  }
}

// The stop of this flow if it's done next, or none if there's no switch that a walk leads to.
pub fn Round.next_stop(self, flow: Size) -> Job? {
  claim if result is some(job) { job.task == :stop(flow) and can_follow(@survey, @jobs, job) }

  shutoff = try @survey.shutoffs[flow]
  walk_minutes = try shutoff.walk_minutes[@point()]
  starts_at = @free_at() + walk_minutes
  Job { task: :stop(flow), walk_minutes, starts_at, finishes_at: starts_at + shutoff.work_minutes }
}

// This doesn't move the deadlines. They're only right if the survey was forecast with `stops()`.
pub fn Round.add_stop(edit self, flow: Size) {
  claim (old self).next_stop(flow) is some(job) and @jobs == old @jobs + [job]

  job = @next_stop(flow) else panic("there's a way to the switch")
  @jobs.push(job)
}

fn Round.could_save(self, job: Job, outcome: Outcome? = none) -> Bool {
  for run in 0..@saved_by.size {
    if @saving_cutoff(job, outcome, run) is not none { return true }
  }

  false
}

// Does these tasks in order, but leaves out any draining that would save nothing.
pub fn Round.of(survey: Survey, tasks: [Task]) -> Round {
  from survey
  claim identical(result.survey, survey) and not result.ignores_chilling

  var round = Round(survey)
  for task in tasks {
    match task {
      :drain(valve) => _ = round.add_if_saving(valve)
      :stop(flow) => round.add_stop(flow)
    }
  }

  round
}

pub fn Round.tasks(self) -> List<Task> { @jobs.map(job => job.task) }

// The positions of the jobs that aren't stops.
pub fn Round.drainings(self) -> List<Int> {
  List.filled_by(@jobs.size, at => at).filter(at => @jobs[at].task is :drain(_))
}

// Each flow stops as its job finishes.
pub fn Round.stops(self) -> List<Stop> {
  claim every job in @jobs {
    if job.task is :stop(flow) { result.has(Stop { flow, minute: job.finishes_at }) }
  }

  claim every stop in result {
    any job in @jobs {
      job.task == :stop(stop.flow) and job.finishes_at == stop.minute
    }
  }

  @jobs.filter_map(job => {
    :stop(flow) = job.task else return none
    Stop { flow, minute: job.finishes_at }
  })
}

// Whether the run would block within the look-ahead, by itself or once a job has chilled it.
pub fn Round.is_at_risk(self, run: Size) -> Bool {
  @survey.is_at_risk[run] or @deadlines[run] < @survey.deadlines[run]
}

pub fn Round.saves_a_run_at_risk(self, job: Size) -> Bool {
  for run, found in @saved_by {
    if found == job and @is_at_risk(run) { return true }
  }

  false
}

pub fn Round.count_at_risk(self) -> Int {
  List.filled_by(@deadlines.size, run => run).count(run => @is_at_risk(run))
}

// The forecast that the survey was made from, with what the round's chills do to it.
pub fn Round.chilled(self, outlook: Outlook) -> Outlook {
  var fates = outlook.fates
  for chill in @chills {
    is_worse = match chill.fate {
      :blocks(minute, _) =>
        minute == @deadlines[chill.run] and minute < @survey.deadlines[chill.run]
      :stays_open(_, _) => not @is_at_risk(chill.run)
    }

    if is_worse { fates[chill.run] = chill.fate }
  }

  Outlook { ..outlook, fates }
}

// How many of the runs that would block are saved.
pub fn Round.score(self) -> Int {
  var score = 0
  for run, found in @saved_by {
    if found is not none and @is_at_risk(run) { score += 1 }
  }

  score
}

pub spec fn is_lost(round: Round, run: Int) -> Bool {
  round.saved_by.get(run) is some(none)
    and (round.survey.is_at_risk[run] or round.deadlines[run] < round.survey.deadlines[run])
}

pub spec fn lost_runs(round: Round) -> Int {
  range_list(0, round.saved_by.size).count(run => is_lost(round, run))
}

pub fn Round.loses(self, run: Size) -> Bool { @saved_by[run] is none and @is_at_risk(run) }

pub fn Round.lost_count(self) -> Int {
  claim result == lost_runs(self)

  var count = 0
  for run in 0..@saved_by.size {
    if @loses(run) { count += 1 }
  }

  count
}

pub fn Round.loses_a_run(self) -> Bool {
  claim result == any run in 0..@saved_by.size { is_lost(self, run) }

  for run in 0..@saved_by.size {
    if @loses(run) { return true }
  }

  false
}

// A run that would have stayed open, but that one of the jobs has chilled and left to block.
pub fn Round.doomed_run(self) -> Size? {
  @chills.first_where(chill => @loses(chill.run) and not @survey.is_at_risk[chill.run])?.run
}
