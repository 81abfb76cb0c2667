// What a draining would do if it were a round's next job. A caller looks at that, and then decides
// whether to add it to the round.
import ./chilling { Chill, Opening }
import ./round { Job, Round }

pub type Draining {
  pub readonly job: Job,
  pub readonly saved_runs: List<Size> = [],
  pub readonly due_at: Int = Int.max_value(),  // their earliest cutoff, before its own chill
  pub readonly chills: List<Chill> = [],       // of the runs that it leaves full
  pub readonly steps: Int = 0,                 // of one segment, that its chills took to work out
}

pub fn Draining.new(round: Round, job: Job) -> Draining {
  claim result.job == job

  // Where nothing can be chilled, it saves every run that it drains in time.
  claim round.survey.can_chill(job.valve()) or every run in 0..round.saved_by.size {
    result.saved_runs.has(run) == (round.cutoff_met(job, run) is not none)
  }

  if round.survey.can_chill(job.valve()) { return with_chilling(round, job) }

  var draining = Draining { job }
  for run in 0..round.saved_by.size {
    if round.cutoff_met(job, run) is some(cutoff) { draining.save(run, cutoff) }
  }

  draining
}

fn Draining.save(edit self, run: Size, cutoff: Int) {
  @saved_runs.push(run)
  @due_at = min(@due_at, cutoff)
}

fn with_chilling(round: Round, job: Job) -> Draining {
  claim result.job == job

  // A run that the job saves only has to be followed through the job's last minute.
  var opening = Opening(round, job)
  chills = opening.chills(followed_until: job.finishes_at + 1)
  deadlines = chilling.deadlines_after(chills, round.deadlines)
  is_in_time = round.survey.cutoffs_with(job.valve(), deadlines)
    .map(found => found is some(cutoff) and job.finishes_at < cutoff)

  var draining = Draining { job }
  for run, found in round.survey.cutoffs_with(job.valve(), round.deadlines) {
    cutoff = found else continue
    if is_in_time[run] and round.saved_by[run] is none { draining.save(run, cutoff) }
  }

  for chill in take chills {
    if is_in_time[chill.run] { continue }
    fate = opening.final_fate(chill.water)
    draining.chills.push(Chill { ..chill, fate })
  }

  Draining { ..draining, steps: opening.steps }
}

pub fn Draining.saves_a_run(self) -> Bool { not @saved_runs.is_empty() }

// Whether it saves a run that's at risk in its round, and puts no other at risk.
pub fn Draining.is_clear_gain(self, round: Round) -> Bool {
  @saved_runs.any(run => round.is_at_risk(run))
    and not @chills.any(chill => chill.fate is :blocks(_, _) and not round.is_at_risk(chill.run))
}
