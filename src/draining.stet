// What a draining would do if it were a round's next job. A caller looks at that, and then decides
// whether to add it to the round.
import ./chilling { Chill, Opening }
import ./round { Job, Round }

pub type Draining {
  pub readonly job: Job,

  // For each run, the time from the job's finish to the run's cutoff, or 0 if it isn't saved. The
  // job's own chill decides what's saved, but isn't taken off this time.
  pub readonly spare_minutes: List<Int>,
  pub readonly chills: List<Chill> = [],  // of the runs that it leaves full
  pub readonly steps: Int = 0,            // that chilling took to work out, once for each segment
}

pub fn Draining.new(round: Round, job: Job) -> Draining {
  claim result.job == job

  // Where nothing can be chilled, it saves every run that it drains in time.
  claim round.survey.can_chill(job.valve()) or every run in 0..round.saved_by.size {
    result.saves(run) == (round.cutoff_met(job, run) is not none)
  }

  if round.survey.can_chill(job.valve()) { return with_chilling(round, job) }

  Draining {
    job,
    spare_minutes: List.filled_by(round.saved_by.size, run => {
      if round.cutoff_met(job, run) is some(cutoff) { cutoff - job.finishes_at } else { 0 }
    }),
  }
}

fn with_chilling(round: Round, job: Job) -> Draining {
  claim result.job == job

  // A run that the job saves only has to be followed through the job's last minute.
  var opening = Opening(round, job)
  var chills = opening.chills(followed_until: job.finishes_at + 1), deadlines = copy round.deadlines
  for chill in chills {
    if chill.fate is :blocks(minute, _) { deadlines[chill.run] = min(deadlines[chill.run], minute) }
  }

  unchilled = round.survey.cutoffs_with(job.valve(), round.deadlines)
  chilled = round.survey.cutoffs_with(job.valve(), deadlines)
  spare_minutes = List.filled_by(deadlines.size, run => {
    (some(cutoff), some(chilled_cutoff)) = (unchilled[run], chilled[run]) else return 0
    is_saved = round.saved_by[run] is none and job.finishes_at < chilled_cutoff
    if is_saved { cutoff - job.finishes_at } else { 0 }
  })

  chills.retain(chill => spare_minutes[chill.run] == 0)
  for edit chill in chills { chill.fate = opening.final_fate(chill.water) }
  Draining { job, spare_minutes, chills, steps: opening.steps }
}

pub fn Draining.saves(self, run: Size) -> Bool { @spare_minutes[run] > 0 }

pub fn Draining.saves_a_run(self) -> Bool { @spare_minutes.any(minutes => minutes > 0) }

// Whether it saves a run that's at risk in its round, and puts no other at risk.
pub fn Draining.is_clear_gain(self, round: Round) -> Bool {
  if @chills.any(chill => chill.fate is :blocks(_, _) and not round.is_at_risk(chill.run)) {
    return false
  }

  for run in 0..@spare_minutes.size {
    if @saves(run) and round.is_at_risk(run) { return true }
  }

  false
}
