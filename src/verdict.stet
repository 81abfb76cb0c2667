// Why each run that a round doesn't save was left.
import ./draining { Draining }
import ./round { Job, Round }
import ./survey { Survey }

pub type Reason =
  | outlasts_forecast
  | no_valve
  | no_way_to(valve: Size)
  | still_flowing(valve: Size, cutoff: Int)
  | too_slow(first: Job, cutoff: Int)  // even as the first job of the round
  | crowded_out(valve: Size)
  | chilled(job: Job)         // so that it blocks before a job that would have saved it finishes
  | way_chilled(job: Job)     // the same, of pipe on its way down
  | would_chill(other: Size)  // which would have stayed open

pub data Unsaved { run: Size, reason: Reason }

pub fn explain_unsaved(round: Round) -> List<Unsaved> {
  // Every run is either saved or listed, and never both.
  claim every run, job in round.saved_by { (job is none) == result.any(each => each.run == run) }

  var before = Trials { start: Round(round.survey) }, after = Trials { start: round }
  round.unsaved_runs().map(run => Unsaved { run, reason: reason_for(edit before, edit after, run) })
}

data Trial { saved_by: List<Size?>, deadlines: List<Int>, doomed_run: Size? }

// The jobs that could follow a round. Chilling is slow to work out, so each is only tried once.
type Trials { start: Round, by_valve: Map<Size, Trial> = Map() }

// Each job that drains the run, with its cutoff if nothing were chilled. The one that comes nearest
// to saving it is first.
fn Trials.jobs_for(self, run: Size) -> List<(Job, Int)> {
  var tries = List<(Job, Int)>()
  for valve, outlet in @start.survey.outlets {
    if outlet.cutoffs[run] is some(cutoff) and @start.next_job(valve) is some(job) {
      tries.push((job, cutoff))
    }
  }

  tries.sorted_by(((job, cutoff)) => job.finishes_at - cutoff)
}

// How chilling stands in the way of a job that would otherwise save the run, if it does.
fn Trials.obstacle(edit self, job: Job, run: Size) -> Reason? {
  if not @by_valve.has(job.valve()) {
    var longer = copy @start
    longer.add(Draining(@start, job))
    trial = Trial {
      saved_by: longer.saved_by,
      deadlines: longer.deadlines,
      doomed_run: longer.doomed_run(),
    }

    @by_valve[job.valve()] = trial
  }

  trial = @by_valve[job.valve()]
  if trial.saved_by[run] is none { return chilled(job, trial.deadlines[run]) }
  :would_chill(try trial.doomed_run)
}

fn chilled(job: Job, deadline: Int) -> Reason {
  if deadline <= job.finishes_at { :chilled(job) } else { :way_chilled(job) }
}

// The jobs among these that would save their run if nothing were chilled.
fn in_time(tries: [(Job, Int)]) -> List<Job> {
  tries.filter_map(((job, cutoff)) => if job.finishes_at < cutoff { job } else { none })
}

// Blames chilling if it's all that keeps one of the round's jobs, or one more, from saving the run.
// Otherwise it goes by the valve that comes nearest, were the technician to go there first.
fn reason_for(edit before: Trials, edit after: Trials, run: Size) -> Reason {
  survey = before.start.survey
  if not after.start.is_at_risk(run) { return :outlasts_forecast }
  some_valve =
    survey.outlets.find_where(outlet => outlet.cutoffs[run] is not none) else return :no_valve

  for job in after.start.jobs {
    :drain(valve) = job.task else continue
    if survey.outlets[valve].cutoffs[run] is some(cutoff) and job.finishes_at < cutoff {
      return chilled(job, after.start.deadlines[run])
    }
  }

  for job in in_time(after.jobs_for(run)) {
    if after.obstacle(job, run) is some(reason) { return reason }
  }

  tries = before.jobs_for(run)
  (job, cutoff) = tries.first() else return :no_way_to(some_valve)
  for first in in_time(tries) {
    if before.obstacle(first, run) is none { return :crowded_out(first.valve()) }
  }

  if job.finishes_at < cutoff and before.obstacle(job, run) is some(reason) { return reason }
  open_from = survey.outlets[job.valve()].open_from
  if open_from > 0 and open_from >= cutoff {
    :still_flowing(job.valve(), cutoff)
  } else {
    :too_slow(job, cutoff)
  }
}
