// Why each run that a round doesn't save was left.
import ./round { Job, Round }
import ./survey { Survey }

pub type Reason =
  | outlasts_forecast
  | no_valve
  | no_way_to(valve: Size)
  | still_flowing(valve: Size, cutoff: Int)
  | too_slow(first: Job, cutoff: Int)  // even as the first job of the round
  | crowded_out(valve: Size)

pub data Unsaved { run: Size, reason: Reason }

pub fn unsaved_runs(round: Round) -> List<Unsaved> {
  // Every run is either saved or listed, and never both.
  claim every run, job in round.saved_by { (job is none) == result.any(each => each.run == run) }

  untouched = Round(round.survey)
  var unsaved = List<Unsaved>()
  for run, job in round.saved_by {
    if job is none {
      unsaved.push(Unsaved { run, reason: reason_for(untouched, run) })
    }
  }

  unsaved
}

// Judges a run by the valve that comes nearest to saving it, were the technician to go there first.
fn reason_for(untouched: Round, run: Size) -> Reason {
  survey = untouched.survey
  if not survey.is_at_risk[run] { return :outlasts_forecast }
  some_valve =
    survey.outlets.find_where(outlet => outlet.cutoffs[run] is not none) else return :no_valve

  var tries = List<(Job, Int)>()
  for valve, outlet in survey.outlets {
    if outlet.cutoffs[run] is some(cutoff) and untouched.next_job(valve) is some(job) {
      tries.push((job, cutoff))
    }
  }

  (job, cutoff) =
    tries.min_by(((first, due_at)) => first.finishes_at - due_at) else return :no_way_to(some_valve)
  if job.finishes_at < cutoff { return :crowded_out(job.valve()) }
  open_from = survey.outlets[job.valve()].open_from
  if open_from > 0 and open_from >= cutoff {
    :still_flowing(job.valve(), cutoff)
  } else {
    :too_slow(job, cutoff)
  }
}
