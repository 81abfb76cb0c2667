// Chooses the valves of the round, and their order.
import ./round { Job, Round }
import ./survey { Survey }

// A job that would save some runs that are at risk, and the earliest cutoff among them.
data Candidate { job: Job, due_at: Int, saves: Int }

fn candidate(round: Round, valve: Size) -> Candidate? {
  job = try round.next_job(valve)
  var due_at = Int.max_value(), saves = 0
  for run, is_at_risk in round.survey.is_at_risk {
    if is_at_risk and round.cutoff_met(job, run) is some(cutoff) {
      due_at = min(due_at, cutoff)
      saves += 1
    }
  }

  if saves > 0 { Candidate { job, due_at, saves } } else { none }
}

// Keeps taking the job that's due first, of those at these valves that can still save something.
fn by_deadline(survey: Survey, valves: [Size]) -> Round {
  var round = Round(survey)
  loop {
    candidates = valves.filter_map(valve => candidate(round, valve))
    next =
      candidates.min_by(each => (each.due_at, -each.saves, each.job.finishes_at)) else return round
    round.add(next.job.valve)
  }
}

pub fn plan(survey: Survey) -> Round {
  by_deadline(survey, List.filled_by(survey.outlets.size, valve => Size(valve)))
}
