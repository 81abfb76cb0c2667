// Deadline order, and the simpler orders of a round's jobs. Both searches use these.
import ./round { Job, Round, Task }

// A stop has no deadline, so it may come anywhere.
pub fn is_in_deadline_order(round: Round) -> Bool { round.dues.is_sorted() }

// A job that may save some runs that are at risk, and the earliest cutoff among them.
data Candidate { job: Job, due_at: Int, saves: Int }

fn candidate(round: Round, valve: Size) -> Candidate? {
  job = try round.next_job(valve)
  var due_at = Int.max_value(), saves = 0
  for run in 0..round.saved_by.size {
    if round.cutoff_met(job, run) is some(cutoff) and round.is_at_risk(run) {
      due_at = min(due_at, cutoff)
      saves += 1
    }
  }

  if saves > 0 { Candidate { job, due_at, saves } } else { none }
}

// Keeps taking the job that's due first, of those at these valves that can still save something. A
// job that chilling rules out is only tried again after the rest, which may drain the cold water.
pub fn by_deadline_among(take start: Round, valves: [Size]) -> Round {
  claim identical(result.survey, (old start).survey)

  var round = start, untried = copy valves, tried_at = start.jobs.size
  loop {
    candidates = untried.filter_map(valve => candidate(round, valve))
    next = candidates.min_by(each => (each.due_at, -each.saves, each.job.finishes_at)) else {
      if untried.size == valves.size or round.jobs.size == tried_at { return round }
      untried = copy valves
      tried_at = round.jobs.size
      continue
    }

    draining = round.work_out(next.job)
    if draining.is_clear_gain(round) {
      round.add(draining)
    } else {
      untried.retain(valve => valve != next.job.valve())
    }
  }
}

// Finishes this round in deadline order.
pub fn by_deadline(take start: Round) -> Round { by_deadline_among(start, start.survey.valves()) }

// The round's tasks with its drainings in deadline order, or none if they already are. Each stop
// keeps its place.
pub fn sorted_tasks(round: Round) -> List<Task>? {
  if is_in_deadline_order(round) { return none }

  places = round.drainings()
  by_due = List.filled_by(places.size, at => at).sorted_by(at => round.dues[at])
  var tasks = round.tasks()
  for to, from in by_due { tasks[places[to]] = round.jobs[places[from]].task }
  tasks
}

// The round's tasks without this job, or none if it saves a run that's at risk. Any other job may
// be needless, but only trying the shorter round can tell.
pub fn tasks_without(round: Round, job: Size) -> List<Task>? {
  if round.saves_a_run_at_risk(job) { return none }
  tasks = round.tasks()
  tasks[..job] + tasks[job + 1..]
}

// Every order that's one of those two changes away.
pub fn simpler_orders(round: Round) -> List<List<Task>> {
  var orders =
    List.filled_by(round.jobs.size, job => job).filter_map(job => tasks_without(round, job))
  if sorted_tasks(round) is some(sorted) { orders.push(sorted) }
  orders
}
