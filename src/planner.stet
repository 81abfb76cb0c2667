// Chooses the valves of a round that touches no switch, and their order.
//
// Chilling is slow to work out and often doesn't matter, so it's left out at first.
// 1. `hoped_for` finds the best round if draining chilled nothing. It starts from deadline order,
//    searches for a round that loses fewer runs, and simplifies what it finds.
// 2. Those jobs are replayed with chilling. If they do just as well, they're the plan.
// 3. Otherwise `repaired` quickly keeps what it can of them, and `improved` searches from there,
//    with chilling, until it loses no more than was hoped, or runs out of orders or of effort.
// 4. That search only counts lost runs. So `without_needless_jobs` drops the jobs that don't help,
//    and `simplified` puts the rest in deadline order if that loses no more.
import ./ordering
import ./round { Round, Task }
import ./survey { Survey }
import ./valve_search { runs_worth_draining, search, useful_job }

// A station with no more valves than this gets the best round, however long that takes.
pub const small_station_valves = 4

pub data Plan {
  round: Round,
  is_best: Bool,  // false if there were too many orders to try
}

// Deadline order is easy to follow and to trust, so it's only left in order to save more runs.
// `effort` bounds the search, in looks at one run for one job.
pub fn plan(survey: Survey, effort: Int = 300_000_000) -> Plan {
  claim identical(result.round.survey, survey)

  hoped = hoped_for(survey, effort)
  replayed = Round.of(survey, hoped.valves.map(valve => Task.drain(valve)))
  if hoped.is_met_by(replayed) { return Plan { round: replayed, is_best: hoped.is_complete } }

  Plan { round, is_best } = improved(repaired(replayed, hoped.valves), hoped, effort)
  Plan { round: simplified(without_needless_jobs(round)), is_best }
}

// The best round if draining chilled nothing. No real round loses fewer runs.
data Hope { valves: List<Size>, dues: List<Int>, lost_count: Int, is_complete: Bool }

fn hoped_for(real: Survey, effort: Int) -> Hope {
  survey = real.without_chilling()
  plain = ordering.by_deadline(Round(survey))
  most_jobs = runs_worth_draining(survey).count(is_worth_it => is_worth_it)
  effort_per_width = survey.outlets.size * survey.deadlines.size * most_jobs
  found = search(plain, max(effort / max(effort_per_width, 1), 1))
  round = simplified(found.best)
  Hope {
    valves: valves_of(round),
    dues: round.dues,
    lost_count: round.lost_count(),
    is_complete: found.is_complete,
  }
}

fn Hope.is_met_by(self, round: Round) -> Bool {
  round.doomed_run() is none and round.lost_count() <= @lost_count and round.dues == @dues
}

// The best of deadline order and what can be kept of the round that was hoped for.
fn repaired(take replayed: Round, hoped_valves: [Size]) -> Round {
  claim identical(result.survey, (old replayed).survey)

  survey = replayed.survey
  var kept = Round(survey)
  for valve in hoped_valves {
    draining = kept.next_draining(valve) else continue
    if draining.is_clear_gain(kept) { kept.add(draining) }
  }

  var best = ordering.by_deadline(Round(survey))
  for start in take [kept, replayed] {
    round = ordering.by_deadline(start)
    if round.is_better_than(best) { best = round }
  }

  best
}

// Searches more and more widely, with chilling counted, until the round loses no more runs than
// were hoped for.
fn improved(take start: Round, hoped: Hope, effort: Int) -> Plan {
  from start
  claim identical(result.round.survey, (old start).survey)

  var left = if start.survey.outlets.size <= small_station_valves {
    Int.max_value()
  } else {
    effort
  }

  var best = start, width = 1
  while best.lost_count() > hoped.lost_count {
    found = search(best, width, left)
    left -= found.looks
    if found.is_complete or left < 0 {
      return Plan { round: found.best, is_best: found.is_complete }
    }

    best = found.best
    width *= 4
  }

  Plan { round: best, is_best: hoped.is_complete }
}

// Leaves out each job that saves no run at risk, unless the round then loses more.
fn without_needless_jobs(take given: Round) -> Round {
  claim identical(result.survey, (old given).survey)

  var round = given
  for at in reverse 0..round.jobs.size {
    if at >= round.jobs.size { continue }
    shorter = Round.of(round.survey, ordering.tasks_without(round, at) else continue)
    if shorter.is_as_good_as(round) { round = shorter }
  }

  round
}

fn simplified(take round: Round) -> Round {
  claim identical(result.survey, (old round).survey)

  // It's often enough to give up on the same valves, and take the others in deadline order.
  simpler = ordering.by_deadline_among(Round(round.survey), valves_of(round))
  sorted_if_as_good(if simpler.is_as_good_as(round) { simpler } else { round })
}

// Even a round that always took the most urgent job can be out of order, since one job's draining
// can bring a more urgent run within reach. Sorting the jobs may change what each saves, and so
// when it's due, which is why it's tried once for each job.
fn sorted_if_as_good(take given: Round) -> Round {
  claim identical(result.survey, (old given).survey)

  var round = given
  is_worth_draining = runs_worth_draining(round.survey)
  for _ in 0..round.jobs.size {
    tasks = ordering.sorted_tasks(round) else break
    var sorted = Round(round.survey)
    for task in tasks {
      job = useful_job(sorted, task.valve(), is_worth_draining) else continue
      draining = sorted.work_out(job)
      if draining.saves_a_run() { sorted.add(draining) }
    }

    if not sorted.is_as_good_as(round) { break }
    round = sorted
  }

  round
}

fn valves_of(round: Round) -> List<Size> { round.jobs.map(job => job.valve()) }
