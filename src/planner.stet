// Chooses the valves of the round, and their order.
import ./chilling
import ./ordering
import ./draining { Draining }
import ./round { Job, Round, Task }
import ./survey { Survey }

// Roughly what each takes, in looks at one run for one job.
const looks_per_job = 1000
pub const looks_per_step = 4  // of one segment of a chilled run

// The last minute at which a job could start and still save the run, even if no other water had to
// come out. It's none if the technician couldn't start by then, even by going there first.
fn last_start(survey: Survey, run: Size, first_jobs: [Job]) -> Int? {
  starts = first_jobs.filter_map(job => {
    outlet = survey.outlets[job.valve()]
    cutoff = try outlet.cutoffs[run]
    draining_minutes = outlet.millilitres[run].ceil_div(outlet.millilitres_per_minute)
    last = cutoff - 1 - draining_minutes - outlet.work_minutes
    if job.starts_at <= last { last } else { none }
  })

  starts.max()
}

// A round that loses a run that would have stayed open is never good enough.
fn is_as_good(round: Round, other: Round) -> Bool {
  round.doomed_run() is none and round.lost_count() <= other.lost_count()
}

fn is_better(round: Round, other: Round) -> Bool {
  is_as_good(round, other) and round.lost_count() < other.lost_count()
}

// No round that begins with this one can lose fewer runs.
fn fewest_lost(round: Round, last_starts: [Int?]) -> Int {
  free_at = round.free_at()
  var lost = 0
  for run, last_start in last_starts {
    is_possible = last_start is some(last) and free_at <= min(last, round.deadlines[run])
    if round.loses(run) and not is_possible { lost += 1 }
  }

  lost
}

// For each run, whether it's at risk, or its water would hold up a job that drains one that is.
// Where chilling counts, any run may be: a job can put it at risk, or be better for being put off.
fn runs_worth_draining(survey: Survey) -> List<Bool> {
  if survey.has_chilling() { return List.filled(survey.deadlines.size, true) }

  runs = List.filled_by(survey.deadlines.size, run => run)
  urgent = survey.outlets.filter(outlet => {
    runs.any(run => survey.is_forecast_to_block[run] and outlet.cutoffs[run] is not none)
  })

  runs.map(
    run => survey.is_forecast_to_block[run] or urgent.any(outlet => outlet.millilitres[run] > 0)
  )
}

// The job at this valve if it's done next, so long as it may save a run that's worth draining.
fn useful_job(round: Round, valve: Size, is_worth_draining: [Bool]) -> Job? {
  job = try round.next_job(valve)
  for run, is_worth_it in is_worth_draining {
    if is_worth_it and round.cutoff_met(job, run) is not none { return job }
  }

  none
}

// All that a round's future depends on. The time is left out if earlier is always better, which it
// isn't where chilling counts, since the weather may ease.
data Situation { point: Size, is_saved: List<Bool>, free_at: Int?, chills: List<chilling.Cause> }

fn situation(round: Round) -> Situation {
  Situation {
    point: round.point(),
    is_saved: round.saved_by.map(job => job is not none),
    free_at: if round.survey.has_chilling() { round.free_at() } else { none },
    chills: chilling.causes(round),
  }
}

spec fn are_rounds_of(by_count: [Map<Situation, Round>], survey: Survey) -> Bool {
  every rivals in by_count {
    every _, round in rivals { identical(round.survey, survey) }
  }
}

// `looks` is the effort that it took.
data Search { best: Round, is_complete: Bool, looks: Int = 0 }

// Looks for a round that loses fewer runs than `to_beat`. Each job saves something, so rounds are
// built up in order of how many runs they drain, and of those in the same situation only the
// earliest is kept. If there are more than `width` with one count, only the most hopeful are
// carried on.
fn search(take to_beat: Round, width: Int, effort: Int = Int.max_value()) -> Search {
  claim identical(result.best.survey, (old to_beat).survey)

  survey = to_beat.survey
  untouched = Round(survey)
  is_worth_draining = runs_worth_draining(survey)
  first_jobs = survey.valves().filter_map(valve => untouched.next_job(valve))
  last_starts = List.filled_by(survey.deadlines.size, run => last_start(survey, run, first_jobs))

  var best = to_beat, is_complete = true, looks = 0
  var by_count = List.filled(survey.deadlines.size + 1, Map<Situation, Round>())
  by_count[0][situation(untouched)] = untouched
  for count in 0..by_count.size {
    var rounds = replace(edit by_count[count], Map()).values()
    leader = rounds.min_by(
      round => (round.doomed_run() is not none, round.lost_count(), round.free_at())
    ) else continue
    if is_better(leader, best) { best = leader }

    to_lose = best.lost_count()
    rounds.retain(round => fewest_lost(round, last_starts) < to_lose)
    if rounds.size > width {
      rounds.sort_by(
        round => (fewest_lost(round, last_starts), round.lost_count(), round.free_at())
      )
      rounds.truncate(width)
      is_complete = false
    }

    for round in rounds {
      invariant are_rounds_of(by_count, survey)

      for valve in 0..survey.outlets.size {
        if looks > effort { return Search { best, is_complete: false, looks } }
        looks += survey.deadlines.size
        job = useful_job(round, valve, is_worth_draining) else continue
        draining = Draining(round, job)
        looks += looks_per_job + looks_per_step * draining.steps
        if not draining.saves_a_run() { continue }

        var longer = copy round
        longer.add(draining)
        key = situation(longer)
        edit rivals = by_count[key.is_saved.count(is_saved => is_saved)]
        if rivals.get(key) is some(rival) and rival.free_at() <= longer.free_at() { continue }
        rivals[key] = longer
      }
    }
  }

  Search { best, is_complete, looks }
}

// Even a round that always took the most urgent job can be out of order, since one job's draining
// can bring a more urgent run within reach. Sorting the jobs may change what each saves, and so
// when it's due, which is why it's tried once for each job.
fn sorted_if_as_good(take given: Round) -> Round {
  claim identical(result.survey, (old given).survey)

  var round = given
  is_worth_draining = runs_worth_draining(round.survey)
  for _ in 0..round.jobs.size {
    tasks = ordering.sorted_tasks(round) else break
    var sorted = Round(round.survey)
    for task in tasks {
      job = useful_job(sorted, task.valve(), is_worth_draining) else continue
      draining = sorted.work_out(job)
      if draining.saves_a_run() { sorted.add(draining) }
    }

    if not is_as_good(sorted, round) { break }
    round = sorted
  }

  round
}

fn valves_of(round: Round) -> List<Size> { round.jobs.map(job => job.valve()) }

fn simplified(take round: Round) -> Round {
  claim identical(result.survey, (old round).survey)

  // It's often enough to give up on the same valves, and take the others in deadline order.
  simpler = ordering.finished_using(Round(round.survey), valves_of(round))
  sorted_if_as_good(if is_as_good(simpler, round) { simpler } else { round })
}

// The best round if draining chilled nothing. No real round loses fewer runs.
data Hope { valves: List<Size>, due_minutes: List<Int>, lost_count: Int, is_complete: Bool }

fn hoped_for(real: Survey, effort: Int) -> Hope {
  survey = real.without_chilling()
  plain = ordering.finished(Round(survey))
  most_jobs = runs_worth_draining(survey).count(is_worth_it => is_worth_it)
  effort_per_width = survey.outlets.size * survey.deadlines.size * most_jobs
  found = search(plain, max(effort / max(effort_per_width, 1), 1))
  round = simplified(found.best)
  Hope {
    valves: valves_of(round),
    due_minutes: ordering.due_minutes(round),
    lost_count: round.lost_count(),
    is_complete: found.is_complete,
  }
}

fn Hope.is_met_by(self, round: Round) -> Bool {
  round.doomed_run() is none
    and round.lost_count() <= @lost_count
    and ordering.due_minutes(round) == @due_minutes
}

// The best of deadline order and what can be kept of the round that was hoped for.
fn repaired(take replayed: Round, hoped_valves: [Size]) -> Round {
  claim identical(result.survey, (old replayed).survey)

  survey = replayed.survey
  var kept = Round(survey)
  for valve in hoped_valves {
    draining = kept.next_draining(valve) else continue
    if draining.is_clear_gain(kept) { kept.add(draining) }
  }

  var best = ordering.finished(Round(survey))
  for start in take [kept, replayed] {
    round = ordering.finished(start)
    if is_better(round, best) { best = round }
  }

  best
}

// Searches more and more widely, with chilling counted, until the round loses no more runs than
// were hoped for. A station of up to four valves is searched in full, whatever that takes.
fn improved(take start: Round, hoped: Hope, effort: Int) -> Search {
  from start
  claim identical(result.best.survey, (old start).survey)

  var left = if start.survey.outlets.size <= 4 { Int.max_value() } else { effort }
  var best = start, width = 1
  while best.lost_count() > hoped.lost_count {
    found = search(best, width, left)
    left -= found.looks
    if found.is_complete or left < 0 { return found }
    best = found.best
    width *= 4
  }

  Search { best, is_complete: hoped.is_complete }
}

// Leaves out each job that saves no run at risk, unless the round then loses more.
fn without_needless_jobs(take given: Round) -> Round {
  claim identical(result.survey, (old given).survey)

  var round = given
  for at in reverse 0..round.jobs.size {
    if at >= round.jobs.size { continue }
    shorter = Round.of(round.survey, ordering.tasks_without(round, at) else continue)
    if is_as_good(shorter, round) { round = shorter }
  }

  round
}

pub data Plan {
  round: Round,
  is_best: Bool,  // false if there were too many orders to try
}

// Deadline order is easy to follow and to trust, so it's only left in order to save more runs.
// `effort` bounds the search, in looks at one run for one job.
pub fn plan(survey: Survey, effort: Int = 300_000_000) -> Plan {
  claim identical(result.round.survey, survey)

  hoped = hoped_for(survey, effort)
  var round = Round.of(survey, hoped.valves.map(valve => Task.drain(valve)))
  var is_best = hoped.is_complete
  if not hoped.is_met_by(round) {
    found = improved(repaired(round, hoped.valves), hoped, effort)
    round = simplified(without_needless_jobs(found.best))
    is_best = found.is_complete
  }

  Plan { round, is_best }
}
