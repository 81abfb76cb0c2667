// Chooses the valves of the round, and their order.
import ./round { Job, Round, Task }
import ./survey { Survey }

// A job that may save some runs that are at risk, and the earliest cutoff among them.
data Candidate { job: Job, due_at: Int, saves: Int }

fn candidate(round: Round, valve: Size) -> Candidate? {
  job = try round.next_job(valve)
  var due_at = Int.max_value(), saves = 0
  for run in 0..round.saved_by.size {
    if round.cutoff_met(job, run) is some(cutoff) and round.is_at_risk(run) {
      due_at = min(due_at, cutoff)
      saves += 1
    }
  }

  if saves > 0 { Candidate { job, due_at, saves } } else { none }
}

fn all_valves(survey: Survey) -> List<Size> {
  List.filled_by(survey.outlets.size, valve => Size(valve))
}

// Keeps taking the job that's due first, of those at these valves that can still save something. A
// job that chilling rules out is only tried again after the rest, which may drain the cold water.
fn by_deadline(take start: Round, valves: [Size]) -> Round {
  claim result.survey == (old start).survey

  var round = start, untried = copy valves, tried_at = start.jobs.size
  loop {
    candidates = untried.filter_map(valve => candidate(round, valve))
    next = candidates.min_by(each => (each.due_at, -each.saves, each.job.finishes_at)) else {
      if untried.size == valves.size or round.jobs.size == tried_at { return round }
      untried = copy valves
      tried_at = round.jobs.size
      continue
    }

    if not round.add_if_better(next.job.valve()) {
      untried.retain(valve => valve != next.job.valve())
    }
  }
}

pub fn finished_by_deadline(start: Round) -> Round { by_deadline(start, all_valves(start.survey)) }

// The last minute at which a job could start and still save the run, even if no other water had to
// come out. It's none if the technician couldn't start by then, even by going there first.
fn last_start(survey: Survey, run: Size, first_jobs: [Job]) -> Int? {
  starts = first_jobs.filter_map(job => {
    outlet = survey.outlets[job.valve()]
    cutoff = try outlet.cutoffs[run]
    draining_minutes = outlet.millilitres[run].ceil_div(outlet.millilitres_per_minute)
    last = cutoff - 1 - draining_minutes - outlet.work_minutes
    if job.starts_at <= last { last } else { none }
  })

  starts.max()
}

// No round that begins with this one can save more of the runs that are at risk.
fn best_hope(round: Round, last_starts: [Int?]) -> Int {
  free_at = round.free_at()
  var hope = 0
  for run, is_at_risk in round.survey.is_at_risk {
    is_possible =
      round.saved_by[run] is not none or (last_starts[run] is some(last) and free_at <= last)
    if is_at_risk and is_possible { hope += 1 }
  }

  hope
}

// For each run, whether it's at risk, or its water would hold up a job that drains one that is.
fn runs_worth_draining(survey: Survey) -> List<Bool> {
  runs = List.filled_by(survey.deadlines.size, run => run)
  urgent = survey.outlets.filter(outlet => {
    runs.any(run => survey.is_at_risk[run] and outlet.cutoffs[run] is not none)
  })

  runs.map(run => survey.is_at_risk[run] or urgent.any(outlet => outlet.millilitres[run] > 0))
}

// How many runs a job at this valve would save next, or none unless one of them is worth draining.
fn useful_saves(round: Round, valve: Size, is_worth_draining: [Bool]) -> Int? {
  job = try round.next_job(valve)
  var saves = 0, is_useful = false
  for run, is_worth_it in is_worth_draining {
    if round.cutoff_met(job, run) is none { continue }
    saves += 1
    is_useful = is_useful or is_worth_it
  }

  if is_useful { saves } else { none }
}

// All that a round's future depends on, apart from the time: where it is, and what it has saved.
fn situation(round: Round) -> (Size, List<Bool>) {
  (round.point(), round.saved_by.map(job => job is not none))
}

spec fn are_rounds_of(by_count: [Map<(Size, List<Bool>), Round>], survey: Survey) -> Bool {
  every rivals in by_count {
    every _, round in rivals { round.survey == survey }
  }
}

data Search { best: Round, is_complete: Bool }

// Looks for a round that saves more than `to_beat`. Each job saves something, so rounds are built
// up in order of how many runs they drain, and of those in the same situation only the earliest is
// kept. If there are more than `width` with one count, only the most hopeful are carried on.
fn search(take to_beat: Round, width: Int) -> Search {
  claim result.best.survey == (old to_beat).survey

  survey = to_beat.survey
  is_worth_draining = runs_worth_draining(survey)
  untouched = Round(survey, to_beat.ignores_chilling)
  first_jobs = all_valves(survey).filter_map(valve => untouched.next_job(valve))
  last_starts = List.filled_by(survey.deadlines.size, run => last_start(survey, run, first_jobs))

  var best = to_beat, is_complete = true
  var by_count = List.filled(survey.deadlines.size + 1, Map<(Size, List<Bool>), Round>())
  by_count[0][situation(untouched)] = untouched
  for count in 0..by_count.size {
    var rounds = replace(edit by_count[count], Map()).values()
    leader = rounds.min_by(round => (-round.score(), round.free_at())) else continue
    if leader.score() > best.score() { best = leader }

    rounds.retain(round => best_hope(round, last_starts) > best.score())
    if rounds.size > width {
      rounds.sort_by(round => (-best_hope(round, last_starts), -round.score(), round.free_at()))
      rounds.truncate(width)
      is_complete = false
    }

    for round in rounds {
      invariant are_rounds_of(by_count, survey)

      for valve in 0..survey.outlets.size {
        saves = useful_saves(round, valve, is_worth_draining) else continue
        var longer = copy round
        longer.add(valve)
        edit rivals = by_count[count + saves]
        key = situation(longer)
        if rivals.get(key) is some(rival) and rival.free_at() <= longer.free_at() { continue }
        rivals[key] = longer
      }
    }
  }

  Search { best, is_complete }
}

// For each job, the earliest cutoff of the runs that it saves.
pub fn due_minutes(round: Round) -> List<Int> {
  var dues = List.filled(round.jobs.size, Int.max_value())
  for run, found in round.saved_by {
    if found is some(at) { dues[at] = min(dues[at], round.cutoff(run)) }
  }

  dues
}

// A stop has no deadline, so it's left out.
pub fn draining_dues(round: Round) -> List<Int> {
  dues = due_minutes(round)
  round.drainings().map(at => dues[at])
}

pub fn is_in_deadline_order(round: Round) -> Bool { draining_dues(round).is_sorted() }

// A round that loses a run that would have stayed open is never good enough.
fn is_as_good(round: Round, other: Round) -> Bool {
  round.doomed_run() is none and round.lost_count() <= other.lost_count()
}

// Even a round that always took the most urgent job can be out of order, since one job's draining
// can bring a more urgent run within reach. Sorting the jobs may change what each saves, and so
// when it's due, which is why it's tried once for each job.
fn sorted_if_as_good(take given: Round) -> Round {
  claim result.survey == (old given).survey

  var round = given
  is_worth_draining = runs_worth_draining(round.survey)
  for _ in 0..round.jobs.size {
    dues = due_minutes(round)
    if dues.is_sorted() { break }
    var sorted = Round(round.survey, round.ignores_chilling)
    for at in List.filled_by(dues.size, at => at).sorted_by(at => dues[at]) {
      valve = round.jobs[at].valve()
      if useful_saves(sorted, valve, is_worth_draining) is not none {
        _ = sorted.add_if_saving(valve)
      }
    }

    if not is_as_good(sorted, round) { break }
    round = sorted
  }

  round
}

fn valves_of(round: Round) -> List<Size> { round.jobs.map(job => job.valve()) }

fn simplified(take round: Round) -> Round {
  claim result.survey == (old round).survey

  // It's often enough to give up on the same valves, and take the others in deadline order.
  simpler = by_deadline(Round(round.survey, round.ignores_chilling), valves_of(round))
  sorted_if_as_good(if is_as_good(simpler, round) { simpler } else { round })
}

// The best round if draining chilled nothing. No real round loses fewer runs.
fn hoped_for(survey: Survey, effort: Int) -> Search {
  plain = by_deadline(Round(survey, ignores_chilling: true), all_valves(survey))
  most_jobs = runs_worth_draining(survey).count(is_worth_it => is_worth_it)
  effort_per_width = survey.outlets.size * survey.deadlines.size * most_jobs
  Search { best, is_complete } = search(plain, max(effort / max(effort_per_width, 1), 1))
  Search { best: simplified(best), is_complete }
}

// The best of deadline order and what can be kept of the round that was hoped for.
fn repaired(take replayed: Round, hoped_valves: [Size]) -> Round {
  claim result.survey == (old replayed).survey

  survey = replayed.survey
  var kept = Round(survey)
  for valve in hoped_valves { _ = kept.add_if_better(valve) }

  var best = by_deadline(Round(survey), all_valves(survey))
  for start in take [kept, replayed] {
    round = by_deadline(start, all_valves(survey))
    if round.doomed_run() is none and round.lost_count() < best.lost_count() { best = round }
  }

  best
}

pub data Plan {
  round: Round,
  is_in_deadline_order: Bool,
  is_best: Bool,  // false if there were too many orders to try
}

// Deadline order is easy to follow and to trust, so it's only left in order to save more runs.
// `effort` bounds the search, in looks at one run for one job.
pub fn plan(survey: Survey, effort: Int = 300_000_000) -> Plan {
  claim result.round.survey == survey

  Search { best: hoped, is_complete } = hoped_for(survey, effort)
  var round = Round.of(survey, valves_of(hoped).map(valve => Task.drain(valve)))
  if not is_as_good(round, hoped) or due_minutes(round) != due_minutes(hoped) {
    round = simplified(repaired(round, valves_of(hoped)))
  }

  is_best = is_complete and round.lost_count() <= hoped.lost_count()
  Plan { round, is_in_deadline_order: is_in_deadline_order(round), is_best }
}
