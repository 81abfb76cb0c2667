// Searches the orders of a station's valves for a round that loses fewer runs.
import ./draining { Draining }
import ./round { Job, Round }
import ./situation { Situation }
import ./survey { Survey }

// Roughly what each takes, in looks at one run for one job.
const looks_per_job = 1000
pub const looks_per_step = 4  // of one segment of a chilled run

// The last minute at which a job could start and still save the run, even if no other water had to
// come out. It's none if the technician couldn't start by then, even by going there first.
fn last_start(survey: Survey, run: Size, first_jobs: [Job]) -> Int? {
  starts = first_jobs.filter_map(job => {
    outlet = survey.outlets[job.valve()]
    cutoff = try outlet.cutoffs[run]
    draining_minutes = outlet.millilitres[run].ceil_div(outlet.millilitres_per_minute)
    last = cutoff - 1 - draining_minutes - outlet.work_minutes
    if job.starts_at <= last { last } else { none }
  })

  starts.max()
}

// No round that begins with this one can lose fewer runs.
fn fewest_lost(round: Round, last_starts: [Int?]) -> Int {
  free_at = round.free_at()
  var lost = 0
  for run, last_start in last_starts {
    is_possible = last_start is some(last) and free_at <= min(last, round.deadlines[run])
    if round.loses(run) and not is_possible { lost += 1 }
  }

  lost
}

// For each run, whether it's at risk, or its water would hold up a job that drains one that is.
// Where chilling counts, any run may be: a job can put it at risk, or be better for being put off.
pub fn runs_worth_draining(survey: Survey) -> List<Bool> {
  if survey.has_chilling() { return List.filled(survey.deadlines.size, true) }

  runs = List.filled_by(survey.deadlines.size, run => run)
  urgent = survey.outlets.filter(outlet => {
    runs.any(run => survey.is_forecast_to_block[run] and outlet.cutoffs[run] is not none)
  })

  runs.map(
    run => survey.is_forecast_to_block[run] or urgent.any(outlet => outlet.millilitres[run] > 0)
  )
}

// The job at this valve if it's done next, so long as it may save a run that's worth draining.
pub fn useful_job(round: Round, valve: Size, is_worth_draining: [Bool]) -> Job? {
  job = try round.next_job(valve)
  for run, is_worth_it in is_worth_draining {
    if is_worth_it and round.cutoff_met(job, run) is not none { return job }
  }

  none
}

// Of the rounds that have the same key, only the earliest is worth carrying on. Where chilling
// counts, later may be better, since the weather may ease, and so the time is part of the key.
data RivalKey { situation: Situation, free_at: Int? }

fn RivalKey.of(round: Round) -> RivalKey {
  RivalKey {
    situation: Situation.of(round),
    free_at: if round.survey.has_chilling() { round.free_at() } else { none },
  }
}

spec fn are_rounds_of(by_count: [Map<RivalKey, Round>], survey: Survey) -> Bool {
  every rivals in by_count {
    every _, round in rivals { identical(round.survey, survey) }
  }
}

// `looks` is the effort that it took.
pub data Found { best: Round, is_complete: Bool, looks: Int = 0 }

// Looks for a round that loses fewer runs than `to_beat`. Each job saves something, so rounds are
// built up in order of how many runs they drain, and of those in the same situation only the
// earliest is kept. If there are more than `width` with one count, only the most hopeful are
// carried on.
pub fn search(take to_beat: Round, width: Int, effort: Int = Int.max_value()) -> Found {
  claim identical(result.best.survey, (old to_beat).survey)

  survey = to_beat.survey
  untouched = Round(survey)
  is_worth_draining = runs_worth_draining(survey)
  first_jobs = survey.valves().filter_map(valve => untouched.next_job(valve))
  last_starts = List.filled_by(survey.deadlines.size, run => last_start(survey, run, first_jobs))

  var best = to_beat, is_complete = true, looks = 0
  var by_count = List.filled(survey.deadlines.size + 1, Map<RivalKey, Round>())
  by_count[0][RivalKey.of(untouched)] = untouched
  for count in 0..by_count.size {
    var rounds = replace(edit by_count[count], Map()).values()
    leader = rounds.min_by(
      round => (round.doomed_run() is not none, round.lost_count(), round.free_at())
    ) else continue
    if leader.is_better_than(best) { best = leader }

    to_lose = best.lost_count()
    rounds.retain(round => fewest_lost(round, last_starts) < to_lose)
    if rounds.size > width {
      rounds.sort_by(
        round => (fewest_lost(round, last_starts), round.lost_count(), round.free_at())
      )
      rounds.truncate(width)
      is_complete = false
    }

    for round in rounds {
      invariant are_rounds_of(by_count, survey)

      for valve in 0..survey.outlets.size {
        if looks > effort { return Found { best, is_complete: false, looks } }
        looks += survey.deadlines.size
        job = useful_job(round, valve, is_worth_draining) else continue
        draining = Draining(round, job)
        looks += looks_per_job + looks_per_step * draining.steps
        if not draining.saves_a_run() { continue }

        var longer = copy round
        longer.add(draining)
        key = RivalKey.of(longer)
        edit rivals = by_count[key.situation.is_saved.count(is_saved => is_saved)]
        if rivals.get(key) is some(rival) and rival.free_at() <= longer.free_at() { continue }
        rivals[key] = longer
      }
    }
  }

  Found { best, is_complete, looks }
}
