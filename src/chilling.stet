// What the water that a draining moves does to the runs that it passes through.
//
// The station can't say which water comes first. So when the valve opens, each of those runs is
// cooled at once to the coldest water that will pass through it, and then counts as still.
import ./freezing { Fate }
import ./round { Job, Round }
import ./standing { StillRun }
import ./survey { Plumbing }

// A run that a job cooled and left full.
pub data Chill {
  run: Size,
  minute: Int,
  celsius: F64,
  water: Frozen<StillRun>,  // just afterward
  fate: Fate,
}

// What a chill did, in a form that can be a key.
pub data Cause { run: Size, minute: Int, celsius_bits: u64 }

// Two rounds with the same causes have the same water in every run that's full.
pub fn causes(round: Round) -> List<Cause> {
  round.chills.filter(chill => round.saved_by[chill.run] is none).map(chill => Cause {
    run: chill.run,
    minute: chill.minute,
    celsius_bits: chill.celsius.bits(),
  })
}

pub data Outcome {
  cutoffs: List<Int?>,  // for each run that the job saves, its cutoff before the job
  chills: List<Chill>,
  steps: Int,  // that it took to work this out, counted once for each segment
}

pub fn Outcome.puts_a_run_at_risk(self, round: Round) -> Bool {
  @chills.any(chill => chill.fate is :blocks(_, _) and not round.is_at_risk(chill.run))
}

// The runs as they are when a valve opens. Each is only stepped if it's needed.
type Opening {
  round: read Round,
  plumbing: read Plumbing,
  minute: Int,
  waters: Map<Size, StillRun> = Map(),
  steps: Int = 0,
}

// It's none if the run has blocked, or has been drained.
fn Opening.water(edit self, run: Size) -> StillRun? {
  if @round.saved_by[run] is not none or @round.deadlines[run] <= @minute { return none }
  if not @waters.has(run) {
    latest = @round.last_chill(run)?.water else @plumbing.still_runs[run]
    var water = (latest else panic("a valve only opens on still water")).value
    @steps += water.wait_until(@minute, @plumbing.conditions)
    @waters[run] = water
  }

  @waters[run]
}

// A run that has blocked isn't followed, so its water is taken to be at 0 °C.
fn Opening.coldest_celsius(edit self, run: Size) -> F64? {
  if @round.saved_by[run] is not none { return none }
  @water(run).map(water => water.coldest_celsius()) else 0.0
}

// It's none if no run's water passes through another on its way to the job's valve.
pub fn outcome(round: Round, job: Job) -> Outcome? {
  (survey, valve) = (round.survey, job.valve())
  if not survey.can_chill(valve) { return none }
  plumbing = try survey.plumbing
  outlet = survey.outlets[valve]
  var opening = Opening { round, plumbing, minute: job.starts_at + outlet.work_minutes }
  inflows = plumbing.streams[valve].coldest_inflows(
    run => round.saved_by[run] is none and outlet.millilitres[run] > 0,
    run => opening.coldest_celsius(run),
  )

  // A run that the job saves only has to be followed through the job's last minute.
  var chills = List<Chill>(), deadlines = copy round.deadlines
  for run, celsius in inflows {
    var water = opening.water(run) else continue
    if not water.chill(celsius) { continue }
    chilled = Frozen.of(water)
    opening.steps += water.wait_until(job.finishes_at + 1, plumbing.conditions)
    fate = water.fate()
    if fate is :blocks(minute, _) { deadlines[run] = min(deadlines[run], minute) }
    chills.push(Chill { run, minute: opening.minute, celsius, water: chilled, fate })
  }

  before = survey.cutoffs_with(valve, round.deadlines)
  after = survey.cutoffs_with(valve, deadlines)
  cutoffs = List.filled_by(after.size, run => {
    if after[run] is some(cutoff) and job.finishes_at < cutoff { before[run] } else { none }
  })

  chills.retain(chill => cutoffs[chill.run] is none)
  for edit chill in chills {
    var water = copy chill.water.value
    opening.steps += water.wait_until(plumbing.conditions.last_minute, plumbing.conditions)
    chill.fate = water.fate()
  }

  Outcome { cutoffs, chills, steps: opening.steps }
}
