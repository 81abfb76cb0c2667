// What the water that a draining moves does to the runs that it passes through.
//
// The station can't say which water comes first. So when the valve opens, each of those runs is
// cooled at once to the coldest water that will pass through it, and then counts as still.
import ./round { Job, Round }
import ./standing { StillRun }
import ./stepping { Fate }
import ./survey { Plumbing }

// A run that a job cooled and left full.
pub data Chill {
  job: Size,  // its place in the round
  run: Size,
  minute: Int,
  celsius: F64,
  water: Frozen<StillRun>,  // just afterward
  fate: Fate,
}

// Its run's deadline, if that was this one before.
pub fn Chill.deadline(self, before: Int) -> Int {
  if @fate is :blocks(minute, _) { min(before, minute) } else { before }
}

pub fn deadlines_after(chills: [Chill], before: [Int]) -> List<Int> {
  var deadlines = copy before
  for chill in chills { deadlines[chill.run] = chill.deadline(deadlines[chill.run]) }
  deadlines
}

// The runs as they are when a valve opens. Each is only stepped if it's needed.
pub type Opening {
  round: read Round,
  plumbing: read Plumbing,
  valve: Size,
  minute: Int,
  waters: Map<Size, StillRun> = Map(),
  pub readonly steps: Int = 0,  // so far, counted once for each segment
}

pub fn Opening.new(round: Round, job: Job) -> Opening {
  plumbing = round.survey.plumbing else panic("the job's valve can chill")
  minute = job.starts_at + round.survey.outlets[job.valve()].work_minutes
  Opening { round, plumbing, valve: job.valve(), minute }
}

// It's none if the run has blocked, or has been drained.
fn Opening.water(edit self, run: Size) -> StillRun? {
  if @round.saved_by[run] is not none or @round.deadlines[run] <= @minute { return none }
  if not @waters.has(run) {
    latest = @round.last_chill(run)?.water else @plumbing.still_runs[run]
    var water = (latest else panic("a valve only opens on still water")).value
    @steps += water.wait_until(@minute, @plumbing.conditions)
    @waters[run] = water
  }

  @waters[run]
}

// A run that has blocked isn't followed, so its water is taken to be at 0 °C.
fn Opening.coldest_celsius(edit self, run: Size) -> F64? {
  if @round.saved_by[run] is not none { return none }
  @water(run).map(water => water.coldest_celsius()) else 0.0
}

fn Opening.fate_at(edit self, minute: Int, take water: StillRun) -> Fate {
  @steps += water.wait_until(minute, @plumbing.conditions)
  water.fate()
}

// At the end of the look-ahead.
pub fn Opening.final_fate(edit self, water: Frozen<StillRun>) -> Fate {
  @fate_at(@plumbing.conditions.last_minute, water.value)
}

// The runs that the valve's water cools, each with its fate as far as this minute.
pub fn Opening.chills(edit self, followed_until: Int) -> List<Chill> {
  (round, plumbing) = (@round, @plumbing)
  outlet = round.survey.outlets[@valve]
  streams = plumbing.streams[@valve]
  inflows = streams.coldest_inflows(
    run => round.saved_by[run] is none and outlet.millilitres[run] > 0,
    run => @coldest_celsius(run),
  )

  var chills = List<Chill>()
  for run, celsius in inflows {
    var water = @water(run) else continue
    if not water.chill(celsius) { continue }
    chilled = Frozen.of(water)
    fate = @fate_at(followed_until, water)
    chills.push(Chill { job: round.jobs.size, run, minute: @minute, celsius, water: chilled, fate })
  }

  chills
}
