// Lets a search tell that two rounds have come to the same thing by different orders.
import ./freezing { Stop }
import ./round { Round }

// A chill, in a form that can be a key. The same chills leave the same water in each run.
pub data ChillKey { run: Size, minute: Int, celsius_bits: u64 }

// All that a round's future depends on, apart from the time.
pub data Situation {
  point: Size,
  is_saved: List<Bool>,  // for each run
  stops: List<Stop>,
  chills: List<ChillKey>,  // of the runs that are still full
}

pub fn Situation.of(round: Round) -> Situation {
  Situation {
    point: round.point(),
    is_saved: round.saved_by.map(job => job is not none),
    stops: round.stops(),
    chills: round.chills.filter_map(chill => {
      if round.saved_by[chill.run] is not none { return none }
      ChillKey { run: chill.run, minute: chill.minute, celsius_bits: chill.celsius.bits() }
    }),
  }
}
