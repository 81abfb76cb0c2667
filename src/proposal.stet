// The search for stops only proposes a round. Whether it may be reported is decided here.
import ./freezing { Stop }
import ./round { Round, Task, is_lost, lost_runs }
import ./survey { Survey }

// A round apart from its survey, which is the one that's forecast with these stops.
pub data Proposal { tasks: List<Task>, stops: List<Stop> }

pub fn Proposal.of(round: Round) -> Proposal {
  Proposal { tasks: round.tasks(), stops: round.stops() }
}

// It loses no more runs than `plain`, and none that wasn't at risk there.
pub spec fn is_no_worse(round: Round, plain: Round) -> Bool {
  lost_runs(round) <= lost_runs(plain) and every run in 0..round.saved_by.size {
    if is_lost(round, run) { plain.survey.is_forecast_to_block.get(run) == true }
  }
}

type Objection = other_stops | loses_more | loses_an_open_run

// `plain` is the round with no switch touched.
fn objection(round: Round, forecast_stops: [Stop], plain: Round) -> Objection? {
  claim if result is none {
    round.stops() == forecast_stops and is_no_worse(round, plain)
  }

  if round.stops() != forecast_stops { return :other_stops }
  if round.lost_count() > plain.lost_count() { return :loses_more }
  for run in 0..round.saved_by.size {
    if round.loses(run) and not plain.survey.is_forecast_to_block[run] { return :loses_an_open_run }
  }

  none
}

pub fn Proposal.checked_round(self, survey: Survey, plain: Round) -> Round {
  from survey
  claim identical(result.survey, survey) and result.stops() == @stops and is_no_worse(result, plain)

  round = Round.of(survey, @tasks)
  if objection(round, @stops, plain) is not none { panic("the search only proposes safe rounds") }
  round
}
