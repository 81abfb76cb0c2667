// Chooses which flows to stop, and where in the round.
//
// A stop moves deadlines, so each choice of stops and times has a survey of its own. It can't
// change a job that came before it, since that job's valve waited for all the flows in its pipe. So
// rounds can be built up from their start. But the earlier of two needn't be the better, as it is
// in the planner, since a flow that runs for longer may leave its pipe warmer.
import ./freezing { Forecaster, Stop }
import ./planner { Plan }
import ./proposal { Proposal }
import ./round { Round, Task }
import ./survey { Survey }

// The lower is the better.
data Rank { lost: Int, stops: Int, is_out_of_order: Bool }

Rank is Ordered

// It's none if a run is lost that would have stayed open.
fn rank_by(round: Round, left_on: Survey, is_lost: fn(Size) -> Bool) -> Rank? {
  var lost = 0
  for run, was_at_risk in left_on.is_at_risk {
    if not is_lost(run) { continue }
    if not was_at_risk { return none }
    lost += 1
  }

  Rank { lost, stops: round.stops().size, is_out_of_order: not planner.is_in_deadline_order(round) }
}

fn rank_of(round: Round, left_on: Survey) -> Rank? {
  rank_by(round, left_on, run => round.loses(run))
}

// The flows that would still be running if the next job stopped them.
fn stoppable_flows(round: Round) -> List<Size> {
  var flows = List<Size>()
  for flow, found in round.survey.shutoffs {
    shutoff = found else continue
    job = round.next_stop(flow) else continue
    if job.finishes_at < shutoff.still_from { flows.push(flow) }
  }

  flows
}

// Whether the run is lost whatever is done next, if just these flows can still be stopped.
fn is_past_saving(round: Round, run: Size, flows: [Size]) -> Bool {
  if not round.loses(run) { return false }

  survey = round.survey
  may_move = flows.any(flow => survey.shutoffs[flow] is some(shutoff) and shutoff.is_connected[run])

  // A stop can keep a run open by itself, if the flow was chilling it.
  if may_move and survey.flowing_runs.has(run) { return survey.deadlines[run] < round.free_at() }

  not survey.outlets.any(outlet => {
    cutoff = outlet.cutoffs[run] else return false
    arrival = round.free_at() + (outlet.walk_minutes[round.point()] else return false)
    minutes = outlet.work_minutes + outlet.millilitres[run].ceil_div(outlet.millilitres_per_minute)
    if may_move { return arrival + minutes < survey.deadlines[run] }
    max(arrival, outlet.open_from) + minutes < cutoff
  })
}

// No round that begins with this one, and has a stop, can rank lower. It's none if none is allowed.
fn best_hope(round: Round, left_on: Survey) -> Rank? {
  flows = stoppable_flows(round)
  if flows.is_empty() and round.stops().is_empty() { return none }
  rank = try rank_by(round, left_on, run => is_past_saving(round, run, flows))
  Rank { ..rank, stops: max(rank.stops, 1) }
}

// The beginning of a round.
data Draft { start: Proposal, hope: Rank }

type Search { left_on: read Survey, best: Proposal, rank: Rank }

fn survey_with(edit forecaster: Forecaster, stops: [Stop]) -> Survey {
  outlook = forecaster.outlook(stops)
  Survey(forecaster.site, outlook)
}

fn Search.offer(edit self, round: Round) {
  rank = rank_of(round, @left_on) else return
  if rank.stops == 0 or rank >= @rank { return }
  @best = Proposal.of(round)
  @rank = rank
}

// Tries finishing the round in deadline order. It's none if the round can't lead to a better one.
fn Search.draft(edit self, round: Round) -> Draft? {
  hope = try best_hope(round, @left_on)
  if hope >= @rank { return none }
  @offer(planner.finished_by_deadline(round))
  Draft { start: Proposal.of(round), hope }
}

fn Search.extensions(edit self, edit forecaster: Forecaster, draft: Draft) -> List<Draft> {
  survey = survey_with(edit forecaster, draft.start.stops)
  round = Round.of(survey, draft.start.tasks)
  var drafts = List<Draft>()
  for flow in stoppable_flows(round) {
    var longer = copy round
    longer.add_stop(flow)
    Proposal { tasks, stops } = Proposal.of(longer)
    if (Rank { ..draft.hope, stops: stops.size }) >= @rank { continue }
    moved = survey_with(edit forecaster, stops)
    if @draft(Round.of(moved, tasks)) is some(next) { drafts.push(next) }
  }

  for valve in 0..survey.outlets.size {
    if not round.would_save(valve) { continue }
    var longer = copy round
    longer.add(valve)
    if @draft(longer) is some(next) { drafts.push(next) }
  }

  drafts
}

fn Search.explore(edit self, edit forecaster: Forecaster, root: Draft) {
  var drafts: List<Draft> = [root]
  while not drafts.is_empty() {
    for draft in replace(edit drafts, []) {
      if draft.hope < @rank { drafts.append(@extensions(edit forecaster, draft)) }
    }
  }
}

pub data Choice {
  proposal: Proposal,
  is_best: Bool,  // false if there were too many orders to try
}

// `plain` is the plan with no switch touched, which is kept unless a stop loses fewer runs.
pub fn choose(edit forecaster: Forecaster, plain: Plan) -> Choice {
  from plain

  left_on = plain.round.survey
  rank = rank_of(plain.round, left_on) else panic("only a stop can put a run at risk")
  var search = Search { left_on, best: Proposal.of(plain.round), rank }
  if search.draft(Round(left_on)) is some(root) { search.explore(edit forecaster, root) }
  Choice { proposal: search.best, is_best: plain.is_best }
}
