// Chooses which flows to stop, and where in the round.
//
// A stop moves deadlines, so each choice of stops and times has a survey of its own. It can't
// change a job that came before it, since that job's valve waited for all the flows in its pipe. So
// rounds can be built up from their start. But the earlier of two needn't be the better, as it is
// in valve_search.stet, since a flow that runs for longer may leave its pipe warmer.
//
// `choose` starts with the planner's round as the best so far. It explores ever more widely until
// it has tried everything or spent its budget, and then simplifies the best round that it found.
import ./freezing { Forecaster, Stop }
import ./ordering
import ./planner { Plan }
import ./proposal { Proposal }
import ./round { Round, Task }
import ./situation { Situation }
import ./survey { Survey }
import ./valve_search { looks_per_step }

// A station that has few valves, and no more switches than this, is searched with no budget.
const small_station_switches = 2

// Roughly what each takes, in passes over every run for every job.
const passes_per_survey = 100
const passes_per_draft = 4

// The lower is the better.
data Rank { lost: Int, stops: Int, is_out_of_order: Bool }

Rank is Ordered

// It's none if a run is lost that would have stayed open, or a stop finds its flow already off.
fn rank_by(round: Round, left_on: Survey, is_lost: fn(Size) -> Bool) -> Rank? {
  stops = round.stops()
  if stops.any(stop => round.survey.shutoffs[stop.flow]?.off_from != stop.minute) { return none }

  var lost = 0
  for run, was_at_risk in left_on.is_forecast_to_block {
    if not is_lost(run) { continue }
    if not was_at_risk { return none }
    lost += 1
  }

  Rank { lost, stops: stops.size, is_out_of_order: not ordering.is_in_deadline_order(round) }
}

fn rank_of(round: Round, left_on: Survey) -> Rank? {
  rank_by(round, left_on, run => round.loses(run))
}

// The flows that would still be running if the next job stopped them.
fn stoppable_flows(round: Round) -> List<Size> {
  var flows = List<Size>()
  for flow, found in round.survey.shutoffs {
    shutoff = found else continue
    job = round.next_stop(flow) else continue
    if job.finishes_at < shutoff.off_from { flows.push(flow) }
  }

  flows
}

// Whether the run is lost whatever is done next, if just these flows can still be stopped.
fn is_past_saving(round: Round, run: Size, flows: [Size]) -> Bool {
  if not round.loses(run) { return false }

  survey = round.survey
  may_move = flows.any(flow => survey.shutoffs[flow] is some(shutoff) and shutoff.is_connected[run])

  // A stop can keep a run open by itself, if the flow was chilling it.
  if may_move and survey.flowing_runs.has(run) { return survey.deadlines[run] < round.free_at() }

  not survey.outlets.any(outlet => {
    cutoff = outlet.cutoffs[run] else return false
    arrival = round.free_at() + (outlet.walk_minutes[round.point()] else return false)
    minutes = outlet.work_minutes + outlet.millilitres[run].ceil_div(outlet.millilitres_per_minute)
    if may_move { return arrival + minutes < survey.deadlines[run] }
    max(arrival, outlet.open_from) + minutes < min(cutoff, round.deadlines[run])
  })
}

// No round that begins with this one, and has a stop, can rank lower. It's none if none is allowed.
fn best_hope(round: Round, left_on: Survey) -> Rank? {
  flows = stoppable_flows(round)
  if flows.is_empty() and round.stops().is_empty() { return none }
  rank = try rank_by(round, left_on, run => is_past_saving(round, run, flows))
  Rank { ..rank, stops: max(rank.stops, 1) }
}

// Each flow by itself, and first with all the others in its pipe, since a valve waits for them all.
fn stop_choices(round: Round) -> List<List<Size>> {
  flows = stoppable_flows(round)
  pipes = round.survey.shutoffs.map(shutoff => shutoff?.is_connected)
  groups = flows.map(first => {
    [first] + flows.filter(flow => flow != first and pipes[flow] == pipes[first])
  })

  groups.filter(group => group.size > 1) + groups.map(group => copy group[..1])
}

// Two drafts with the same key lead to rounds of the same ranks. `due_at` is the last draining's,
// while those are in order.
data DraftKey { situation: Situation, free_at: Int, due_at: Int? }

fn DraftKey.of(round: Round) -> DraftKey {
  DraftKey {
    situation: Situation.of(round),
    free_at: round.free_at(),
    due_at: if ordering.is_in_deadline_order(round) { round.dues.max() } else { none },
  }
}

// The beginning of a round. `likely_lost` is how many it loses if it's finished in deadline order.
data Draft { start: Proposal, key: DraftKey, hope: Rank, likely_lost: Int }

// `looks` are at one run for one job, as in valve_search.stet. `steps` are of one segment in a
// forecast.
pub data Budget { looks: Int = 2_000_000_000, steps: Int = 200_000_000 }

type StopSearch {
  left_on: read Survey,
  best: Proposal,
  rank: Rank,
  budget: Budget?,  // none if it has to find the best
  looks: Int = 0,
  has_skipped: Bool = false,  // anything, for lack of budget
}

fn survey_with(edit forecaster: Forecaster, stops: [Stop]) -> Survey {
  outlook = forecaster.outlook(stops)
  Survey(forecaster.site, outlook)
}

fn StopSearch.spend(edit self, passes: Int) {
  @looks += passes * (@left_on.outlets.size + @left_on.shutoffs.size) * @left_on.deadlines.size
}

fn StopSearch.spend_steps(edit self, steps: Int) { @looks += looks_per_step * steps }

// It's none if that's over the budget.
fn StopSearch.survey(edit self, edit forecaster: Forecaster, stops: [Stop]) -> Survey? {
  if @budget is some(budget)
      and (@looks > budget.looks or not forecaster.can_afford(stops, budget.steps)) {
    @has_skipped = true
    return none
  }

  @spend(passes_per_survey)
  survey_with(edit forecaster, stops)
}

fn StopSearch.offer(edit self, round: Round) {
  rank = rank_of(round, @left_on) else return
  if rank.stops == 0 or rank >= @rank { return }
  @best = Proposal.of(round)
  @rank = rank
}

// Tries finishing the round in deadline order. It's none if the round can't lead to a better one.
fn StopSearch.draft(edit self, round: Round) -> Draft? {
  @spend(passes_per_draft)
  hope = try best_hope(round, @left_on)
  if hope >= @rank { return none }

  finished = ordering.by_deadline(round)
  @spend(finished.jobs.size - round.jobs.size)
  @spend_steps(finished.steps - round.steps)
  @offer(finished)
  Draft {
    start: Proposal.of(round),
    key: DraftKey.of(round),
    hope,
    likely_lost: finished.lost_count(),
  }
}

fn StopSearch.extensions(edit self, edit forecaster: Forecaster, draft: Draft) -> List<Draft> {
  survey = @survey(edit forecaster, draft.start.stops) else return []
  round = Round.of(survey, draft.start.tasks)
  @spend_steps(round.steps)
  var drafts = List<Draft>()
  for flows in stop_choices(round) {
    var longer = copy round
    for flow in flows { longer.add_stop(flow) }
    Proposal { tasks, stops } = Proposal.of(longer)
    if (Rank { ..draft.hope, stops: stops.size }) >= @rank { continue }
    moved = @survey(edit forecaster, stops) else continue
    stopped = Round.of(moved, tasks)
    @spend_steps(stopped.steps)
    if @draft(stopped) is some(next) { drafts.push(next) }
  }

  for valve in 0..survey.outlets.size {
    var longer = copy round
    draining = longer.next_draining(valve)
    @spend_steps(longer.steps - round.steps)
    longer.add(draining else continue)
    if @draft(longer) is some(next) { drafts.push(next) }
  }

  drafts
}

// Lengthens rounds step by step, and carries on only the most promising `width` at each. Returns
// whether that was all of them.
fn StopSearch.explore(edit self, edit forecaster: Forecaster, root: Draft, width: Int) -> Bool {
  var drafts: List<Draft> = [root], is_wide_enough = true
  while not drafts.is_empty() {
    var longer = Map<DraftKey, Draft>()
    for draft in drafts {
      if draft.hope >= @rank { continue }
      for next in @extensions(edit forecaster, draft) {
        if not longer.has(next.key) { longer[next.key] = next }
      }
    }

    drafts = longer.values().filter(draft => draft.hope < @rank)
    drafts.sort_by(draft => (draft.hope.lost + draft.likely_lost, draft.key.free_at))
    if drafts.size > width { is_wide_enough = false }
    drafts.truncate(width)
  }

  is_wide_enough
}

// Takes these tasks if they rank lower, or as low with fewer jobs. Their stops' times depend on the
// survey, and it on them, so they're worked out again until the two agree.
fn StopSearch.adopt(edit self, edit forecaster: Forecaster, tasks: [Task]) -> Bool {
  var stops = @best.stops
  for _ in 0..=@best.stops.size + 1 {
    survey = @survey(edit forecaster, stops) else return false
    round = Round.of(survey, tasks)
    @spend_steps(round.steps)
    if round.stops() != stops {
      stops = round.stops()
      continue
    }

    rank = rank_of(round, @left_on) else return false
    if (rank, round.jobs.size) >= (@rank, @best.tasks.size) { return false }
    @best = Proposal.of(round)
    @rank = rank
    return true
  }

  false
}

// A search that's cut short may have passed over a simpler round that does as well. Returns whether
// it found one.
fn StopSearch.simplify(edit self, edit forecaster: Forecaster) -> Bool {
  survey = survey_with(edit forecaster, @best.stops)
  for tasks in ordering.simpler_orders(Round.of(survey, @best.tasks)) {
    if @adopt(edit forecaster, tasks) { return true }
  }

  false
}

pub data Choice {
  proposal: Proposal,
  is_best: Bool,  // false if there were too many orders to try
}

// `plain` is the plan with no switch touched, which is kept unless a stop loses fewer runs.
pub fn choose(edit forecaster: Forecaster, plain: Plan, budget: Budget = Budget {}) -> Choice {
  from plain

  left_on = plain.round.survey
  is_small = left_on.outlets.size <= planner.small_station_valves
    and forecaster.site.switch_count() <= small_station_switches
  var search = StopSearch {
    left_on,
    best: Proposal.of(plain.round),
    rank: rank_of(plain.round, left_on) else panic("only a stop can put a run at risk"),
    budget: if is_small { none } else { budget },
  }

  root = search.draft(Round(left_on))
    else return Choice { proposal: search.best, is_best: plain.is_best }
  var width = 1
  while not search.explore(edit forecaster, root, width) { width *= 4 }
  is_complete = plain.is_best and not search.has_skipped

  // Simplifying has a budget of its own, since it matters most when the first has run out.
  if edit search.budget is some(more) {
    more = Budget { looks: search.looks + budget.looks, steps: 2 * budget.steps }
  }

  while search.rank.stops > 0 and search.simplify(edit forecaster) {}
  if search.rank.stops == 0 {
    return Choice { proposal: Proposal.of(plain.round), is_best: is_complete }
  }

  Choice { proposal: search.best, is_best: is_complete or search.rank.lost == root.hope.lost }
}
