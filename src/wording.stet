// What the report and the card both say, in the same words.
import ./round { Round, Task }
import ./station { Station }

pub fn task_name(site: Station, task: Task) -> Text {
  match task {
    :drain(valve) => site.valves[valve].name
    :stop(flow) => "stop {site.flows[flow].name}"
  }
}

// A sentence for each switch to leave on, and then for each run that a stop leaves full.
pub fn switch_remarks(site: Station, round: Round) -> List<Text> {
  unused_switches(site, round) + runs_left_full(site, round)
}

fn unused_switches(site: Station, round: Round) -> List<Text> {
  var remarks = List<Text>()
  for at, flow in site.flows {
    if flow.switch is none or round.jobs.any(job => job.task == :stop(at)) { continue }
    remarks.push("Leave {flow.name} switched on.")
  }

  remarks
}

// Nothing is known past the look-ahead, and a stopped flow may be all that kept these runs open.
fn runs_left_full(site: Station, round: Round) -> List<Text> {
  var remarks = List<Text>()
  for stop in round.stops() {
    flow = site.flows[stop.flow]
    for name in flow.through {
      run = site.run_index(name)
      if round.saved_by[run] is not none or round.loses(run) { continue }
      remarks.push("{name} is left full after stopping {flow.name}, and may block later.")
    }
  }

  remarks
}

pub fn summary(round: Round, horizon: Str) -> Text {
  at_risk = round.at_risk_count()
  if at_risk == 0 { return "No run blocks before {horizon}.\n" }
  "Saved {round.saved_at_risk_count()} of the {at_risk.with_noun("run", "runs")} that would block before {horizon}.\n"
}
