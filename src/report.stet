// The text that the technician reads.
import unicode
import ./freezing { Outlook }
import ./heat { Water }
import ./ordering
import ./planner { Plan }
import ./round { Job, Round, Task }
import ./segments { Span }
import ./station { Metres, Station }
import ./stepping { Fate }
import ./verdict { Unsaved }

// Every run that isn't saved has a line that begins with its name.
pub spec fn has_unsaved_names(lines: [Text], site: Station, round: Round) -> Bool {
  (every line in lines { line.ends_with("\n") }) and every at, run in site.runs {
    round.saved_by.get(at) is some(some(_))
      or any line in lines { line.starts_with("  {run.name}: ") }
  }
}

pub spec fn names_every_unsaved_run(printed: [u8], site: Station, round: Round) -> Bool {
  any lines: List<Text> {
    has_unsaved_names(lines, site, round)
      and (lines.size == 0 or printed.contains("\nNot saved\n".bytes + lines.join("").bytes))
  }
}

// `outlook` has the round's stops made, and `left_on` has no switch touched.
pub fn text(site: Station, outlook: Outlook, plan: Plan, left_on: Outlook) -> Text {
  require plan.round.saved_by.size == site.runs.size
  claim names_every_unsaved_run(result, site, plan.round)

  round = plan.round
  times = blockage_times(
    site,
    round.chilled_outlook(outlook),
    left_on,
    has_stop: not round.stops().is_empty(),
  )
  above = times + "\n" + draining_round(site, round) + switch_remarks(site, round) + remarks(plan)
  list = "\n" + not_saved(site, round)
  below = "\n" + summary(round, horizon: clock(outlook.last_minute))
  proof contains_middle(above, list, below)
  above + list + below
}

proof fn contains_middle(above: [u8], middle: [u8], below: [u8]) {
  claim (above + middle + below).contains(middle)
}

// Hours and minutes since the fault.
fn clock(minute: Int) -> Text { "{minute / 60}:{(minute % 60).zero_pad(2)}" }

fn metres(distance: Metres) -> Text { distance.text().without_trailing_zeros() }

fn place(span: Span) -> Text {
  if span.fitting is some(name) { return "{name} at {metres(span.from_m)} m" }
  "pipe from {metres(span.from_m)} to {metres(span.to_m)} m"
}

fn condition(water: Water) -> Text {
  if water.ice == 0.0 { return "water at {water.celsius.to_fixed(1)} C" }
  "{(water.ice * 100.0).ceil()}% ice"
}

fn indented_table(rows: [List<Text>], alignments: [unicode.Align]) -> Text {
  unicode.format_table(rows, alignments).lines().map(line => "  {line}\n").join("")
}

fn blocks_at(fate: Fate) -> Text {
  match fate {
    :blocks(minute, _) => clock(minute)
    :stays_open(_, _) => "-"
  }
}

fn worst_segment(fate: Fate, last_minute: Int) -> Text {
  match fate {
    :blocks(_, span) => place(span)
    :stays_open(worst, span) => "{place(span)}: {condition(worst)} at {clock(last_minute)}"
  }
}

// Lists the runs, with the first to block at the top.
fn blockage_times(site: Station, outlook: Outlook, left_on: Outlook, has_stop: Bool) -> Text {
  order = List.filled_by(site.runs.size, run => run).sorted_by(run => outlook.deadline(run))
  var rows: List<List<Text>> = [["Run", "Blocks at", "Worst segment"]]
  if has_stop { rows[0].insert(2, "If left on") }
  for run in order {
    var cells: List<Text> = [site.runs[run].name, blocks_at(outlook.fates[run])]
    if has_stop { cells.push(blocks_at(left_on.fates[run])) }
    cells.push(worst_segment(outlook.fates[run], outlook.last_minute))
    rows.push(cells)
  }

  "Time to blockage ({site.ice_limit_percent}% ice), in hours:minutes after the fault\n"
    + indented_table(rows, [:left, :right, if has_stop { :right } else { :left }])
}

pub fn task_name(site: Station, task: Task) -> Text {
  match task {
    :drain(valve) => site.valves[valve].name
    :stop(flow) => "stop {site.flows[flow].name}"
  }
}

// Has a row for each stop, and for each run that a job saves.
fn draining_round(site: Station, round: Round) -> Text {
  if round.jobs.is_empty() { return "Draining round: no jobs\n" }

  var rows: List<List<Text>> = [["Job", "Valve", "Walk", "Start", "Finish", "Saves", "To spare"]]
  for at, job in round.jobs {
    var cells: List<Text> = [
      "{at + 1}",
      task_name(site, job.task),
      clock(job.walk_minutes),
      clock(job.starts_at),
      clock(job.finishes_at),
    ]

    if job.task is :stop(_) { rows.push(cells) }
    for run, saved_by in round.saved_by {
      if saved_by != at { continue }
      rows.push(cells + [site.runs[run].name, clock(round.spare_minutes[run])])
      cells = cells.map(_ => "")
    }
  }

  "Draining round, leaving {site.technician.at} at {clock(round.survey.ready_at)}\n"
    + indented_table(rows, [:right, :left, :right, :right, :right, :left, :right])
    + kept_shut(round).map(((valve, open_from)) => flow_warning(site, valve, open_from)).join("")
}

// Each of the round's valves that a flow keeps shut, and until when. Opening one early would take
// the flow from other runs, and bring their deadlines forward.
pub fn kept_shut(round: Round) -> List<(Size, Int)> {
  round.jobs.filter_map(job => {
    :drain(valve) = job.task else return none
    open_from = round.survey.outlets[valve].open_from
    if open_from == 0 { none } else { (valve, open_from) }
  })
}

fn flow_warning(site: Station, valve: Size, open_from: Int) -> Text {
  "  Keep {site.valves[valve].name} shut until its pipes stop flowing, at {clock(open_from)}.\n"
}

pub fn switch_remarks(site: Station, round: Round, indent: Str = "  ") -> Text {
  unused_switches(site, round, indent) + runs_left_full(site, round, indent)
}

fn unused_switches(site: Station, round: Round, indent: Str = "  ") -> Text {
  var lines = ""
  for at, flow in site.flows {
    if flow.switch is none or round.jobs.any(job => job.task == :stop(at)) { continue }
    lines.add("{indent}Leave {flow.name} switched on.\n")
  }

  lines
}

// Nothing is known past the look-ahead, and a stopped flow may be all that kept these runs open.
fn runs_left_full(site: Station, round: Round, indent: Str) -> Text {
  var lines = ""
  for stop in round.stops() {
    flow = site.flows[stop.flow]
    for name in flow.through {
      run = site.run_index(name)
      if round.saved_by[run] is not none or round.loses(run) { continue }
      lines.add("{indent}{name} is left full after stopping {flow.name}, and may block later.\n")
    }
  }

  lines
}

fn remarks(plan: Plan) -> Text {
  var lines = ""
  if not ordering.is_in_deadline_order(plan.round) {
    lines.add("  This isn't deadline order, which would save fewer runs.\n")
  }

  if not plan.is_best {
    lines.add("  There were too many orders to try, so another may save more.\n")
  }

  lines
}

fn not_saved(site: Station, round: Round) -> Text {
  lines = unsaved_lines(site, round)
  if lines.is_empty() { "Not saved: none\n" } else { "Not saved\n" + lines.join("") }
}

fn unsaved_lines(site: Station, round: Round) -> List<Text> {
  require round.saved_by.size == site.runs.size
  claim has_unsaved_names(result, site, round)

  unsaved = unsaved_by_deadline(round)
  unsaved.map(each => label(site, each.run) + explanation(site, round, each) + "\n")
}

pub fn unsaved_by_deadline(round: Round) -> List<Unsaved> {
  verdict.unsaved_runs(round).sorted_by(each => round.deadlines[each.run])
}

fn label(site: Station, run: Int) -> Text { "  {site.runs[run].name}: " }

fn explanation(site: Station, round: Round, unsaved: Unsaved) -> Text {
  deadline = round.deadlines[unsaved.run]
  blocks = "blocks at {clock(deadline)}"
  match unsaved.reason {
    :outlasts_forecast => "left full, since it's still open at {clock(deadline)}"
    :no_valve => "{blocks}, and no valve drains it"
    :no_way_to(valve) => "{blocks}, and no walk leads to {site.valves[valve].name}"
    :crowded_out(valve) =>
      "{blocks}, and the other jobs leave no time for {site.valves[valve].name}"
    :still_flowing(valve, cutoff) => "{blocks}{cut_off(cutoff, deadline)}, and a flow keeps "
      + "{site.valves[valve].name} shut until {clock(round.survey.outlets[valve].open_from)}"
    :too_slow(job, cutoff) => "{blocks}{cut_off(cutoff, deadline)}, and going first to "
      + "{site.valves[job.valve()].name} would finish at {clock(job.finishes_at)}"
    :chilled(job) => "{blocks}, and draining would chill it, {too_soon(site, job)}"
    :way_chilled(job) => "{blocks}, and draining would chill its way down, {too_soon(site, job)}"
    :would_chill(other) =>
      "{blocks}, and draining would chill {site.runs[other].name}, which stays open if left alone"
  }
}

fn too_soon(site: Station, job: Job) -> Text {
  "and block it before {site.valves[job.valve()].name} finishes at {clock(job.finishes_at)}"
}

fn cut_off(cutoff: Int, deadline: Int) -> Text {
  if cutoff < deadline { " (its way to the valve at {clock(cutoff)})" } else { "" }
}

pub fn summary(round: Round, horizon: Str) -> Text {
  at_risk = round.at_risk_count()
  if at_risk == 0 { return "No run blocks before {horizon}.\n" }
  "Saved {round.saved_at_risk_count()} of the {at_risk.with_noun("run", "runs")} that would block before {horizon}.\n"
}
