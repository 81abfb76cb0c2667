// The text that the technician reads.
import unicode
import ./freezing { Outlook }
import ./heat { Water }
import ./ordering
import ./planner { Plan }
import ./round { Job, Round }
import ./segments { Span }
import ./station { Metres, Station }
import ./stepping { Fate }
import ./verdict { Unsaved }
import ./wording

// Every run that isn't saved has a line that begins with its name.
pub spec fn has_unsaved_names(lines: [Text], site: Station, round: Round) -> Bool {
  (every line in lines { line.ends_with("\n") }) and every at, run in site.runs {
    round.saved_by.get(at) is some(some(_))
      or any line in lines { line.starts_with("  {run.name}: ") }
  }
}

pub spec fn names_every_unsaved_run(printed: [u8], site: Station, round: Round) -> Bool {
  any lines: List<Text> {
    has_unsaved_names(lines, site, round)
      and (lines.size == 0 or printed.contains("\nNot saved\n".bytes + lines.join("").bytes))
  }
}

// `outlook` has the round's stops made, and `left_on` has no switch touched.
pub fn text(site: Station, outlook: Outlook, plan: Plan, left_on: Outlook) -> Text {
  require plan.round.saved_by.size == site.runs.size
  claim names_every_unsaved_run(result, site, plan.round)

  round = plan.round
  if_left_on = if round.stops().is_empty() { none } else { left_on.fates }
  times = blockage_times(site, round.chilled_outlook(outlook), if_left_on)
  switches = indented(wording.switch_remarks(site, round))
  above = times + "\n" + draining_round(site, round) + switches + remarks(plan)
  list = "\n" + not_saved(site, round)
  below = "\n" + wording.summary(round, horizon: clock(outlook.last_minute))
  proof contains_middle(above, list, below)
  above + list + below
}

proof fn contains_middle(above: [u8], middle: [u8], below: [u8]) {
  claim (above + middle + below).contains(middle)
}

// Hours and minutes since the fault.
fn clock(minute: Int) -> Text { "{minute / 60}:{(minute % 60).zero_pad(2)}" }

fn metres(distance: Metres) -> Text { distance.text().without_trailing_zeros() }

fn place(span: Span) -> Text {
  if span.fitting is some(name) { return "{name} at {metres(span.from_m)} m" }
  "pipe from {metres(span.from_m)} to {metres(span.to_m)} m"
}

fn condition(water: Water) -> Text {
  if water.ice == 0.0 { return "water at {water.celsius.to_fixed(1)} C" }
  "{(water.ice * 100.0).ceil()}% ice"
}

fn indented(lines: [Text]) -> Text { lines.map(line => "  {line}\n").join("") }

fn indented_table(rows: [List<Text>], alignments: [unicode.Align]) -> Text {
  indented(unicode.format_table(rows, alignments).lines().map(line => "{line}"))
}

data Column { heading: Text, cells: List<Text>, alignment: unicode.Align = :left }

fn table_of(columns: [Column]) -> Text {
  headings = columns.map(column => column.heading)
  rows = List.filled_by(columns[0].cells.size, row => columns.map(column => column.cells[row]))
  indented_table([headings] + rows, columns.map(column => column.alignment))
}

fn blocks_at(fate: Fate) -> Text {
  match fate {
    :blocks(minute, _) => clock(minute)
    :stays_open(_, _) => "-"
  }
}

fn worst_segment(fate: Fate, last_minute: Int) -> Text {
  match fate {
    :blocks(_, span) => place(span)
    :stays_open(worst, span) => "{place(span)}: {condition(worst)} at {clock(last_minute)}"
  }
}

// Lists the runs, with the first to block at the top.
fn blockage_times(site: Station, outlook: Outlook, if_left_on: List<Fate>?) -> Text {
  order = List.filled_by(site.runs.size, run => run).sorted_by(run => outlook.deadline(run))
  names = order.map(run => "{site.runs[run].name}")
  worst = order.map(run => worst_segment(outlook.fates[run], outlook.last_minute))

  var columns: List<Column> = [Column { heading: "Run", cells: names }]
  columns.push(deadline_column("Blocks at", outlook.fates, order))
  if if_left_on is some(fates) { columns.push(deadline_column("If left on", fates, order)) }
  columns.push(Column { heading: "Worst segment", cells: worst })

  "Time to blockage ({site.ice_limit_percent}% ice), in hours:minutes after the fault\n"
    + table_of(columns)
}

fn deadline_column(heading: Str, fates: [Fate], runs: [Int]) -> Column {
  Column { heading, cells: runs.map(run => blocks_at(fates[run])), alignment: :right }
}

// Has a row for each stop, and for each run that a job saves.
fn draining_round(site: Station, round: Round) -> Text {
  if round.jobs.is_empty() { return "Draining round: no jobs\n" }

  var rows: List<List<Text>> = [["Job", "Valve", "Walk", "Start", "Finish", "Saves", "To spare"]]
  for at, job in round.jobs {
    var cells: List<Text> = [
      "{at + 1}",
      wording.task_name(site, job.task),
      clock(job.walk_minutes),
      clock(job.starts_at),
      clock(job.finishes_at),
    ]

    if job.task is :stop(_) { rows.push(cells) }
    for (run, minutes) in round.spare_minutes(at) {
      rows.push(cells + [site.runs[run].name, clock(minutes)])
      cells = cells.map(_ => "")
    }
  }

  "Draining round, leaving {site.technician.at} at {clock(round.survey.ready_at)}\n"
    + indented_table(rows, [:right, :left, :right, :right, :right, :left, :right])
    + round.valves_kept_shut()
      .map(((valve, open_from)) => flow_warning(site, valve, open_from))
      .join("")
}

fn flow_warning(site: Station, valve: Size, open_from: Int) -> Text {
  "  Keep {site.valves[valve].name} shut until its pipes stop flowing, at {clock(open_from)}.\n"
}

fn remarks(plan: Plan) -> Text {
  var lines = ""
  if not ordering.is_in_deadline_order(plan.round) {
    lines.add("  This isn't deadline order, which would save fewer runs.\n")
  }

  if not plan.is_best {
    lines.add("  There were too many orders to try, so another may save more.\n")
  }

  lines
}

fn not_saved(site: Station, round: Round) -> Text {
  lines = unsaved_lines(site, round)
  if lines.is_empty() { "Not saved: none\n" } else { "Not saved\n" + lines.join("") }
}

fn unsaved_lines(site: Station, round: Round) -> List<Text> {
  require round.saved_by.size == site.runs.size
  claim has_unsaved_names(result, site, round)

  unsaved = verdict.explain_unsaved(round)
  unsaved.map(each => label(site, each.run) + explanation(site, round, each) + "\n")
}

fn label(site: Station, run: Int) -> Text { "  {site.runs[run].name}: " }

fn explanation(site: Station, round: Round, unsaved: Unsaved) -> Text {
  deadline = round.deadlines[unsaved.run]
  blocks = "blocks at {clock(deadline)}"
  match unsaved.reason {
    :outlasts_forecast => "left full, since it's still open at {clock(deadline)}"
    :no_valve => "{blocks}, and no valve drains it"
    :no_way_to(valve) => "{blocks}, and no walk leads to {site.valves[valve].name}"
    :crowded_out(valve) =>
      "{blocks}, and the other jobs leave no time for {site.valves[valve].name}"
    :still_flowing(valve, cutoff) => "{blocks}{cut_off(cutoff, deadline)}, and a flow keeps "
      + "{site.valves[valve].name} shut until {clock(round.survey.outlets[valve].open_from)}"
    :too_slow(job, cutoff) => "{blocks}{cut_off(cutoff, deadline)}, and going first to "
      + "{site.valves[job.valve()].name} would finish at {clock(job.finishes_at)}"
    :chilled(job) => "{blocks}, and draining would chill it, {too_soon(site, job)}"
    :way_chilled(job) => "{blocks}, and draining would chill its way down, {too_soon(site, job)}"
    :would_chill(other) =>
      "{blocks}, and draining would chill {site.runs[other].name}, which stays open if left alone"
  }
}

fn too_soon(site: Station, job: Job) -> Text {
  "and block it before {site.valves[job.valve()].name} finishes at {clock(job.finishes_at)}"
}

fn cut_off(cutoff: Int, deadline: Int) -> Text {
  if cutoff < deadline { " (its way to the valve at {clock(cutoff)})" } else { "" }
}
