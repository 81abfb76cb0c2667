// The pocket card, which gives the report's round in times of day.
import ./freezing { Outlook }
import ./round { Round }
import ./station { Station }
import ./watch { TimeOfDay }
import ./wording

pub spec fn has_unsaved_names(names: [Text], site: Station, round: Round) -> Bool {
  every at, run in site.runs {
    round.saved_by.get(at) is some(some(_)) or names.has(run.name)
  }
}

pub spec fn names_every_unsaved_run(printed: [u8], site: Station, round: Round) -> Bool {
  any names: List<Text> {
    has_unsaved_names(names, site, round)
      and (names.size == 0
        or printed.contains("Not saved: ".bytes + names.join(", ").bytes + ".\n".bytes))
  }
}

pub fn text(site: Station, outlook: Outlook, round: Round, fault: TimeOfDay) -> Text {
  require round.saved_by.size == site.runs.size
  claim names_every_unsaved_run(result, site, round)

  switches = wording.switch_remarks(site, round).map(remark => "{remark}\n").join("")
  above = timetable(site, round, fault) + switches
  list = not_saved(site, round)
  below = wording.summary(round, horizon: fault.text_after(outlook.last_minute))
  above + list + below
}

fn timetable(site: Station, round: Round, fault: TimeOfDay) -> Text {
  if round.jobs.is_empty() { return "Fault at {fault}. No jobs.\n" }

  ready = fault.text_after(round.survey.ready_at)
  var lines = "Fault at {fault}. Set out from {site.technician.at} at {ready}.\n"
  for at, job in round.jobs {
    start = fault.text_after(job.starts_at)
    finish = fault.text_after(job.finishes_at)
    lines.add("{at + 1}. {start} to {finish} {wording.task_name(site, job.task)}\n")
  }

  for (valve, open_from) in round.valves_kept_shut() {
    lines.add("Keep {site.valves[valve].name} shut until {fault.text_after(open_from)}.\n")
  }

  lines
}

// The card gives no reasons, but every run that isn't saved still has to be named.
fn not_saved(site: Station, round: Round) -> Text {
  names = unsaved_names(site, round)
  if names.is_empty() { "" } else { "Not saved: " + names.join(", ") + ".\n" }
}

fn unsaved_names(site: Station, round: Round) -> List<Text> {
  require round.saved_by.size == site.runs.size
  claim has_unsaved_names(result, site, round)

  round.unsaved_runs().map(run => site.runs[run].name)
}
