// pipefreeze [--hours N] [--card HH:MM] STATION
//
// Exits with 0 if the round saves every run that would block, 1 if it doesn't, 2 if the input is
// wrong and 3 if the report couldn't be written.
import cli
import io
import system
import ./card
import ./freezing { Forecaster, Outlook }
import ./planner { Plan }
import ./promises {
  drains_in_time, opens_on_no_supply, saves_all_that_block, spares_open_runs, waits_for_supplies,
}
import ./proposal
import ./report
import ./station { Station }
import ./survey { Survey }
import ./switching { Choice }
import ./watch { TimeOfDay }

type Hours = Int where 1 <= it <= 8760

// Says how long each pipe run has after its heating fails, and suggests a draining round.
data Options {
  file: cli.FileOrDash,  // the station, as JSON, or - for standard input
  hours: Hours = 72,     // how far to look ahead
  card: TimeOfDay?,      // print a pocket card instead, for a fault at this time of day
}

Options is cli.Cli { file as "STATION", card as "--card HH:MM" }

fn complain(exit_code: u8, message: Str) -> u8 {
  io.report(exit_code, "pipefreeze: {system.unquoted_line(message)}")
}

// The card if the fault's time of day was given, and otherwise the report.
fn printout(
  site: Station,
  outlook: Outlook,
  plan: Plan,
  left_on: Outlook,
  fault: TimeOfDay?,
) -> Text {
  if fault is some(time) { return card.text(site, outlook, plan.round, time) }
  report.text(site, outlook, plan, left_on)
}

fn main() -> u8 {
  // What's printed is the report or card of a round for the station that was read, with its own
  // forecast for the hours that were asked for and the stops that the round makes.
  claim before io.write_stdout(printed) {
    any printout(site, outlook, plan, left_on, fault) returned text {
      printed == text.bytes
        and (any station.parse(_) returned read { identical(read, site) })
        and (any cli.read<Options>(_) returned options {
          fault == options.card
            and (if freezing.forecast(site, options.hours, plan.round.stops()) returns fresh {
              identical(outlook, fresh)
            })
            and if freezing.forecast(site, options.hours, []) returns fresh {
              identical(left_on, fresh)
            }
        })
        and survey.is_survey_of(plan.round.survey, site, outlook)
        and plan.round.survey.has_chilling()
        and (every run, found in plan.round.saved_by {
          if found is some(at) {
            drains_in_time(plan.round, plan.round.jobs[at], run, site, outlook)
          }
        })
        and if fault is none {
          report.names_every_unsaved_run(printed, site, plan.round)
        } else {
          card.names_every_unsaved_run(printed, site, plan.round)
        }
    }
  }

  // No valve is opened while a supply to its pipe is on.
  claim before printout(site, _, plan, _, _) {
    every job in plan.round.jobs { opens_on_no_supply(plan.round, job, site) }
  }

  // The round loses no run that would have stayed open, and no more than the planner's own does
  // with no switch touched.
  claim before printout(site, outlook, plan, left_on, _) {
    spares_open_runs(plan.round, outlook, left_on) and any planner.plan(_, _) returned plain {
      survey.is_survey_of(plain.round.survey, site, left_on)
        and proposal.is_no_worse(plan.round, plain.round)
    }
  }

  // Apart from --help, 0 means that the printed round saves every run that would block.
  claim if result == 0 and cli.report never called {
    io.write_stdout returned _ and any printout(_, outlook, plan, _, _) returned _ {
      saves_all_that_block(plan.round, outlook)
    }
  }

  // And 1 means that it doesn't.
  claim if result == 1 and cli.report never called {
    io.write_stdout returned _ and any printout(_, outlook, plan, _, _) returned _ {
      not saves_all_that_block(plan.round, outlook)
    }
  }

  claim never uses Stdout except [io.write_stdout, cli.read, cli.report]

  options = cli.read<Options>("pipefreeze") catch e { return cli.report(e) }
  source = io.reader_or_stdin(options.file.path()).read_all() catch e { return complain(2, "{e}") }
  site = station.parse(source) catch e { return complain(2, e.message) }
  var forecaster = Forecaster(site, options.hours)
  left_on = forecaster.outlook([])
  untouched = Survey(site, left_on)
  plain = planner.plan(untouched)

  Choice { proposal: chosen, is_best } = switching.choose(edit forecaster, plain)
  (outlook, surveyed) = if chosen.stops.is_empty() {
    (copy left_on, copy untouched)
  } else {
    moved = forecaster.outlook(chosen.stops)
    (moved, Survey(site, moved))
  }

  round = chosen.checked_round(surveyed, plain.round)
  proof waits_for_supplies(round, site, outlook, chosen.stops)
  plan = Plan { round, is_best }
  text = printout(site, outlook, plan, left_on, options.card)
  io.write_stdout(text) catch e { return complain(3, "the report is incomplete: {e}") }

  if plan.round.loses_a_run() { 1 } else { 0 }
}
