// pipefreeze [--hours N] [--card HH:MM] STATION
//
// Exits with 0 if the round saves every run that would block, 1 if it doesn't, 2 if the input is
// wrong and 3 if the report couldn't be written.
import cli
import io
import system
import ./card
import ./drainage { Network }
import ./freezing { Forecaster, Outlook, Stop }
import ./planner { Plan }
import ./proposal
import ./report
import ./round { Job, Round }
import ./station { Station }
import ./survey { Survey }
import ./switching { Choice }
import ./watch { TimeOfDay }

type Hours = Int where 1 <= it <= 8760

// Says how long each pipe run has after its heating fails, and suggests a draining round.
data Options {
  file: cli.FileOrDash,  // the station, as JSON, or - for standard input
  hours: Hours = 72,     // how far to look ahead
  card: TimeOfDay?,      // print a pocket card instead, for a fault at this time of day
}

Options is cli.Cli { file as "STATION", card as "--card HH:MM" }

fn complain(exit_code: u8, message: Str) -> u8 {
  io.report(exit_code, "pipefreeze: {system.unquoted_line(message)}")
}

// The run is forecast to stay open, and no job chills it so that it blocks.
spec fn stays_open(round: Round, outlook: Outlook, run: Int) -> Bool {
  outlook.fates.get(run) is some(:stays_open(_, _))
    and round.deadlines.get(run) == outlook.last_minute
}

spec fn saves_all_that_block(round: Round, outlook: Outlook) -> Bool {
  every run in 0..outlook.fates.size {
    stays_open(round, outlook, run) or round.saved_by.get(run) is some(some(_))
  }
}

spec fn spares_open_runs(round: Round, outlook: Outlook, left_on: Outlook) -> Bool {
  every run in 0..outlook.fates.size {
    stays_open(round, outlook, run)
      or round.saved_by.get(run) is some(some(_))
      or left_on.fates.get(run) is some(:blocks(_, _))
  }
}

// The job ends before the run blocks, and while its water can still run down to the job's valve.
spec fn drains_in_time(round: Round, job: Job, run: Size, site: Station, outlook: Outlook) -> Bool {
  :drain(at) = job.task else return false
  valve = site.valves.get(at) else return false
  fate = outlook.fates.get(run) else return false
  if fate is :blocks(minute, _) and minute <= job.finishes_at { return false }
  chilled_deadline = round.deadlines.get(run) else return false
  if chilled_deadline <= job.finishes_at { return false }
  any network: Network, point: Size, until: Int {
    survey.is_network_of(network, site, round.survey.deadlines)
      and survey.is_point(site, point, valve.at)
      and drainage.drains(network, point, run, until)
      and job.finishes_at < until
  }
}

// The flow has stopped by itself by this minute, or one of the round's jobs has stopped it.
spec fn is_switched_off(round: Round, site: Station, flow: Size, minute: Int) -> Bool {
  (site.flows.get(flow) is some(found) and found.stops_after_minutes <= minute)
    or any job in round.jobs { job.task == :stop(flow) and job.finishes_at <= minute }
}

// Each supply to the pipe that's connected to a draining's valve is off before the job starts. This
// goes by the station and the jobs, and not by the forecast.
spec fn opens_on_no_supply(round: Round, job: Job, site: Station) -> Bool {
  :drain(at) = job.task else return true
  valve = site.valves.get(at) else return false
  any network: Network, point: Size {
    survey.is_network_of(network, site, round.survey.deadlines)
      and survey.is_point(site, point, valve.at)
      and every run, pipe in network.pipes {
        every index, flow in site.flows {
          if flow.supply_c is not none
              and flow.through.has(site.runs[run].name)
              and drainage.is_connected(network, point, pipe.from) {
            is_switched_off(round, site, index, job.starts_at)
          }
        }
      }
  }
}

// A valve waits for the forecast's flows, and those only stop by themselves or by these stops.
proof fn waits_for_supplies(round: Round, site: Station, outlook: Outlook, stops: [Stop]) {
  require survey.is_survey_of(round.survey, site, outlook)
  require freezing.keeps_supplies_on(outlook, site, stops)
  require every stop in stops {
    any job in round.jobs {
      job.task == :stop(stop.flow) and job.finishes_at == stop.minute
    }
  }

  claim every job in round.jobs { opens_on_no_supply(round, job, site) }
}

// The card if the fault's time of day was given, and otherwise the report.
fn printout(
  site: Station,
  outlook: Outlook,
  plan: Plan,
  left_on: Outlook,
  fault: TimeOfDay?,
) -> Text {
  if fault is some(time) { return card.text(site, outlook, plan.round, time) }
  report.text(site, outlook, plan, left_on)
}

fn main() -> u8 {
  // What's printed is the report or card of a round for the station that was read, with its own
  // forecast for the hours that were asked for and the stops that the round makes.
  claim before io.write_stdout(printed) {
    any printout(site, outlook, plan, left_on, fault) returned text {
      printed == text.bytes
        and (any station.parse(_) returned read { identical(read, site) })
        and (any cli.read<Options>(_) returned options {
          fault == options.card
            and (if freezing.forecast(site, options.hours, plan.round.stops()) returns fresh {
              identical(outlook, fresh)
            })
            and if freezing.forecast(site, options.hours, []) returns fresh {
              identical(left_on, fresh)
            }
        })
        and survey.is_survey_of(plan.round.survey, site, outlook)
        and plan.round.survey.has_chilling()
        and (every run, found in plan.round.saved_by {
          if found is some(at) {
            drains_in_time(plan.round, plan.round.jobs[at], run, site, outlook)
          }
        })
        and if fault is none {
          report.names_every_unsaved_run(printed, site, plan.round)
        } else {
          card.names_every_unsaved_run(printed, site, plan.round)
        }
    }
  }

  // No valve is opened while a supply to its pipe is on.
  claim before printout(site, _, plan, _, _) {
    every job in plan.round.jobs { opens_on_no_supply(plan.round, job, site) }
  }

  // The round loses no run that would have stayed open, and no more than the planner's own does
  // with no switch touched.
  claim before printout(site, outlook, plan, left_on, _) {
    spares_open_runs(plan.round, outlook, left_on) and any planner.plan(_, _) returned plain {
      survey.is_survey_of(plain.round.survey, site, left_on)
        and proposal.is_no_worse(plan.round, plain.round)
    }
  }

  // Apart from --help, 0 means that the printed round saves every run that would block.
  claim if result == 0 and cli.report never called {
    io.write_stdout returned _ and any printout(_, outlook, plan, _, _) returned _ {
      saves_all_that_block(plan.round, outlook)
    }
  }

  // And 1 means that it doesn't.
  claim if result == 1 and cli.report never called {
    io.write_stdout returned _ and any printout(_, outlook, plan, _, _) returned _ {
      not saves_all_that_block(plan.round, outlook)
    }
  }

  claim never uses Stdout except [io.write_stdout, cli.read, cli.report]

  options = cli.read<Options>("pipefreeze") catch e { return cli.report(e) }
  source = io.reader_or_stdin(options.file.path()).read_all() catch e { return complain(2, "{e}") }
  site = station.parse(source) catch e { return complain(2, e.message) }
  var forecaster = Forecaster(site, options.hours)
  left_on = forecaster.outlook([])
  untouched = Survey(site, left_on)
  plain = planner.plan(untouched)

  Choice { proposal: chosen, is_best } = switching.choose(edit forecaster, plain)
  (outlook, surveyed) = if chosen.stops.is_empty() {
    (copy left_on, copy untouched)
  } else {
    moved = forecaster.outlook(chosen.stops)
    (moved, Survey(site, moved))
  }

  round = chosen.checked_round(surveyed, plain.round)
  proof waits_for_supplies(round, site, outlook, chosen.stops)
  plan = Plan { round, is_best }
  text = printout(site, outlook, plan, left_on, options.card)
  io.write_stdout(text) catch e { return complain(3, "the report is incomplete: {e}") }

  if plan.round.loses_a_run() { 1 } else { 0 }
}
