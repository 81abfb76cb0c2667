// The terms in which main.stet claims what the command promises the technician. None of this runs.
import ./drainage { Network }
import ./freezing { Outlook, Stop }
import ./round { Job, Round }
import ./station { Station }
import ./survey

// The run is forecast to stay open, and no job chills it so that it blocks.
spec fn stays_open(round: Round, outlook: Outlook, run: Int) -> Bool {
  outlook.fates.get(run) is some(:stays_open(_, _))
    and round.deadlines.get(run) == outlook.last_minute
}

pub spec fn saves_all_that_block(round: Round, outlook: Outlook) -> Bool {
  every run in 0..outlook.fates.size {
    stays_open(round, outlook, run) or round.saved_by.get(run) is some(some(_))
  }
}

pub spec fn spares_open_runs(round: Round, outlook: Outlook, left_on: Outlook) -> Bool {
  every run in 0..outlook.fates.size {
    stays_open(round, outlook, run)
      or round.saved_by.get(run) is some(some(_))
      or left_on.fates.get(run) is some(:blocks(_, _))
  }
}

// The job ends before the run blocks, and while its water can still run down to the job's valve.
pub spec fn drains_in_time(
  round: Round,
  job: Job,
  run: Size,
  site: Station,
  outlook: Outlook,
) -> Bool {
  :drain(at) = job.task else return false
  valve = site.valves.get(at) else return false
  fate = outlook.fates.get(run) else return false
  if fate is :blocks(minute, _) and minute <= job.finishes_at { return false }
  chilled_deadline = round.deadlines.get(run) else return false
  if chilled_deadline <= job.finishes_at { return false }
  any network: Network, point: Size, until: Int {
    survey.is_network_of(network, site, round.survey.deadlines)
      and survey.is_point(site, point, valve.at)
      and drainage.drains(network, point, run, until)
      and job.finishes_at < until
  }
}

// The flow has stopped by itself by this minute, or one of the round's jobs has stopped it.
spec fn is_switched_off(round: Round, site: Station, flow: Size, minute: Int) -> Bool {
  (site.flows.get(flow) is some(found) and found.stops_after_minutes <= minute)
    or any job in round.jobs { job.task == :stop(flow) and job.finishes_at <= minute }
}

// Each supply to the pipe that's connected to a draining's valve is off before the job starts. This
// goes by the station and the jobs, and not by the forecast.
pub spec fn opens_on_no_supply(round: Round, job: Job, site: Station) -> Bool {
  :drain(at) = job.task else return true
  valve = site.valves.get(at) else return false
  any network: Network, point: Size {
    survey.is_network_of(network, site, round.survey.deadlines)
      and survey.is_point(site, point, valve.at)
      and every run, pipe in network.pipes {
        every index, flow in site.flows {
          if flow.supply_c is not none
              and flow.through.has(site.runs[run].name)
              and drainage.is_connected(network, point, pipe.from) {
            is_switched_off(round, site, index, job.starts_at)
          }
        }
      }
  }
}

// A valve waits for the forecast's flows, and those only stop by themselves or by these stops.
pub proof fn waits_for_supplies(round: Round, site: Station, outlook: Outlook, stops: [Stop]) {
  require survey.is_survey_of(round.survey, site, outlook)
  require freezing.keeps_supplies_on(outlook, site, stops)
  require every stop in stops {
    any job in round.jobs {
      job.task == :stop(stop.flow) and job.finishes_at == stop.minute
    }
  }

  claim every job in round.jobs { opens_on_no_supply(round, job, site) }
}
