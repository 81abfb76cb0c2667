// All that planning needs to know of a station, in whole minutes and millilitres.
import graph
import ./drainage { Network, Pipe, Streams }
import ./freezing { Outlook }
import ./standing { StillRun }
import ./station { Flow, Station, Valve }
import ./stepping { Conditions }

// What one valve can do.
pub data Outlet {
  point: Size,
  walk_minutes: List<Size?>,  // from each point, if there's a way
  open_from: Int,             // the minute by which every flow that's connected to it is off
  work_minutes: Size,
  millilitres_per_minute: Int,
  cutoffs: List<Int?>,      // for each run that it drains, the minute to finish before
  millilitres: List<Size>,  // how much of each run's water comes out
} where millilitres_per_minute > 0

// What one flow's switch can do.
pub data Shutoff {
  point: Size,
  walk_minutes: List<Size?>,  // from each point, if there's a way
  work_minutes: Size,
  off_from: Int,             // the minute by which the forecast has the flow off
  is_connected: List<Bool>,  // for each run, whether pipe joins it to the flow
}

// What it takes to follow the water that a draining moves.
pub data Plumbing {
  network: Network,
  streams: List<Streams>,               // for each valve
  still_runs: List<Frozen<StillRun>?>,  // as in the outlook
  conditions: Conditions,
}

pub data Survey {
  start_point: Size,
  ready_at: Int,
  deadlines: List<Int>,              // for each run
  is_forecast_to_block: List<Bool>,  // for each run, within the look-ahead and with no chill
  outlets: List<Outlet>,             // for each valve
  shutoffs: List<Shutoff?> = [],     // for each flow
  flowing_runs: List<Size> = [],     // those that any flow goes through
  plumbing: Plumbing? = none,        // Without it, no draining chills a run.
}
  where is_forecast_to_block.size == deadlines.size,
    every outlet in outlets {
      outlet.cutoffs.size == deadlines.size and outlet.millilitres.size == deadlines.size
    },
    every outlet in outlets {
      every run, deadline in deadlines {
        if outlet.cutoffs[run] is some(cutoff) { cutoff <= deadline }
      }
    }

// The deadlines are the minutes that the report gives, and just the runs that block are at risk.
pub spec fn has_deadlines(survey: Survey, outlook: Outlook) -> Bool {
  survey.deadlines.size == outlook.fates.size and every run, fate in outlook.fates {
    match fate {
      :blocks(minute, _) => survey.is_forecast_to_block[run] and survey.deadlines[run] == minute
      :stays_open(_, _) =>
        not survey.is_forecast_to_block[run] and survey.deadlines[run] == outlook.last_minute
    }
  }
}

pub spec fn is_point(site: Station, point: Size, name: Str) -> Bool {
  point < site.points.size and site.points[point].name == name
}

// The network has the station's own heights, and a pipe between the ends of each of its runs.
pub spec fn is_network_of(network: Network, site: Station, deadlines: [Int]) -> Bool {
  network.heights.size == site.points.size
    and network.pipes.size == site.runs.size
    and deadlines.size == site.runs.size
    and (every at, point in site.points { network.heights[at] == point.height_m })
    and every at, pipe in network.pipes {
      is_point(site, pipe.from, site.runs[at].from)
        and is_point(site, pipe.to, site.runs[at].to)
        and pipe.deadline == deadlines[at]
    }
}

// The outlet has the valve's place and figures, and drains only connected pipe uphill of it.
pub spec fn is_outlet_of(outlet: Outlet, valve: Valve, site: Station, network: Network) -> Bool {
  is_point(site, outlet.point, valve.at)
    and outlet.work_minutes == valve.work_minutes
    and outlet.millilitres_per_minute == valve.litres_per_minute.units
    and every run, found in outlet.cutoffs {
      if found is some(cutoff) { drainage.drains(network, outlet.point, run, cutoff) }
    }
}

// The flow has a switch, and the shutoff has its place and its work.
pub spec fn is_shutoff_of(shutoff: Shutoff, flow: Flow, site: Station) -> Bool {
  flow.switch is some(switch)
    and is_point(site, shutoff.point, switch.at)
    and shutoff.work_minutes == switch.work_minutes
}

// The valve stays shut until every flow has stopped in all the pipe that's connected to it.
pub spec fn waits_for_flows(
  outlet: Outlet,
  site: Station,
  outlook: Outlook,
  network: Network,
) -> Bool {
  every run, pipe in network.pipes {
    if drainage.is_connected(network, outlet.point, pipe.from) {
      are_flows_off(site, outlook, run, outlet.open_from)
    }
  }
}

pub spec fn are_flows_off(site: Station, outlook: Outlook, run: Size, minute: Int) -> Bool {
  run < site.runs.size and every at, flow in site.flows {
    if flow.through.has(site.runs[run].name) {
      outlook.off_from.get(at) is some(stop) and stop <= minute
    }
  }
}

pub spec fn is_survey_of(survey: Survey, site: Station, outlook: Outlook) -> Bool {
  has_deadlines(survey, outlook)
    and is_point(site, survey.start_point, site.technician.at)
    and survey.ready_at == site.technician.ready_after_minutes
    and survey.outlets.size == site.valves.size
    and survey.shutoffs.size == site.flows.size
    and (every at, found in survey.shutoffs {
      if found is some(shutoff) { is_shutoff_of(shutoff, site.flows[at], site) }
    })
    and any network: Network {
      is_network_of(network, site, survey.deadlines) and every at, valve in site.valves {
        is_outlet_of(survey.outlets[at], valve, site, network)
          and waits_for_flows(survey.outlets[at], site, outlook, network)
      }
    }
}

pub fn Survey.new(site: Station, outlook: Outlook) -> Survey {
  claim is_survey_of(result, site, outlook)
  claim result.has_chilling()

  deadlines = List.filled_by(site.runs.size, run => outlook.deadline(run))
  network = network_of(site, deadlines)
  paths = footpaths(site)
  off_from = List.filled_by(site.runs.size, run => flows_off_from(site, outlook, run))
  Survey {
    start_point: site.point_index(site.technician.at),
    ready_at: site.technician.ready_after_minutes,
    deadlines,
    is_forecast_to_block: outlook.fates.map(fate => fate is :blocks(_, _)),
    outlets: site.valves.map(valve => outlet_of(site, off_from, network, paths, valve)),
    flowing_runs: flowing_runs(site),
    plumbing: plumbing_of(site, outlook, network),
    shutoffs: List.filled_by(
      site.flows.size,
      at => shutoff_of(site, network, paths, site.flows[at], outlook.off_from[at]),
    ),
  }
}

pub fn Survey.valves(self) -> List<Size> { List.filled_by(@outlets.size, valve => Size(valve)) }

pub fn Survey.has_chilling(self) -> Bool { @plumbing is not none }

// The station as it would be if draining chilled nothing.
pub fn Survey.without_chilling(self) -> Survey { Survey { ..self, plumbing: none } }

// Whether any run's water passes through another on its way to this valve.
pub fn Survey.can_chill(self, valve: Size) -> Bool {
  @plumbing is some(plumbing) and plumbing.streams[valve].has_passage()
}

// A valve's cutoffs, if the runs had these deadlines.
pub fn Survey.cutoffs_with(self, valve: Size, deadlines: [Int]) -> List<Int?> {
  outlet = @outlets[valve]
  if deadlines == @deadlines { return outlet.cutoffs }
  network = @plumbing?.network else panic("only a chill moves a deadline")
  pipes =
    List.filled_by(deadlines.size, run => Pipe { ..network.pipes[run], deadline: deadlines[run] })
  Network { ..network, pipes }.cutoffs(outlet.point)
}

fn plumbing_of(site: Station, outlook: Outlook, network: Network) -> Plumbing {
  Plumbing {
    network,
    streams: site.valves.map(valve => network.streams(site.point_index(valve.at))),
    still_runs: outlook.still_runs,
    conditions: Conditions(site, outlook.last_minute),
  }
}

fn network_of(site: Station, deadlines: [Int]) -> Network {
  require deadlines.size == site.runs.size
  claim is_network_of(result, site, deadlines)

  Network {
    heights: site.points.map(point => point.height_m),
    pipes: List.filled_by(site.runs.size, run => Pipe {
      from: site.point_index(site.runs[run].from),
      to: site.point_index(site.runs[run].to),
      deadline: deadlines[run],
    }),
  }
}

fn flows_off_from(site: Station, outlook: Outlook, run: Size) -> Int {
  require run < site.runs.size
  claim are_flows_off(site, outlook, run, result)

  var last = 0
  for at, flow in site.flows {
    if flow.through.has(site.runs[run].name) { last = max(last, outlook.off_from[at]) }
  }

  last
}

fn flowing_runs(site: Station) -> List<Size> {
  site.flows.flat_map(flow => flow.through.map(name => site.run_index(name)))
}

fn footpaths(site: Station) -> graph.Network {
  ends: List<(Int, Int)> =
    site.walks.map(walk => (site.point_index(walk.from), site.point_index(walk.to)))
  graph.Network.undirected(site.points.size, ends) else panic("walks join known points")
}

fn walks_to(site: Station, paths: graph.Network, point: Size) -> List<Size?> {
  // allow(slow-guard): the list that it checks has one point.
  shortest = paths.shortest_paths([point], site.walks.map(walk => u32(walk.minutes)))
  List.filled_by(site.points.size, from => Size(try shortest.cost(from)))
}

fn shutoff_of(
  site: Station,
  network: Network,
  paths: graph.Network,
  flow: Flow,
  off_from: Int,
) -> Shutoff? {
  claim if result is some(shutoff) { is_shutoff_of(shutoff, flow, site) }

  switch = try flow.switch
  point = site.point_index(switch.at)
  inlet = network.pipes[site.run_index(flow.through[0])].from
  Shutoff {
    point,
    walk_minutes: walks_to(site, paths, point),
    work_minutes: switch.work_minutes,
    off_from,
    is_connected: network.spilled_shares(inlet).map(share => share is not none),
  }
}

fn outlet_of(
  site: Station,
  off_from: [Int],  // for each run
  network: Network,
  paths: graph.Network,
  valve: Valve,
) -> Outlet {
  require off_from.size == network.pipes.size
  claim is_outlet_of(result, valve, site, network)
  claim every run, pipe in network.pipes {
    if drainage.is_connected(network, result.point, pipe.from) { off_from[run] <= result.open_from }
  }

  point = site.point_index(valve.at)
  shares = network.spilled_shares(point)

  var open_from = 0
  for run, share in shares {
    if share is not none { open_from = max(open_from, off_from[run]) }
  }

  Outlet {
    point,
    walk_minutes: walks_to(site, paths, point),
    open_from,
    work_minutes: valve.work_minutes,
    millilitres_per_minute: valve.litres_per_minute.units,
    cutoffs: network.cutoffs(point),
    millilitres: List.filled_by(site.runs.size, at => {
      share = shares[at] else return 0
      volume = share * site.runs[at].bore_area() * F64(site.runs[at].length_m) * 1e6
      Size(volume.ceil().to_int() else panic("a run's size is bounded"))
    }),
  }
}
