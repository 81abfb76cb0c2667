// All that planning needs to know of a station, in whole minutes and millilitres.
import graph
import ./drainage { Network, Pipe }
import ./freezing { Outlook }
import ./station { Station, Valve }

// What one valve can do.
pub data Outlet {
  point: Size,
  walk_minutes: List<Size?>,  // from each point, if there's a way
  open_from: Int,             // the minute by which all the water that's connected to it is still
  work_minutes: Size,
  millilitres_per_minute: Int,
  cutoffs: List<Int?>,      // for each run that it drains, the minute to finish before
  millilitres: List<Size>,  // how much of each run's water comes out
} where millilitres_per_minute > 0

pub data Survey {
  start_point: Size,
  ready_at: Int,
  deadlines: List<Int>,    // for each run
  is_at_risk: List<Bool>,  // for each run, whether it blocks within the look-ahead
  outlets: List<Outlet>,   // for each valve
}
  where is_at_risk.size == deadlines.size,
    every outlet in outlets {
      outlet.cutoffs.size == deadlines.size and outlet.millilitres.size == deadlines.size
    },
    every outlet in outlets {
      every run, deadline in deadlines {
        if outlet.cutoffs[run] is some(cutoff) { cutoff <= deadline }
      }
    }

pub fn Survey.new(site: Station, outlook: Outlook) -> Survey {
  // A run that blocks is at risk, and its deadline is the minute that the report gives for it.
  claim result.deadlines.size == site.runs.size
  claim every run, deadline in result.deadlines {
    if outlook.fates[run] is :blocks(minute, _) { deadline == minute and result.is_at_risk[run] }
  }

  deadlines = List.filled_by(site.runs.size, run => outlook.deadline(run))
  network = network_of(site, deadlines)
  paths = footpaths(site)
  Survey {
    start_point: site.point_index(site.technician.at),
    ready_at: site.technician.ready_after_minutes,
    deadlines,
    is_at_risk: outlook.fates.map(fate => fate is :blocks(_, _)),
    outlets: site.valves.map(valve => outlet_of(site, outlook, network, paths, valve)),
  }
}

pub fn Survey.count_at_risk(self) -> Int { @is_at_risk.count(is_at_risk => is_at_risk) }

fn network_of(site: Station, deadlines: [Int]) -> Network {
  Network {
    heights: site.points.map(point => point.height_m),
    pipes: List.filled_by(site.runs.size, run => Pipe {
      from: site.point_index(site.runs[run].from),
      to: site.point_index(site.runs[run].to),
      deadline: deadlines[run],
    }),
  }
}

fn footpaths(site: Station) -> graph.Network {
  ends: List<(Int, Int)> =
    site.walks.map(walk => (site.point_index(walk.from), site.point_index(walk.to)))
  graph.Network.undirected(site.points.size, ends) else panic("walks join known points")
}

fn outlet_of(
  site: Station,
  outlook: Outlook,
  network: Network,
  paths: graph.Network,
  valve: Valve,
) -> Outlet {
  claim every run, found in result.cutoffs {
    if found is some(cutoff) { drainage.drains(network, result.point, run, cutoff) }
  }

  point = site.point_index(valve.at)

  // allow(slow-guard): the list that it checks has one point.
  shortest = paths.shortest_paths([point], site.walks.map(walk => u32(walk.minutes)))
  shares = network.spilled_shares(point)

  var open_from = 0
  for index, flow in site.flows {
    is_connected = shares[site.run_index(flow.through[0])] is not none
    if is_connected { open_from = max(open_from, outlook.still_from[index]) }
  }

  Outlet {
    point,
    walk_minutes: List.filled_by(site.points.size, from => Size(try shortest.cost(from))),
    open_from,
    work_minutes: valve.work_minutes,
    millilitres_per_minute: valve.litres_per_minute.units,
    cutoffs: network.cutoffs(point),
    millilitres: List.filled_by(site.runs.size, at => {
      share = shares[at] else return 0
      volume = share * site.runs[at].bore_area() * F64(site.runs[at].length_m) * 1e6
      Size(volume.ceil().to_int() else panic("a run's size is bounded"))
    }),
  }
}
