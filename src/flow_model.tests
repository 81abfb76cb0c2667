// A slow, plain model of flows that have the same rate, which mixes water only where they meet. The
// runs are cut into cells that each hold a tick's flow, and at each tick a run's water moves on by
// one cell for each of its flows. It shares only a section's heat balance with the program.
import random
import ./heat { Inflow, Section, Water }
import ./builders { plain_run, station_of }
import ./station { Fitting, Flow, Metres, Name, Rate, Run, Station }

pub const tick_seconds = 2

fn cell_metres(run: Run, flow: Flow) -> F64 {
  wall_area = Run { ..run, bore_mm: run.bore_mm + 2.0 * run.wall_mm }.bore_area() - run.bore_area()
  litres = F64(flow.litres_per_minute) * F64(tick_seconds) / 60.0
  litres / 1000.0 / (run.bore_area() + wall_area * run.material.heat_capacity / 4.2e6)
}

fn metres(length: F64) -> Metres {
  Metres.from_float(length, :half_even) else panic("it's short")
}

// Up to three unlike runs, each a whole number of cells, with a flow from a trickle to a torrent.
pub fn sample_line(seed: u64) -> Station {
  var rng = random.new(seed), runs = List<Run>()
  flow = Flow {
    name: "flow",
    through: List.filled_by(rng.between(1, 3), at => Name("r{at}")),
    litres_per_minute: Rate.units(200 << rng.below(8)),
    supply_c: F64(rng.between(0, 6).pow(2)),
    stops_after_minutes: 1 << rng.below(7),
  }

  for at, name in flow.through {
    var run = Run {
      ..plain_run(name, "p{at}", "p{at + 1}"),
      bore_mm: F64(rng.between(12, 22)),
      insulation_mm: F64(rng.between(5, 30)),
      water_c: F64(rng.between(0, 6).pow(2)),
    }

    (cell, count) = (cell_metres(run, flow), rng.between(3, 300))
    run.length_m = metres(cell * F64(count))
    if rng.chance(0.3) {
      at_m = metres(cell * F64(rng.below(count - 1)))
      run.fittings = [Fitting { name: "tee", at_m, length_m: metres(cell), insulation_mm: 3.0 }]
    }

    runs.push(run)
  }

  Station { ..station_of(runs), flows: [flow] }
}

// A supply from p to r shares a run with a closed loop, or with a second supply. The water passes
// through each run within half a minute.
pub fn sample_junction(seed: u64) -> Station {
  var rng = random.new(seed), runs = List<Run>()
  litres_per_minute = Rate.units(2000 << rng.below(5))
  ways: List<List<Name>> = [
    ["pj", "jk", "kr"],
    if rng.chance(0.5) { ["jk", "kj"] } else { ["qj", "jk"] },
  ]
  flows = ways.map(through => Flow {
    name: through[0],
    through,
    litres_per_minute,
    supply_c: if through.has("kj") { none } else { F64(rng.between(1, 7).pow(2)) },
    stops_after_minutes: rng.below(3),
  })

  for name in ["pj", "qj", "jk", "kj", "kr"] {
    var run = Run {
      ..plain_run(name, name[..1], name[1..]),
      bore_mm: F64(rng.between(12, 22)),
      insulation_mm: F64(rng.between(5, 30)),
      water_c: F64(rng.between(1, 7).pow(2)),
    }

    run.length_m = metres(cell_metres(run, flows[0]) * F64(2 * rng.between(1, 7)))
    runs.push(run)
  }

  rng.shuffle(edit runs)
  Station { ..station_of(runs), flows }
}

data Cell { section: Section, exposure: heat.Exposure, water: Water }

fn cells_of(site: Station, run: Run) -> List<Cell> {
  length = cell_metres(run, site.flows[0])
  var cells = List<Cell>(), middle = length / 2.0
  while middle < F64(run.length_m) {
    fitting = run.fittings.first_where(each => F64(each.at_m) <= middle < F64(each.end_m()))
    section = fitting.map(each => Section.of_fitting(run, each)) else Section.of_run(run)
    exposure = section.exposure(site.weather[0])
    cells.push(Cell { section, exposure, water: Water { celsius: run.water_c } })
    middle += length
  }

  cells
}

fn count_through(flows: [Flow], run: Str) -> Int { flows.count(flow => flow.through.has(run)) }

fn mean(values: [F64]) -> F64 { values.sum() / F64(values.size) }

// The temperature that each flow is about to bring into a run.
fn arrivals(site: Station, cells: [List<Cell>], flows: [Flow], run: Str) -> List<F64> {
  flows.filter_map(flow => {
    at = try flow.through.find(run)
    if at == 0 and flow.supply_c is some(celsius) { return celsius }
    upstream = flow.through[(at - 1).floor_mod(flow.through.size)]
    leaving = cells[site.run_index(upstream)].last_items(count_through(flows, upstream))
    mean(leaving.map(cell => cell.water.celsius))
  })
}

// The second at which each run is a quarter full of ice somewhere, if the flows end at these
// seconds.
pub fn blocking_seconds(site: Station, stop_seconds: [Int]) -> List<Int> {
  var cells = site.runs.map(run => cells_of(site, run)), second = 0
  var blocked_at: List<Int?> = List.filled(site.runs.size, none)
  while blocked_at.has(none) {
    var flows = List<Flow>()
    for at, flow in site.flows {
      if second < stop_seconds[at] { flows.push(flow) }
    }

    arriving = site.runs.map(run => arrivals(site, cells, flows, run.name))
    second += tick_seconds
    for run, inlets in arriving {
      for _ in inlets {
        var celsius = mean(inlets)
        for edit cell in cells[run] { swap(edit cell.water.celsius, edit celsius) }
      }

      // The water has moved already, so the flow only stirs the film.
      rate = F64(inlets.size) * site.flows[0].cubic_metres_per_second()
      inflow = Inflow { cubic_metres_per_second: rate, celsius: 0.0, length: F64.infinity() }
      for edit cell in cells[run] {
        if cell.water.ice >= 0.25 { continue }
        cell.water = cell.section.step(cell.water, cell.exposure, F64(tick_seconds), inflow)
        if cell.water.ice >= 0.25 and blocked_at[run] is none { blocked_at[run] = second }
      }
    }
  }

  blocked_at.filter_map(found => found)
}
