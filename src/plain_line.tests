// A slow, plain model of one flow through a line of runs, which never mixes any water. The line is
// cut into cells that each hold a tick's flow, and at each tick all the water moves on by one cell.
// It shares only a section's heat balance with the program.
import random
import ./heat { Inflow, Section, Water }
import ./samples { plain_run, station_of }
import ./station { Fitting, Flow, Metres, Rate, Run, Station }

const tick_seconds = 2

fn cell_metres(run: Run, flow: Flow) -> F64 {
  wall_area = Run { ..run, bore_mm: run.bore_mm + 2.0 * run.wall_mm }.bore_area() - run.bore_area()
  litres = F64(flow.litres_per_minute) * F64(tick_seconds) / 60.0
  litres / 1000.0 / (run.bore_area() + wall_area * run.material.heat_capacity / 4.2e6)
}

fn metres(length: F64) -> Metres {
  Metres.from_float(length, :half_even) else panic("it's short")
}

// Up to three unlike runs, each a whole number of cells, with a flow from a trickle to a torrent.
pub fn sample_line(seed: u64) -> Station {
  var rng = random.new(seed), runs = List<Run>()
  flow = Flow {
    name: "flow",
    through: List.filled_by(rng.between(1, 3), at => station.Name("r{at}")),
    litres_per_minute: Rate.units(200 << rng.below(8)),
    supply_c: F64(rng.between(0, 6).pow(2)),
    stops_after_minutes: 1 << rng.below(7),
  }

  for at, name in flow.through {
    var run = Run {
      ..plain_run(name, "p{at}", "p{at + 1}"),
      bore_mm: F64(rng.between(12, 22)),
      insulation_mm: F64(rng.between(5, 30)),
      water_c: F64(rng.between(0, 6).pow(2)),
    }

    (cell, count) = (cell_metres(run, flow), rng.between(3, 300))
    run.length_m = metres(cell * F64(count))
    if rng.chance(0.3) {
      at_m = metres(cell * F64(rng.below(count - 1)))
      run.fittings = [Fitting { name: "tee", at_m, length_m: metres(cell), insulation_mm: 3.0 }]
    }

    runs.push(run)
  }

  Station { ..station_of(runs), flows: [flow] }
}

data Cell { run: Size, section: Section, exposure: heat.Exposure, water: Water }

fn cells_of(site: Station) -> List<Cell> {
  var cells = List<Cell>()
  for index, run in site.runs {
    length = cell_metres(run, site.flows[0])
    var middle = length / 2.0
    while middle < F64(run.length_m) {
      fitting = run.fittings.first_where(each => F64(each.at_m) <= middle < F64(each.end_m()))
      section = fitting.map(each => Section.of_fitting(run, each)) else Section.of_run(run)
      exposure = section.exposure(site.weather[0])
      cells.push(Cell { run: index, section, exposure, water: Water { celsius: run.water_c } })
      middle += length
    }
  }

  cells
}

// The second at which each run is a quarter full of ice somewhere, if the flow ends at
// `stop_second`.
pub fn blocking_seconds(site: Station, stop_second: Int) -> List<Int> {
  var cells = cells_of(site), second = 0
  var blocked_at: List<Int?> = List.filled(site.runs.size, none)
  while blocked_at.has(none) {
    rate = if second < stop_second { site.flows[0].cubic_metres_per_second() } else { 0.0 }
    if rate > 0.0 {
      var arriving = site.flows[0].supply_c else panic("a line has a supply")
      for edit cell in cells { swap(edit cell.water.celsius, edit arriving) }
    }

    // The water has moved already, so the flow only stirs the film.
    inflow = Inflow { cubic_metres_per_second: rate, celsius: 0.0, length: F64.infinity() }
    second += tick_seconds
    for edit cell in cells {
      if cell.water.ice >= 0.25 { continue }
      cell.water = cell.section.step(cell.water, cell.exposure, F64(tick_seconds), inflow)
      if cell.water.ice >= 0.25 and blocked_at[cell.run] is none { blocked_at[cell.run] = second }
    }
  }

  blocked_at.filter_map(found => found)
}
