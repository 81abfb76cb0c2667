// Whole stations, for other modules' tests. First come those whose water is still, then those with
// flows that can't be stopped, and last those with switches.
import ./builders { add_drain, add_point, breeze, drain, pipe, points, pump }
import ./station {
  Fitting, Flow, Height, Length, LitresPerMinute, Point, Run, Station, Switch, Technician, Valve,
  Walk, Weather,
}

// One still line, with a drain at its foot.
pub fn galley_feed() -> Station {
  Station {
    weather: [breeze],
    points: points([("hut", 5), ("gully", 0)]),
    runs: [pipe("galley feed", "hut", "gully", 60, 40.0, 50.0)],
    valves: [drain("gully", 5)],
    walks: [Walk { from: "hut", to: "gully", minutes: 6 }],
    technician: Technician { at: "hut", ready_after_minutes: 10 },
  }
}

// Two still lines, each with its own drain.
pub fn hut_lines() -> Station {
  Station {
    weather: [breeze],
    points: points([("hut", 5), ("gully", 0), ("tank", 4), ("road", 0)]),
    runs: [
      pipe("galley feed", "hut", "gully", 40, 25.0, 25.0),
      pipe("melter line", "tank", "road", 120, 40.0, 50.0),
    ],
    valves: [drain("gully", 10), drain("road", 15)],
    walks: ["gully", "tank", "road"].map(to => Walk { from: "hut", to, minutes: 6 }),
    technician: Technician { at: "hut", ready_after_minutes: 10 },
  }
}

// There's time for the feed's valve or for the one below both stubs, but not for the two.
pub fn feed_and_stubs() -> Station {
  Station {
    weather: [breeze],
    points: points([("hut", 5), ("gully", 0), ("shed", 3), ("lab", 3), ("road", 0)]),
    runs: [
      pipe("galley feed", "hut", "gully", 100, 25.0, 10.0),
      pipe("shed stub", "shed", "road", 5, 25.0, 10.0),
      pipe("lab stub", "lab", "road", 5, 25.0, 12.0),
    ],
    valves: [drain("gully", 30), drain("road", 30)],
    walks: ["gully", "shed", "lab", "road"].map(to => Walk { from: "hut", to, minutes: 6 }),
    technician: Technician { at: "hut", ready_after_minutes: 10 },
  }
}

// Four runs that are each lost for a different reason, in weather that worsens.
pub fn lost_causes() -> Station {
  union = Fitting { name: "bare union", at_m: 4, length_m: 0.25 }
  Station {
    ice_limit_percent: 40,
    weather: [breeze, Weather { from_hour: 1.0, air_c: -50.0, wind_m_per_s: 20.0 }],
    points: points([
      ("hut", 6),
      ("mid", 3),
      ("foot", 0),
      ("tank", 4),
      ("pit", 1),
      ("shed", 2),
      ("yard", 2),
    ]),
    runs: [
      pipe("upper", "hut", "mid", 40, 40.0, 50.0),
      pipe("lower", "mid", "foot", 10, 20.0, 25.0, [union]),
      pipe("tank line", "tank", "pit", 30, 25.0, 25.0),
      pipe("yard line", "shed", "yard", 20, 25.0, 40.0),
    ],
    valves: [drain("foot", 10), drain("pit", 5)],
    walks: [Walk { from: "hut", to: "foot", minutes: 6 }],
    technician: Technician { at: "hut", ready_after_minutes: 10 },
  }
}

// Hot water stands in bare copper, in a dead calm.
pub fn hot_bare_pipe() -> Station {
  bare = Run {
    ..pipe("bare", "a", "b", 10, 50.0, 0.0),
    wall_mm: 1.0,
    material: :copper,
    water_c: 60.0,
  }

  Station {
    weather: [Weather { from_hour: 0.0, air_c: -20.0, wind_m_per_s: 0.0 }],
    points: points([("a", 1), ("b", 0)]),
    runs: [bare],
    valves: [drain("b", 5)],
    walks: [Walk { from: "a", to: "b", minutes: 6 }],
    technician: Technician { at: "a", ready_after_minutes: 225 },
  }
}

// A cold main empties through a warm tail, at this rate.
pub fn main_and_tail(litres_per_minute: LitresPerMinute) -> Station {
  union = Fitting { name: "union", at_m: 2, length_m: 0.2, insulation_mm: 10.0 }
  Station {
    weather: [breeze],
    points: points([("end", 0), ("mid", 1), ("tank", 5)]),
    runs: [
      Run { ..pipe("main", "tank", "mid", 40, 80.0, 60.0), water_c: 1.0 },
      Run { ..pipe("tail", "mid", "end", 5, 20.0, 25.0, [union]), water_c: 40.0 },
    ],
    valves: [drain("end", 0, litres_per_minute)],
    walks: ["mid", "tank"].map(to => Walk { from: "end", to, minutes: 6 }),
    technician: Technician { at: "end", ready_after_minutes: 0 },
  }
}

// Draining two spurs spills a cold main through a warm tail, which rises out of a dip.
pub fn main_and_dip() -> Station {
  Station {
    weather: [breeze],
    points: points([("end", 3), ("mid", 0), ("tank", 4), ("lab", 5), ("shed", 5)]),
    runs: [
      Run { ..pipe("main", "tank", "mid", 180, 50.0, 60.0), water_c: 2.0 },
      Run { ..pipe("tail", "mid", "end", 10, 20.0, 50.0), water_c: 25.0 },
      Run { ..pipe("spur", "end", "lab", 10, 20.0, 20.0), water_c: 5.0 },
      Run { ..pipe("shed spur", "end", "shed", 10, 20.0, 20.0), water_c: 5.0 },
    ],
    valves: [drain("end", 15, litres_per_minute: 10), drain("mid", 90)],
    walks: [Walk { from: "end", to: "mid", minutes: 10 }],
    technician: Technician { at: "end", ready_after_minutes: 0 },
  }
}

// One line, whose pump has no switch and runs for 25 hours.
pub fn day_long_flow() -> Station {
  Station {
    weather: [breeze],
    points: points([("hut", 5), ("road", 0)]),
    runs: [pipe("melter line", "hut", "road", 60, 40.0, 50.0)],
    flows: [
      Flow {
        ..pump("pump", ["melter line"], 8.0),
        litres_per_minute: 20,
        stops_after_minutes: 1500,
        switch: none,
      },
    ],
    valves: [drain("road", 10)],
    walks: [Walk { from: "hut", to: "road", minutes: 6 }],
    technician: Technician { at: "hut", ready_after_minutes: 10 },
  }
}

// The hut's lines, with a pump that keeps the more urgent one's valve shut until 1:20.
pub fn fed_and_still_lines() -> Station {
  flow = pump("pump", ["fed line"], 6.0)
  Station {
    ..hut_lines(),
    runs: [
      pipe("fed line", "hut", "gully", 20, 20.0, 10.0),
      pipe("still line", "tank", "road", 20, 25.0, 35.0),
    ],
    flows: [Flow { ..flow, litres_per_minute: 10, stops_after_minutes: 80, switch: none }],
    valves: [drain("gully", 5), drain("road", 50)],
  }
}

// A pump pushes 3 m of cold water through 120 m of hot pipe, which is written as this many runs,
// and leaves it in the last 100 m.
pub fn cold_plug(run_count: Int) -> Station {
  cuts = [0] + List.filled_by(run_count + 1, at => 3 + 120 * at / run_count) + [223]
  runs = List.filled_by(cuts.size - 1, at => {
    (from, to) = (cuts[at], cuts[at + 1])
    run = pipe("r{from}", "p{from}", "p{to}", Length(to - from), 20.0, 50.0)
    Run { ..run, water_c: if from == 0 { 5.0 } else { 60.0 } }
  })

  flow = pump("pump", runs.map(run => run.name), 60.0)
  Station {
    weather: [breeze],
    points: cuts.map(at => Point { name: "p{at}", height_m: Height.units(10 * (223 - at)) }),
    runs,
    flows: [Flow { ..flow, litres_per_minute: 18, stops_after_minutes: 4, switch: none }],
    valves: [drain("p223", 10, litres_per_minute: 5)],
    walks: [],
    technician: Technician { at: "p223", ready_after_minutes: 105 },
  }
}

fn flange(insulation_mm: F64) -> Fitting {
  Fitting { name: "flange", at_m: 12, length_m: 0.25, insulation_mm }
}

// These runs and a spur to the lab, which all drain at the dip.
fn with_spur(runs: [Run], flow: Flow) -> Station {
  var site = Station {
    weather: [breeze],
    points: points([("plant", 5)]),
    runs: runs + [pipe("lab spur", "dip", "lab", 30, 20.0, 25.0)],
    flows: [flow],
    valves: [],
    walks: [],
    technician: Technician { at: "plant", ready_after_minutes: 10 },
  }

  add_drain(edit site, "dip", 10)
  add_point(edit site, "lab", 3)
  site
}

pub fn ring_main() -> Station {
  ring = [
    pipe("out", "plant", "dip", 60, 40.0, 50.0, [flange(30.0)]),
    pipe("up", "dip", "quarters", 60, 40.0, 40.0, [flange(20.0)]),
    pipe("back", "quarters", "plant", 120, 40.0, 60.0, [flange(40.0)]),
  ]
  var site = with_spur(ring, pump("pump", ["out", "up", "back"], none))
  add_point(edit site, "quarters", 4)
  site
}

// A supply keeps the main open, and it ends in a union with this much insulation.
pub fn fed_main(insulation_mm: F64) -> Station {
  union = Fitting { name: "union", at_m: 59.75, length_m: 0.25, insulation_mm }
  with_spur([pipe("main", "plant", "dip", 60, 40.0, 50.0, [union])], pump("pump", ["main"], 6.0))
}

pub fn main_and_garage() -> Station {
  var site = fed_main(5.0)
  add_point(edit site, "garage", 2)
  add_drain(edit site, "gully", 20)
  site.runs.push(pipe("garage line", "garage", "gully", 20, 20.0, 8.0))
  site
}

pub fn bare_union() -> Station {
  var site = fed_main(0.0)
  add_point(edit site, "sauna", 2)
  site.runs.push(pipe("sauna spur", "dip", "sauna", 10, 20.0, 30.0))
  site
}

pub fn two_pumps() -> Station {
  var site = fed_main(20.0)
  add_point(edit site, "melter", 4)
  site.runs.insert(1, pipe("melt line", "melter", "dip", 40, 25.0, 50.0, [flange(30.0)]))
  site.flows.push(Flow {
    ..pump("melt pump", ["melt line"], 8.0),
    litres_per_minute: 12,
    switch: Switch { at: "melter", work_minutes: 3 },
  })

  site.walks = [
    Walk { from: "plant", to: "melter", minutes: 20 },
    Walk { from: "melter", to: "dip", minutes: 9 },
  ]
  site
}

// The ring main, with a trickle of cold water that blocks it, and its switch out of reach.
pub fn fed_ring() -> Station {
  var site = ring_main()
  site.flows[0].litres_per_minute = 1
  site.flows[0].supply_c = 1.0
  site.flows[0].switch = Switch { at: "lab", work_minutes: 2 }
  site.walks.retain(walk => walk.to != "lab")
  site
}

// A trickle blocks at a bare union long before the technician sets out.
pub fn blocked_feed() -> Station {
  union = Fitting { name: "bare union", at_m: 12, length_m: 0.25 }
  feed = Run { ..pipe("feed", "plant", "dip", 20, 20.0, 25.0, [union]), water_c: 1.0 }
  var site = with_spur([feed], Flow { ..pump("pump", ["feed"], 1.0), litres_per_minute: 0.3 })
  site.technician.ready_after_minutes = 30
  site
}

// A pump keeps a wide main open for good, and keeps the valve of the spur above it shut.
pub fn main_below_spur() -> Station {
  main = Run { ..pipe("main", "dip", "sump", 60, 150.0, 150.0), water_c: 10.0 }
  var site =
    with_spur([main], Flow { ..pump("pump", ["main"], 10.0), stops_after_minutes: 1_000_000 })
  add_point(edit site, "sump", -2)
  site.valves.push(Valve { ..site.valves[0], name: "sump drain", at: "sump" })
  site
}
