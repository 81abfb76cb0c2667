const sample = """
  \{
    "weather": [
      \{"from_hour": 0, "air_c": -30, "wind_m_per_s": 5},
      \{"from_hour": 2.5, "air_c": -40, "wind_m_per_s": 15}
    ],
    "points": [\{"name": "tank", "height_m": 2.5}, \{"name": "galley", "height_m": 0}],
    "runs": [\{
      "name": "main", "from": "tank", "to": "galley", "length_m": 40, "bore_mm": 25,
      "wall_mm": 3, "material": "steel", "insulation_mm": 30, "water_c": 5,
      "fittings": [
        \{"name": "flange", "at_m": 0.3, "length_m": 0.2},
        \{"name": "tee", "at_m": 0.1, "length_m": 0.2}
      ]
    }, \{
      "name": "back", "from": "galley", "to": "tank", "length_m": 41, "bore_mm": 20,
      "wall_mm": 1, "material": "copper", "insulation_mm": 30, "water_c": 4
    }, \{
      "name": "spare", "from": "galley", "to": "tank", "length_m": 41, "bore_mm": 20,
      "wall_mm": 1, "material": "copper", "insulation_mm": 30, "water_c": 4
    }],
    "flows": [\{
      "name": "loop", "through": ["main", "back"], "litres_per_minute": 8,
      "stops_after_minutes": 60
    }],
    "valves": [\{"name": "V1", "at": "galley", "work_minutes": 3, "litres_per_minute": 10}],
    "walks": [\{"minutes": 4, "from": "tank", "to": "galley"}],
    "technician": \{"at": "tank", "ready_after_minutes": 10}
  }
  """

// What `parse` says of the sample after one change to it.
fn complaint(before: Str, after: Str) -> Text {
  _ = parse(sample.replace(before, after)) catch e { return e.message }
  "accepted"
}

test "a station is read, with its defaults" {
  station = parse(sample)
  expect station.ice_limit_percent == 25
  expect station.runs[0].insulation_w_per_m_k == 0.035
  expect station.height("tank") == 2.5
}

test "a value that's misspelled or out of range is refused, with its place" {
  expect complaint("water_c", "water_f").contains("water_f")
  expect complaint(`"water_c": 5`, `"water_c": -1`).contains("runs[0].water_c")
  expect complaint(`"bore_mm": 25`, `"bore_mm": 0.025`).contains("runs[0].bore_mm")
  expect complaint(`"main"`, `"ma\nin"`).contains("one line")
  expect complaint(`"main"`, `" "`).contains("one line")
}

test complaint {
  `"from_hour": 0`, `"from_hour": 1`   => "the weather must begin at hour 0"
  `"from_hour": 2.5`, `"from_hour": 0` => "the weather's hours must rise from each entry to the next"
  `"name": "galley"`, `"name": "tank"` => `two points are named "tank"`
  `"to": "galley"`, `"to": "lab"`      => `run "main": there's no point named "lab"`
  `"to": "galley"`, `"to": "tank"`     => `run "main": it ends where it starts`
  `"length_m": 40`, `"length_m": 2`    => `run "main": it's shorter than the height between its ends`
  `"length_m": 40`, `"length_m": 2.5`  => "accepted"
}

test "fittings may touch, but not overlap or overhang" {
  expect complaint(`"at_m": 0.3`, `"at_m": 39.8`) == "accepted"
  expect complaint(`"at_m": 0.3`, `"at_m": 39.801`)
    == `run "main": fitting "flange" goes past its end`
  expect complaint(`"at_m": 0.3`, `"at_m": 0.299`)
    == `run "main": fitting "flange" overlaps another`
}

test "a flow has to follow its runs, from a supply or round a loop" {
  path = `["main", "back"]`
  expect complaint(path, `["main"], "supply_c": 4`) == "accepted"
  expect complaint(path, `[]`) == `flow "loop": it goes through no runs`
  expect complaint(path, `["mian"]`) == `flow "loop": there's no run named "mian"`
  expect complaint(path, `["main", "back", "main"]`) == `flow "loop": it goes through "main" twice`
  expect complaint(path, `["back", "spare"]`) == `flow "loop": run "spare" doesn't start at "tank"`
  expect complaint(path, `["main"]`)
    == `flow "loop": it needs supply_c, since it isn't a closed loop`
  expect complaint(`minute": 8`, `minute": 400`) == `flow "loop": it would go over 20 m/s in "back"`
}

test "valves, walks and the technician are at known points" {
  expect complaint(`"at": "galley"`, `"at": "x"`) == `valve "V1": there's no point named "x"`
  expect complaint(`4, "from": "tank"`, `4, "from": "x"`) == `a walk: there's no point named "x"`
  expect complaint(`"at": "tank"`, `"at": "x"`) == `the technician: there's no point named "x"`
  expect complaint(`"minutes": 4`, `"minutes": -4`).contains("walks[0].minutes")
}

test "a slip in the JSON is given with its line" {
  expect complaint(`"air_c": -40,`, `"air_c": -40`).starts_with("line 4: ")
  expect complaint(`"air_c": -40`, `"air_c": -400`).starts_with("line 4: ")
}

fn switch_complaint(fields: Str) -> Text {
  complaint(`"name": "loop"`, `"name": "loop", "switch": {` + fields + "}")
}

test "a switch needs a known point and whole minutes of work, as a valve does" {
  expect parse(sample).flows[0].switch is none
  expect switch_complaint(`"at": "tank", "work_minutes": 0`) == "accepted"
  expect switch_complaint(`"at": "boathouse", "work_minutes": 2`)
    == `the switch of flow "loop": there's no point named "boathouse"`
  expect switch_complaint(`"work_minutes": 2`).contains("flows[0].switch")
  expect switch_complaint(`"at": "tank"`).contains("work_minutes")
  expect switch_complaint(`"at": "tank", "work_minutes": 2, "colour": 1`).contains("isn't allowed")
  expect switch_complaint(`"at": "tank", "work_minutes": ` + each("-1", "1.5", "1000001"))
    .contains("flows[0].switch.work_minutes")
}
