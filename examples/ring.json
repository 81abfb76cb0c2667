{
  "weather": [{"from_hour": 0, "air_c": -35, "wind_m_per_s": 10}],
  "points": [
    {"name": "plant", "height_m": 5},
    {"name": "dip", "height_m": 0},
    {"name": "quarters", "height_m": 4},
    {"name": "lab", "height_m": 3}
  ],
  "runs": [
    {
      "name": "out", "from": "plant", "to": "dip", "length_m": 60,
      "bore_mm": 40, "wall_mm": 3, "material": "polyethylene", "insulation_mm": 50, "water_c": 6,
      "fittings": [{"name": "flange", "at_m": 12, "length_m": 0.25, "insulation_mm": 30}]
    },
    {
      "name": "up", "from": "dip", "to": "quarters", "length_m": 60,
      "bore_mm": 40, "wall_mm": 3, "material": "polyethylene", "insulation_mm": 40, "water_c": 6,
      "fittings": [{"name": "flange", "at_m": 12, "length_m": 0.25, "insulation_mm": 20}]
    },
    {
      "name": "back", "from": "quarters", "to": "plant", "length_m": 120,
      "bore_mm": 40, "wall_mm": 3, "material": "polyethylene", "insulation_mm": 60, "water_c": 6,
      "fittings": [{"name": "flange", "at_m": 12, "length_m": 0.25, "insulation_mm": 40}]
    },
    {
      "name": "lab spur", "from": "dip", "to": "lab", "length_m": 30,
      "bore_mm": 20, "wall_mm": 3, "material": "polyethylene", "insulation_mm": 25, "water_c": 6
    }
  ],
  "flows": [
    {
      "name": "pump", "through": ["out", "up", "back"], "litres_per_minute": 30,
      "stops_after_minutes": 9999, "switch": {"at": "plant", "work_minutes": 2}
    }
  ],
  "valves": [{"name": "dip drain", "at": "dip", "work_minutes": 10, "litres_per_minute": 20}],
  "walks": [{"from": "plant", "to": "dip", "minutes": 6}],
  "technician": {"at": "plant", "ready_after_minutes": 10}
}
