{
  "ice_limit_percent": 25,
  "weather": [
    {"from_hour": 0, "air_c": -28, "wind_m_per_s": 4},
    {"from_hour": 3, "air_c": -36, "wind_m_per_s": 14}
  ],
  "points": [
    {"name": "melter", "height_m": 6},
    {"name": "road crossing", "height_m": 1},
    {"name": "galley", "height_m": 3},
    {"name": "lab tank", "height_m": 5},
    {"name": "lab", "height_m": 3.5},
    {"name": "garage tank", "height_m": 2},
    {"name": "gully", "height_m": 0},
    {"name": "garage", "height_m": 1.5},
    {"name": "fire tank", "height_m": 4},
    {"name": "hydrant", "height_m": 2}
  ],
  "runs": [
    {
      "name": "melter line", "from": "melter", "to": "road crossing", "length_m": 120,
      "bore_mm": 32, "wall_mm": 3, "material": "polyethylene", "insulation_mm": 40, "water_c": 8
    },
    {
      "name": "galley feed", "from": "road crossing", "to": "galley", "length_m": 45,
      "bore_mm": 25, "wall_mm": 2.5, "material": "polyethylene", "insulation_mm": 30, "water_c": 8
    },
    {
      "name": "lab feed", "from": "lab tank", "to": "lab", "length_m": 30,
      "bore_mm": 20, "wall_mm": 1, "material": "copper", "insulation_mm": 19, "water_c": 10,
      "fittings": [{"name": "bare union", "at_m": 12, "length_m": 0.1}]
    },
    {
      "name": "garage down", "from": "garage tank", "to": "gully", "length_m": 25,
      "bore_mm": 20, "wall_mm": 2.5, "material": "steel", "insulation_mm": 25, "water_c": 5,
      "fittings": [
        {"name": "gate valve", "at_m": 3, "length_m": 0.2, "insulation_mm": 15, "surface_ratio": 1.5}
      ]
    },
    {
      "name": "garage up", "from": "gully", "to": "garage", "length_m": 20,
      "bore_mm": 20, "wall_mm": 2.5, "material": "steel", "insulation_mm": 25, "water_c": 5
    },
    {
      "name": "fire main", "from": "fire tank", "to": "hydrant", "length_m": 60,
      "bore_mm": 150, "wall_mm": 5, "material": "steel", "insulation_mm": 100, "water_c": 10
    }
  ],
  "flows": [
    {
      "name": "transfer pump", "through": ["melter line", "galley feed"],
      "litres_per_minute": 12, "supply_c": 8, "stops_after_minutes": 120
    }
  ],
  "valves": [
    {"name": "road drain", "at": "road crossing", "work_minutes": 10, "litres_per_minute": 8},
    {"name": "lab drain", "at": "lab", "work_minutes": 2, "litres_per_minute": 5},
    {"name": "gully drain", "at": "gully", "work_minutes": 12, "litres_per_minute": 4},
    {"name": "hydrant drain", "at": "hydrant", "work_minutes": 5, "litres_per_minute": 60}
  ],
  "walks": [
    {"from": "galley", "to": "road crossing", "minutes": 3},
    {"from": "galley", "to": "lab", "minutes": 6},
    {"from": "galley", "to": "garage", "minutes": 5},
    {"from": "garage", "to": "gully", "minutes": 4},
    {"from": "road crossing", "to": "hydrant", "minutes": 4}
  ],
  "technician": {"at": "galley", "ready_after_minutes": 10}
}
