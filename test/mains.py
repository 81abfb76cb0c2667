#!/usr/bin/env python3
"""Checks pumped mains as switches.py does, up to 30 runs, 12 valves and 3 switches."""
import random
import sys

sys.dont_write_bytecode = True
from large import check_card, make_station, seen
from switches import check, with_switches


def make_ring_station(rng):
    """30 runs, 12 valves and 3 flows. The first four runs are a ring main and its spur."""
    ends = [(0, 1), (1, 2), (2, 0), (1, 3)] + [(15 + n, 4 + n % 11) for n in range(26)]
    lows = [1, *range(4, 15)]
    flow = {"litres_per_minute": 30, "stops_after_minutes": 9999}
    return {
        "weather": [{"from_hour": 0, "air_c": -35, "wind_m_per_s": 10}],
        "points": [{"name": f"p{n}", "height_m": 0 if n in lows else 4} for n in range(41)],
        "runs": [{"name": f"r{n}", "from": f"p{start}", "to": f"p{end}", "length_m": 60,
                  "bore_mm": 40 if n < 3 else 25, "wall_mm": 3, "material": "polyethylene",
                  "insulation_mm": rng.randrange(20, 90), "water_c": rng.choice([6, 20, 30])}
                 for n, (start, end) in enumerate(ends)],
        "flows": [flow | {"name": "fr0", "through": ["r0", "r1", "r2"]}]
                 + [flow | {"name": f"fr{n}", "through": [f"r{n}"], "supply_c": 6} for n in (4, 5)],
        "valves": [{"name": f"vp{n}", "at": f"p{n}", "work_minutes": rng.randrange(2, 20),
                    "litres_per_minute": 20} for n in lows],
        "walks": [{"from": "p0", "to": f"p{n}", "minutes": rng.randrange(1, 8)}
                  for n in range(1, 41)],
        "technician": {"at": "p0", "ready_after_minutes": 10},
    }


def make_mains_station(rng):
    """Pumps feed a line of mains from below two spurs. Some mains outlast the look-ahead."""
    def run(n, start, end, bore, insulation):
        return {"name": f"r{n}", "from": f"p{start}", "to": f"p{end}", "length_m": 3,
                "bore_mm": bore, "wall_mm": 3, "material": "polyethylene",
                "insulation_mm": insulation, "water_c": 10}

    mains = [run(n, n, n + 1, 150, rng.choice([100, 200, 200])) for n in range(3)]
    spurs = [run(3 + n, 4 + n, rng.randrange(2), 20, 40) for n in range(2)]
    paths = [["r0", "r1", "r2"][rng.randrange(2):rng.randrange(2, 4)] for _ in range(2)]
    return {
        "weather": [{"from_hour": 0, "air_c": -35, "wind_m_per_s": 10}],
        "points": [{"name": f"p{n}", "height_m": height}
                   for n, height in enumerate([3, 2, 1, 0, 4, 4])],
        "runs": rng.sample(mains + spurs, 5),
        "flows": [{"name": f"f{n}", "through": path, "litres_per_minute": 30, "supply_c": 10,
                   "stops_after_minutes": rng.choice([5, 9999, 9999])}
                  for n, path in enumerate(paths)],
        "valves": [{"name": f"vp{n}", "at": f"p{n}", "work_minutes": 5, "litres_per_minute": 20}
                   for n in (1, rng.choice([0, 3]))],
        "walks": [{"from": "p0", "to": f"p{n}", "minutes": rng.randrange(1, 8)}
                  for n in range(1, 6)],
        "technician": {"at": "p0", "ready_after_minutes": 10},
    }


if __name__ == "__main__":
    rng = random.Random(2)
    for _ in range(30):
        station = with_switches(rng, make_mains_station(rng))
        check_card(station, check(station))
    assert seen["several runs left full by stops"] >= 5, seen

    # The ring is the station that's drawn after switches.py's. No order leaves time for all 30.
    rng = random.Random(1)
    for _ in range(100):
        with_switches(rng, make_station(rng, rng.randrange(3, 13)))
    report = check(with_switches(rng, make_ring_station(rng))).stdout
    assert "stop fr0" in report and "Saved 29 of the 30" in report, report
