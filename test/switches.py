#!/usr/bin/env python3
"""Checks reports and cards as large.py does, for stations with switches. Each gets a minute."""
import random
import re
import sys

sys.dont_write_bytecode = True
from large import (check_card, check_report, connected_runs, make_station, minutes,
                   printed_deadlines, run_program, seen, undrained)


def make_ring_station(rng):
    """30 runs, 12 valves and 3 flows. The first four runs are a ring main and its spur."""
    ends = [(0, 1), (1, 2), (2, 0), (1, 3)] + [(15 + n, 4 + n % 11) for n in range(26)]
    lows = [1, *range(4, 15)]
    flow = {"litres_per_minute": 30, "stops_after_minutes": 9999}
    return {
        "weather": [{"from_hour": 0, "air_c": -35, "wind_m_per_s": 10}],
        "points": [{"name": f"p{n}", "height_m": 0 if n in lows else 4} for n in range(41)],
        "runs": [{"name": f"r{n}", "from": f"p{start}", "to": f"p{end}", "length_m": 60,
                  "bore_mm": 40 if n < 3 else 25, "wall_mm": 3, "material": "polyethylene",
                  "insulation_mm": rng.randrange(20, 90), "water_c": rng.choice([6, 20, 30])}
                 for n, (start, end) in enumerate(ends)],
        "flows": [flow | {"name": "fr0", "through": ["r0", "r1", "r2"]}]
                 + [flow | {"name": f"fr{n}", "through": [f"r{n}"], "supply_c": 6} for n in (4, 5)],
        "valves": [{"name": f"vp{n}", "at": f"p{n}", "work_minutes": rng.randrange(2, 20),
                    "litres_per_minute": 20} for n in lows],
        "walks": [{"from": "p0", "to": f"p{n}", "minutes": rng.randrange(1, 8)}
                  for n in range(1, 41)],
        "technician": {"at": "p0", "ready_after_minutes": 10},
    }


def make_mains_station(rng):
    """Pumps feed a line of mains from below two spurs. Some mains outlast the look-ahead."""
    def run(n, start, end, bore, insulation):
        return {"name": f"r{n}", "from": f"p{start}", "to": f"p{end}", "length_m": 3, "bore_mm": bore,
                "wall_mm": 3, "material": "polyethylene", "insulation_mm": insulation, "water_c": 10}

    mains = [run(n, n, n + 1, 150, rng.choice([100, 200, 200])) for n in range(3)]
    spurs = [run(3 + n, 4 + n, rng.randrange(2), 20, 40) for n in range(2)]
    paths = [["r0", "r1", "r2"][rng.randrange(2):rng.randrange(2, 4)] for _ in range(2)]
    return {
        "weather": [{"from_hour": 0, "air_c": -35, "wind_m_per_s": 10}],
        "points": [{"name": f"p{n}", "height_m": height}
                   for n, height in enumerate([3, 2, 1, 0, 4, 4])],
        "runs": rng.sample(mains + spurs, 5),
        "flows": [{"name": f"f{n}", "through": path, "litres_per_minute": 30, "supply_c": 10,
                   "stops_after_minutes": rng.choice([5, 9999, 9999])} for n, path in enumerate(paths)],
        "valves": [{"name": f"vp{n}", "at": f"p{n}", "work_minutes": 5, "litres_per_minute": 20}
                   for n in (1, rng.choice([0, 3]))],
        "walks": [{"from": "p0", "to": f"p{n}", "minutes": rng.randrange(1, 8)} for n in range(1, 6)],
        "technician": {"at": "p0", "ready_after_minutes": 10},
    }


def with_switches(rng, station):
    return station | {"flows": [
        flow | {"switch": {"at": rng.choice(station["points"])["name"],
                           "work_minutes": rng.randrange(4)}} for flow in station["flows"]]}


def check_stops(station, report):
    """Compares the report with the program's own for no switches, and for the stops written in."""
    stops = {name: minutes(at) for name, at in re.findall(r"  stop (\S+) .* (\S+)\n", report)}
    plain = [{key: flow[key] for key in flow if key != "switch"} for flow in station["flows"]]

    def stopped(flows):
        return station | {"flows": [flow | {"stops_after_minutes": stops[flow["name"]]}
                                    if flow["name"] in stops else flow for flow in flows]}

    def rows(text):
        return [re.split("  +", line.strip()) for line in text.split("\n\n")[0].split("\n")[2:]]

    def lost(text):
        return re.findall(r"(r\d+): blocks at", text)

    left_on = run_program(station | {"flows": plain}).stdout
    if stops:
        blocks = {run: at for run, at, _ in rows(undrained(station))}
        unchilled = undrained(stopped(plain))
        expected = [[run, at, blocks[run], worst] for run, at, worst in rows(unchilled)]
        chilled = {row[0] for row in rows(report) if row not in expected}
        assert [row for row in rows(report) if row[0] not in chilled] \
            == [row for row in expected if row[0] not in chilled]
        for run, _, if_left_on, _ in rows(report):
            assert if_left_on == blocks[run], report
            assert printed_deadlines(report)[run] <= printed_deadlines(unchilled)[run], report

        # A run is only chilled by a job in its own pipe that leaves it full.
        may_chill = set()
        for job in re.split(r"\n +\d+  (?=v)", report.split("\n\n")[1])[:0:-1]:
            valve = next(valve for valve in station["valves"] if valve["name"] == job.split()[0])
            may_chill -= set(re.findall(r"  (r\d+) +\d", job))
            may_chill |= connected_runs(station, valve) - set(re.findall(r"  (r\d+) +\d", job))
        assert chilled <= may_chill, report
        assert len(lost(report)) < len(lost(left_on)), report
        assert all(blocks[run] != "-" for run in lost(report)), report
    else:
        assert [line for line in report.split("\n") if not re.match("  (Leave|There were)", line)] \
            == [line for line in left_on.split("\n") if not line.startswith("  There were")]
    seen["no stop that helps"] += not stops
    seen["several stops"] += len(stops) > 1
    seen["several runs left full by stops"] += report.count("may block later") > 1
    return stopped(station["flows"])


def check(station):
    done = run_program(station)
    check_report(check_stops(station, done.stdout), done)
    return done


if __name__ == "__main__":
    rng = random.Random(1)
    for _ in range(100):
        station = with_switches(rng, make_station(rng, rng.randrange(3, 13)))
        check_card(station, check(station))

    mains_rng = random.Random(2)
    for _ in range(30):
        station = with_switches(mains_rng, make_mains_station(mains_rng))
        check_card(station, check(station))

    # No order leaves time for all 30.
    report = check(with_switches(rng, make_ring_station(rng))).stdout
    assert "stop fr0" in report and "Saved 29 of the 30" in report, report
    for case in ["a stop after a draining", "no stop that helps", "several stops",
                 "several runs left full by stops"]:
        assert seen[case] >= 5, seen
