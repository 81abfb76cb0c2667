#!/usr/bin/env python3
"""Runs the built program on made-up stations, and checks each report against its station file.

The check reads only the printed report, and shares no code with the program.
"""
import json
import math
import os
import random
import re
import subprocess


def make_station(rng, run_count):
    points = [{"name": f"p{n}", "height_m": rng.randrange(6)} for n in range(run_count + 1)]
    runs, flows = [], []
    for n in range(run_count):
        start = rng.choice([n, n, rng.randrange(n + 1)])
        if n % 5 == 0:  # Begin a network of its own.
            start = len(points)
            points.append({"name": f"p{start}", "height_m": rng.randrange(6)})
        elif start < n - n % 5 + 1:
            start = n
        runs.append({
            "name": f"r{n}", "from": f"p{start}", "to": f"p{n + 1}",
            "length_m": rng.randrange(10, 150), "bore_mm": rng.choice([15, 25, 40]), "wall_mm": 2,
            "material": "steel", "insulation_mm": rng.choice([15, 40, 80]),
            "water_c": rng.randrange(2, 40),
            "fittings": [{"name": "tee", "at_m": 5, "length_m": 0.2,
                          "insulation_mm": rng.choice([5, 20, 40])}],
        })
        if rng.random() < 0.1:
            flows.append({"name": f"f{n}", "through": [f"r{n}"], "litres_per_minute": 10,
                          "supply_c": 8, "stops_after_minutes": rng.choice([30, 120, 9000])})
    return {
        "weather": [{"from_hour": 0, "air_c": -25, "wind_m_per_s": 3},
                    {"from_hour": 4, "air_c": -40, "wind_m_per_s": 15}],
        "points": points, "runs": runs, "flows": flows,
        "valves": [{"name": f"v{point['name']}", "at": point["name"],
                    "work_minutes": rng.randrange(1, 15), "litres_per_minute": 12}
                   for point in points if point["height_m"] < 3],
        "walks": [{"from": "p0", "to": point["name"], "minutes": rng.randrange(1, 10)}
                  for point in points[1:]],
        "technician": {"at": "p0", "ready_after_minutes": 10},
    }


def minutes(clock):
    hours, rest = clock.split(":")
    return int(hours) * 60 + int(rest)


def uphill_runs(station, valve, is_open):
    height = {point["name"]: point["height_m"] for point in station["points"]}
    reached, found, todo = {valve["at"]}, set(), [valve["at"]]
    while todo:
        here = todo.pop()
        for run in station["runs"]:
            for near, far in [(run["from"], run["to"]), (run["to"], run["from"])]:
                if near == here and height[far] >= height[near] and is_open(run["name"]):
                    if height[far] > height[valve["at"]]:
                        found.add(run["name"])
                    if far not in reached:
                        reached.add(far)
                        todo.append(far)
    return found


def check(station):
    done = subprocess.run([os.environ["PROGRAM"], "-"], input=json.dumps(station),
                          capture_output=True, text=True)
    times, jobs, unsaved, _ = done.stdout.split("\n\n")
    blocks = dict(re.findall(r"^  (r\d+) +(\S+)", times, re.M))
    deadline = {run: 72 * 60 if at == "-" else minutes(at) for run, at in blocks.items()}
    runs = {run["name"]: run for run in station["runs"]}
    valves = {valve["name"]: valve for valve in station["valves"]}
    from_hub = {"p0": 0} | {walk["to"]: walk["minutes"] for walk in station["walks"]}

    saved, here, free_at = [], "p0", 10
    for job in re.split(r"\n +\d+  (?=v)", jobs)[1:]:
        name, _, start, finish = job.split()[:4]
        valve, start, finish = valves[name], minutes(start), minutes(finish)
        saves = re.findall(r"\br\d+", job)
        walk = 0 if here == valve["at"] else from_hub[here] + from_hub[valve["at"]]
        litres = sum(math.pi * runs[run]["bore_mm"] ** 2 / 4000 * runs[run]["length_m"]
                     for run in saves)
        assert start >= free_at + walk, job
        assert finish >= start + valve["work_minutes"] + litres / valve["litres_per_minute"], job
        in_time = uphill_runs(station, valve, lambda run: finish < deadline[run])
        assert saves and set(saves) == in_time - set(saved), job
        for flow in station["flows"]:
            assert flow["through"][0] not in saves or start >= flow["stops_after_minutes"], job
        saved, here, free_at = saved + saves, valve["at"], finish

    named = re.findall(r"^  (r\d+):", unsaved, re.M)
    assert sorted(saved + named) == sorted(runs) == sorted(blocks)
    assert done.returncode == any(blocks[run] != "-" for run in named)
    return len(saved)


if __name__ == "__main__":
    rng = random.Random(1)
    assert sum(check(make_station(rng, rng.randrange(1, 16))) for _ in range(100)) > 100
    assert check(make_station(rng, 200)) > 20
