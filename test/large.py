#!/usr/bin/env python3
"""Runs the built program on made-up stations, and checks each report against its station file.

Each card is checked against its report. The checks read only what's printed, and share no code with
the program.
"""
import collections
import datetime
import json
import math
import os
import random
import re
import subprocess

LAST_MINUTE = 72 * 60
seen = collections.Counter()  # How often the stations reached each case that's worth checking.
fault_times = random.Random(2)


def make_flow(rng, runs, first):
    path = [first]
    while rng.random() < 0.8:
        onward = [run for run in runs if run["from"] == path[-1]["to"] and run not in path]
        if not onward:
            break
        path.append(rng.choice(onward))
    flow = {"name": f"f{first['name']}", "through": [run["name"] for run in path],
            "litres_per_minute": rng.choice([0.2, 10, 10]),
            "stops_after_minutes": rng.choice([30, 45, 120, 9000])}
    return flow if path[-1]["to"] == first["from"] else flow | {"supply_c": 8}


def make_station(rng, run_count):
    points = [{"name": f"p{n}", "height_m": rng.randrange(6)} for n in range(run_count + 1)]
    runs = []
    for n in range(run_count):
        start = rng.choice([n, n, rng.randrange(n + 1)])
        if n % 5 == 0:  # Begin a network of its own.
            start = len(points)
            points.append({"name": f"p{start}", "height_m": rng.randrange(6)})
        elif start < n - n % 5 + 1:
            start = n
        runs.append({
            "name": f"r{n}", "from": f"p{start}", "to": f"p{n + 1}",
            "length_m": rng.randrange(10, 150), "bore_mm": rng.choice([15, 25, 40]), "wall_mm": 2,
            "material": "steel", "insulation_mm": rng.choice([15, 40, 80]),
            "water_c": rng.randrange(2, 40),
            "fittings": [{"name": "tee", "at_m": 5, "length_m": 0.2,
                          "insulation_mm": rng.choice([5, 20, 40])}],
        })
        if rng.random() < 0.1:  # A return pipe makes a loop, and a second way down.
            runs.append(runs[-1] | {"name": f"r{run_count + n}", "from": f"p{n + 1}",
                                    "to": f"p{start}", "water_c": rng.randrange(2, 40)})
    flows = [make_flow(rng, runs, run) for run in runs if rng.random() < 0.15]
    names = [point["name"] for point in points]
    paths = [("p0", name) for name in names[1:]] + [rng.sample(names, 2) for _ in names]
    return {
        "weather": [{"from_hour": 0, "air_c": -25, "wind_m_per_s": 3},
                    {"from_hour": 4, "air_c": -40, "wind_m_per_s": 15}],
        "points": points, "runs": runs, "flows": flows,
        "valves": [{"name": f"v{point['name']}", "at": point["name"],
                    "work_minutes": rng.randrange(1, 15), "litres_per_minute": 12}
                   for point in points if point["height_m"] < 3],
        "walks": [{"from": a, "to": b, "minutes": rng.randrange(1, 10)} for a, b in paths],
        "technician": {"at": "p0", "ready_after_minutes": 10},
    }


def make_fan(count):
    """A spur below mains that never block, and that take too long to empty in any order."""
    def run(name, start, end, **sizes):
        return {"name": name, "from": start, "to": end, "length_m": 50, "wall_mm": 2,
                "material": "steel", "water_c": 40} | sizes

    tops = range(2, count + 2)
    return {
        "weather": [{"from_hour": 0, "air_c": -20, "wind_m_per_s": 3}],
        "points": [{"name": f"p{n}", "height_m": min(n, 2)} for n in range(count + 2)]
                  + [{"name": f"t{n}", "height_m": 3} for n in tops],
        "runs": [run("r0", "p1", "p0", bore_mm=25, insulation_mm=40)]
                + [run(f"r{n}", f"p{n}", "p1", bore_mm=150, insulation_mm=200) for n in tops]
                + [run(f"r{count + n}", f"t{n}", f"p{n}", bore_mm=150, insulation_mm=200)
                   for n in tops],
        "flows": [],
        "valves": [{"name": f"vp{n}", "at": f"p{n}", "work_minutes": 1,
                    "litres_per_minute": 300 if n else 4} for n in [0, *tops]],
        "walks": [{"from": "p0", "to": f"p{n}", "minutes": 1} for n in tops],
        "technician": {"at": "p0", "ready_after_minutes": 10},
    }


def make_tails(rng, count):
    """Cold mains, each of which empties through a warm tail to a valve of its own."""
    def run(n, bore, insulation, water_c):
        return {"name": f"r{n}", "from": f"p{n + n // 2 + 1}", "to": f"p{n + n // 2 + 2}",
                "length_m": 60, "bore_mm": bore, "wall_mm": 3, "material": "polyethylene",
                "insulation_mm": insulation, "water_c": water_c}

    ends = [f"p{3 * n + 3}" for n in range(count)]
    return {
        "weather": [{"from_hour": 0, "air_c": -35, "wind_m_per_s": 10}],
        "points": [{"name": f"p{n}", "height_m": -n % 3} for n in range(3 * count + 1)],
        "runs": [each for n in range(count) for each in
                 [run(2 * n, 50, 60, 2), run(2 * n + 1, 20, rng.choice([25, 50, 80]), 60)]],
        "flows": [],
        "valves": [{"name": f"v{end}", "at": end, "work_minutes": rng.randrange(2, 12),
                    "litres_per_minute": rng.choice([2, 10, 20])} for end in ends],
        "walks": [{"from": "p0", "to": end, "minutes": rng.randrange(1, 6)} for end in ends],
        "technician": {"at": "p0", "ready_after_minutes": 10},
    }


def minutes(clock):
    hours, rest = clock.split(":")
    return int(hours) * 60 + int(rest)


def uphill_runs(station, valve, is_open):
    height = {point["name"]: point["height_m"] for point in station["points"]}
    reached, found, todo = {valve["at"]}, set(), [valve["at"]]
    while todo:
        here = todo.pop()
        for run in station["runs"]:
            for near, far in [(run["from"], run["to"]), (run["to"], run["from"])]:
                if near == here and height[far] >= height[near] and is_open(run["name"]):
                    if height[far] > height[valve["at"]]:
                        found.add(run["name"])
                    if far not in reached:
                        reached.add(far)
                        todo.append(far)
    return found


def shortest_walk(station, start, end):
    best, todo = {start: 0}, [start]
    for here in todo:
        for walk in station["walks"]:
            for near, far in [(walk["from"], walk["to"]), (walk["to"], walk["from"])]:
                if near == here and best[here] + walk["minutes"] < best.get(far, math.inf):
                    best[far] = best[here] + walk["minutes"]
                    todo.append(far)
    return best[end]


def connected_runs(station, valve, ceiling=math.inf):
    """The runs that can be reached from the valve without passing a point above the ceiling."""
    low = {point["name"] for point in station["points"] if point["height_m"] <= ceiling}
    found, todo = set(), [valve["at"]]
    for here in todo:
        for run in station["runs"]:
            if here in low and here in (run["from"], run["to"]) and run["name"] not in found:
                found.add(run["name"])
                todo += [run["from"], run["to"]]
    return found


def still_from(station, deadline, among):
    """When the last flow in these runs stops: at its own time, or just after a loop blocks."""
    return max((min([flow["stops_after_minutes"]]
                    + [deadline[run] + 1 for run in flow["through"]
                       if deadline[run] < LAST_MINUTE and "supply_c" not in flow])
                for flow in station["flows"] if among & set(flow["through"])), default=0)


def draining_minutes(station, valve, saved):
    height = {point["name"]: point["height_m"] for point in station["points"]}
    levels = sorted({h for h in height.values() if h >= height[valve["at"]]}, reverse=True)
    lowest = {run: level for level in levels for run in connected_runs(station, valve, level)}
    millilitres = 0
    for run in station["runs"]:
        bottom, top = sorted([height[run["from"]], height[run["to"]]])
        level = lowest.get(run["name"], math.inf)
        if run["name"] not in saved and top >= level and top > height[valve["at"]]:
            share = 1 if top == bottom else (top - level) / (top - bottom)
            seen["a spill over a hump"] += 0 < share < 1
            millilitres += math.ceil(share * math.pi * run["bore_mm"] ** 2 / 4 * run["length_m"])
    return math.ceil(millilitres / (1000 * valve["litres_per_minute"]))


def printed_deadlines(report):
    blocks = re.findall(r"^  (r\d+) +(\S+)", report.split("\n\n")[0], re.M)
    return {run: LAST_MINUTE if at == "-" else minutes(at) for run, at in blocks}


def undrained(station):
    """The report if no valve or switch could be used, so that no job chills a run."""
    flows = [{key: flow[key] for key in flow if key != "switch"} for flow in station["flows"]]
    return run_program(station | {"flows": flows, "valves": []}).stdout


def check_round(station, deadline, text):
    """Works out every figure of the printed round, given its valves. Returns the saved runs."""
    valves = {valve["name"]: valve for valve in station["valves"]}
    switches = {flow["name"]: flow["switch"] for flow in station["flows"] if "switch" in flow}
    through = {flow["name"]: flow["through"] for flow in station["flows"]}
    saved, stopped, warnings, dues, here, free_at = [], [], [], [], "p0", 10
    text, *remarks = re.split(r"\n  (?=Keep|Leave|This|There|r\d+ is)", text)
    for job in re.split(r"\n +\d+  (?:stop |(?=v))", text)[1:]:
        name, *times = job.split()[:4]
        walk, start, finish = map(minutes, times)
        if name not in valves:
            switch = switches.pop(name)
            stopped.append(name)
            assert walk == shortest_walk(station, here, switch["at"]), job
            assert (start, finish) == (free_at + walk, start + switch["work_minutes"]), job
            seen["a stop after a draining"] += bool(saved)
            here, free_at = switch["at"], finish
            continue

        valve = valves[name]
        spare = {run: minutes(time) for run, time in re.findall(r"\b(r\d+) +(\S+)", job)}
        open_from = still_from(station, deadline, connected_runs(station, valve))
        assert walk == shortest_walk(station, here, valve["at"]), job
        assert start == max(free_at + walk, open_from), job
        assert finish - start == valve["work_minutes"] + draining_minutes(station, valve, saved), job

        def drained_at(minute, deadline=deadline):
            return uphill_runs(station, valve, lambda run: minute < deadline[run])

        assert spare and set(spare) == drained_at(finish) - set(saved), job
        for run, time in spare.items():
            assert run not in drained_at(finish + time), job
            if run not in drained_at(finish + time - 1):
                # Pipe on its way was left full, and only chilled by this job or a later one.
                before = printed_deadlines(undrained(station))
                before |= {each: deadline[each] for each in [*saved, *spare]}
                assert run in drained_at(finish + time - 1, before), job
            seen["a way down that blocks first"] += finish + time < deadline[run]
        seen["a wait for pipe that isn't saved"] += (
            start > max(free_at + walk, still_from(station, deadline, set(spare))))
        seen["a wait for a blockage"] += open_from not in (0, 30, 45, 120)
        dues.append(finish + min(spare.values()))
        if open_from:
            warnings.append(f"Keep {name} shut until its pipes stop flowing, "
                            f"at {open_from // 60}:{open_from % 60:02}.")
        saved, here, free_at = saved + re.findall(r"\br\d+", job), valve["at"], finish

    warnings += [f"Leave {name} switched on." for name in switches]
    warnings += [f"{run} is left full after stopping {name}, and may block later."
                 for name in stopped for run in through[name]
                 if run not in saved and deadline[run] == LAST_MINUTE]
    if dues != sorted(dues):
        warnings.append("This isn't deadline order, which would save fewer runs.")
    assert [line for line in remarks if not line.startswith("There were")] == warnings, remarks
    return saved


def run_program(station, *options):
    done = subprocess.run([os.environ["PROGRAM"], "-", *options], input=json.dumps(station),
                          capture_output=True, text=True, timeout=60)
    assert not done.stderr, done.stderr
    return done


def check_report(station, done):
    """Returns the saved runs. The station's flows have to stop when the round stops them."""
    times, jobs, unsaved, summary = done.stdout.split("\n\n")
    blocks = dict(re.findall(r"^  (r\d+) +(\S+)", times, re.M))
    saved = check_round(station, printed_deadlines(times), jobs)

    named = re.findall(r"^  (r\d+):", unsaved, re.M)
    assert sorted(saved + named) == sorted(run["name"] for run in station["runs"]) == sorted(blocks)
    at_risk = {run for run, at in blocks.items() if at != "-"}
    lost = at_risk - set(saved)
    assert all(f"  {run}: blocks at {blocks[run]}" in unsaved for run in lost), unsaved
    assert summary.startswith(
        f"Saved {len(at_risk - lost)} of the {len(at_risk)} " if at_risk else "No run blocks")
    assert done.returncode == bool(lost)
    seen["a flow through three runs"] += any(len(flow["through"]) > 2 for flow in station["flows"])
    seen["a job that chilling rules out"] += "would chill" in unsaved
    seen["a closed loop"] += any("supply_c" not in flow for flow in station["flows"])
    return saved


def check_card(station, done):
    """Works out the whole card from the printed report, for a fault at a random time of day."""
    fault = datetime.datetime(2027, 6, 21, fault_times.randrange(24), fault_times.randrange(60))

    def watch(clock):
        time = fault + datetime.timedelta(minutes=minutes(clock))
        days = (time.date() - fault.date()).days
        return f"{time:%H:%M}" + (f"+{days}" if days else "")

    def find(pattern):
        return re.findall(pattern, done.stdout, re.M)

    set_out = [f"Set out from {place} at {watch(at)}."
               for place, at in find(r"leaving (\S+) at (\S+)")]
    lines = [f"Fault at {watch('0:00')}. " + (set_out[0] if set_out else "No jobs.")]
    lines += [f"{number}. {watch(start)} to {watch(finish)} {name}" for number, name, start, finish
              in find(r"^ +(\d+)  ((?:stop )?\S+) +\S+ +(\S+) +(\S+)")]
    lines += [f"Keep {name} shut until {watch(at)}."
              for name, at in find(r"Keep (\S+) .* at (\S+)\.")]
    lines += find(r"Leave .*|r\d+ is left full .*")
    if unsaved := find(r"^  (r\d+):"):
        lines.append(f"Not saved: {', '.join(unsaved)}.")
    lines.append(re.sub(r"\d+:\d+", lambda at: watch(at[0]), done.stdout.splitlines()[-1]))

    card = run_program(station, "--card", watch("0:00"))
    assert (card.stdout, card.returncode) == ("\n".join(lines) + "\n", done.returncode), card
    seen["a card with every run saved"] += not unsaved
    seen["a card with no jobs"] += not set_out
    seen["a job after midnight"] += "+1 to " in card.stdout


def check(station):
    done = run_program(station)
    check_card(station, done)
    return len(check_report(station, done))


if __name__ == "__main__":
    rng = random.Random(1)
    assert sum(check(make_station(rng, rng.randrange(1, 16))) for _ in range(300)) > 300
    assert check(make_station(rng, 200)) > 20
    assert check(make_fan(30)) == 0
    assert all(check(make_tails(rng, count)) >= 6 for count in [*range(6, 14), 100])
    assert min(seen.values()) >= 5, seen
