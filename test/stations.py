"""Makes up stations for the scripts. Runs are named r0, r1 and so on, and valves begin with v."""


def make_flow(rng, runs, first):
    path = [first]
    while rng.random() < 0.8:
        onward = [run for run in runs if run["from"] == path[-1]["to"] and run not in path]
        if not onward:
            break
        path.append(rng.choice(onward))
    flow = {"name": f"f{first['name']}", "through": [run["name"] for run in path],
            "litres_per_minute": rng.choice([0.2, 10, 10]),
            "stops_after_minutes": rng.choice([30, 45, 120, 9000])}
    return flow if path[-1]["to"] == first["from"] else flow | {"supply_c": 8}


def make_station(rng, run_count):
    points = [{"name": f"p{n}", "height_m": rng.randrange(6)} for n in range(run_count + 1)]
    runs = []
    for n in range(run_count):
        start = rng.choice([n, n, rng.randrange(n + 1)])
        if n % 5 == 0:  # Begin a network of its own.
            start = len(points)
            points.append({"name": f"p{start}", "height_m": rng.randrange(6)})
        elif start < n - n % 5 + 1:
            start = n
        runs.append({
            "name": f"r{n}", "from": f"p{start}", "to": f"p{n + 1}",
            "length_m": rng.randrange(10, 150), "bore_mm": rng.choice([15, 25, 40]), "wall_mm": 2,
            "material": "steel", "insulation_mm": rng.choice([15, 40, 80]),
            "water_c": rng.randrange(2, 40),
            "fittings": [{"name": "tee", "at_m": 5, "length_m": 0.2,
                          "insulation_mm": rng.choice([5, 20, 40])}],
        })
        if rng.random() < 0.1:  # A return pipe makes a loop, and a second way down.
            runs.append(runs[-1] | {"name": f"r{run_count + n}", "from": f"p{n + 1}",
                                    "to": f"p{start}", "water_c": rng.randrange(2, 40)})
    flows = [make_flow(rng, runs, run) for run in runs if rng.random() < 0.15]
    names = [point["name"] for point in points]
    paths = [("p0", name) for name in names[1:]] + [rng.sample(names, 2) for _ in names]
    return {
        "weather": [{"from_hour": 0, "air_c": -25, "wind_m_per_s": 3},
                    {"from_hour": 4, "air_c": -40, "wind_m_per_s": 15}],
        "points": points, "runs": runs, "flows": flows,
        "valves": [{"name": f"v{point['name']}", "at": point["name"],
                    "work_minutes": rng.randrange(1, 15), "litres_per_minute": 12}
                   for point in points if point["height_m"] < 3],
        "walks": [{"from": a, "to": b, "minutes": rng.randrange(1, 10)} for a, b in paths],
        "technician": {"at": "p0", "ready_after_minutes": 10},
    }


def make_fan(count):
    """A spur below mains that never block, and that take too long to empty in any order."""
    def run(name, start, end, **sizes):
        return {"name": name, "from": start, "to": end, "length_m": 50, "wall_mm": 2,
                "material": "steel", "water_c": 40} | sizes

    tops = range(2, count + 2)
    return {
        "weather": [{"from_hour": 0, "air_c": -20, "wind_m_per_s": 3}],
        "points": [{"name": f"p{n}", "height_m": min(n, 2)} for n in range(count + 2)]
                  + [{"name": f"t{n}", "height_m": 3} for n in tops],
        "runs": [run("r0", "p1", "p0", bore_mm=25, insulation_mm=40)]
                + [run(f"r{n}", f"p{n}", "p1", bore_mm=150, insulation_mm=200) for n in tops]
                + [run(f"r{count + n}", f"t{n}", f"p{n}", bore_mm=150, insulation_mm=200)
                   for n in tops],
        "flows": [],
        "valves": [{"name": f"vp{n}", "at": f"p{n}", "work_minutes": 1,
                    "litres_per_minute": 300 if n else 4} for n in [0, *tops]],
        "walks": [{"from": "p0", "to": f"p{n}", "minutes": 1} for n in tops],
        "technician": {"at": "p0", "ready_after_minutes": 10},
    }


def make_tails(rng, count):
    """Cold mains, each of which empties through a warm tail to a valve of its own."""
    def run(n, bore, insulation, water_c):
        return {"name": f"r{n}", "from": f"p{n + n // 2 + 1}", "to": f"p{n + n // 2 + 2}",
                "length_m": 60, "bore_mm": bore, "wall_mm": 3, "material": "polyethylene",
                "insulation_mm": insulation, "water_c": water_c}

    ends = [f"p{3 * n + 3}" for n in range(count)]
    return {
        "weather": [{"from_hour": 0, "air_c": -35, "wind_m_per_s": 10}],
        "points": [{"name": f"p{n}", "height_m": -n % 3} for n in range(3 * count + 1)],
        "runs": [each for n in range(count) for each in
                 [run(2 * n, 50, 60, 2), run(2 * n + 1, 20, rng.choice([25, 50, 80]), 60)]],
        "flows": [],
        "valves": [{"name": f"v{end}", "at": end, "work_minutes": rng.randrange(2, 12),
                    "litres_per_minute": rng.choice([2, 10, 20])} for end in ends],
        "walks": [{"from": "p0", "to": end, "minutes": rng.randrange(1, 6)} for end in ends],
        "technician": {"at": "p0", "ready_after_minutes": 10},
    }


def make_mains_station(rng):
    """Pumps feed a line of mains from below two spurs. Some mains outlast the look-ahead."""
    def run(n, start, end, bore, insulation):
        return {"name": f"r{n}", "from": f"p{start}", "to": f"p{end}", "length_m": 3,
                "bore_mm": bore, "wall_mm": 3, "material": "polyethylene",
                "insulation_mm": insulation, "water_c": 10}

    mains = [run(n, n, n + 1, 150, rng.choice([100, 200, 200])) for n in range(3)]
    spurs = [run(3 + n, 4 + n, rng.randrange(2), 20, 40) for n in range(2)]
    paths = [["r0", "r1", "r2"][rng.randrange(2):rng.randrange(2, 4)] for _ in range(2)]
    return {
        "weather": [{"from_hour": 0, "air_c": -35, "wind_m_per_s": 10}],
        "points": [{"name": f"p{n}", "height_m": height}
                   for n, height in enumerate([3, 2, 1, 0, 4, 4])],
        "runs": rng.sample(mains + spurs, 5),
        "flows": [{"name": f"f{n}", "through": path, "litres_per_minute": 30, "supply_c": 10,
                   "stops_after_minutes": rng.choice([5, 9999, 9999])}
                  for n, path in enumerate(paths)],
        "valves": [{"name": f"vp{n}", "at": f"p{n}", "work_minutes": 5, "litres_per_minute": 20}
                   for n in (1, rng.choice([0, 3]))],
        "walks": [{"from": "p0", "to": f"p{n}", "minutes": rng.randrange(1, 8)}
                  for n in range(1, 6)],
        "technician": {"at": "p0", "ready_after_minutes": 10},
    }


def make_ring_station():
    """30 runs, 12 valves and 3 switches. The first four runs are a ring main and its spur."""
    def pump(through, at, work):
        return {"name": f"f{through[0]}", "through": through, "litres_per_minute": 30,
                "stops_after_minutes": 9999, "switch": {"at": at, "work_minutes": work}}

    insulation_mm = [56, 66, 49, 34, 73, 67, 65, 79, 54, 50, 67, 43, 41, 38, 66, 46, 30, 61, 81, 68,
                     85, 52, 67, 40, 34, 74, 69, 70, 87, 28]
    water_c = [30, 6, 20, 20, 20, 30, 30, 30, 20, 30, 30, 6, 30, 6, 6, 20, 6, 6, 20, 6, 30, 20, 6,
               20, 6, 20, 6, 6, 6, 30]
    work_minutes = [16, 4, 8, 7, 14, 10, 6, 19, 6, 19, 19, 12]
    walk_minutes = [3, 7, 5, 3, 6, 2, 1, 3, 6, 2, 2, 1, 3, 2, 2, 2, 2, 5, 1, 5, 5, 4, 1, 6, 5, 3, 3,
                    7, 2, 6, 7, 5, 3, 2, 4, 5, 4, 7, 2, 7]
    ends = [(0, 1), (1, 2), (2, 0), (1, 3)] + [(15 + n, 4 + n % 11) for n in range(26)]
    lows = [1, *range(4, 15)]
    return {
        "weather": [{"from_hour": 0, "air_c": -35, "wind_m_per_s": 10}],
        "points": [{"name": f"p{n}", "height_m": 0 if n in lows else 4} for n in range(41)],
        "runs": [{"name": f"r{n}", "from": f"p{start}", "to": f"p{end}", "length_m": 60,
                  "bore_mm": 40 if n < 3 else 25, "wall_mm": 3, "material": "polyethylene",
                  "insulation_mm": insulation_mm[n], "water_c": water_c[n]}
                 for n, (start, end) in enumerate(ends)],
        "flows": [pump(["r0", "r1", "r2"], "p32", 0),
                  pump(["r4"], "p27", 1) | {"supply_c": 6},
                  pump(["r5"], "p22", 2) | {"supply_c": 6}],
        "valves": [{"name": f"vp{n}", "at": f"p{n}", "work_minutes": work,
                    "litres_per_minute": 20} for n, work in zip(lows, work_minutes)],
        "walks": [{"from": "p0", "to": f"p{n}", "minutes": minutes}
                  for n, minutes in enumerate(walk_minutes, 1)],
        "technician": {"at": "p0", "ready_after_minutes": 10},
    }


def with_switches(rng, station):
    return station | {"flows": [
        flow | {"switch": {"at": rng.choice(station["points"])["name"],
                           "work_minutes": rng.randrange(4)}} for flow in station["flows"]]}


def without_switches(station):
    return station | {"flows": [{key: flow[key] for key in flow if key != "switch"}
                                for flow in station["flows"]]}


def with_stops(station, stops):
    """Writes these minutes, by flow, into the station as the times that its flows stop."""
    return station | {"flows": [flow | {"stops_after_minutes": stops[flow["name"]]}
                                if flow["name"] in stops else flow for flow in station["flows"]]}
