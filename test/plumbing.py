"""A plain model of a station's walks and drainage, which shares no code with the program."""
import math

from program import LAST_MINUTE, seen


def uphill_runs(station, valve, is_open):
    height = {point["name"]: point["height_m"] for point in station["points"]}
    reached, found, todo = {valve["at"]}, set(), [valve["at"]]
    while todo:
        here = todo.pop()
        for run in station["runs"]:
            for near, far in [(run["from"], run["to"]), (run["to"], run["from"])]:
                if near == here and height[far] >= height[near] and is_open(run["name"]):
                    if height[far] > height[valve["at"]]:
                        found.add(run["name"])
                    if far not in reached:
                        reached.add(far)
                        todo.append(far)
    return found


def shortest_walk(station, start, end):
    best, todo = {start: 0}, [start]
    for here in todo:
        for walk in station["walks"]:
            for near, far in [(walk["from"], walk["to"]), (walk["to"], walk["from"])]:
                if near == here and best[here] + walk["minutes"] < best.get(far, math.inf):
                    best[far] = best[here] + walk["minutes"]
                    todo.append(far)
    return best[end]


def connected_runs(station, valve, ceiling=math.inf):
    """The runs that can be reached from the valve without passing a point above the ceiling."""
    low = {point["name"] for point in station["points"] if point["height_m"] <= ceiling}
    found, todo = set(), [valve["at"]]
    for here in todo:
        for run in station["runs"]:
            if here in low and here in (run["from"], run["to"]) and run["name"] not in found:
                found.add(run["name"])
                todo += [run["from"], run["to"]]
    return found


def off_from(station, deadline, among):
    """When the last flow in these runs stops: at its own time, or just after a loop blocks."""
    return max((min([flow["stops_after_minutes"]]
                    + [deadline[run] + 1 for run in flow["through"]
                       if deadline[run] < LAST_MINUTE and "supply_c" not in flow])
                for flow in station["flows"] if among & set(flow["through"])), default=0)


def draining_minutes(station, valve, saved):
    height = {point["name"]: point["height_m"] for point in station["points"]}
    levels = sorted({h for h in height.values() if h >= height[valve["at"]]}, reverse=True)
    lowest = {run: level for level in levels for run in connected_runs(station, valve, level)}
    millilitres = 0
    for run in station["runs"]:
        bottom, top = sorted([height[run["from"]], height[run["to"]]])
        level = lowest.get(run["name"], math.inf)
        if run["name"] not in saved and top >= level and top > height[valve["at"]]:
            share = 1 if top == bottom else (top - level) / (top - bottom)
            seen["a spill over a hump"] += 0 < share < 1
            millilitres += math.ceil(share * math.pi * run["bore_mm"] ** 2 / 4 * run["length_m"])
    return math.ceil(millilitres / (1000 * valve["litres_per_minute"]))
