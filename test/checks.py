"""Checks a report against its station file, and a card against its report.

The checks read only what's printed, and share no code with the program.
"""
import datetime
import random
import re

from plumbing import connected_runs, draining_minutes, off_from, shortest_walk, uphill_runs
from program import LAST_MINUTE, minutes, printed_deadlines, run_program, seen, undrained

fault_times = random.Random(2)


def check_round(station, deadline, text):
    """Works out every figure of the printed round, given its valves. Returns the saved runs."""
    valves = {valve["name"]: valve for valve in station["valves"]}
    switches = {flow["name"]: flow["switch"] for flow in station["flows"] if "switch" in flow}
    through = {flow["name"]: flow["through"] for flow in station["flows"]}
    saved, stopped, warnings, dues, here, free_at = [], [], [], [], "p0", 10
    text, *remarks = re.split(r"\n  (?=Keep|Leave|This|There|r\d+ is)", text)
    for job in re.split(r"\n +\d+  (?:stop |(?=v))", text)[1:]:
        name, *times = job.split()[:4]
        walk, start, finish = map(minutes, times)
        if name not in valves:
            switch = switches.pop(name)
            stopped.append(name)
            assert walk == shortest_walk(station, here, switch["at"]), job
            assert (start, finish) == (free_at + walk, start + switch["work_minutes"]), job
            seen["a stop after a draining"] += bool(saved)
            here, free_at = switch["at"], finish
            continue

        valve = valves[name]
        spare = {run: minutes(time) for run, time in re.findall(r"\b(r\d+) +(\S+)", job)}
        open_from = off_from(station, deadline, connected_runs(station, valve))
        assert walk == shortest_walk(station, here, valve["at"]), job
        assert start == max(free_at + walk, open_from), job
        assert finish - start == valve["work_minutes"] + draining_minutes(station, valve, saved), job

        def drained_at(minute, deadline=deadline):
            return uphill_runs(station, valve, lambda run: minute < deadline[run])

        assert spare and set(spare) == drained_at(finish) - set(saved), job
        for run, time in spare.items():
            assert run not in drained_at(finish + time), job
            if run not in drained_at(finish + time - 1):
                # Pipe on its way was left full, and only chilled by this job or a later one.
                before = printed_deadlines(undrained(station))
                before |= {each: deadline[each] for each in [*saved, *spare]}
                assert run in drained_at(finish + time - 1, before), job
            seen["a way down that blocks first"] += finish + time < deadline[run]
        seen["a wait for pipe that isn't saved"] += (
            start > max(free_at + walk, off_from(station, deadline, set(spare))))
        seen["a wait for a blockage"] += open_from not in (0, 30, 45, 120)
        dues.append(finish + min(spare.values()))
        if open_from:
            warnings.append(f"Keep {name} shut until its pipes stop flowing, "
                            f"at {open_from // 60}:{open_from % 60:02}.")
        saved, here, free_at = saved + re.findall(r"\br\d+", job), valve["at"], finish

    warnings += [f"Leave {name} switched on." for name in switches]
    warnings += [f"{run} is left full after stopping {name}, and may block later."
                 for name in stopped for run in through[name]
                 if run not in saved and deadline[run] == LAST_MINUTE]
    if dues != sorted(dues):
        warnings.append("This isn't deadline order, which would save fewer runs.")
    assert [line for line in remarks if not line.startswith("There were")] == warnings, remarks
    return saved


def check_report(station, done):
    """Returns the saved runs. The station's flows have to stop when the round stops them."""
    times, jobs, unsaved, summary = done.stdout.split("\n\n")
    blocks = dict(re.findall(r"^  (r\d+) +(\S+)", times, re.M))
    saved = check_round(station, printed_deadlines(times), jobs)

    named = re.findall(r"^  (r\d+):", unsaved, re.M)
    assert sorted(saved + named) == sorted(run["name"] for run in station["runs"]) == sorted(blocks)
    at_risk = {run for run, at in blocks.items() if at != "-"}
    lost = at_risk - set(saved)
    assert all(f"  {run}: blocks at {blocks[run]}" in unsaved for run in lost), unsaved
    assert summary.startswith(
        f"Saved {len(at_risk - lost)} of the {len(at_risk)} " if at_risk else "No run blocks")
    assert done.returncode == bool(lost)
    seen["a flow through three runs"] += any(len(flow["through"]) > 2 for flow in station["flows"])
    seen["a job that chilling rules out"] += "would chill" in unsaved
    seen["a closed loop"] += any("supply_c" not in flow for flow in station["flows"])
    return saved


def check_stops(station, report):
    """Compares the report with the program's own for no switches, and for the stops written in."""
    stops = {name: minutes(at) for name, at in re.findall(r"  stop (\S+) .* (\S+)\n", report)}
    plain = [{key: flow[key] for key in flow if key != "switch"} for flow in station["flows"]]

    def stopped(flows):
        return station | {"flows": [flow | {"stops_after_minutes": stops[flow["name"]]}
                                    if flow["name"] in stops else flow for flow in flows]}

    def rows(text):
        return [re.split("  +", line.strip()) for line in text.split("\n\n")[0].split("\n")[2:]]

    def lost(text):
        return re.findall(r"(r\d+): blocks at", text)

    left_on = run_program(station | {"flows": plain}).stdout
    if stops:
        blocks = {run: at for run, at, _ in rows(undrained(station))}
        unchilled = undrained(stopped(plain))
        expected = [[run, at, blocks[run], worst] for run, at, worst in rows(unchilled)]
        chilled = {row[0] for row in rows(report) if row not in expected}
        assert [row for row in rows(report) if row[0] not in chilled] \
            == [row for row in expected if row[0] not in chilled]
        for run, _, if_left_on, _ in rows(report):
            assert if_left_on == blocks[run], report
            assert printed_deadlines(report)[run] <= printed_deadlines(unchilled)[run], report

        # A run is only chilled by a job in its own pipe that leaves it full.
        may_chill = set()
        for job in re.split(r"\n +\d+  (?=v)", report.split("\n\n")[1])[:0:-1]:
            valve = next(valve for valve in station["valves"] if valve["name"] == job.split()[0])
            may_chill -= set(re.findall(r"  (r\d+) +\d", job))
            may_chill |= connected_runs(station, valve) - set(re.findall(r"  (r\d+) +\d", job))
        assert chilled <= may_chill, report
        assert len(lost(report)) < len(lost(left_on)), report
        assert all(blocks[run] != "-" for run in lost(report)), report
    else:
        assert [line for line in report.split("\n") if not re.match("  (Leave|There were)", line)] \
            == [line for line in left_on.split("\n") if not line.startswith("  There were")]
    seen["no stop that helps"] += not stops
    seen["several stops"] += len(stops) > 1
    seen["several runs left full by stops"] += report.count("may block later") > 1
    return stopped(station["flows"])


def check_switched_report(station):
    """Checks the report of a station with switches, and returns the program's result."""
    done = run_program(station)
    check_report(check_stops(station, done.stdout), done)
    return done


def check_card(station, done):
    """Works out the whole card from the printed report, for a fault at a random time of day."""
    fault = datetime.datetime(2027, 6, 21, fault_times.randrange(24), fault_times.randrange(60))

    def watch(clock):
        time = fault + datetime.timedelta(minutes=minutes(clock))
        days = (time.date() - fault.date()).days
        return f"{time:%H:%M}" + (f"+{days}" if days else "")

    def find(pattern):
        return re.findall(pattern, done.stdout, re.M)

    set_out = [f"Set out from {place} at {watch(at)}."
               for place, at in find(r"leaving (\S+) at (\S+)")]
    lines = [f"Fault at {watch('0:00')}. " + (set_out[0] if set_out else "No jobs.")]
    lines += [f"{number}. {watch(start)} to {watch(finish)} {name}" for number, name, start, finish
              in find(r"^ +(\d+)  ((?:stop )?\S+) +\S+ +(\S+) +(\S+)")]
    lines += [f"Keep {name} shut until {watch(at)}."
              for name, at in find(r"Keep (\S+) .* at (\S+)\.")]
    lines += find(r"Leave .*|r\d+ is left full .*")
    if unsaved := find(r"^  (r\d+):"):
        lines.append(f"Not saved: {', '.join(unsaved)}.")
    lines.append(re.sub(r"\d+:\d+", lambda at: watch(at[0]), done.stdout.splitlines()[-1]))

    card = run_program(station, "--card", watch("0:00"))
    assert (card.stdout, card.returncode) == ("\n".join(lines) + "\n", done.returncode), card
    seen["a card with every run saved"] += not unsaved
    seen["a card with no jobs"] += not set_out
    seen["a job after midnight"] += "+1 to " in card.stdout
