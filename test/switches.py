#!/usr/bin/env python3
"""Checks reports and cards as large.py does, for stations with switches. Each gets a minute."""
import random
import re
import sys

sys.dont_write_bytecode = True
from large import (check_card, check_report, connected_runs, make_station, minutes,
                   printed_deadlines, run_program, seen, undrained)


def with_switches(rng, station):
    return station | {"flows": [
        flow | {"switch": {"at": rng.choice(station["points"])["name"],
                           "work_minutes": rng.randrange(4)}} for flow in station["flows"]]}


def check_stops(station, report):
    """Compares the report with the program's own for no switches, and for the stops written in."""
    stops = {name: minutes(at) for name, at in re.findall(r"  stop (\S+) .* (\S+)\n", report)}
    plain = [{key: flow[key] for key in flow if key != "switch"} for flow in station["flows"]]

    def stopped(flows):
        return station | {"flows": [flow | {"stops_after_minutes": stops[flow["name"]]}
                                    if flow["name"] in stops else flow for flow in flows]}

    def rows(text):
        return [re.split("  +", line.strip()) for line in text.split("\n\n")[0].split("\n")[2:]]

    def lost(text):
        return re.findall(r"(r\d+): blocks at", text)

    left_on = run_program(station | {"flows": plain}).stdout
    if stops:
        blocks = {run: at for run, at, _ in rows(undrained(station))}
        unchilled = undrained(stopped(plain))
        expected = [[run, at, blocks[run], worst] for run, at, worst in rows(unchilled)]
        chilled = {row[0] for row in rows(report) if row not in expected}
        assert [row for row in rows(report) if row[0] not in chilled] \
            == [row for row in expected if row[0] not in chilled]
        for run, _, if_left_on, _ in rows(report):
            assert if_left_on == blocks[run], report
            assert printed_deadlines(report)[run] <= printed_deadlines(unchilled)[run], report

        # A run is only chilled by a job in its own pipe that leaves it full.
        may_chill = set()
        for job in re.split(r"\n +\d+  (?=v)", report.split("\n\n")[1])[:0:-1]:
            valve = next(valve for valve in station["valves"] if valve["name"] == job.split()[0])
            may_chill -= set(re.findall(r"  (r\d+) +\d", job))
            may_chill |= connected_runs(station, valve) - set(re.findall(r"  (r\d+) +\d", job))
        assert chilled <= may_chill, report
        assert len(lost(report)) < len(lost(left_on)), report
        assert all(blocks[run] != "-" for run in lost(report)), report
    else:
        assert [line for line in report.split("\n") if not re.match("  (Leave|There were)", line)] \
            == [line for line in left_on.split("\n") if not line.startswith("  There were")]
    seen["no stop that helps"] += not stops
    seen["several stops"] += len(stops) > 1
    seen["several runs left full by stops"] += report.count("may block later") > 1
    return stopped(station["flows"])


def check(station):
    done = run_program(station)
    check_report(check_stops(station, done.stdout), done)
    return done


if __name__ == "__main__":
    rng = random.Random(1)
    for _ in range(100):
        station = with_switches(rng, make_station(rng, rng.randrange(3, 13)))
        check_card(station, check(station))

    for case in ["a stop after a draining", "no stop that helps", "several stops"]:
        assert seen[case] >= 5, seen
