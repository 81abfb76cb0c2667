"""Runs the built program, and reads the times that it prints."""
import collections
import json
import os
import re
import subprocess

from stations import without_switches

LAST_MINUTE = 72 * 60
seen = collections.Counter()  # How often the stations reached each case that's worth checking.


def run_program(station, *options):
    done = subprocess.run([os.environ["PROGRAM"], "-", *options], input=json.dumps(station),
                          capture_output=True, text=True, timeout=60)
    assert not done.stderr, done.stderr
    return done


def undrained(station):
    """The report if no valve or switch could be used, so that no job chills a run."""
    return run_program(without_switches(station) | {"valves": []}).stdout


def minutes(clock):
    hours, rest = clock.split(":")
    return int(hours) * 60 + int(rest)


def printed_deadlines(report):
    blocks = re.findall(r"^  (r\d+) +(\S+)", report.split("\n\n")[0], re.M)
    return {run: LAST_MINUTE if at == "-" else minutes(at) for run, at in blocks}
