"""Runs the built program, and reads the deadlines and the jobs that it prints."""
import collections
import json
import os
import re
import subprocess

from stations import without_switches

LAST_MINUTE = 72 * 60
seen = collections.Counter()  # How often the stations reached each case that's worth checking.

# `runs` are those that the job saves, and `spare` has the minutes to spare for each.
Job = collections.namedtuple("Job", "name walk start finish runs spare")


def run_program(station, *options):
    done = subprocess.run([os.environ["PROGRAM"], "-", *options], input=json.dumps(station),
                          capture_output=True, text=True, timeout=60)
    assert not done.stderr, done.stderr
    return done


def undrained(station):
    """The report if no valve or switch could be used, so that no job chills a run."""
    return run_program(without_switches(station) | {"valves": []}).stdout


def minutes(clock):
    hours, rest = clock.split(":")
    return int(hours) * 60 + int(rest)


def printed_deadlines(report):
    blocks = re.findall(r"^  (r\d+) +(\S+)", report.split("\n\n")[0], re.M)
    return {run: LAST_MINUTE if at == "-" else minutes(at) for run, at in blocks}


def printed_job(rows):
    name, *times = rows.split()[:4]
    spare = {run: minutes(time) for run, time in re.findall(r"\b(r\d+) +(\S+)", rows)}
    return Job(name, *map(minutes, times), re.findall(r"\br\d+", rows), spare)


def printed_round(text):
    """The jobs in the report's second paragraph, and the remarks below them."""
    table, *remarks = re.split(r"\n  (?=Keep|Leave|This|There|r\d+ is)", text)
    return [printed_job(rows) for rows in re.split(r"\n +\d+  (?:stop |(?=v))", table)[1:]], remarks
