"""Checks a report against its station file, and a card against its report.

The checks read only what's printed, and share no code with the program.
"""
import concurrent.futures
import datetime
import random
import re

from plumbing import connected_runs, draining_minutes, off_from, shortest_walk, uphill_runs
from program import (LAST_MINUTE, minutes, printed_deadlines, printed_round, run_program, seen,
                     undrained)
from stations import with_stops, without_switches

fault_times = random.Random(2)
background = concurrent.futures.ThreadPoolExecutor(max_workers=1)


class Replay:
    """Follows a printed round job by job, and works out every figure, given just its tasks."""

    def __init__(self, station, deadline):
        self.station, self.deadline = station, deadline
        self.here = station["technician"]["at"]
        self.free_at = station["technician"]["ready_after_minutes"]
        self.saved, self.stopped, self.dues, self.kept_shut = [], [], [], []

    def check_stop(self, flow, job):
        switch = flow["switch"]
        assert flow not in self.stopped, job
        assert job.walk == shortest_walk(self.station, self.here, switch["at"]), job
        assert job.start == self.free_at + job.walk, job
        assert job.finish == job.start + switch["work_minutes"], job
        seen["a stop after a draining"] += bool(self.saved)
        self.stopped.append(flow)
        self.here, self.free_at = switch["at"], job.finish

    def check_draining(self, valve, job):
        open_from = off_from(self.station, self.deadline, connected_runs(self.station, valve))
        self.check_draining_times(valve, job, open_from)
        self.check_saved_runs(valve, job)
        self.check_time_to_spare(valve, job)
        if open_from:
            self.kept_shut.append((job.name, open_from))
        self.dues.append(job.finish + min(job.spare.values()))
        self.saved += job.runs
        self.here, self.free_at = valve["at"], job.finish

    def check_draining_times(self, valve, job, open_from):
        arrival = self.free_at + job.walk
        draining = draining_minutes(self.station, valve, self.saved)
        assert job.walk == shortest_walk(self.station, self.here, valve["at"]), job
        assert job.start == max(arrival, open_from), job
        assert job.finish == job.start + valve["work_minutes"] + draining, job
        seen["a wait for pipe that isn't saved"] += (
            job.start > max(arrival, off_from(self.station, self.deadline, set(job.runs))))
        seen["a wait for a blockage"] += open_from not in (0, 30, 45, 120)

    def drained_at(self, valve, minute, deadline):
        return uphill_runs(self.station, valve, lambda run: minute < deadline[run])

    def check_saved_runs(self, valve, job):
        drained = self.drained_at(valve, job.finish, self.deadline)
        assert job.runs and set(job.runs) == drained - set(self.saved), job

    def check_time_to_spare(self, valve, job):
        for run in job.runs:
            cutoff = job.finish + job.spare[run]
            assert run not in self.drained_at(valve, cutoff, self.deadline), job
            if run not in self.drained_at(valve, cutoff - 1, self.deadline):
                # Pipe on its way was left full, and only chilled by this job or a later one.
                before = printed_deadlines(undrained(self.station))
                before |= {each: self.deadline[each] for each in self.saved + job.runs}
                assert run in self.drained_at(valve, cutoff - 1, before), job
            seen["a way down that blocks first"] += cutoff < self.deadline[run]

    def check_remarks(self, remarks):
        expected = [f"Keep {name} shut until its pipes stop flowing, at {at // 60}:{at % 60:02}."
                    for name, at in self.kept_shut]
        expected += [f"Leave {flow['name']} switched on." for flow in self.station["flows"]
                     if "switch" in flow and flow not in self.stopped]
        expected += [f"{run} is left full after stopping {flow['name']}, and may block later."
                     for flow in self.stopped for run in flow["through"]
                     if run not in self.saved and self.deadline[run] == LAST_MINUTE]
        if self.dues != sorted(self.dues):
            expected.append("This isn't deadline order, which would save fewer runs.")
        assert [line for line in remarks if not line.startswith("There were")] == expected, remarks


def check_round(station, deadline, text):
    """Returns the saved runs."""
    valves = {valve["name"]: valve for valve in station["valves"]}
    flows = {flow["name"]: flow for flow in station["flows"]}
    jobs, remarks = printed_round(text)
    replay = Replay(station, deadline)
    for job in jobs:
        if job.name in valves:
            replay.check_draining(valves[job.name], job)
        else:
            replay.check_stop(flows[job.name], job)
    replay.check_remarks(remarks)
    return replay.saved


def check_report(station, done):
    """Returns the saved runs. The station's flows have to stop when the round stops them."""
    times, jobs, unsaved, summary = done.stdout.split("\n\n")
    blocks = dict(re.findall(r"^  (r\d+) +(\S+)", times, re.M))
    saved = check_round(station, printed_deadlines(times), jobs)

    named = re.findall(r"^  (r\d+):", unsaved, re.M)
    assert sorted(saved + named) == sorted(run["name"] for run in station["runs"]) == sorted(blocks)
    at_risk = {run for run, at in blocks.items() if at != "-"}
    lost = at_risk - set(saved)
    assert all(f"  {run}: blocks at {blocks[run]}" in unsaved for run in lost), unsaved
    assert summary.startswith(
        f"Saved {len(at_risk - lost)} of the {len(at_risk)} " if at_risk else "No run blocks")
    assert done.returncode == bool(lost)
    seen["a flow through three runs"] += any(len(flow["through"]) > 2 for flow in station["flows"])
    seen["a job that chilling rules out"] += "would chill" in unsaved
    seen["a closed loop"] += any("supply_c" not in flow for flow in station["flows"])
    return saved


def table_rows(report):
    return [re.split("  +", line.strip()) for line in report.split("\n\n")[0].split("\n")[2:]]


def lost_runs(report):
    return re.findall(r"(r\d+): blocks at", report)


def runs_that_may_chill(station, jobs):
    """A run is only chilled by a job in its own pipe that leaves it full."""
    valves = {valve["name"]: valve for valve in station["valves"]}
    found = set()
    for job in reversed(jobs):
        if job.name in valves:
            found = (found | connected_runs(station, valves[job.name])) - set(job.runs)
    return found


def check_stopped_deadlines(stopped, report, jobs):
    """The table is the program's own for the stops written in, unless a chill makes it earlier."""
    unchilled = undrained(stopped)
    expected = table_rows(unchilled)
    rows = [[run, at, worst] for run, at, _, worst in table_rows(report)]
    chilled = {row[0] for row in rows if row not in expected}
    assert chilled <= runs_that_may_chill(stopped, jobs), report
    assert [row for row in rows if row[0] not in chilled] \
        == [row for row in expected if row[0] not in chilled]
    for run, _, _ in rows:
        assert printed_deadlines(report)[run] <= printed_deadlines(unchilled)[run], report


def check_stops_help(station, report, plain_report):
    """The stops lose fewer runs, and none that would stay open if every flow were left on."""
    if_left_on = {run: at for run, at, _ in table_rows(undrained(station))}
    assert all(at == if_left_on[run] for run, _, at, _ in table_rows(report)), report
    assert len(lost_runs(report)) < len(lost_runs(plain_report)), report
    assert all(if_left_on[run] != "-" for run in lost_runs(report)), report


def check_same_round(report, plain_report):
    assert [line for line in report.split("\n") if not re.match("  (Leave|There were)", line)] \
        == [line for line in plain_report.split("\n") if not line.startswith("  There were")]


def check_switched_report(station):
    """Checks the report of a station with switches, and returns the program's result."""
    done = run_program(station)
    plain_report = run_program(without_switches(station)).stdout
    jobs, _ = printed_round(done.stdout.split("\n\n")[1])
    stops = {name: minutes(at) for name, at in re.findall(r"  stop (\S+) .* (\S+)\n", done.stdout)}
    stopped = with_stops(station, stops)
    if stops:
        check_stopped_deadlines(stopped, done.stdout, jobs)
        check_stops_help(station, done.stdout, plain_report)
    else:
        check_same_round(done.stdout, plain_report)
    check_report(stopped, done)
    seen["no stop that helps"] += not stops
    seen["several stops"] += len(stops) > 1
    seen["several runs left full by stops"] += done.stdout.count("may block later") > 1
    return done


def start_card(station):
    """Picks a time of day for the fault, and has the program work on its card in the background."""
    fault = datetime.datetime(2027, 6, 21, fault_times.randrange(24), fault_times.randrange(60))
    return fault, background.submit(run_program, station, "--card", f"{fault:%H:%M}")


def check_card(started_card, done):
    """Works out the whole card from the printed report."""
    fault, running = started_card

    def watch(clock):
        time = fault + datetime.timedelta(minutes=minutes(clock))
        days = (time.date() - fault.date()).days
        return f"{time:%H:%M}" + (f"+{days}" if days else "")

    def find(pattern):
        return re.findall(pattern, done.stdout, re.M)

    set_out = [f"Set out from {place} at {watch(at)}."
               for place, at in find(r"leaving (\S+) at (\S+)")]
    lines = [f"Fault at {watch('0:00')}. " + (set_out[0] if set_out else "No jobs.")]
    lines += [f"{number}. {watch(start)} to {watch(finish)} {name}" for number, name, start, finish
              in find(r"^ +(\d+)  ((?:stop )?\S+) +\S+ +(\S+) +(\S+)")]
    lines += [f"Keep {name} shut until {watch(at)}."
              for name, at in find(r"Keep (\S+) .* at (\S+)\.")]
    lines += find(r"Leave .*|r\d+ is left full .*")
    if unsaved := find(r"^  (r\d+):"):
        lines.append(f"Not saved: {', '.join(unsaved)}.")
    lines.append(re.sub(r"\d+:\d+", lambda at: watch(at[0]), done.stdout.splitlines()[-1]))

    card = running.result()
    assert (card.stdout, card.returncode) == ("\n".join(lines) + "\n", done.returncode), card
    seen["a card with every run saved"] += not unsaved
    seen["a card with no jobs"] += not set_out
    seen["a job after midnight"] += "+1 to " in card.stdout
