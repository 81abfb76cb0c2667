#!/usr/bin/env python3
"""Checks reports and cards for stations with no switches, of up to about 200 runs."""
import random
import sys

sys.dont_write_bytecode = True
from checks import check_card, check_report, start_card
from program import run_program, seen
from stations import make_fan, make_station, make_tails


def check(station):
    card = start_card(station)
    done = run_program(station)
    check_card(card, done)
    return len(check_report(station, done))


rng = random.Random(1)
assert sum(check(make_station(rng, rng.randrange(1, 16))) for _ in range(300)) > 300
assert check(make_station(rng, 200)) > 20
assert check(make_fan(30)) == 0
assert all(check(make_tails(rng, count)) >= 6 for count in [*range(6, 14), 100])
assert min(seen.values()) >= 5, seen
