#!/usr/bin/env python3
"""Checks reports and cards for small stations in which every flow has a switch."""
import random
import sys

sys.dont_write_bytecode = True
from checks import check_card, check_switched_report, start_card
from program import seen
from stations import make_station, with_switches

rng = random.Random(1)
for _ in range(100):
    station = with_switches(rng, make_station(rng, rng.randrange(3, 13)))
    card = start_card(station)
    check_card(card, check_switched_report(station))

for case in ["a stop after a draining", "no stop that helps", "several stops"]:
    assert seen[case] >= 5, seen
