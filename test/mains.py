#!/usr/bin/env python3
"""Checks reports and cards for pumped mains, up to 30 runs, 12 valves and 3 switches."""
import random
import sys

sys.dont_write_bytecode = True
from checks import check_card, check_switched_report, start_card
from program import seen
from stations import make_mains_station, make_ring_station, with_switches

rng = random.Random(2)
for _ in range(30):
    station = with_switches(rng, make_mains_station(rng))
    card = start_card(station)
    check_card(card, check_switched_report(station))
assert seen["several runs left full by stops"] >= 5, seen

# No order leaves time for all 30 runs.
report = check_switched_report(make_ring_station()).stdout
assert "stop fr0" in report and "Saved 29 of the 30" in report, report
