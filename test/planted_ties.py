#!/usr/bin/env python3
"""Runs the built program on streets whose ties are known to allow a plan, and audits what it prints."""
import random

from crossed_streets import crossed_street
from gauged_streets import gauged_street
from mixed_streets import mixed_street
from program import audited_plan, run_on
from streets import street


def check(site):
    """All of the site's equipment is tied at first, then half of it, and then three pieces."""
    equipment = random.Random(0).sample(site["equipment"], len(site["equipment"]))
    for tied_count in (len(equipment), len(equipment) // 2, 3):
        for unit in equipment[tied_count:]:
            unit.pop("generator", None)
        audited_plan(site)


# None of these has a spare cable, and the generators' stretches of the street overlap.
for seed in range(2):
    check(crossed_street(seed, generator_count=3, box_count=9, amplifier_count=40))
    check(street(seed, generator_count=3, boxes_each=3, headroom=1, spread=0.1, is_tied=True))
    check(mixed_street(seed, [3, 3, 2, 1], spread=0.1, is_tied=True))
check(gauged_street(0, generator_count=3, boxes_each=3, is_thinned=True, spread=0.1, is_tied=True))

# These are only solved if the generators trade boxes.
check(crossed_street(9, generator_count=3, box_count=9, amplifier_count=40))
check(street(10, generator_count=3, boxes_each=3, headroom=1, spread=0.1, is_tied=True))

# There are only two spare outlets, so each generator has to get just the right number of boxes.
check(crossed_street(0, generator_count=4, box_count=7, amplifier_count=40, reach=100, spare=1))

# One tie that can't be kept doesn't get the rest of the street blamed.
hopeless = crossed_street(0, generator_count=3, box_count=9, amplifier_count=40, spare=0.3)
hopeless["generators"].append({"name": "Inverter", "at": [0, 0], "phase_amps": 10, "phases": 1,
                               "outlets": [{"connector": "NBR20", "amps": 1}]})
hopeless["equipment"][3]["generator"] = "Inverter"
refusal = run_on(hopeless)
assert (refusal.returncode, refusal.stdout) == (1, ""), refusal
assert [line.split(" is left out: its ")[0] for line in refusal.stderr.splitlines() if "Amplifier" in line] == [
    "  Amplifier 4 (tied to Inverter)"], refusal.stderr
