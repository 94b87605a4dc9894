#!/usr/bin/env python3
"""Runs the built program on streets that are known to have a plan, and audits what it prints."""
from collections import Counter

from mixed_streets import mixed_street
from program import audited_plan
from streets import street


def parts_in_use(plan):
    """Says which of a mixed street's parts an audited plan relies on."""
    pairs = [{name, below} for name, unit in plan.live.items() for below in unit.feeds]
    strips = [unit for name, unit in plan.live.items() if name.startswith("Strip")]
    fed_lines = [len(plan.live[name].load) for name in plan.generators if plan.live[name].feeds]
    return {
        "a strip on L2 or L3": any(0 not in strip.load for strip in strips),
        "a strip in a strip": any(strip.path[-2].startswith("Strip") for strip in strips),
        "three-phase equipment": any(len(plan.live[name].load) == 3 for name in plan.equipment),
        "a generator with one line": 1 in fed_lines,
        "a generator with two lines": 2 in fed_lines,
        "a measured way": any(set(way["between"]) in pairs for way in plan.site["measured"]),
        "a run with the most cables allowed": plan.most_cables == plan.limits["max_cables_per_run"],
    }


# There's not one spare cable, and no spare amp on a generator's busiest phase.
for seed in range(10):
    audited_plan(street(seed, generator_count=2, boxes_each=2, headroom=1))
    audited_plan(street(seed, generator_count=3, boxes_each=3, headroom=1))

# These seven amplifiers need every cable.
audited_plan(mixed_street(45, [2, 2]))

# Only saving cables solves this street. A stage with its own generator and cables is still balanced.
tight = mixed_street(12, [1, 2, 3])
tight["connectors"]["single_phase"].append("IEC")
tight["generators"].append({"name": "Stage", "at": [0, 0], "phase_amps": 10, "outlets": [
    {"connector": "IEC", "amps": 10, "phase": phase, "count": 6} for phase in (1, 2, 3)]})
tight["equipment"] += [{"name": f"Pedal {n}", "at": [0, 0], "inlet": "IEC", "amps": n / 10} for n in range(1, 7)]
tight["cables"].append({"name": "Lead", "plug": "IEC", "socket": "IEC", "meters": 2, "amps": 10, "count": 6})
assert audited_plan(tight).live["Stage"].gap() == 0

# These have no spare amp or outlet either. The larger ones are tried with no spare cable, and with
# one of each kind.
seen = Counter()
for seed in range(15):
    for line_counts, spare in [([1, 2], 0), ([1, 2, 3], 0), ([1, 2, 3], 1), ([3, 3, 2, 1], 0), ([3, 3, 2, 1], 1)]:
        seen.update(parts_in_use(audited_plan(mixed_street(seed, line_counts, spare))))
assert min(seen.values()) >= 10, f"too few plans use each part: {seen}"

# This is far larger than a real rehearsal, with over 200 amplifiers.
audited_plan(street(0, generator_count=8, boxes_each=6, spare=0.1))
