#!/usr/bin/env python3
"""Lays each run with any mix of lengths, and requires a plan from just the cables that this took.

The other made-up streets lay each run with its cheapest cables. Here those would often leave too few for the rest.
"""
import random
from collections import Counter

from audit import audit
from program import run_on


def towers(seed):
    """Up to 20 towers need the same mix, or a few each need their own. Their runs may be trunks to boxes."""
    rng = random.Random(seed)
    lengths = sorted(rng.sample([2, 5, 10, 15, 20, 25, 30, 50], rng.randint(2, 3)), reverse=True)

    def mix():
        return [lengths[0]] * rng.randint(1, 2) + [each for each in lengths[1:] for _ in range(rng.randint(0, 3))]

    runs = [mix()] * rng.choice([2, 3, 5, 10, 20]) if rng.random() < 0.6 else [mix() for _ in range(rng.randint(2, 5))]
    used = Counter(length for run in runs for length in run)
    limits = {"load_percent": 80, "slack_meters": 0}
    if rng.random() < 0.5:
        limits["max_cables_per_run"] = max(map(len, runs))
        used[lengths[-1]] += rng.choice([0, 20])

    overshoot, has_boxes = rng.randint(0, 3), rng.random() < 0.4
    places = [[(sum(run) - overshoot) * (-1) ** n, 0] for n, run in enumerate(runs)]
    connector = "CEE32" if has_boxes else "NBR20"
    leads = [{"name": "Lead", "plug": "NBR20", "socket": "NBR20", "meters": 1, "amps": 20, "count": len(runs)}]
    return {
        "limits": limits,
        "connectors": {"single_phase": ["NBR20"], "three_phase": ["CEE32"]},
        "generators": [{"name": "Truck", "at": [0, 0], "phase_amps": 200, "phases": 3 if has_boxes else 1,
                        "outlets": [{"connector": connector, "amps": 32, "count": len(runs)}]}],
        "boxes": [{"name": f"Box {n}", "at": at, "inlet": "CEE32", "amps": 32,
                   "outlets": [{"connector": "NBR20", "amps": 20, "phase": n % 3 + 1}]}
                  for n, at in enumerate(places) if has_boxes],
        "equipment": [{"name": f"Tower {n}", "at": at, "inlet": "NBR20", "amps": 5} for n, at in enumerate(places)],
        "cables": [{"name": f"Cable {length}", "plug": connector, "socket": connector, "meters": length, "amps": 32,
                    "count": count} for length, count in used.items()] + (leads if has_boxes else []),
    }


missed = []
for seed in range(300):
    site = towers(seed)
    run = run_on(site)
    if run.returncode == 0:
        audit(site, run.stdout)
    else:
        missed.append(seed)
assert not missed, f"{len(missed)} sites got no plan, with the seeds {missed}"
