#!/usr/bin/env python3
"""Measures ways between any two units of made-up sites, and audits the warnings in their plans."""
import itertools
import math
import random
from collections import Counter

from audit import VOCALS, exact, measured_way, way
from program import audited_plan


def measured_site(seed):
    """Outlets are few, so the trees are deep. Positions are few too, so sums often tie."""
    rng = random.Random(seed)

    def units(noun, count, **fields):
        return [{"name": f"{noun} {number + 1}", "at": [rng.randint(-8, 8) * 2.5, rng.choice([0, 0, 6])], **fields}
                for number in range(count)]

    outlets = [{"connector": "NBR20", "amps": 20, "count": 2}]
    generators = units("Generator", 2, phase_amps=20, phases=1, outlets=outlets)
    boxes = units("Strip", 4, inlet="NBR20", amps=20, outlets=outlets)
    equipment = units("Amplifier", rng.randint(4, 8), inlet="NBR20", amps=1)
    for unit, role in zip(equipment, rng.sample(VOCALS, rng.randint(0, 2))):
        unit["role"] = role

    measured = []
    for pair in rng.sample(list(itertools.combinations(generators + boxes + equipment, 2)), rng.choice([5, 20, 45])):
        a, b = rng.sample(pair, 2)
        short_cut = math.ceil(math.dist(a["at"], b["at"]))
        meters = rng.choice([short_cut] + [float(way({}, a, b)) + extra for extra in (0, 0.01, 1.5, 30)])
        measured.append({"between": [a["name"], b["name"]], "meters": max(round(meters, 2), 0.01)})

    return {
        "limits": {"load_percent": 80, "slack_meters": rng.choice([0, 2])}, "connectors": {"single_phase": ["NBR20"]},
        "generators": generators, "boxes": boxes, "equipment": equipment, "measured": measured,
        "cables": [{"name": f"{meters}m", "plug": "NBR20", "socket": "NBR20", "meters": meters, "amps": 20, "count": 20}
                   for meters in (5, 25)],
    }


def cases(plan):
    """Says what becomes of each measured pair in an audited plan."""
    for entry in plan.site["measured"]:
        runs = plan.link(*entry["between"])
        if runs is None:
            yield "on two generators" if all(name in plan.live for name in entry["between"]) else "an unused box"
            continue
        missing = exact(entry["meters"]) - sum(way(plan.site, *run) for run in runs)
        measured = sum(measured_way(plan.site, *run) is not None for run in runs)
        if measured == len(runs):
            yield "short, but all measured" if missing > 0 else "long enough"
        elif missing <= 0:
            yield "an equal sum" if missing == 0 else "long enough"
        else:
            top = runs[0][0]["name"]
            yield "short, and partly measured" if measured else "short, and not measured"
            yield "short by 1 cm" if missing == exact(0.01) else "short by more"
            yield "in one branch" if top in entry["between"] else "by a box" if top in plan.boxes else "by a generator"


seen = Counter()
for seed in range(100):
    seen.update(cases(audited_plan(measured_site(seed))))
assert len(seen) == 12 and min(seen.values()) >= 10, f"some cases are too rare: {seen}"
