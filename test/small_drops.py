#!/usr/bin/env python3
"""Lowers the limits on a small site's voltage drop until it has no plan, and tries every wiring at each step."""
import math
import random
import re
from collections import Counter

from audit import audit, drop_limit, exact, trimmed
from program import run_on
from small_streets import compare, small_site


def without_voltages(report):
    return re.sub(r"VOLTAGE AT FULL LOAD.*?\n\n", "", report, flags=re.DOTALL)


def changes(before, after):
    """Says what it took to keep a lower limit."""
    for name in before.equipment:
        old, new = before.live[name], after.live[name]
        if old.path[0] != new.path[0]:
            yield "another generator"
        elif old.path != new.path:
            yield "another source"
        elif old.load.keys() != new.load.keys():
            yield "another phase"
        elif old.cables != new.cables:
            yield "other cables"


def check_reasons(site, stderr):
    """The site has a plan if there's no limit, so nothing but the drop may be blamed."""
    reasons = stderr.splitlines()[1:]
    assert reasons, stderr
    for reason in reasons:
        blamed = re.fullmatch(r"  (.*) would lose (\d+(?:\.\d?[1-9])?)% of its voltage, and its limit is (.*)%\.", reason)
        assert blamed, stderr
        limit = drop_limit(site, next(unit for unit in site["equipment"] if unit["name"] == blamed[1]))
        assert exact(blamed[2]) > limit and blamed[3] == trimmed(limit), stderr


def tighten(seed):
    rng, site = random.Random(seed), small_site(seed)
    for cable in site["cables"]:
        cable.update(amps=max(cable["amps"], 10), count=max(cable["count"], 1), meters=cable["meters"] + 5)
    site["limits"]["max_cables_per_run"] = min(site["limits"]["max_cables_per_run"], 2)
    plain = run_on(site)

    site["volts"] = rng.choice([12, 127, 220.5])
    for cable in site["cables"]:
        cable["mm2"] = rng.choice([0.75, 1.5, 2.5, 4, 6])
    run = run_on(site)
    assert (run.returncode, without_voltages(run.stdout), run.stderr) == (plain.returncode, plain.stdout, plain.stderr)
    if run.returncode != 0:
        return

    plan = audit(site, run.stdout)
    while True:
        # The last plan is just over the new limit, which is for the whole site or for one piece of equipment.
        unit = rng.choice(site["equipment"] + [None])
        drop = plan.drop(unit["name"]) if unit else max(map(plan.drop, plan.equipment))
        limit = min(math.ceil(drop * 100) - 1, 10_000) / 100
        if limit == 0:
            return
        (unit or site["limits"])["max_drop_percent"] = limit

        run = run_on(site)
        if compare(seed, site, run) != "a plan":
            check_reasons(site, run.stderr)
            yield "no plan"
            return
        before, plan = plan, audit(site, run.stdout)
        yield from set(changes(before, plan))


seen = Counter()
for seed in range(80):
    seen.update(tighten(seed))
assert len(seen) == 5 and min(seen.values()) >= 3, f"some cases are too rare: {seen}"
