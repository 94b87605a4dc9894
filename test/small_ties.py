#!/usr/bin/env python3
"""Ties a small site's equipment, a piece at a time, to any generator, and tries every wiring at each step."""
import random
from collections import Counter

from audit import VOCALS, exact, trimmed
from program import run_on
from small_streets import compare, small_site


def impossible_ties(site):
    for generator in site["generators"]:
        name = generator["name"]
        tied = [unit for unit in site["equipment"] if unit.get("generator") == name]
        main, backup = ([unit["name"] for unit in tied if unit["role"] == role] for role in VOCALS)
        if main and backup:
            yield (f"  {main[0]} and {backup[0]} are both tied to {name}, "
                   "but the main and backup vocals need different generators.")
        draw = sum(exact(unit["amps"]) * (3 if unit["inlet"] == "CEE32" else 1) for unit in tied)
        supply = exact(trimmed(exact(generator["phase_amps"]) * site["limits"]["load_percent"] / 100)) * generator["phases"]
        if draw > supply:
            yield (f"  Over all phases, the equipment tied to {name} draws {trimmed(draw)} A, "
                   f"and {name} may give {trimmed(supply)} A.")


def check_reasons(site, stderr):
    """The site had a plan before its last tie, so only ties can make one impossible."""
    if reasons := list(impossible_ties(site)):
        assert stderr.splitlines() == ["powerplan: no plan is possible."] + reasons, stderr
        return

    assert "no plan was found" in stderr, stderr
    for unit in site["equipment"]:
        tie = f" (tied to {unit['generator']})" if "generator" in unit else ""
        assert stderr.count(unit["name"]) == stderr.count(unit["name"] + tie), stderr
        assert unit["name"] + tie + " (" not in stderr, stderr


def tie_down(seed):
    rng, site = random.Random(seed), small_site(seed)
    for cable in site["cables"]:
        cable.update(amps=max(cable["amps"], 10), count=max(cable["count"], 1), meters=cable["meters"] + 5,
                     mm2=rng.choice([0.75, 1.5, 4]))
    site["limits"]["max_cables_per_run"] = min(site["limits"]["max_cables_per_run"], 2)
    if rng.random() < 0.3:
        site["volts"], site["limits"]["max_drop_percent"] = 127, 3

    run = run_on(site)
    if run.returncode != 0:
        return

    for unit in rng.sample(site["equipment"], len(site["equipment"])):
        unit["generator"] = rng.choice(site["generators"])["name"]
        before, run = run, run_on(site)
        if compare(seed, site, run) != "a plan":
            check_reasons(site, run.stderr)
            yield "no plan"
            return
        yield "the same plan" if run.stdout == before.stdout else "another plan"


seen = Counter()
for seed in range(120):
    seen.update(tie_down(seed))
assert len(seen) == 3 and min(seen.values()) >= 15, f"some cases are too rare: {seen}"
