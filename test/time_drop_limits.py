#!/usr/bin/env python3
"""Draws streets with adapters both ways. Whatever the outcome, none may take far longer than an ordinary one."""
import random

from adapter_streets import PLUGS, adapter_street
from gauged_streets import gauged_street
from timing import finish_within, seconds_for

usual = sum(seconds_for(gauged_street(seed, generator_count=2, boxes_each=2, delicate=1)) for seed in range(3)) / 3

outcomes = set()
for seed in range(10):
    rng = random.Random(seed)
    site = adapter_street(seed, 2, plugs=(PLUGS + ["IEC"])[:rng.randint(2, 4)], is_tied=rng.random() < 0.5,
                          max_drop_percent=rng.randint(4, 12) / 2)
    outcomes.add(finish_within(12 * usual, f"seed {seed}, with a limit on the drop,", site))
assert len(outcomes) == 2, "some should have a plan, and some none"
