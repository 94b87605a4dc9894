#!/usr/bin/env python3
"""Runs the built program on streets whose stock is known to allow their limits on the drop, and audits each plan."""
import json
from pathlib import Path

from gauged_streets import gauged_street
from program import audited_plan, run_on

# These have about 45 amplifiers, and no spare cable.
for seed in range(2):
    audited_plan(gauged_street(seed, generator_count=3, boxes_each=3, is_thinned=True, delicate=0.2))
    audited_plan(gauged_street(seed, generator_count=3, boxes_each=3, delicate=1))

for seed in range(5):
    audited_plan(gauged_street(seed, generator_count=2, boxes_each=2, is_thinned=True))
    audited_plan(gauged_street(seed, generator_count=2, boxes_each=2, delicate=1, spare=0.1))

# This has no cable, amp or meter of path to spare either. Only the search that saves cables solves it.
audited_plan(json.loads((Path(__file__).parent / "sites" / "nothing_to_spare.json").read_text()))

# One limit that can't be kept doesn't get the rest of the street blamed.
hopeless = gauged_street(0, generator_count=2, boxes_each=2, is_thinned=True, spare=0.3)
hopeless["equipment"][3]["max_drop_percent"] = 0.01
refusal = run_on(hopeless)
assert (refusal.returncode, refusal.stdout) == (1, ""), refusal
assert [line.split(" would lose ")[0].strip() for line in refusal.stderr.splitlines()[1:]] == [
    hopeless["equipment"][3]["name"]], refusal.stderr
