#!/usr/bin/env python3
"""Fetches the cable that a refusal asks for, as the crew would, and requires a plan with it."""
import re
from collections import Counter

from audit import audit
from program import run_on
from small_streets import small_site

fetched = Counter()
for seed in range(300):
    site = small_site(seed)
    site["limits"].pop("max_phase_gap_amps", None)  # A missing cable has to be all that's in the way.
    left_out = [line for line in run_on(site).stderr.splitlines() if "is left out" in line]
    if len(left_out) != 1 or "no suitable run" not in left_out[0]:
        continue

    asked = re.search(r"run of (\S+) m from (\S+) to (\S+)\.$", left_out[0])
    assert asked, f"seed {seed}: this doesn't say which cable to fetch: {left_out[0]}"
    meters, plug, socket = asked.groups()
    site["cables"].append({"name": "Fetched", "plug": plug, "socket": socket, "meters": float(meters), "amps": 32})
    again = run_on(site)
    assert again.returncode == 0, f"seed {seed}: the cable didn't help: {again.stderr}"
    audit(site, again.stdout)
    fetched["an extension" if plug == socket else "an adapter"] += 1
assert len(fetched) == 2 and min(fetched.values()) >= 10, fetched
