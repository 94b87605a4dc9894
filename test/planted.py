#!/usr/bin/env python3
"""Runs the built program on streets that are known to have a plan, and audits what it prints."""
import json
import os
import subprocess

from audit import audit
from streets import street


def check(site):
    run = subprocess.run([os.environ["PROGRAM"], "-"], input=json.dumps(site), text=True, capture_output=True)
    assert run.returncode == 0, run.stderr
    audit(site, run.stdout)


# There's not one spare cable, and no spare amp on a generator's busiest phase.
for seed in range(10):
    check(street(seed, generator_count=2, boxes_each=2, headroom=1))
    check(street(seed, generator_count=3, boxes_each=3, headroom=1))

# This is far larger than a real rehearsal, with over 200 amplifiers.
check(street(0, generator_count=8, boxes_each=6, spare=0.1))
