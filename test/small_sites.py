#!/usr/bin/env python3
"""Compares the built program with trying every wiring, from a site's file to the printed text."""
from collections import Counter

from program import run_on
from small_streets import compare, small_site

# There's a plan, none is possible, or none was found. Agreeing on just one would show little.
sites = enumerate(map(small_site, range(200)))
endings = Counter(compare(seed, site, run_on(site)) for seed, site in sites)
assert len(endings) == 3 and min(endings.values()) >= 30, endings
