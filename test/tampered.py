#!/usr/bin/env python3
"""Checks that the audit passes the examples' plans, and notices any one slip in them."""
import copy
import json
import re
from pathlib import Path

from audit import audit
from program import report_for


def planned(name, volts):
    site = json.loads((Path(__file__).parent.parent / "examples" / name).read_text())
    if volts:
        site["volts"] = volts
        site["equipment"][0]["max_drop_percent"] = 20
        for cable in site["cables"]:
            cable["mm2"] = {10: 1.5, 16: 2.5, 20: 2.5, 32: 6}[cable["amps"]]
    report = report_for(site)
    audit(site, report)
    return site, report


def passes(site, report):
    try:
        audit(site, report)
    except (AssertionError, AttributeError, KeyError, TypeError, ValueError):  # The rest are for garbled text.
        return False
    return True


def slips(report):
    """Yields the report with each word or figure changed, and with each line lost, doubled or indented."""
    for word in re.finditer(r"\w+|-", report):
        other = str(int(word[0]) + 100) if word[0].isdigit() else word[0] + "1"
        yield report[:word.start()] + other + report[word.end():]
    for line in re.finditer(r".+\n", report):
        for other in ["", line[0] * 2]:
            yield report[:line.start()] + other + report[line.end():]
        if line.start() > report.index("Spare cables"):
            yield report[:line.start()] + "  " + report[line.start():]
    yield report.replace("heard on the main", "heard on the backup", 1)
    yield report.replace("heard on the backup vocals", "heard on both vocal systems", 1)


for example, volts in [("avenue.json", None), ("avenue.json", 127), ("corner.json", None), ("corner.json", 127)]:
    site, report = planned(example, volts)
    for slip in slips(report):
        assert not passes(site, slip), f"the audit passed this:\n{slip}"

# The corner's plan just keeps each of these rules.
for part, key, kept, broken in [
    (lambda site: site["limits"], "max_phase_gap_amps", 1, 0.99),
    (lambda site: site["limits"], "max_path_meters", 100, 99.99),
    (lambda site: site["limits"], "max_cables_per_run", 2, 1),
    (lambda site: site["equipment"][2], "role", "main_vocals", "backup_vocals"),
    (lambda site: site["cables"][1], "socket", "NBR20", "CEE16"),
]:
    changed = copy.deepcopy(site)
    part(changed)[key] = kept
    assert passes(changed, report), f"the audit refused {key} = {kept}"
    part(changed)[key] = broken
    assert not passes(changed, report), f"the audit passed {key} = {broken}"

# The lead vocals lose 2.83%, once that's rounded up.
for limit, is_kept in [(2.83, True), (2.82, False)]:
    site["equipment"][0]["max_drop_percent"] = limit
    assert passes(site, report.replace("20.00%", f"{limit}%")) == is_kept, f"the audit misjudged a limit of {limit}%"
