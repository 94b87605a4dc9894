#!/usr/bin/env python3
"""Puts something in the way on streets with many power strips. The refusal may only take a few times a plan's time."""
from adapter_streets import adapter_street, with_strips
from timing import finish_within, seconds_for


def short_path(site):
    site["limits"]["max_path_meters"] = 45


def far_amplifier(site):
    site["equipment"][0]["at"] = [5000, 0]


def weak_outlet(site):
    site["generators"].append({"name": "Inverter", "at": [0, 0], "phase_amps": 20, "phases": 1,
                               "outlets": [{"connector": "NBR20", "amps": 1}]})
    site["equipment"][0]["generator"] = "Inverter"


def no_trunk_outlet(site):
    site["generators"][1]["outlets"] = []


for seed, obstacle in enumerate([short_path, far_amplifier, weak_outlet, no_trunk_outlet]):
    site = with_strips(adapter_street(seed, 2), seed, count=30, street_meters=140)
    usual = seconds_for(site)
    obstacle(site)
    assert not finish_within(12 * usual, obstacle.__name__, site)
