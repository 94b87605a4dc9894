#!/usr/bin/env python3
"""Times the streets of 37 amplifiers that once took minutes, against an ordinary one with a limit on the drop."""
from adapter_streets import adapter_street, with_strips
from gauged_streets import gauged_street
from timing import finish_within, seconds_for

usual = seconds_for(gauged_street(0, generator_count=3, boxes_each=3))

for percent in (8, 5):
    assert finish_within(4 * usual, f"a limit of {percent}%", adapter_street(1, 3, max_drop_percent=percent))

# A limit that can't be kept takes a second search, on any street.
finish_within(10 * usual, "a limit of 4%", adapter_street(1, 3, max_drop_percent=4))

strips = with_strips(adapter_street(1, 3, max_path_meters=100), seed=1, count=20, street_meters=320)
assert not finish_within(4 * usual, "a limit on the path, with 20 strips,", strips)
