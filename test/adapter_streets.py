"""Makes up streets for a crew that owns adapters both ways among its single-phase connectors."""
import random

from streets import street

PLUGS = ["NBR20", "CEE16", "PowerCON"]


def adapter_street(seed, size, plugs=PLUGS, is_tied=False, **limits):
    """`size` is the number of generators, and of boxes for each. A limit on the drop brings two sections of cable."""
    site = street(seed, size, size, is_tied=is_tied)
    site["limits"] = {"load_percent": 80, "slack_meters": 2, **limits}
    site["connectors"]["single_phase"] = plugs
    for unit in site["equipment"][::2]:
        unit["inlet"] = plugs[-1]

    sections = [2.5]
    if "max_drop_percent" in limits:
        site["volts"], sections = 127, [2.5, 4]
    kinds = [("CEE63", "CEE63", meters, 63, 8, 16) for meters in (10, 25, 50)]
    kinds += [(plug, plug, meters, 20, 8 // len(sections), mm2)
              for plug in plugs for meters in (5, 10, 20, 30) for mm2 in sections]
    kinds += [(plug, socket, 1, 20, 20, 2.5) for plug in plugs for socket in plugs if plug != socket]
    fields = ["plug", "socket", "meters", "amps", "count", "mm2"]
    site["cables"] = [dict(zip(fields, kind), name=f"Cable {n}") for n, kind in enumerate(kinds)]
    return site


def with_strips(site, seed, count, street_meters):
    rng = random.Random(seed)
    return {**site, "boxes": site["boxes"] + [
        {"name": f"Strip {n}", "at": [rng.randint(0, street_meters), rng.choice([-6, 6])], "inlet": "NBR20", "amps": 20,
         "outlets": [{"connector": "NBR20", "amps": 20, "count": 4}]} for n in range(count)]}
