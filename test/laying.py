"""Lays the runs of a made-up street, and lists the stock that they took. Lengths are in meters."""
import math
from collections import Counter

LENGTHS = [10, 25, 50]
SLACK = 2


def needed_between(source, target):
    return sum(abs(a - b) for a, b in zip(source["at"], target["at"])) + SLACK


def cable(plug, socket, meters, amps):
    return {"plug": plug, "socket": socket, "meters": meters, "amps": amps}


def length_of(cables):
    return sum(each["meters"] for each in cables)


def lay_run(needed, connector, amps, adapters=(), lengths=LENGTHS):
    """Adds extensions to any adapters until they reach. Each is the shortest that would, or else the longest."""
    cables = list(adapters)
    while (missing := needed - length_of(cables)) > 0:
        meters = next((each for each in lengths if each >= missing), lengths[-1])
        cables.append(cable(connector, connector, meters, amps))
    return cables


def list_stock(laid, name, spare_share=0.0, spare_each=0):
    """Returns a site's `cables`, with spares of each kind. `name` is a format for a cable's fields."""
    counts = Counter(tuple(each.items()) for each in laid)
    return [{"name": name.format(**dict(kind)), **dict(kind),
             "count": count + math.ceil(count * spare_share) + spare_each}
            for kind, count in sorted(counts.items())]
