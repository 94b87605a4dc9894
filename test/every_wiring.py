"""Finds the cost of a small site's cheapest safe wiring, by trying them all.

It works from the site's file and the rules in NOTES.md, and shares nothing with the program.
Lengths and currents are in hundredths, since fractions would be slow.
"""
import itertools
import math
from collections import Counter, namedtuple

from audit import VOCALS, counted_current, drop_limit, milliohms, needed_length

# A run that reaches its target and fits at both ends. `rating` is the lowest among its parts.
Run = namedtuple("Run", "cost length rating cables milliohms")


def hundredths(number):
    return round(number * 100)


def cost(length, cable_count, gaps):
    """This is the measure in README.md."""
    return length + 500 * cable_count + 25 * sum(gaps)


class Wirings:
    """A feed is the name of a source and a place among its outlets. A tree gives units their feeds."""

    def __init__(self, site):
        self.site = site
        self.limits = site["limits"]
        self.sources = site["generators"] + site["boxes"]
        self.outlets = {(source["name"], place): outlet
                        for source in self.sources for place, outlet in enumerate(source["outlets"])}
        self.stock = Counter({cable["name"]: cable["count"] for cable in site["cables"]})
        self.runs = {unit["name"]: self.runs_to(unit) for unit in site["boxes"] + site["equipment"]}
        self.most_microvolts = {unit["name"]: hundredths(limit) * hundredths(site["volts"])
                                for unit in site["equipment"] if (limit := drop_limit(site, unit))}
        self.cheapest = math.inf

    def may_carry(self, load, rating):
        return load * 100 <= hundredths(rating) * self.limits["load_percent"]

    def is_within(self, value, limit):
        return limit not in self.limits or value <= hundredths(self.limits[limit])

    def chains(self, socket, inlet, most):
        """Yields each string of up to `most` cables that joins a socket to an inlet."""
        for cable in self.site["cables"] if most else []:
            if cable["plug"] == socket:
                if cable["socket"] == inlet:
                    yield [cable]
                for rest in self.chains(cable["socket"], inlet, most - 1):
                    yield [cable] + rest

    def runs_to(self, unit):
        """Lists the runs from each feed that has any, with the cheapest first."""
        found = {}
        for source in self.sources:
            needed = hundredths(needed_length(self.site, source, unit))
            for place, outlet in enumerate(source["outlets"]):
                for chain in self.chains(outlet["connector"], unit["inlet"], self.limits["max_cables_per_run"]):
                    length = sum(hundredths(cable["meters"]) for cable in chain)
                    rating = min(part["amps"] for part in [outlet] + chain + ([unit] if "outlets" in unit else []))
                    cables = sorted(cable["name"] for cable in chain)
                    if length >= needed and Counter(cables) <= self.stock:
                        resistance = sum(map(milliohms, chain)) if "volts" in self.site else 0
                        run = Run(cost(length, len(chain), []), length, rating, tuple(cables), resistance)
                        found.setdefault((source["name"], place), set()).add(run)
        return {feed: sorted(runs) for feed, runs in found.items()}

    def trees(self, tree, unfed_boxes):
        """Yields each way to feed some more of the boxes, and then all of the equipment."""
        live = [source["name"] for source in self.sources if source["name"] not in unfed_boxes]
        for box in unfed_boxes:
            for feed in self.runs[box]:
                if feed[0] in live:
                    yield from self.trees({**tree, box: feed}, [other for other in unfed_boxes if other != box])

        names = [unit["name"] for unit in self.site["equipment"]]
        for feeds in itertools.product(*([feed for feed in self.runs[name] if feed[0] in live] for name in names)):
            yield {**tree, **dict(zip(names, feeds))}

    def try_tree(self, tree):
        feeds = list(tree.values())
        if (sum(self.runs[name][feed][0].cost for name, feed in tree.items()) >= self.cheapest
                or any(feeds.count(feed) > self.outlets[feed]["count"] for feed in feeds)):
            return

        loads, roles = Counter(), set()
        for unit in self.site["equipment"]:
            path, phases = [unit["name"]], range(3)
            while feed := tree.get(path[-1]):
                path.append(feed[0])
                if self.outlets[feed]["connector"] in self.site["connectors"]["single_phase"]:
                    phases = [self.outlets[feed].get("phase", 1) - 1]  # The last one that's met decides.
            if path[-1] != unit.get("generator", path[-1]):
                return
            roles.add((path[-1], unit["role"]))
            for key in itertools.product(path, phases):
                loads[key] += hundredths(unit["amps"])

        gaps = []
        for generator in self.site["generators"]:
            lines = [loads[generator["name"], line] for line in range(generator["phases"])]
            gaps.append(max(lines) - min(lines))
            if (not self.may_carry(max(lines), generator["phase_amps"])
                    or not self.is_within(gaps[-1], "max_phase_gap_amps")
                    or all((generator["name"], role) in roles for role in VOCALS)):
                return

        wanted = []
        for name, feed in tree.items():
            is_three_phase = self.outlets[feed]["connector"] in self.site["connectors"]["three_phase"]
            load = {line: loads[name, line] for line in range(3) if is_three_phase or loads[name, line]}
            milliamps = {line: int(10 * counted_current(load, line)) for line in load}
            wanted.append((name, feed, max(load.values(), default=0), milliamps))
        self.try_runs(wanted, (), {}, cost(0, 0, gaps))

    def try_runs(self, wanted, used, paths, cost_so_far):
        """`paths` has the cable between each unit that's been wired so far and its generator, and each line's loss."""
        if not wanted or cost_so_far >= self.cheapest:
            self.cheapest = min(self.cheapest, cost_so_far)
            return

        name, feed, load, milliamps = wanted[0]
        length_above, lost_above = paths.get(feed[0], (0, {}))
        for run in self.runs[name][feed]:
            path, taken = length_above + run.length, used + run.cables
            lost = {line: lost_above.get(line, 0) + run.milliohms * current for line, current in milliamps.items()}
            if (self.may_carry(load, run.rating) and self.is_within(path, "max_path_meters")
                    and max(lost.values(), default=0) <= self.most_microvolts.get(name, math.inf)
                    and all(taken.count(cable) <= self.stock[cable] for cable in run.cables)):
                self.try_runs(wanted[1:], taken, {**paths, name: (path, lost)}, cost_so_far + run.cost)


def cheapest_cost(site):
    """Returns None if no wiring is safe."""
    wirings = Wirings(site)
    for tree in wirings.trees({}, [box["name"] for box in site["boxes"]]):
        wirings.try_tree(tree)
    return None if wirings.cheapest == math.inf else wirings.cheapest
