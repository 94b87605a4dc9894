"""Makes up sites whose stock is known to allow their limits on the voltage drop.

A street is wired with cables of several sections. Its stock is what that took, and its limits are
what that loses.
"""
import math
import random
from dataclasses import dataclass

from audit import VOCALS, counted_current, exact, milliohms
from laying import lay_run, list_stock, needed_between
from streets import tie

VOLTS = 127
SECTIONS = {"NBR20": [1.5, 2.5, 4, 6], "CEE63": [6, 10, 16]}


@dataclass
class Run:
    """`load` has only the run's own lines, and `above` is None at a generator."""
    target: dict
    cables: list
    load: dict
    above: "Run"

    def path(self):
        return (self.above.path() if self.above else []) + [self]

    def drop(self):
        return max(sum(sum(map(milliohms, run.cables)) * counted_current(run.load, line) for run in self.path())
                   for line in self.load) / (10 * VOLTS)


class GaugedStreet:
    def __init__(self, seed):
        self.rng = random.Random(seed)
        self.site = {"generators": [], "boxes": [], "equipment": []}
        self.runs = []

    def add(self, part, noun, at, **fields):
        self.site[part].append({"name": f"{noun} {len(self.site[part]) + 1}", "at": at, **fields})
        return self.site[part][-1]

    def near(self, unit, reach):
        return [unit["at"][0] + self.rng.randint(-reach, reach), self.rng.choice([-6, 6])]

    def lay(self, source, above, target, lines):
        connector = target["inlet"]
        cables = lay_run(needed_between(source, target), connector, 63 if connector == "CEE63" else 20)
        for cable in cables:
            cable["mm2"] = self.rng.choice(SECTIONS[connector])
        self.runs.append(Run(target, cables, dict.fromkeys(lines, 0), above))
        return self.runs[-1]

    def feed_equipment(self, source, above, lines, most_amps, reach):
        noun, inlet = ("Rack", "CEE63") if len(lines) == 3 else ("Amplifier", "NBR20")
        unit = self.add("equipment", noun, self.near(source, reach), inlet=inlet,
                        amps=self.rng.randint(2, 2 * most_amps) / 2)
        for run in self.lay(source, above, unit, lines).path():
            for line in lines:
                run.load[line] += exact(unit["amps"])

    def feed_box(self, source, above, x):
        box = self.add("boxes", "Box", [x, 0], inlet="CEE63", amps=63, outlets=outlets(2, 2))
        trunk = self.lay(source, above, box, range(3))
        if self.rng.random() < 0.2:
            self.feed_equipment(box, trunk, range(3), 6, 15)
        for line in self.rng.sample([0, 1, 2], 3) + [self.rng.randrange(3)]:
            if self.rng.random() < 0.9:
                self.feed_equipment(box, trunk, [line], 11, 40)
                continue
            strip = self.add("boxes", "Strip", self.near(box, 20), inlet="NBR20", amps=20,
                             outlets=[{"connector": "NBR20", "amps": 20, "count": 3}])
            lead = self.lay(box, trunk, strip, [line])
            for _ in range(2):
                self.feed_equipment(strip, lead, [line], 5, 10)
        return box, trunk

    def add_generator(self, box_count, role, spread, is_tied):
        x, first_equipment = round(len(self.site["generators"]) * box_count * 40 * spread), len(self.site["equipment"])
        generator = self.add("generators", "Generator", [x, 15], phase_amps=100, outlets=outlets(2, 1))
        self.feed_equipment(generator, None, [self.rng.randrange(3)], 11, 60)
        for b in range(box_count):
            # Every second box hangs from the one before it.
            source, above = (generator, None) if b % 2 == 0 else (source, above)
            source, above = self.feed_box(source, above, x + b * 40 + self.rng.randint(-20, 0))
        if is_tied:
            tie(self.site["equipment"][first_equipment:], generator)
        if role:
            self.rng.choice(self.site["equipment"][first_equipment:])["role"] = role

    def worst_drop(self, through=None):
        return max(run.drop() for run in self.runs
                   if "outlets" not in run.target and (through is None or any(each is through for each in run.path())))

    def thin_out(self):
        """Finds the drop with the thickest cables, allows a little more, and thins each cable as far as that lets it."""
        cables = [(run, cable) for run in self.runs for cable in run.cables]
        for _, cable in cables:
            cable["mm2"] = SECTIONS[cable["plug"]][-1]
        most = self.worst_drop() * exact(1.15)
        for run, cable in self.rng.sample(cables, len(cables)):
            for cable["mm2"] in SECTIONS[cable["plug"]]:
                if self.worst_drop(run) <= most:
                    break


def outlets(three_phase, on_each_line):
    return [{"connector": "CEE63", "amps": 63, "count": three_phase}] + [
        {"connector": "NBR20", "amps": 20, "phase": phase, "count": on_each_line} for phase in (1, 2, 3)]


def as_limit(drop):
    return math.ceil(drop * 100) / 100


def gauged_street(seed, generator_count, boxes_each, is_thinned=False, delicate=0.0, spare=0.0, spread=1.0,
                  is_tied=False):
    """`delicate` is the share of equipment with a limit of its own, and `spare` that of extra cables."""
    street = GaugedStreet(seed)
    for role in (VOCALS + [None] * generator_count)[:generator_count]:
        street.add_generator(boxes_each, role, spread, is_tied)
    if is_thinned:
        street.thin_out()
    for run in street.runs:
        if "outlets" not in run.target and street.rng.random() < delicate:
            run.target["max_drop_percent"] = as_limit(run.drop())

    laid = [cable for run in street.runs for cable in run.cables]
    return {
        **street.site,
        "volts": VOLTS,
        "limits": {"load_percent": 100, "slack_meters": 2, "max_drop_percent": as_limit(street.worst_drop())},
        "connectors": {"single_phase": ["NBR20"], "three_phase": ["CEE63"]},
        "cables": list_stock(laid, "{plug} {meters}m {mm2}mm2", spare_share=spare),
    }
