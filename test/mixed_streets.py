"""Makes up sites that are known to have a plan, with the parts that those in streets.py don't have.

Those are generators with one or two lines, power strips, three-phase equipment, measured ways and
a limit on the cables in a run. Currents are in hundredths of an amp until they're entered.
"""
import math
import random

from laying import cable, lay_run, length_of, list_stock
from streets import tie

LENGTHS = [7.5, 20.0, 50.0]
SLACK = 1.5


class MixedStreet:
    def __init__(self, seed):
        self.rng = random.Random(seed)
        self.percent = self.rng.choice([75, 80, 100])
        self.site = {
            "connectors": {"single_phase": ["NBR20", "CEE16"], "three_phase": ["CEE32", "CEE63"]},
            "generators": [], "boxes": [], "equipment": [], "measured": [],
        }
        self.laid = []
        self.most_cables = self.longest_path = self.worst_gap = 0

    def add(self, part, noun, near, reach, **fields):
        at = [round(each + self.rng.uniform(-reach, reach), 2) for each in near]
        self.site[part].append({"name": f"{noun} {len(self.site[part]) + 1}", "at": at, **fields})
        return self.site[part][-1]

    def way(self, source, target):
        """A measured way may be a short cut or a detour, and its ends come in either order."""
        dx, dy = (round(abs(a - b) * 100) for a, b in zip(source["at"], target["at"]))
        if self.rng.random() < 0.7:
            return (dx + dy) / 100
        way = (math.ceil(math.hypot(dx, dy)) + self.rng.choice([1, 1200])) / 100
        ends = self.rng.sample([source["name"], target["name"]], 2)
        self.site["measured"].append({"between": ends, "meters": way})
        return way

    def lay(self, source, socket, target, amps):
        """Uses up cables with this rating for a run, and returns their length."""
        adapters = [] if socket == target["inlet"] else [cable(socket, target["inlet"], 0.5, amps)]
        cables = lay_run(self.way(source, target) + SLACK, socket, amps, adapters, LENGTHS)
        self.laid += cables
        self.most_cables = max(self.most_cables, len(cables))
        return length_of(cables)

    def feed_equipment(self, source, socket, path, noun, inlet, draw, cable_amps):
        unit = self.add("equipment", noun, source["at"], 15, inlet=inlet, amps=draw / 100)
        self.longest_path = max(self.longest_path, path + self.lay(source, socket, unit, cable_amps))
        return draw

    def feed_single_phase(self, source, path, most):
        """Plugs an amplifier or a power strip into an NBR20 outlet, and returns what that draws."""
        if most < 500 or self.rng.random() < 0.6:
            inlet, draw = self.rng.choice(["NBR20"] * 5 + ["CEE16"]), self.rng.randint(100, min(most, 1100))
            return self.feed_equipment(source, "NBR20", path, "Amplifier", inlet, draw, 10 if draw <= 750 else 20)

        outlet = {"connector": "NBR20", "amps": 16, "count": 2, **self.rng.choice([{}, {"phase": 1}])}
        strip = self.add("boxes", "Strip", source["at"], 20, inlet="NBR20", amps=16, outlets=[outlet])
        path += self.lay(source, "NBR20", strip, 20)
        return sum(self.feed_single_phase(strip, path, most // 2) for _ in range(2))

    def feed_lines(self, source, path, lines):
        """Gives a unit an outlet on each line, and returns what's drawn from them."""
        for line in self.rng.sample(range(lines), lines):
            named = lines > 1 or self.rng.random() < 0.5
            source["outlets"].append({"connector": "NBR20", "amps": 20, **({"phase": line + 1} if named else {})})
        return [self.feed_single_phase(source, path, 1200) for _ in range(lines)]

    def feed_box(self, generator):
        generator["outlets"].append({"connector": "CEE63", "amps": 63})
        box = self.add("boxes", "Box", generator["at"], 40, inlet="CEE63", amps=63,
                       outlets=[{"connector": "CEE32", "amps": 32}])
        path = self.lay(generator, "CEE63", box, 63)
        inlet = self.rng.choice(["CEE32", "CEE63"])
        rack = self.feed_equipment(box, "CEE32", path, "Rack", inlet, self.rng.randint(300, 2400), 32)
        return [rack + draw for draw in self.feed_lines(box, path, 3)]

    def add_generator(self, lines, role, spread, is_tied):
        near = [len(self.site["generators"]) * 70 * spread - 100, 0]
        generator = self.add("generators", "Generator", near, 10, phases=lines, outlets=[])
        first_equipment = len(self.site["equipment"])
        loads = self.feed_lines(generator, 0, lines)
        if lines == 3:
            loads = [sum(pair) for pair in zip(loads, self.feed_box(generator))]
        generator["phase_amps"] = -(-max(loads) * 100 // self.percent) / 100
        self.worst_gap = max(self.worst_gap, max(loads) - min(loads))
        if is_tied:
            tie(self.site["equipment"][first_equipment:], generator)
        if role:
            self.rng.choice(self.site["equipment"][first_equipment:])["role"] = role


def mixed_street(seed, line_counts, spare=0, spread=1.0, is_tied=False):
    """Each limit is just what the planted wiring needs. `spare` is the extra cables of each kind."""
    street = MixedStreet(seed)
    roles = ["main_vocals", "backup_vocals"] + [street.rng.choice(["main_vocals", None]) for _ in line_counts[2:]]
    for lines, role in zip(line_counts, street.rng.sample(roles, len(roles))):
        street.add_generator(lines, role, spread, is_tied)

    return {
        **street.site,
        "limits": {
            "load_percent": street.percent, "slack_meters": SLACK,
            "max_phase_gap_amps": max(street.worst_gap, 1) / 100,
            "max_path_meters": street.longest_path, "max_cables_per_run": street.most_cables,
        },
        "cables": list_stock(street.laid, "{plug}-{socket} {meters:g}m {amps}A", spare_each=spare),
    }
