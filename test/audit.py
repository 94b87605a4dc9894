"""Reads a printed plan as an electrician would, and checks every line of it against the site's file.

It's written from the rules in NOTES.md and README.md, and shares nothing with the program.
"""
import math
import re
from collections import Counter
from dataclasses import dataclass, field
from fractions import Fraction

SINGERS = {
    (True, True): "heard on both vocal systems",
    (True, False): "heard on the main vocals",
    (False, True): "heard on the backup vocals",
    (False, False): "NOT HEARD",
}
VOCALS = ["main_vocals", "backup_vocals"]


def exact(number):
    return Fraction(str(number))


def fixed(number):
    """Writes a number with two decimal places, rounded down."""
    return "%d.%02d" % divmod(math.floor(number * 100), 100)


def trimmed(number):
    return fixed(number).rstrip("0").rstrip(".")


def in_meters(length):
    return trimmed(length) + " m"


def rounded_up(percent):
    return fixed(Fraction(math.ceil(percent * 100), 100))


def milliohms(cable):
    return math.ceil(exact(22.5) * exact(cable["meters"]) / exact(cable["mm2"]))


def drop_limit(site, unit):
    return min((exact(part["max_drop_percent"]) for part in (site["limits"], unit) if "max_drop_percent" in part),
               default=None)


def counted_current(load, line):
    """`load` has the current on each line of a run."""
    if len(load) == 1:
        return 2 * load[line]
    return load[line] + max(load[line] - Fraction(sum(load.values()) - load[line], 2), 0)


def counted(count, noun):
    return f"{count} {noun}{'' if count == 1 else 's'}"


def cells(line):
    return re.split(r" {2,}", line.strip())


def rows(lines):
    return [(len(line) - len(line.lstrip()), cells(line)) for line in lines]


def expect(printed, wanted):
    assert printed == wanted, f"{printed} is printed, and not {wanted}"


def measured_way(site, source, target):
    ends = {source["name"], target["name"]}
    return next((exact(entry["meters"]) for entry in site.get("measured", []) if set(entry["between"]) == ends), None)


def way(site, source, target):
    return measured_way(site, source, target) or sum(abs(exact(a) - exact(b)) for a, b in zip(source["at"], target["at"]))


def needed_length(site, source, target):
    return way(site, source, target) + exact(site["limits"]["slack_meters"])


@dataclass
class Live:
    """A unit that has power. `path` starts at its generator, and `load` has only its own phases."""
    path: list
    load: dict
    limit: Fraction
    meters: Fraction = 0
    cables: list = field(default_factory=list)
    feeds: list = field(default_factory=list)

    def gap(self):
        return max(self.load.values()) - min(self.load.values())


class Audit:
    def __init__(self, site):
        self.site = site
        self.limits = site["limits"]
        self.generators, self.boxes, self.equipment, self.stock = (
            {entry["name"]: entry for entry in site.get(part, [])}
            for part in ("generators", "boxes", "equipment", "cables"))
        self.units = {**self.generators, **self.boxes, **self.equipment}
        self.live = {
            name: Live([name], dict.fromkeys(range(unit.get("phases", 3)), 0), self.allowed(unit["phase_amps"]))
            for name, unit in self.generators.items()}
        self.outlets_taken = set()
        self.cables_taken = set()
        self.most_cables = 0

    def allowed(self, rating):
        return exact(rating) * self.limits["load_percent"] / 100

    def with_role(self, role):
        return {name for name, unit in self.equipment.items() if unit.get("role") == role}

    def laid_length(self):
        return sum(exact(self.stock[name]["meters"]) for name, _ in self.cables_taken)

    def take_outlet(self, source, label):
        """Returns an outlet, and the generator's phases that reach it."""
        outlets = [each for each in self.units[source]["outlets"] for _ in range(each.get("count", 1))]
        number = int(label.split(":")[0])
        assert 1 <= number <= len(outlets), f"{source} has no outlet {number}"
        assert (source, number) not in self.outlets_taken, f"outlet {number} of {source} is used twice"
        self.outlets_taken.add((source, number))

        outlet, supply = outlets[number - 1], list(self.live[source].load)
        is_three_phase = outlet["connector"] in self.site["connectors"].get("three_phase", [])
        if is_three_phase or (source in self.boxes and len(supply) == 1):
            expect(label, f"{number}: {outlet['connector']}")
            return outlet, supply
        expect(label, f"{number}: {outlet['connector']} L{outlet.get('phase', 1)}")
        return outlet, [supply[outlet.get("phase", 1) - 1]]

    def take_cable(self, label):
        name, number, length = re.fullmatch(r"(.*) #(\d+) \((.*)\)", label).groups()
        cable = self.stock[name]
        assert 1 <= int(number) <= cable.get("count", 1), f"there's no {label}"
        assert (name, int(number)) not in self.cables_taken, f"{label} is used twice"
        self.cables_taken.add((name, int(number)))
        expect(length, in_meters(exact(cable["meters"])))
        return cable

    def lay(self, source, outlet_label, target, needs, cable_labels):
        assert source in self.live and target not in self.live, f"{target} isn't fed once"
        outlet, phases = self.take_outlet(source, outlet_label)
        cables = [self.take_cable(label) for label in cable_labels.split(" + ")]
        sockets = [outlet["connector"]] + [cable["socket"] for cable in cables]
        plugs = [cable["plug"] for cable in cables] + [self.units[target]["inlet"]]
        assert sockets == plugs, f"a joint on the way to {target} doesn't match"
        self.most_cables = max(self.most_cables, len(cables))

        length = sum(exact(cable["meters"]) for cable in cables)
        needed = needed_length(self.site, self.units[source], self.units[target])
        assert length >= needed, f"the cables don't reach {target}"
        expect(needs, in_meters(needed))

        above = self.live[source]
        parts = [outlet] + cables + ([self.boxes[target]] if target in self.boxes else [])
        limit = self.allowed(min(part["amps"] for part in parts))
        self.live[target] = Live(above.path + [target], dict.fromkeys(phases, 0), limit, above.meters + length, cables)
        above.feeds.append(target)

    def lay_all(self, lines):
        """Lays the cables in the printed order, and then switches the equipment on."""
        expect(lines[0], "CABLE LAYING LIST")
        expect(cells(lines[1]), ["From", "Outlet", "To", "Needs", "Cables, from the outlet on"])
        for line in lines[2:]:
            self.lay(*cells(line))

        for name, unit in self.equipment.items():
            assert name in self.live, f"{name} has no power"
            for above in self.live[name].path:
                for phase in self.live[name].load:
                    self.live[above].load[phase] += exact(unit["amps"])

    def volts_lost(self, name):
        runs = [self.live[each] for each in self.live[name].path[1:]]
        return max(sum(sum(map(milliohms, run.cables)) * counted_current(run.load, line) for run in runs)
                   for line in self.live[name].load) / 1000

    def drop(self, name):
        return 100 * self.volts_lost(name) / exact(self.site["volts"])

    def check_limits(self):
        assert self.most_cables <= self.limits.get("max_cables_per_run", math.inf), "a run has too many cables"
        for name, unit in self.live.items():
            assert max(unit.load.values()) <= unit.limit, f"{name} is overloaded"
            assert unit.meters <= exact(self.limits.get("max_path_meters", 10**9)), f"{name} is too far"

        for name in self.generators:
            assert self.live[name].gap() <= exact(self.limits.get("max_phase_gap_amps", 10**9)), f"{name} is uneven"

        for name, unit in self.equipment.items():
            if limit := drop_limit(self.site, unit):
                assert self.drop(name) <= limit, f"{name} loses too much voltage"
            if "generator" in unit:
                assert self.live[name].path[0] == unit["generator"], f"{name} is on the wrong generator"

        main, backup = ({self.live[name].path[0] for name in self.with_role(role)} for role in VOCALS)
        assert not main & backup, f"both vocal systems depend on {main & backup}"

    def link(self, a, b):
        """Returns the two ends of each run that links two units, as they were laid, or None if no runs do."""
        if a not in self.live or b not in self.live or self.live[a].path[0] != self.live[b].path[0]:
            return None
        below_fork = set(self.live[a].path) ^ set(self.live[b].path)
        return [(self.units[unit.path[-2]], self.units[name]) for name, unit in self.live.items() if name in below_fork]

    def detour_warnings(self):
        for entry in self.site.get("measured", []):
            (a, b), apart = entry["between"], exact(entry["meters"])
            runs = self.link(a, b) or []
            linked = sum(way(self.site, *run) for run in runs)
            to_measure = [f"{source['name']} to {target['name']}" for source, target in runs
                          if measured_way(self.site, source, target) is None]
            if linked < apart and to_measure:
                yield (f"WARNING: {a} and {b} are {in_meters(apart)} apart as measured, "
                       f"but the plan links them in {in_meters(linked)}. Measure {', '.join(to_measure)}.")

    def summary(self):
        runs, cables = counted(len(self.outlets_taken), "run"), counted(len(self.cables_taken), "cable")
        yield f"POWER PLAN: {runs}, {cables}, {in_meters(self.laid_length())}"
        for role in VOCALS:
            if not self.with_role(role):
                yield f"WARNING: no equipment is marked as {role.replace('_', ' ')}."
        yield from self.detour_warnings()

    def leftovers(self):
        left = Counter({name: cable.get("count", 1) for name, cable in self.stock.items()})
        left -= Counter(name for name, _ in self.cables_taken)
        yield "Spare cables: " + (", ".join(f"{count} x {name}" for name, count in left.items()) or "none")
        unused = [name for name in self.generators if not self.live[name].feeds]
        unused += [name for name in self.boxes if name not in self.live]
        yield "Unused generators and boxes: " + (", ".join(unused) or "none")

    def branch_rows(self, name):
        """Yields the indent and the cells of a unit's row, and then of each row that's below it."""
        unit = self.live[name]
        peak, limit = max(unit.load.values()), exact(fixed(unit.limit))
        row = [name] + [fixed(unit.load[phase]) if phase in unit.load else "-" for phase in range(3)]
        row += [fixed(limit), f"{math.ceil(100 * peak / limit) if peak else 0}%"]
        if name in self.generators and len(unit.load) > 1:
            row.append(fixed(unit.gap()))
        yield 2 * (len(unit.path) - 1), row
        for below in unit.feeds:
            yield from self.branch_rows(below)

    def load_table(self):
        yield 0, [f"LOADS IN AMPS (a limit is {self.limits['load_percent']}% of the branch's lowest rating)"]
        yield 0, ["Branch", "L1", "L2", "L3", "Limit", "Used", "Phase gap"]
        for name in self.generators:
            yield from self.branch_rows(name)

    def voltage_table(self):
        volts = exact(self.site["volts"])
        yield 0, [f"VOLTAGE AT FULL LOAD (from {trimmed(volts)} V)"]
        yield 0, ["Equipment", "Volts", "Drop", "Limit"]
        for name in self.live:
            if name in self.equipment:
                left, limit = max(volts - self.volts_lost(name), 0), drop_limit(self.site, self.equipment[name])
                yield 0, [name, fixed(left), rounded_up(self.drop(name)) + "%", fixed(limit) + "%" if limit else "-"]

    def outages(self):
        yield "IF A GENERATOR STOPS"
        for stopped in self.generators:
            silent = [name for name, unit in self.live.items() if name in self.equipment and unit.path[0] == stopped]
            heard = tuple(bool(system) and system.isdisjoint(silent) for system in map(self.with_role, VOCALS))
            yield f"{stopped}: the singers are {SINGERS[heard]}."
            yield from [f"  Silent: {name}" for name in silent] or ["  Nothing falls silent."]


def audit(site, report):
    """Only the laying list is taken from the report. All the rest of it has to follow from that."""
    summary, laying, leftovers, *tables, outages = (part.splitlines() for part in report.split("\n\n"))
    found = Audit(site)
    found.lay_all(laying)
    found.check_limits()
    wanted_tables = [found.load_table()] + ([found.voltage_table()] if "volts" in site else [])
    for printed, wanted in [
        (summary, found.summary()),
        (leftovers, found.leftovers()),
        *zip(map(rows, tables), wanted_tables, strict=True),
        (outages, found.outages()),
    ]:
        for pair in zip(printed, wanted, strict=True):
            expect(*pair)
    return found
