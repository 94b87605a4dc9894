"""Reads a printed plan as an electrician would, and checks it against the site's file.

It's written from the rules in NOTES.md, and shares nothing with the program.
"""
import math
import re
from fractions import Fraction


def exact(number):
    return Fraction(str(number))


def rows(section, skip):
    return [re.split(r" {2,}", line.strip()) for line in section.splitlines()[skip:]]


def audit(site, report):
    limits = site["limits"]
    generators = {unit["name"]: unit for unit in site["generators"]}
    boxes = {unit["name"]: unit for unit in site["boxes"]}
    equipment = {unit["name"]: unit for unit in site["equipment"]}
    units = {**generators, **boxes, **equipment}
    stock = {cable["name"]: cable for cable in site["cables"]}
    _, laying, _, load_table, outages = report.split("\n\n")

    def allowed(rating):
        return exact(rating) * limits["load_percent"] / 100

    # Lay the cables in the printed order. Each live unit has a path, which starts at its generator.
    path = {name: [name] for name in generators}
    phases = {name: list(range(unit.get("phases", 3))) for name, unit in generators.items()}
    limit = {name: allowed(unit["phase_amps"]) for name, unit in generators.items()}
    meters = dict.fromkeys(generators, 0)
    taken = set()
    for source, outlet_label, target, needs, cables in rows(laying, 2):
        assert source in path and target not in path, f"{target} isn't fed once"
        assert (source, outlet_label.split(":")[0]) not in taken, f"{target} shares an outlet"
        taken.add((source, outlet_label.split(":")[0]))
        outlets = [each for each in units[source]["outlets"] for _ in range(each.get("count", 1))]
        outlet = outlets[int(outlet_label.split(":")[0]) - 1]
        socket, length, ratings = outlet["connector"], 0, [outlet["amps"]]
        pieces = [re.fullmatch(r"(.*) #(\d+) \(.* m\)", label).groups() for label in cables.split(" + ")]
        for name, number in pieces:
            cable = stock[name]
            assert 1 <= int(number) <= cable["count"], f"there's no {name} #{number}"
            assert (name, "cable", number) not in taken, f"{name} #{number} is used twice"
            taken.add((name, "cable", number))
            assert cable["plug"] == socket, f"{name} #{number} doesn't fit"
            socket, length = cable["socket"], length + exact(cable["meters"])
            ratings.append(cable["amps"])

        way = sum(abs(exact(a) - exact(b)) for a, b in zip(units[source]["at"], units[target]["at"]))
        assert socket == units[target]["inlet"], f"the cable doesn't fit {target}"
        assert length >= exact(needs[:-2]) == way + exact(limits["slack_meters"]), f"{target} is too far"
        assert len(pieces) <= limits.get("max_cables_per_run", math.inf)
        path[target] = path[source] + [target]
        phases[target] = [outlet["phase"] - 1] if "phase" in outlet else phases[source]
        limit[target] = allowed(min(ratings + ([boxes[target]["amps"]] if target in boxes else [])))
        meters[target] = meters[source] + length
        assert meters[target] <= limits.get("max_path_meters", math.inf)

    load = {name: dict.fromkeys(phases[name], 0) for name in path}
    for name, unit in equipment.items():
        assert name in path, f"{name} has no power"
        for above in path[name]:
            for phase in phases[name]:
                load[above][phase] += exact(unit["amps"])

    printed = {row[0]: row[1:] for row in rows(load_table, 2)}
    assert printed.keys() == load.keys()
    for name, amps in load.items():
        assert max(amps.values()) <= limit[name], f"{name} is overloaded"
        assert [None if cell == "-" else exact(cell) for cell in printed[name][:3]] == [
            amps.get(phase) for phase in range(3)
        ], f"the wrong load is printed for {name}"
        assert exact(printed[name][3]) == Fraction(math.floor(limit[name] * 100), 100)

    silent = {}
    for line in outages.splitlines()[1:]:
        if not line.startswith(" "):
            stopped = line.split(":")[0]
            silent[stopped] = set()
            assert "are heard" in line
        elif line.startswith("  Silent: "):
            silent[stopped].add(line.removeprefix("  Silent: "))

    for name in generators:
        assert silent[name] == {each for each in equipment if path[each][0] == name}
        roles = {equipment[each].get("role") for each in silent[name]}
        assert not {"main_vocals", "backup_vocals"} <= roles, f"both systems depend on {name}"
        gap = max(load[name].values()) - min(load[name].values())
        assert gap <= limits.get("max_phase_gap_amps", math.inf), f"{name} is out of balance"
