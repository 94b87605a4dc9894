"""Makes up sites that are known to have a plan, though their ties take no notice of what's near.

Each box is fed by any generator, and each amplifier is tied to that of its box. So a generator's
boxes have others' between them, and an amplifier's nearest box is often of no use to it.
"""
import math
import random

from audit import VOCALS
from laying import lay_run, list_stock, needed_between


def crossed_street(seed, generator_count, box_count, amplifier_count, reach=30, spare=0.0):
    """`reach` is how far an amplifier may be from its box, and `spare` the share of extra cables."""
    rng, laid = random.Random(seed), []

    def lay(source, target):
        connector = target["inlet"]
        laid.extend(lay_run(needed_between(source, target), connector, 63 if connector == "CEE63" else 20))

    trunk_outlet = {"connector": "CEE63", "amps": 63}
    generators = [{"name": f"Generator {n + 1}", "at": [rng.randint(0, box_count * 30), 15], "outlets": [trunk_outlet]}
                  for n in range(generator_count)]
    boxes = [{"name": f"Box {n + 1}", "at": [n * 30, 0], "inlet": "CEE63", "amps": 63, "outlets": [trunk_outlet] + [
        {"connector": "NBR20", "amps": 20, "phase": phase, "count": 2} for phase in (1, 2, 3)]}
        for n in range(box_count)]
    owners = rng.sample([n % generator_count for n in range(box_count)], box_count)
    outlets = rng.sample([(n, line) for n in range(box_count) for line in [0, 0, 1, 1, 2, 2]], amplifier_count)

    equipment = []
    for g, generator in enumerate(generators):
        source, unfed = generator, [box for box, owner in zip(boxes, owners) if owner == g]
        while unfed:
            box = min(unfed, key=lambda each: abs(each["at"][0] - source["at"][0]))
            lay(source, box)
            unfed.remove(box)
            source = box

        loads = [0, 0, 0]
        for n, line in outlets:
            if owners[n] != g:
                continue
            unit = {"name": f"Amplifier {len(equipment) + 1}", "inlet": "NBR20", "amps": rng.randint(4, 12) / 2,
                    "at": [n * 30 + rng.randint(-reach, reach), rng.choice([-6, 6])], "generator": generator["name"]}
            if g < 2 and not any(loads):
                unit["role"] = VOCALS[g]
            equipment.append(unit)
            loads[line] += unit["amps"]
            lay(boxes[n], unit)
        assert max(loads) <= 63, "a generator has too many boxes"
        generator["phase_amps"] = math.ceil(max(loads) * 1.15) + 1

    return {
        "limits": {"load_percent": 100, "slack_meters": 2},
        "connectors": {"single_phase": ["NBR20"], "three_phase": ["CEE63"]},
        "generators": generators, "boxes": boxes, "equipment": equipment,
        "cables": list_stock(laid, "{plug} {meters}m", spare_share=spare),
    }
