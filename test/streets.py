"""Makes up sites that are known to have a plan, by wiring a street and listing what that took."""
import math
import random

from laying import cable, lay_run, length_of, list_stock, needed_between


def tie(equipment, generator):
    for unit in equipment:
        unit["generator"] = generator["name"]


def street(seed, generator_count, boxes_each, spare=0.0, headroom=1.15, spread=1.0, is_tied=False):
    """`spare` is the share of extra cables, and `headroom` what a generator has over its load.

    With a `spread` below 1, the generators' stretches of the street overlap.
    """
    rng = random.Random(seed)
    site = {
        "limits": {"load_percent": 80, "slack_meters": 2},
        "connectors": {"single_phase": ["NBR20", "CEE16"], "three_phase": ["CEE63"]},
        "generators": [], "boxes": [], "equipment": [],
    }
    laid = []

    def lay(source, target, connector, amps):
        """Uses up cables for a run, and returns their length."""
        rating = 63 if connector == "CEE63" else 10 if amps <= 8 else 20
        adapters = [] if target["inlet"] == connector else [cable(connector, target["inlet"], 1, 20)]
        cables = lay_run(needed_between(source, target), connector, rating, adapters)
        laid.extend(cables)
        return length_of(cables)

    worst_gap = longest_path = 0
    for g in range(generator_count):
        generator = {"name": f"Generator {g + 1}", "at": [round(g * boxes_each * 40 * spread), 15],
                     "outlets": [{"connector": "CEE63", "amps": 63, "count": math.ceil(boxes_each / 2)}]}
        site["generators"].append(generator)
        loads = [0, 0, 0]
        first_equipment = len(site["equipment"])
        for b in range(boxes_each):
            # Every second box hangs from the one before it.
            source, path = (generator, 0) if b % 2 == 0 else (box, path)
            box = {"name": f"Box {len(site['boxes']) + 1}", "inlet": "CEE63", "amps": 63,
                   "at": [generator["at"][0] + b * 40 + rng.randint(-20, 0), 0],
                   "outlets": [{"connector": "CEE63", "amps": 63}] + [
                       {"connector": "NBR20", "amps": 20, "phase": phase, "count": 2} for phase in (1, 2, 3)]}
            site["boxes"].append(box)
            path += lay(source, box, "CEE63", 0)
            free = [0, 0, 1, 1, 2, 2]
            for _ in range(rng.randint(3, 6)):
                phase = min(free, key=lambda each: loads[each])
                free.remove(phase)
                amps = rng.randint(4, 24) / 2
                unit = {"name": f"Amplifier {len(site['equipment']) + 1}", "amps": amps,
                        "at": [box["at"][0] + rng.randint(-30, 30), rng.choice([-6, 6])],
                        "inlet": "CEE16" if rng.random() < 0.1 else "NBR20"}
                site["equipment"].append(unit)
                loads[phase] += amps
                longest_path = max(longest_path, path + lay(box, unit, "NBR20", amps))

        generator["phase_amps"] = math.ceil(max(loads) * headroom / 0.8)
        worst_gap = max(worst_gap, max(loads) - min(loads))
        if is_tied:
            tie(site["equipment"][first_equipment:], generator)
        if g < 2:
            for unit in rng.sample(site["equipment"][first_equipment:], 2):
                unit["role"] = ["main_vocals", "backup_vocals"][g]

    site["limits"].update(max_phase_gap_amps=max(worst_gap, 1), max_path_meters=longest_path)
    site["cables"] = list_stock(laid, "{plug}-{socket} {meters}m {amps}A", spare_share=spare)
    return site
