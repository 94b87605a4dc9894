"""Makes up sites that are small enough to try every wiring of, and compares the program's answer with that."""
import math
import random

from audit import VOCALS, audit
from every_wiring import cheapest_cost, cost, hundredths


def small_site(seed):
    rng = random.Random(seed)

    def single_phase():
        return "NBR20" if rng.random() < 0.85 else "CEE16"

    def rating():
        return rng.choice([6.25, 10, 16, 32, 32])

    def unit(name, **fields):
        return {"name": name, "at": [rng.randint(-20, 20) / 2, rng.randint(-8, 8) / 4], **fields}

    def outlets(lines, most):
        found = [{"connector": "CEE32", "amps": rating(), "count": rng.randint(1, 2)}] if lines == 3 else []
        for _ in range(rng.randint(1, 2)):
            phase = {"phase": rng.randint(1, lines)} if lines > 1 or rng.random() < 0.5 else {}
            found.append({"connector": single_phase(), "amps": rating(), "count": rng.randint(1, most), **phase})
        return rng.sample(found, len(found))

    generators = [unit(f"Generator {number}", phase_amps=rating(), phases=lines, outlets=outlets(lines, 1))
                  for number, lines in enumerate([3, rng.randint(1, 3)][:rng.choice([1, 2, 2, 2, 2])], 1)]
    boxes = [unit(name, inlet=inlet, amps=rating(), outlets=outlets(lines, 2))
             for name, inlet, lines in [("Box", "CEE32", 3), ("Strip", single_phase(), 1)]]
    equipment = [unit(f"Amplifier {index + 1}", amps=rng.randint(100, 600) / 100,
                      inlet="CEE32" if rng.random() < 0.15 else single_phase(),
                      role=VOCALS[index] if index < 2 and rng.random() < 0.8 else rng.choice(VOCALS + ["other"] * 3))
                 for index in range(rng.randint(3, 4))]
    ends = [("CEE32", "CEE32")] + [(single_phase(), single_phase()) for _ in range(4)]
    cables = [{"name": f"Cable {number}", "plug": plug, "socket": socket, "meters": rng.randint(2, 10) * 2.5,
               "amps": rating(), "count": rng.choice([0, 1, 2, 2, 3])} for number, (plug, socket) in enumerate(ends, 1)]

    source, target = rng.choice(generators + boxes), rng.choice(equipment)
    way = math.ceil(math.dist(source["at"], target["at"])) + rng.choice([0.01, 10])
    limits = {"load_percent": rng.choice([75, 80, 100]), "slack_meters": rng.choice([0, 1.5]),
              "max_cables_per_run": rng.randint(1, 3)}
    limits.update(pair for pair in [("max_phase_gap_amps", 4.5), ("max_path_meters", 30)] if rng.random() < 0.3)
    return {
        "limits": limits, "connectors": {"single_phase": ["NBR20", "CEE16"], "three_phase": ["CEE32"]},
        "generators": generators, "boxes": boxes, "equipment": equipment, "cables": cables,
        "measured": [{"between": [target["name"], source["name"]], "meters": round(way, 2)}],
    }


def compare(seed, site, run):
    """Returns how the program ended."""
    cheapest = cheapest_cost(site)
    if cheapest is None:
        assert (run.returncode, run.stdout) == (1, ""), f"seed {seed}: {run}"
        return run.stderr.splitlines()[0]

    assert (run.returncode, run.stderr) == (0, ""), f"seed {seed}: {run}"
    plan = audit(site, run.stdout)
    gaps = [hundredths(plan.live[name].gap()) for name in plan.generators]
    printed = cost(hundredths(plan.laid_length()), len(plan.cables_taken), gaps)
    assert printed == cheapest, f"seed {seed}: the plan costs {printed}, and could cost {cheapest}"
    return "a plan"
