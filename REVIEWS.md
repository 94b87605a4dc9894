# Reviews

## 2027-01-08, a second look, at f2928bd
Two bugs: a simple plan that no effort finds, and a slow refusal. I saw no unsafe plan, wrong figure or panic. The code is the same as in the review below, so its bug and its questions still stand.

### Bug 1: two towers get no plan at any effort, with 16 cables to spare
**Input.** Each tower needs 42 m. The crew has two 25 m cables and twenty of 10 m, and may join three.

```json
{ "limits": { "load_percent": 80, "slack_meters": 2, "max_cables_per_run": 3 },
  "connectors": { "single_phase": ["NBR20"] },
  "generators": [{ "name": "Truck", "at": [0, 0], "phase_amps": 40, "phases": 1,
                   "outlets": [{ "connector": "NBR20", "amps": 20, "count": 2 }] }],
  "equipment": [{ "name": "East tower", "at": [40, 0], "inlet": "NBR20", "amps": 5 },
                { "name": "West tower", "at": [-40, 0], "inlet": "NBR20", "amps": 5 }],
  "cables": [{ "name": "Long", "plug": "NBR20", "socket": "NBR20", "meters": 25, "amps": 20, "count": 2 },
             { "name": "Short", "plug": "NBR20", "socket": "NBR20", "meters": 10, "amps": 20, "count": 20 }] }
```

**The right answer** is a plan that gives each tower 25 + 10 + 10 m. test/every_wiring.py finds it. So does the program, if the same two Long cables are entered as two kinds with one each, and that plan passes the audit.

**What it did.** It exits with 1, even at `--effort 1000`, which is the most:

    powerplan: no plan was found, though a higher --effort may find one. In the best attempt:
      East tower is left out: the nearest outlet with room is on Truck, and the cables left make no suitable run of 42 m from NBR20 to NBR20.

The owner accepts that a bounded search can miss a plan. I count this one because a crew would see the plan at a glance, and is told that its cables don't reach. It also has neither of the risks that README.md names, which are no spare cable and an exact `max_path_meters`.

- It needs no `max_cables_per_run`: without that, and with four Short, it fails at `--effort 1000` too. So does another stock at the usual effort: two of 20 m and six of 5 m, for two runs of 32 m.
- Ten such towers, with ten Long, a hundred Short and a larger generator, have five left out.
- Trunks have it too. With two boxes in the towers' places and the same stock in CEE32, one box and its 6 amplifiers are left out at `--effort 30`. The reason given is "no outlet of its kind is free and has power".
- It's rare in random stocks. Of 800 sites that were wired with random mixes of lengths, for 2 to 20 towers, 5 got no plan.

### Bug 2: with no limit on the drop, 37 amplifiers take a minute to get no plan
This is like the bug below, but the site has no `volts`, so a cure for the drop alone would leave it.

**Input.** The crew owns adapters both ways and 20 power strips, and the electrician limits the path. Save this as slow2.py, and run `PYTHONPATH=test python3 slow2.py | tmp/main -`.

```python
import json, random
from streets import street
site, rng = street(1, 3, 3), random.Random(1)
site["limits"] = {"load_percent": 80, "slack_meters": 2, "max_path_meters": 100}
plugs = site["connectors"]["single_phase"] = ["NBR20", "CEE16", "PowerCON"]
for unit in site["equipment"][::2]:
    unit["inlet"] = "PowerCON"
site["boxes"] += [{"name": f"Strip {n}", "at": [rng.randint(0, 320), rng.choice([-6, 6])], "inlet": "NBR20",
                   "amps": 20, "outlets": [{"connector": "NBR20", "amps": 20, "count": 4}]} for n in range(20)]
kinds = [("CEE63", "CEE63", m, 63, 8) for m in (10, 25, 50)]
kinds += [(p, p, m, 20, 8) for p in plugs for m in (5, 10, 20, 30)]
kinds += [(p, s, 1, 20, 20) for p in plugs for s in plugs if p != s]
site["cables"] = [dict(zip(["plug", "socket", "meters", "amps", "count"], kind), name=f"Cable {n}")
                  for n, kind in enumerate(kinds)]
print(json.dumps(site))
```

**The right answer** comes in seconds. README.md gives 40 amplifiers under a second, and three or four times that if the first search finds no plan.

**What it did.** It took about 60 s on four cores, and exited with 1. Without the strips it takes 15 s, and without the limit on the path it finds a plan in 7 s.

### For the owner to decide
5. **When a box can't be reached, the reasons don't say why.** In examples/corner.json, set Trunk's `count` to 1, or `max_path_meters` to 50, or `max_cables_per_run` to 1. All three give the same text: "no outlet of its kind is free and has power" for four pieces, and "Corner box isn't connected". A crew that's one trunk short could go looking for more outlets. Should a box get a reason, as equipment does?

### What I tried
- **Single runs with no drop:** 1,000 stocks with up to four connectors, adapters, and limits on the path and on the cables joined. A separate search of mine found no run that the program missed, and no cheaper one.
- **Wild sites:** about 1,000 with up to 4 generators, 6 boxes and 10 pieces, with ties, every limit, and in a third of them numbers at the ends of their ranges. None panicked or took over 10 s. The 277 plans passed the audit, and each site got a plan again with only the cables that its plan had used.
- **Tight balance:** 192 streets of 6 to 36 amplifiers that have a plan. A phase gap of 0.5 A or 1 A was always met, and 0.1 A was missed in 7 of 48. With every phase exactly full, it solved all of up to 18 amplifiers, and none of 27 or 36. That seems fair for a bounded search.
- **The command:** one, two and four cores give the same plan. A link, a pipe, a folder, its own output and bad values of `--effort` were each read or refused rightly. So were nulls, empty lists, counts of 0 and 100,000, and names with wide or combining characters.

## 2027-01-08, at 4b9f011
One bug, about time. I saw no unsafe plan, broken tie, wrong figure or panic. Times are from `stet build`, on four cores.

### Bug: a limit on the drop takes minutes for 37 amplifiers, if the crew owns adapters both ways
**Input.** The street has three single-phase connectors, extensions in four lengths and two sections for each, and adapters between them all. That's 33 kinds of cable, with plenty to spare. Save this as slow.py, and run `PYTHONPATH=test python3 slow.py 8 | tmp/main -`, where 8 is the limit on the drop.

```python
import json, sys
from streets import street
site = street(1, 3, 3)  # 37 amplifiers, 9 boxes, 3 generators
site["volts"] = 127
site["limits"] = {"load_percent": 80, "slack_meters": 2, "max_drop_percent": float(sys.argv[1])}
plugs = site["connectors"]["single_phase"] = ["NBR20", "CEE16", "PowerCON"]
for unit in site["equipment"][::2]:
    unit["inlet"] = "PowerCON"
kinds = [("CEE63", "CEE63", m, 63, 16, 8) for m in (10, 25, 50)]
kinds += [(p, p, m, 20, mm2, 4) for p in plugs for m in (5, 10, 20, 30) for mm2 in (2.5, 4)]
kinds += [(p, s, 1, 20, 2.5, 20) for p in plugs for s in plugs if p != s]
site["cables"] = [dict(zip(["plug", "socket", "meters", "amps", "mm2", "count"], kind), name=f"Cable {n}")
                  for n, kind in enumerate(kinds)]
print(json.dumps(site))
```

**The right answer** comes in seconds. README.md says that meeting a limit on the drop "takes about 5 seconds for 40 amplifiers", and 10 to 30 if it "can barely be kept, or not at all".

**What it did.** It kept four cores busy, and printed nothing until the end.

| Limit | Time | Outcome |
|-|-|-|
| 100% | 4 s | a plan whose worst drop is 8.38% |
| 8% | 70 s | a plan |
| 5% | 103 s | a plan |
| 4% | 6 min 39 s | no plan was found |

- It isn't the machine: `gauged_street(0, 3, 3)`, with 43 amplifiers, takes 5 s here.
- Keeping only the adapters whose plug is NBR20 cuts 5% to 11 s, with a plan, and 4% to 31 s.
- It's older than ties: 55f5f47 takes 72 s at 8%, for the same plan.
- A like street with all 37 tied and 34 kinds of cable took 54 s at 7%, 59 s at 5%, and over 130 s at 3%. The ticket wants a tied street's plan "in seconds".
- With 81 cables entered one by one, each with its own length, an untied street took 30 s at 7%.

### For the owner to decide
These are known or deliberate, but could hurt a crew.
1. **A measured detour can send the plan across the same obstacle, unwarned.** Put Truck at [0, 0], Inverter at [0, 1] and Tower at [10, 0], and measure Truck to Tower as 90 m. The plan feeds Tower from Inverter with one 15 m cable, and says nothing of the detour. Should it warn?
2. **A mixer with no role can be silent while the singers are "heard".** With Lead as main vocals, Spare as backup and an unmarked Mixer, the report has "Truck: the singers are heard on the main vocals", and under it "Silent: Mixer". Only README.md says that "heard" depends on marking all of a system. Should the report say so too?
3. **With `volts` and no limit, any drop passes without a warning.** 10 A over 150 m of 0.5 mm² exits with 0, and shows 0.00 V and 106.30% in the table. Should a very large drop get a warning at the top?
4. **Ties that can never be kept get "a higher --effort may find one".** In examples/corner.json, tie both vocal systems to Truck. The reason that follows is right, but the headline invites a longer search that can't succeed. Should it say "no plan is possible"?

### What I tried
- **Reading:** a BOM, CRLF, UTF-16, a file cut short, empty or given twice, repeated keys, and odd or huge numbers. Ties with other case, spaces, accents and control characters, and ties that name a box or equipment. Each was read rightly or refused.
- **Small sites:** 528 new ones with two or three generators and boxes, ties, adapters and limits, against test/every_wiring.py. The 183 that have a plan got the cheapest, and the rest exited with 1.
- **Ties:** 25 streets, with everything tied to the generator that its untied plan had used. Each got a plan that passed the audit, within 1.5 s. Untied, all 25 gave the same output as 55f5f47.
- **The search:** strings of up to 12 boxes with one cable to a run, tied and untied, and 600 single runs from mixed stocks with a barely reachable limit on the drop. None was missed. A run of 500 cables is found and one of 501 isn't, as NOTES.md says.
- **Size:** 205 amplifiers took 13 s, where README.md says about 5.
