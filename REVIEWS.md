# Reviews

## 2027-01-08, at 4b9f011
One bug, about time. I saw no unsafe plan, broken tie, wrong figure or panic. Times are from `stet build`, on four cores.

### Bug: a limit on the drop takes minutes for 37 amplifiers, if the crew owns adapters both ways
**Input.** The street has three single-phase connectors, extensions in four lengths and two sections for each, and adapters between them all. That's 33 kinds of cable, with plenty to spare. Save this as slow.py, and run `PYTHONPATH=test python3 slow.py 8 | tmp/main -`, where 8 is the limit on the drop.

```python
import json, sys
from streets import street
site = street(1, 3, 3)  # 37 amplifiers, 9 boxes, 3 generators
site["volts"] = 127
site["limits"] = {"load_percent": 80, "slack_meters": 2, "max_drop_percent": float(sys.argv[1])}
plugs = site["connectors"]["single_phase"] = ["NBR20", "CEE16", "PowerCON"]
for unit in site["equipment"][::2]:
    unit["inlet"] = "PowerCON"
kinds = [("CEE63", "CEE63", m, 63, 16, 8) for m in (10, 25, 50)]
kinds += [(p, p, m, 20, mm2, 4) for p in plugs for m in (5, 10, 20, 30) for mm2 in (2.5, 4)]
kinds += [(p, s, 1, 20, 2.5, 20) for p in plugs for s in plugs if p != s]
site["cables"] = [dict(zip(["plug", "socket", "meters", "amps", "mm2", "count"], kind), name=f"Cable {n}")
                  for n, kind in enumerate(kinds)]
print(json.dumps(site))
```

**The right answer** comes in seconds. README.md says that meeting a limit on the drop "takes about 5 seconds for 40 amplifiers", and 10 to 30 if it "can barely be kept, or not at all".

**What it did.** It kept four cores busy, and printed nothing until the end.

| Limit | Time | Outcome |
|-|-|-|
| 100% | 4 s | a plan whose worst drop is 8.38% |
| 8% | 70 s | a plan |
| 5% | 103 s | a plan |
| 4% | 6 min 39 s | no plan was found |

- It isn't the machine: `gauged_street(0, 3, 3)`, with 43 amplifiers, takes 5 s here.
- Keeping only the adapters whose plug is NBR20 cuts 5% to 11 s, with a plan, and 4% to 31 s.
- It's older than ties: 55f5f47 takes 72 s at 8%, for the same plan.
- A like street with all 37 tied and 34 kinds of cable took 54 s at 7%, 59 s at 5%, and over 130 s at 3%. The ticket wants a tied street's plan "in seconds".
- With 81 cables entered one by one, each with its own length, an untied street took 30 s at 7%.

### For the owner to decide
These are known or deliberate, but could hurt a crew.
1. **A measured detour can send the plan across the same obstacle, unwarned.** Put Truck at [0, 0], Inverter at [0, 1] and Tower at [10, 0], and measure Truck to Tower as 90 m. The plan feeds Tower from Inverter with one 15 m cable, and says nothing of the detour. Should it warn?
2. **A mixer with no role can be silent while the singers are "heard".** With Lead as main vocals, Spare as backup and an unmarked Mixer, the report has "Truck: the singers are heard on the main vocals", and under it "Silent: Mixer". Only README.md says that "heard" depends on marking all of a system. Should the report say so too?
3. **With `volts` and no limit, any drop passes without a warning.** 10 A over 150 m of 0.5 mm² exits with 0, and shows 0.00 V and 106.30% in the table. Should a very large drop get a warning at the top?
4. **Ties that can never be kept get "a higher --effort may find one".** In examples/corner.json, tie both vocal systems to Truck. The reason that follows is right, but the headline invites a longer search that can't succeed. Should it say "no plan is possible"?

### What I tried
- **Reading:** a BOM, CRLF, UTF-16, a file cut short, empty or given twice, repeated keys, and odd or huge numbers. Ties with other case, spaces, accents and control characters, and ties that name a box or equipment. Each was read rightly or refused.
- **Small sites:** 528 new ones with two or three generators and boxes, ties, adapters and limits, against test/every_wiring.py. The 183 that have a plan got the cheapest, and the rest exited with 1.
- **Ties:** 25 streets, with everything tied to the generator that its untied plan had used. Each got a plan that passed the audit, within 1.5 s. Untied, all 25 gave the same output as 55f5f47.
- **The search:** strings of up to 12 boxes with one cable to a run, tied and untied, and 600 single runs from mixed stocks with a barely reachable limit on the drop. None was missed. A run of 500 cables is found and one of 501 isn't, as NOTES.md says.
- **Size:** 205 amplifiers took 13 s, where README.md says about 5.
