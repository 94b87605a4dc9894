# Samba rehearsal power plan

Connects a sound crew's amplifiers to its generators with the cables that it owns. It balances each generator's phases, and keeps the main and backup vocals on different generators. It prints a cable laying list, the load on every branch, and what would fall silent if each generator stopped.

    stet release -o out/powerplan
    out/powerplan examples/corner.json
    out/powerplan examples/avenue.json --effort 10

The first plan begins:

    POWER PLAN: 6 runs, 8 cables, 155 m

    CABLE LAYING LIST
    From        Outlet       To            Needs  Cables, from the outlet on
    Truck       1: CEE32     Corner box     47 m  Trunk #1 (25 m) + Trunk #2 (25 m)
    Corner box  1: NBR20 L1  Lead vocals     7 m  Short #1 (10 m)

It exits with 0 for a plan, 1 if there's none (and says what's in the way), 2 for bad input, and 3 if the output was lost. The plan is only as good as the numbers entered. It doesn't calculate voltage drop, neutral current or surges, so the electrician still approves it.

## Describing a site
Start from [examples/corner.json](examples/corner.json). Lengths are in meters, and currents are in amps for each phase, with up to two decimal places. A position, `at`, is `[x, y]`, with x along the street. A run needs the distance along x, plus the distance along y, plus the slack. Fields in *italics* are optional.

| Part | Fields |
|-|-|
| `limits` | `load_percent`, the share of every rating that may be used. `slack_meters`, added to every run. *`max_phase_gap_amps`*, between a generator's busiest and idlest phases. *`max_path_meters`*, of cable from a generator to any equipment. *`max_cables_per_run`*, where 1 forbids joining cables. |
| `connectors` | The names of the *`single_phase`* and *`three_phase`* connectors. A plug fits a socket of the same name. |
| `generators` | `name`, `at`, `phase_amps`, `outlets`, and *`phases`*, which is 1, 2 or (by default) 3 supply lines. |
| *`boxes`* | `name`, `at`, `inlet` (a connector), `amps` and `outlets`. A power strip is a box too. |
| an outlet | `connector`, `amps` and *`count`*. A single-phase outlet needs its `phase`, from 1, unless its supply has only one. |
| `equipment` | `name`, `at`, `inlet`, `amps` (the most that it draws), and *`role`*, which is `main_vocals` or `backup_vocals`. Give the role to all that a system needs, including its mixer. |
| `cables` | `name`, `plug` (the end toward the generator), `socket`, `meters`, `amps` and *`count`*. An adapter is a cable whose ends differ. |
| *`measured`* | `between` (two names) and `meters`, where the real way differs from the calculated one. |

## How it chooses
Among safe plans, it looks for the lowest total of the cable's length, 5 m for each cable, and 25 m for each amp between a generator's busiest and idlest phases. The search doesn't try everything, so it can miss the best plan, or any plan. That's likeliest with no spare cable: of 80 made-up streets with three or four generators, many power strips and nothing at all to spare, it missed 36. `--effort 10` solved all but 3, and one spare cable of each kind solved them all. `--effort N` searches N times as long. On four cores, 40 amplifiers take under a second, 200 about 5 seconds, and 540 about 26.

## What's proved, and what's tested
**Checked on every run.** A wiring is only printed after a check, which is proved to pass exactly those that keep these rules (src/safety.stet):
- Every piece of equipment is fed once, through a tree that starts at a generator.
- No cable, outlet, box or phase carries more than the electrician's share of its rating, counting everything downstream.
- Each cable and outlet exists and is used at most once. Every joint matches, and every run is long enough.
- No generator feeds parts of both vocal systems.
- The limits on the phase gap, the path and the cables in a run are kept.

**Proved of any plan that passes.** If both vocal systems were entered, one of them keeps all its power whichever generator stops. The list of what falls silent has exactly the equipment whose cables lead back to that generator. No equipment is fed through a cable that's rated below its draw.

**Only tested.** Reading the site's file, turning the plan into text, the reasons given for having no plan, and that the search finds a good plan. The search is compared with trying every wiring on 150 small sites, and has to solve streets with no spare cable. A separate audit (test/audit.py) checks those printed plans against their files.
