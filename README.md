# Samba rehearsal power plan

Connects a sound crew's amplifiers to its generators with the cables that it owns. It balances each generator's phases, and keeps the main and backup vocals on different generators. It prints a cable laying list, the load on every branch, and what would fall silent if each generator stopped. Given the voltage, it also prints what reaches each piece of equipment, and keeps any limit on the drop.

    stet release -o out/powerplan
    out/powerplan examples/corner.json
    out/powerplan examples/avenue.json --effort 10

The first plan begins:

    POWER PLAN: 6 runs, 8 cables, 155 m

    CABLE LAYING LIST
    From        Outlet       To            Needs  Cables, from the outlet on
    Truck       1: CEE32     Corner box     47 m  Trunk #1 (25 m) + Trunk #2 (25 m)
    Corner box  1: NBR20 L1  Lead vocals     7 m  Short #1 (10 m)

It exits with 0 for a plan, 1 if there's none (and says what's in the way), 2 for bad input, and 3 if the output was lost. The plan is only as good as the numbers entered. It doesn't check the neutral's current or surges, so the electrician still approves it.

"Heard" only holds if the two vocal systems share no equipment, so each needs its own mixer. A site has one voltage, and equipment that's fed across two phases, such as 220 V on a 127/220 V generator, can't be entered.

## Describing a site
Start from [examples/corner.json](examples/corner.json). Lengths are in meters, and currents are in amps for each phase, with up to two decimal places. A position, `at`, is `[x, y]`, with x along the street. A run needs the distance along x, plus the distance along y, plus the slack. Fields in *italics* are optional.

| Part | Fields |
|-|-|
| the top of the file | *`volts`*, the generators' voltage from line to neutral. |
| `limits` | `load_percent`, the share of every rating that may be used. `slack_meters`, added to every run. *`max_phase_gap_amps`*, between a generator's busiest and idlest phases. *`max_path_meters`*, of cable from a generator to any equipment. *`max_cables_per_run`*, where 1 forbids joining cables. *`max_drop_percent`*, of `volts`, that any equipment may lose, up to 100. |
| `connectors` | The names of the *`single_phase`* and *`three_phase`* connectors. A plug fits a socket of the same name. |
| `generators` | `name`, `at`, `phase_amps`, `outlets`, and *`phases`*, which is 1, 2 or (by default) 3 supply lines. |
| *`boxes`* | `name`, `at`, `inlet` (a connector), `amps` and `outlets`. A power strip is a box too. |
| an outlet | `connector`, `amps` and *`count`*. A single-phase outlet needs its `phase`, from 1, unless its supply has only one. |
| `equipment` | `name`, `at`, `inlet`, `amps` (the most that it draws), and *`role`*, which is `main_vocals` or `backup_vocals`. Give the role to all that a system needs, including its mixer. It may have its own *`max_drop_percent`*, and the lower limit applies. *`generator`* ties it to the generator of that name. |
| `cables` | `name`, `plug` (the end toward the generator), `socket`, `meters`, `amps` and *`count`*. An adapter is a cable whose ends differ. *`mm2`* is the section of each copper wire, which every cable needs if there's `volts`. |
| *`measured`* | `between` (two names) and `meters`, where the real way differs from the calculated one. It only sets the length of a run between those two, so enter one for each pair that an obstacle lies between, including boxes. |

If a plan links a measured pair through other units in less than was measured, it's still printed, with a warning:

    WARNING: Truck and Tower are 90 m apart as measured, but the plan links them in 15 m. Measure Truck to Strip, Strip to Tower.

Measure those runs, enter them and plan again. The sum is of the runs' ways, without slack, whatever the cables' lengths. There's no warning if all of those runs were measured. **A detour that the plan doesn't contradict in this way goes unnoticed,** as when the two units are on different generators.

## When a box isn't connected
If equipment is left out, each box that isn't connected in the best attempt is listed after it. One that can't be connected gets the reason that untied equipment with its place, its inlet and no load would:

    Corner box isn't connected: the nearest outlet with room is on Truck, and the cables left make no suitable run of 47 m from CEE32 to CEE32.

If it could be connected, but by the needed lengths all that's left out would then be over `max_path_meters`, it says so:

    Corner box isn't connected: it would put what's left out over 50 m of cable from its generator.

Any other box is just said not to be connected.

## Tying equipment to a generator
If you've decided where a piece of equipment gets its power, name that generator:

    { "name": "Cavaquinho", "at": [5, 0], "inlet": "NBR20", "amps": 3, "generator": "Inverter" }

That generator then feeds it, directly or through boxes, even if that takes more cable. Other equipment may share the generator and the boxes. The name's case and outer spaces don't matter, and a name that isn't a generator's exits with 2.

A tie excuses no other rule. So no plan is possible if parts of both vocal systems are tied to one generator, or more than it may give, and that's said without a search:

    Lead vocals and Spare vocals are both tied to Truck, but the main and backup vocals need different generators.
    Over all phases, the equipment tied to Portable draws 25 A, and Portable may give 16 A.

Any other reason about tied equipment names its generator too:

    Cavaquinho (tied to Inverter) is left out: no outlet of its kind is free and has power.

Such a reason speaks only of the outlets that this generator feeds, so another may still have room.

## Voltage drop
With `volts`, a section follows the loads, as here for [test/sites/heavy_cable.json](test/sites/heavy_cable.json):

    VOLTAGE AT FULL LOAD (from 127 V)
    Equipment    Volts   Drop  Limit
    Tower       121.36  4.45%  5.00%
    Cavaquinho  124.30  2.13%  5.00%

Everything is taken to draw its full amps at once.
- A cable's resistance is 22.5 × its meters ÷ its `mm2`, in milliohms, rounded up to a whole milliohm. Its whole length counts, even if the run needs less. A run's resistance is the sum of its cables'.
- A single-phase run loses its resistance × twice its load, counting everything downstream.
- On a three-phase run, each line loses the resistance × a current. That's the line's load, plus, for the neutral, any amount by which that load exceeds the mean of the other two. So 19, 11.5 and 5 A count as 29.75, 11.5 and 5 A.
- Equipment loses the sum over the runs back to its generator, on the line that it's really on. Three-phase equipment takes the largest of its three sums.
- The drop is that loss as a percentage of `volts`. It may equal its limit, which `load_percent` doesn't scale. It's compared exactly, and printed rounded up. The volts are rounded down, and stop at 0.

**The method is for copper only. It allows for no power factor, no surges and no sag in the generator itself,** and boxes and joints add no resistance. So the real voltage can be lower.

A limit needs `volts`. If no wiring that was tried keeps the limits, it exits with 1, and names each piece of equipment that's over in the best attempt:

    Tower would lose 3.6% of its voltage, and its limit is 3.59%.

## How it chooses
Among safe plans, it looks for the lowest total of the cable's length, 5 m for each cable, and 25 m for each amp between a generator's busiest and idlest phases. If it finds none, it searches again for one that saves cables, and then improves that by the same measure. Load isn't balanced between generators.

If some equipment stays left out, the search now and then holds each run to a share of each kind of cable, so that one run doesn't take all the long ones.

Tied equipment is only tried on outlets that its generator feeds, or in boxes that then go to that generator. Now and then the search empties a few neighboring boxes, so that the generators can trade them. A street takes about as long with ties as without. With no spare cable, it missed the plan of about 1 in 100 made-up streets with ties.

That search takes no notice of the drop. If its plan is over a limit on the drop, another search goes on from there, and changes cables, outlets, phases and generators. Among the plans that keep the limits, it uses the same measure.

The search doesn't try everything, so it can miss the best plan, or any plan. That's likeliest with no spare cable, or where `max_path_meters` leaves a run's cables to add up to an exact length. It solved all of 200 made-up streets with three or four generators, many power strips and nothing at all to spare. `--effort N` searches N times as long.

These times are for the optimized program that `stet build` writes, with Stet 20270105, on four cores of a shared Xeon. They vary by half with its load. `stet run` and `--dev` builds are many times slower.

| Street | A plan | No plan was found |
|-|-|-|
| 40 amplifiers | half a second | 1.5 s |
| 40, with adapters both ways and 20 power strips | 1.5 s | 4 to 6 s, or up to 20 if it's far short of cable |
| 200 | 7 to 10 s | 26 s |
| 540 | a minute | |
| 40, with a limit on the drop | 2 to 4 s | 5 s |
| 40, with that and adapters both ways, tied or not | 4 to 6 s | 13 s |
| 200, with a limit on the drop | a minute | |

Many different lengths take longer: with 81 extensions entered one by one, adapters and a limit on the drop, a plan for 37 amplifiers took 14 s. A limit on the drop that can barely be kept takes about as long as finding no plan, and a higher effort may find a plan, or a cheaper one.

## What's proved, and what's tested
The proofs about a plan start from the site as it was read, and stop before the text. Most of reading the file, and all of the printing, is only tested.

**Checked on every run.** A wiring is only printed after a check, which is proved to pass exactly those that keep these rules (src/safety.stet):
- Every piece of equipment is fed once, through a tree that starts at a generator.
- No cable, outlet, box or phase carries more than the electrician's share of its rating, counting everything downstream.
- Each cable and outlet exists and is used at most once. Every joint matches, and every run is long enough for the positions or the measured way that were entered.
- No generator feeds parts of both vocal systems.
- The cables of tied equipment lead back to the generator that it's tied to.
- The limits on the phase gap, the path and the cables in a run are kept.
- No equipment loses more voltage, by the method above, than its own limit or the site's allows.

The check also relies on a rule that's checked whenever a generator or a box is built (src/site.stet): a three-phase outlet has all three lines of its supply, and a single-phase outlet has one of its supply's lines. If the search ever proposed a wiring that failed the check, the program would stop with no plan. That it never does is only tested.

**Proved of any plan that passes.**
- If both vocal systems were entered, one of them keeps all its power whichever generator stops. A system is just the equipment that was given its role, so this doesn't cover a mixer that has none (src/outage.stet).
- A generator's list of what falls silent has exactly the equipment whose cables lead back to it. So tied equipment is on its own generator's list, and on no other. A vocal system counts as heard exactly if it was entered and none of it is on the list (src/outage.stet).
- No equipment is fed through a cable that's rated below its draw (src/plan.stet).
- Three-phase equipment is on all three lines of its generator, and other equipment is on one line that its generator has. The generators' loads add up to all that the equipment draws (src/phases.stet).
- The numbers for the load table are those of the wiring: each load, limit, share used and phase gap. A phase that's left blank carries nothing. The count of spare cables is the number that are in no run (src/figures.stet).
- The numbers for the voltage table are those of the wiring, rounded as above, with one row for each piece of equipment in the laying list's order. The limit is the lower one, and no drop is over it. No equipment is said to lose less than its own draw does in any one run on its way (src/voltage.stet, src/plan.stet).
- Two units with a measured way get a warning exactly if the plan links them in less than was measured, and one of the linking runs wasn't measured. The warning's sum and its runs to measure are right, and so is the order. If two linked units get no warning, the cable between them is at least as long as was measured, or each run between them was measured. Units on different generators aren't linked, so they never get one (src/detours.stet).

**Proved of a refusal.** When the planner decides that no plan is possible, no wiring at all keeps the rules above (src/obstacles.stet, src/planner.stet). It always decides that if one generator has parts of both vocal systems tied to it, or more than it may give over all its phases. Nothing else is proved of ties that can't be kept, or of the reasons under "no plan was found".

**Proved of the reader.** When one generator or box is read from the decoded JSON, its outlets get the ratings, the counts and any phases that were entered, or else the file is refused. The site that's read never has a voltage without a section for every cable, or a limit on the drop without a voltage (src/site_file.stet).

**Only tested.**
- The rest of reading the file: that every entry and limit in it reaches the site, the JSON, the names and connectors, the vocal roles, which generator a tie names, and the other numbers. Also that a good file is accepted, and that an outlet which needs a `phase` is refused without one.
- Turning the plan into text. That includes putting each number in its row and column, the laying list's labels and needed lengths, the totals in the first line, the warnings about vocals, the wording of those about detours, and the unused units.
- The wording of the reasons for having no plan, the cable that a reason asks for, the outlets that it speaks of, why a box isn't connected, the equipment that's blamed for its drop, and that the search finds a good plan.
- That `volts` and `mm2` don't change the wiring of a site with no limit on the drop.

The scripts in test/ need python3, and share no code with the program:
- audit.py lays the cables of a printed plan, checks the rules, and works out every other line of it from the site's file. tampered.py checks that it notices a change to any word or figure in the examples' plans.
- planted.py has the program solve 98 streets that are known to have a plan, and audits each. They include streets with no spare cable, power strips, three-phase equipment, generators with one or two lines, measured ways and every limit.
- planted_drops.py does the same for 15 streets whose limits on the drop are just what a known wiring loses. Four have about 45 amplifiers and no spare cable.
- planted_ties.py does the same for 10 streets whose generators' stretches overlap, with all, half and three of the equipment tied. All but one have no spare cable.
- shared_cables.py does the same for 300 sites whose runs were laid with any mix of lengths, and not with the cheapest.
- detours.py audits the warnings for 100 sites with ways measured between any two units.
- time_once_slow_streets.py, time_drop_limits.py and time_refusals.py compare the processor time for 18 streets that have adapters both ways, limits on the drop or many power strips with that for ordinary ones.
- missing_cables.py tries 300 small files. Where a refusal asks for just one run, it adds that cable, and requires a plan.
- small_sites.py gives the program 200 small files, and tries every wiring of each. The program has to print a plan exactly when there is one, and it has to be the cheapest and pass the audit. src/exhaustive.tests compares the planner with 150 more, judged by the proved check, and src/box_reasons.tests checks each box's line in 2,000 attempts against trying every cable.
- small_drops.py takes 80 more, and requires the same wiring with `volts` as without. For those that have a plan, it lowers a limit on the drop until there's none, and makes that comparison with every wiring at each step.
- small_ties.py takes 120. For those that have a plan, it ties one piece of equipment after another to any generator, and makes that comparison at each step. It works out the reasons about impossible ties for itself.
