# Samba rehearsal power plan

This command plans the power for a samba school's street rehearsal. The sound crew describes its generators, distribution boxes, equipment and cables in one file, along with the limits that its electrician has set. The command then says which cables to lay where, so that nothing is overloaded and each generator's phases are balanced. It keeps the main and backup vocals on different generators, so that the singers are still heard if one stops.

A plan is only as good as the numbers that were entered. It doesn't check the neutral's current or switch-on surges, so the electrician still has to approve it.

## Making a plan
Build the program, and give it a site's file:

    stet build -o out/powerplan
    out/powerplan examples/corner.json

It exits with 0 for a plan, 1 if it has none, 2 for bad input, and 3 if the output was lost. With `--effort N` it searches N times as long, which may find a plan that it had missed, or a better one. [examples/avenue.json](examples/avenue.json) is a larger site to try that on.

### Reading a plan
The example above prints this:

    POWER PLAN: 6 runs, 8 cables, 155 m

    CABLE LAYING LIST
    From        Outlet       To            Needs  Cables, from the outlet on
    Truck       1: CEE32     Corner box     47 m  Trunk #1 (25 m) + Trunk #2 (25 m)
    Corner box  1: NBR20 L1  Lead vocals     7 m  Short #1 (10 m)
    Corner box  2: NBR20 L1  Cavaquinho      9 m  Short #2 (10 m)
    Corner box  3: NBR20 L2  Subwoofer      17 m  Long #1 (25 m)
    Corner box  5: NBR20 L3  Far speakers   32 m  Long #2 (25 m) + Long #3 (25 m)
    Portable    1: NBR20 L1  Spare vocals    7 m  Short #3 (10 m)

    Spare cables: none
    Unused generators and boxes: none

    LOADS IN AMPS (a limit is 80% of the branch's lowest rating)
    Branch              L1     L2    L3  Limit  Used  Phase gap
    Truck             9.50  10.00  9.00  32.00   32%       1.00
      Corner box      9.50  10.00  9.00  25.60   40%
        Lead vocals   6.00      -     -   8.00   75%
        Cavaquinho    3.50      -     -   8.00   44%
        Subwoofer        -  10.00     -  16.00   63%
        Far speakers     -      -  9.00  16.00   57%
    Portable          4.00      -     -  16.00   25%
      Spare vocals    4.00      -     -   8.00   50%

    IF A GENERATOR STOPS
    Truck: the singers are heard on the backup vocals.
      Silent: Lead vocals
      Silent: Cavaquinho
      Silent: Subwoofer
      Silent: Far speakers
    Portable: the singers are heard on the main vocals.
      Silent: Spare vocals

Each row of the **laying list** is a run, which is one or more cables joined end to end. The first row says to join two trunk cables, and to lead them from the truck's outlet 1 to the corner box, which needs 47 m.

The table of **loads** shows what each branch carries on the phases L1, L2 and L3, counting everything that's indented below it. "Used" is the share of the limit that the busiest phase takes, and the phase gap is the difference between a generator's busiest and idlest phases.

The last part says **what falls silent** if each generator stops. "Heard" only holds if the two vocal systems share no equipment, so each needs its own mixer.

Any warnings come just under the first line. If the site gives its voltage, the plan also says [how much reaches each piece of equipment](#voltage-drop).

### Reading a refusal
Without a plan, the program prints only what's in the way. There are two kinds of refusal.

**"No plan is possible"** means that no wiring can keep the rules, so something on the site has to change. Here the cavaquinho's amplifier draws 17 A, where an outlet may carry 16:

    sed 's/3\.5/17/' examples/corner.json | out/powerplan -

    powerplan: no plan is possible.
      Cavaquinho: no single-phase outlet may carry its 17 A.

**"No plan was found"** means that the search gave up, though there may be a plan. The reasons describe its best attempt. They name the equipment that's left out, and anything that's over the limit on the phase gap or the drop. Here the corner box is 4 m further from the truck:

    sed 's/45, 0/49, 0/' examples/corner.json | out/powerplan -

    powerplan: no plan was found, though a higher --effort may find one. In the best attempt:
      Lead vocals is left out: no outlet of its kind is free and has power.
      Cavaquinho is left out: no outlet of its kind is free and has power.
      Subwoofer is left out: no outlet of its kind is free and has power.
      Far speakers is left out: no outlet of its kind is free and has power.
      Corner box isn't connected: the nearest outlet with room is on Truck, and the cables left make no suitable run of 51 m from CEE32 to CEE32.

If equipment is left out, each box that isn't connected is listed after it, and that's often the real cause. In this case the crew needs a longer trunk.

A box that can't be connected gets the reason that untied equipment with its place, its inlet and no load would get. If it could be connected, but by the needed lengths all that's left out would then be over `max_path_meters`, its line says so. Any other box is just said not to be connected.

## Describing a site
A site is a JSON file, and [examples/corner.json](examples/corner.json) is a good one to start from. Lengths are in meters, and currents are in amps for each phase, with up to two decimal places. A position, `at`, is `[x, y]`, with x along the street. A cable can't cut across a block, so a run needs the distance along x, plus the distance along y, plus the slack. Fields in *italics* are optional.

| Part | Fields |
|-|-|
| the top of the file | *`volts`*, the generators' voltage from line to neutral. |
| `limits` | `load_percent`, the share of every rating that may be used. `slack_meters`, added to every run. *`max_phase_gap_amps`*, between a generator's busiest and idlest phases. *`max_path_meters`*, of cable from a generator to any equipment. *`max_cables_per_run`*, where 1 forbids joining cables. *`max_drop_percent`*, of `volts`, that any equipment may lose, up to 100. |
| `connectors` | The names of the *`single_phase`* and *`three_phase`* connectors. A plug fits a socket of the same name. |
| `generators` | `name`, `at`, `phase_amps`, `outlets`, and *`phases`*, which is 1, 2 or (by default) 3 supply lines. |
| *`boxes`* | `name`, `at`, `inlet` (a connector), `amps` and `outlets`. A power strip is a box too. |
| an outlet | `connector`, `amps` and *`count`*. A single-phase outlet needs its `phase`, from 1, unless its supply has only one. |
| `equipment` | `name`, `at`, `inlet`, `amps` (the most that it draws), and *`role`*, which is `main_vocals` or `backup_vocals`. Give the role to all that a system needs, including its mixer. It may have its own *`max_drop_percent`*, and the lower limit applies. *`generator`* ties it to the generator of that name. |
| `cables` | `name`, `plug` (the end toward the generator), `socket`, `meters`, `amps` and *`count`*. An adapter is a cable whose ends differ. *`mm2`* is the section of each copper wire, which every cable needs if there's `volts`. |
| *`measured`* | `between` (two names) and `meters`, where the real way differs from the calculated one. It only sets the length of a run between those two, so enter one for each pair that an obstacle lies between, including boxes. |

A site has one voltage, so equipment that's fed across two phases, such as 220 V on a 127/220 V generator, can't be entered.

**Measured ways.** If a plan links a measured pair through other units in less than was measured, it's still printed, with a warning:

    WARNING: Truck and Tower are 90 m apart as measured, but the plan links them in 15 m. Measure Truck to Strip, Strip to Tower.

Measure those runs, enter them and plan again. The sum is of the runs' ways, without slack, whatever the cables' lengths. There's no warning if all of those runs were measured. **A detour that the plan doesn't contradict in this way goes unnoticed,** as when the two units are on different generators.

**Ties.** Equipment that names a `generator` is fed by that one, directly or through boxes, even if that takes more cable. Other equipment may share the generator and the boxes. A name that isn't a generator's is bad input.

A tie excuses no other rule. So no plan is possible if parts of both vocal systems are tied to one generator, or more than it may give, and that's said without a search. Any other reason names tied equipment as "Cavaquinho (tied to Inverter)". It speaks only of the outlets that this generator feeds, so another may still have room.

## Voltage drop
With `volts`, a section follows the loads, as here for [test/sites/heavy_cable.json](test/sites/heavy_cable.json):

    VOLTAGE AT FULL LOAD (from 127 V)
    Equipment    Volts   Drop  Limit
    Tower       121.36  4.45%  5.00%
    Cavaquinho  124.30  2.13%  5.00%

Everything is taken to draw its full amps at once.
- A cable's resistance is 22.5 × its meters ÷ its `mm2`, in milliohms, rounded up to a whole milliohm. Its whole length counts, even if the run needs less. A run's resistance is the sum of its cables'.
- A single-phase run loses its resistance × twice its load, counting everything downstream.
- On a three-phase run, each line loses the resistance × a current. That's the line's load, plus, for the neutral, any amount by which that load exceeds the mean of the other two. So 19, 11.5 and 5 A count as 29.75, 11.5 and 5 A.
- Equipment loses the sum over the runs back to its generator, on the line that it's really on. Three-phase equipment takes the largest of its three sums.
- The drop is that loss as a percentage of `volts`. It may equal its limit, which `load_percent` doesn't scale. It's compared exactly, and printed rounded up. The volts are rounded down, and stop at 0.

**The method is for copper only. It allows for no power factor, no surges and no sag in the generator itself,** and boxes and joints add no resistance. So the real voltage can be lower.

A limit needs `volts`. If no wiring that was tried keeps the limits, it exits with 1, and names each piece of equipment that's over in the best attempt:

    Tower would lose 3.6% of its voltage, and its limit is 3.59%.

## The search, its limits and its times
Among safe plans, the search looks for the lowest total of the cable's length, 5 m for each cable, and 25 m for each amp between a generator's busiest and idlest phases. Load isn't balanced between generators, so one may be at its limit while another is idle. If it finds no plan, it searches again for one that saves cables, and then improves that by the same measure.

At first it takes no notice of the drop. If its plan is over a limit on the drop, it goes on from there, and changes cables, outlets, phases and generators. Among the plans that keep the limits, it uses the same measure.

The search doesn't try everything, so it can miss the best plan, or any plan. That's likeliest with no spare cable, or where `max_path_meters` leaves a run's cables to add up to an exact length. It solved all of 200 made-up streets with three or four generators, many power strips and nothing at all to spare. With ties and no spare cable, it missed the plan of about 1 in 100. A street takes about as long with ties as without.

These times are for the optimized program that `stet build` writes, with Stet 20270105, on four cores of a shared Xeon. They vary by half with its load. `stet run` and `--dev` builds are many times slower.

| Street | A plan | No plan was found |
|-|-|-|
| 40 amplifiers | half a second | 1.5 s |
| 40, with adapters both ways and 20 power strips | 1.5 s | 4 to 6 s, or up to 20 if it's far short of cable |
| 200 | 7 to 10 s | 26 s |
| 540 | a minute | |
| 40, with a limit on the drop | 2 to 4 s | 5 s |
| 40, with that and adapters both ways, tied or not | 4 to 6 s | 13 s |
| 200, with a limit on the drop | a minute | |

Many different lengths take longer: with 81 extensions entered one by one, adapters and a limit on the drop, a plan for 37 amplifiers took 14 s. A limit on the drop that can barely be kept takes about as long as finding no plan, and a higher effort may find a plan, or a cheaper one.

## What's proved, and what's tested
The proofs about a plan start from the site as it was read, and stop before the text. Most of reading the file, and all of the printing, is only tested. `stet prove` checks the proofs, and `stet test --scripts` runs the tests, which need python3.

**Checked on every run.** A wiring is only printed after a check, which is proved to pass exactly those that keep these rules (src/safety.stet):
- Every piece of equipment is fed once, through a tree that starts at a generator.
- No cable, outlet, box or phase carries more than the electrician's share of its rating, counting everything downstream.
- Each cable and outlet exists and is used at most once. Every joint matches, and every run is long enough for the positions or the measured way that were entered.
- No generator feeds parts of both vocal systems.
- The cables of tied equipment lead back to the generator that it's tied to.
- The limits on the phase gap, the path and the cables in a run are kept.
- No equipment loses more voltage, by the method above, than its own limit or the site's allows.

The check also relies on a rule that's checked whenever a generator or a box is built (src/site.stet): a three-phase outlet has all three lines of its supply, and a single-phase outlet has one of its supply's lines. If the search ever proposed a wiring that failed the check, the program would stop with no plan. That it never does is only tested.

**Proved of any plan that passes.**
- If both vocal systems were entered, one of them keeps all its power whichever generator stops. A system is just the equipment that was given its role, so this doesn't cover a mixer that has none (src/outage.stet).
- A generator's list of what falls silent has exactly the equipment whose cables lead back to it. So tied equipment is on its own generator's list, and on no other. A vocal system counts as heard exactly if it was entered and none of it is on the list (src/outage.stet).
- No equipment is fed through a cable that's rated below its draw (src/plan.stet).
- Three-phase equipment is on all three lines of its generator, and other equipment is on one line that its generator has. The generators' loads add up to all that the equipment draws (src/phases.stet).
- The numbers for the load table are those of the wiring: each load, limit, share used and phase gap. A phase that's left blank carries nothing. The count of spare cables is the number that are in no run (src/figures.stet).
- The numbers for the voltage table are those of the wiring, rounded as above, with one row for each piece of equipment in the laying list's order. The limit is the lower one, and no drop is over it. No equipment is said to lose less than its own draw does in any one run on its way (src/voltage.stet, src/plan.stet).
- Two units with a measured way get a warning exactly if the plan links them in less than was measured, and one of the linking runs wasn't measured. The warning's sum and its runs to measure are right, and so is the order. If two linked units get no warning, the cable between them is at least as long as was measured, or each run between them was measured. Units on different generators aren't linked, so they never get one (src/detours.stet).

**Proved of a refusal.** When the planner decides that no plan is possible, no wiring at all keeps the rules above (src/obstacles.stet, src/planner.stet). It always decides that if one generator has parts of both vocal systems tied to it, or more than it may give over all its phases. Nothing else is proved of ties that can't be kept, or of the reasons under "no plan was found".

**Proved of the reader.** When one generator or box is read from the decoded JSON, its outlets get the ratings, the counts and any phases that were entered, or else the file is refused. The site that's read never has a voltage without a section for every cable, or a limit on the drop without a voltage (src/site_file.stet).

**Only tested.**
- The rest of reading the file is only tested. That covers the JSON, the names and connectors, the vocal roles, which generator a tie names and the other numbers, and that every entry and limit reaches the site. It also covers accepting a good file, and refusing an outlet that lacks a `phase` which it needs.
- So is turning the plan into text. That includes putting each number in its row and column, the laying list's labels and needed lengths, the totals in the first line, the warnings about vocals, the wording of those about detours, and the unused units.
- So are the wording and the order of a refusal's reasons, the cable that a reason asks for, the outlets that it speaks of, why a box isn't connected, and which equipment is blamed for its drop.
- Nothing is proved of the search. Only tests show that it finds a good plan, that it does so in time, and that `volts` and `mm2` don't change the wiring of a site with no limit on the drop.

Most of those tests give the built program made-up sites. Hundreds are known to have a plan, which it has to find. Hundreds more are small enough to try every wiring, and there it has to print the cheapest plan, or refuse if there's none. An audit that shares no code with the program then works out every line of each plan from the site's file and the laying list (test/audit.py). Each script in test/ begins by saying what it checks.
