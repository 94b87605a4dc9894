# Notes

## Open questions about the spec
- **Does "three phases, or separate supply lines" name one thing or two?** Both readings work: a generator has one, two or three lines, each with the same rating. Only one with three can have three-phase outlets.
- **Which limits does the electrician set?** We chose the share of each rating that may be used and the slack on each run, which have to be given. The gap between a generator's phases, the cable between a generator and a load, and the cables joined in one run may be limited too. Voltage drop, neutral current and switch-on surges aren't calculated.
- **How far is it between two positions?** A cable can't cut across a block, so we add the distances along x and along y. Where the real way is different, the crew enters what it measured.
- **May cables be joined end to end?** Yes, unless the electrician limits a run to one cable.
- **What if no equipment is marked as main vocals, or none as backup?** The plan is still made, and begins with a warning.

## Rules that must always hold
1. Every piece of equipment gets power, from exactly one generator, and nothing is fed twice.
2. No cable, outlet, box or phase carries more than the electrician's share of its rating, counting everything downstream.
3. No cable or outlet is used twice, and the plan uses only what the crew owns.
4. Every plug fits its socket, and every run is long enough, with its slack.
5. The main and backup vocal systems never depend on the same generator, so whichever one stops, the singers are still heard.
6. The electrician's other limits are kept.
7. The printed loads, and the lists of what would fall silent, are those of the printed cable list.
