# Notes

## Open questions about the spec
None.

The owner has decided these:
- **Phases and supply lines.** A generator has one, two or three lines, each with the same rating. Only one with three can have three-phase outlets.
- **The electrician's limits.** The share of each rating that may be used and the slack on each run have to be given. The gap between a generator's phases, the cable between a generator and a load, the cables joined in one run and the voltage drop may be limited too. The neutral's current only counts toward the drop, and switch-on surges aren't calculated.
- **Distances.** A cable can't cut across a block, so we add the distances along x and along y. Where the real way is different, the crew enters what it measured.
- **Joined cables.** Cables may be joined end to end, unless the electrician limits a run to one cable.
- **Unmarked vocals.** If no equipment is marked as main vocals, or none as backup, the plan is still made, and begins with a warning.
- **Mixers.** Each vocal system needs its own, so there's no role for both. "Heard" only holds if the two systems share no equipment.
- **Voltage.** A site has one voltage, and nothing is fed across two phases.
- **Balance.** Load is balanced among each generator's phases, and not between generators, so one may be at its limit while another is idle.
- **The search** stays bounded, even if it can miss a plan.
- **The best attempt,** when the drop can't be kept, is the one that's the fewest volts over in all. So it may name several pieces that are a little over, where another wiring has just one that's far over.
- **Detours.** One that the plan doesn't contradict gets no warning.
- **An unmarked mixer** needn't be mentioned in the report, even if it falls silent while the singers are "heard".
- **Only a limit judges the drop.** With `volts` and no limit, any drop is printed without a warning.

## Rules that must always hold
1. Every piece of equipment gets power, from exactly one generator, and nothing is fed twice.
2. No cable, outlet, box or phase carries more than the electrician's share of its rating, counting everything downstream.
3. No cable or outlet is used twice, and the plan uses only what the crew owns.
4. Every plug fits its socket, and every run is long enough, with its slack.
5. The main and backup vocal systems never depend on the same generator, so whichever one stops, the singers are still heard.
6. The electrician's other limits are kept.
7. The printed loads, totals and spare cables, and what's said to fall silent or be heard, are those of the printed cable list.
8. Each load is counted on the phases that it's really on: all three for three-phase equipment, and otherwise the one that its outlet leads back to.
9. "No plan is possible" is only said if no wiring keeps these rules.
10. The crew is warned exactly when the runs that link two measured units add up to less than was measured, and one of those runs wasn't measured. A warning never changes the plan or the exit code.
11. In a printed plan, no equipment loses more voltage than its limit allows, which is the lower of its own and the site's.
12. The printed volts and drops are those of the printed cable list.
13. A site with no limit on the drop gets the same wiring and exit code, as fast, whether or not it has `volts` and `mm2`.
14. In a printed plan, tied equipment gets its power from the generator that the crew named, directly or through boxes.
15. Nothing that's done for ties changes the output, the exit code or the speed for a site that has none.
16. Each reason about a box is true of the best attempt.

## Other rules that a user would notice
- The same file and effort always give the same plan. A small change to the file may give a very different one.
- A plan is all or nothing: if any equipment can't be powered, only the reasons are printed. "No plan was found" doesn't mean that there's none.
- Each measured pair that's cut short gets one warning, in the order of `measured`, after any about vocals. It names the pair in the order of `between`, and the unmeasured runs in the laying list's order and direction.
- When the cables left make no suitable run, the reason ends with the outlet's connector and the equipment's. Of the nearest unit's outlets with room, it takes one with the equipment's own connector, or else the first that was entered.
- Whether a box could be connected is judged in the best attempt, with no load, by one run from an outlet that has power there. So a strip that could only hang from another unconnected box gets a reason too. If the cables left have too many combinations to rule a run out, the box counts as one that could be connected.
- What's left out is over the limit on the path, through a box, if it is from every outlet that the cables left could join the box to. That adds the cable laid up to the outlet, the length that the box needs, and the length from the box straight to each piece.
- If the plan that would be made with no limit on the drop keeps the limits, that's the plan.
- The best attempt is the one that leaves out the least equipment, then is least over the limit on the phase gap, and then is the fewest volts over the limits on the drop, in all. Equipment that's over its limit there is listed after any other reasons, in the order that it would be laid.
- With `volts`, a cable needs `mm2` even if its count is 0. The refusal names the first that has none.
- Under "no plan is possible", the reasons about one generator's ties come last, by generator as entered, with the vocals first. That one names each system's first piece that's tied there, main first. The tied draw counts three-phase equipment three times, and may equal what the generator may give. Other ties that can't be kept, such as too much for one phase, still get "no plan was found".
- Any other reason names tied equipment as "Cavaquinho (tied to Inverter)", spelling the generator as its own entry does. The rest is worded as for other equipment, but the outlets in a reason for leaving it out are only those that its generator feeds in the best attempt.
- A blank `generator` is refused, like any other name that isn't a generator's.
- A generator or a box may go unused.
- A box stays where it was entered. Every run takes at least one cable, and the search joins at most 500 in one.
- A cable is single-phase or three-phase at both ends. Something that splits the phases is entered as a box. Boxes and cables are taken to keep L1, L2 and L3 in order.
- A unit's outlets are numbered from 1 in the order that they were entered, and so are the cables of one kind.
- A load may equal its limit. A limit is rounded down to 0.01 A, and the share of it that's used is rounded up to 1%.
- A vocal system only counts as heard if all its equipment has power. Signal cables aren't considered.
- A name is read and printed without outer spaces or invisible characters, and with one plain space between its words. Names that then differ only in case are the same name. Generators, boxes and equipment all need different names.
- A file is refused for an unknown field, a number beyond 100,000, a measured way that's shorter than a straight line, or having no generator or no equipment. `SITE` may be `-`, for standard input.
