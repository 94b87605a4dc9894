# Notes

## Open questions about the spec
None.

## Rules that must always hold
1. Every piece of equipment gets power from exactly one generator, directly or through boxes. If the crew tied it to a generator, it's that one. Nothing is fed twice.
2. No cable, outlet, box or phase carries more than the electrician's share of its rating, counting everything downstream.
3. Each load is counted on the phases that it's really on: all three for three-phase equipment, and otherwise the one that its outlet leads back to.
4. No cable or outlet is used twice, and the plan uses only what the crew owns.
5. Every plug fits its socket, and every run is long enough, with its slack.
6. The main and backup vocal systems never depend on the same generator, so whichever one stops, the singers are still heard.
7. The electrician's limits on the phase gap, the path, the cables in a run and the voltage drop are kept. A piece of equipment's limit on the drop is the lower of its own and the site's.
8. The printed loads, volts, drops, totals and spare cables, and what's said to fall silent or be heard, are those of the printed cable list.
9. The crew is warned exactly when the runs that link two measured units add up to less than was measured, and one of those runs wasn't measured. A warning never changes the plan or the exit code.
10. "No plan is possible" is only said if no wiring keeps these rules.
11. Each reason about a box is true of the best attempt.
12. A site with no limit on the drop gets the same wiring and exit code, as fast, whether or not it has `volts` and `mm2`.

## Other rules that a user would notice
### The file
- A file is refused for an unknown field, a number beyond 100,000, a measured way that's shorter than a straight line, or having no generator or no equipment. `SITE` may be `-`, for standard input.
- A name is read and printed without outer spaces or invisible characters, and with one plain space between its words. Names that then differ only in case are the same name. Generators, boxes and equipment all need different names. A blank `generator` is refused.
- A generator's lines all have the same rating, and only one with three lines can have three-phase outlets.
- A cable is single-phase or three-phase at both ends. Something that splits the phases is entered as a box. Boxes and cables are taken to keep L1, L2 and L3 in order.
- With `volts`, a cable needs `mm2` even if its count is 0. The refusal names the first that has none.

### A plan
- The same file and effort always give the same plan. A small change to the file may give a very different one.
- If the plan that would be made with no limit on the drop keeps the limits, that's the plan. With `volts` and no limit, any drop is printed without a warning.
- A generator or a box may go unused, and a box stays where it was entered.
- Every run takes at least one cable, and the search joins at most 500 in one.
- A load may equal its limit. A limit is rounded down to 0.01 A, and the share of it that's used is rounded up to 1%.
- A unit's outlets are numbered from 1 in the order that they were entered, and so are the cables of one kind.
- If no equipment is marked as main vocals, or none as backup, the plan is still made, and begins with a warning.
- A vocal system only counts as heard if all its equipment has power. Signal cables aren't considered, and a mixer with no role gets no warning, even if it falls silent while the singers are "heard".
- Each measured pair that's cut short gets one warning, in the order of `measured`, after any about vocals. It names the pair in the order of `between`, and the unmeasured runs in the laying list's order and direction.

### A refusal
- A plan is all or nothing: if any equipment can't be powered, only the reasons are printed.
- Under "no plan is possible", the reasons about one generator's ties come last, by generator as entered, with the vocals first. That one names each system's first piece that's tied there, main first. The tied draw counts three-phase equipment three times, and may equal what the generator may give. Other ties that can't be kept, such as too much for one phase, get "no plan was found".
- The best attempt is the one that leaves out the least equipment, then is least over the limit on the phase gap, and then is the fewest volts over the limits on the drop, in all. So it may name several pieces that are a little over, where another wiring has just one that's far over.
- Under "no plan was found", the equipment that's left out comes first, then the generators that are over the limit on the phase gap, and then the boxes that aren't connected, each as entered. Equipment that's over its limit on the drop comes last, in the order that it would be laid.
- When the cables left make no suitable run, the reason ends with the outlet's connector and the equipment's. Of the nearest unit's outlets with room, it takes one with the equipment's own connector, or else the first that was entered.
- A reason spells a generator as its own entry does, however the tie spelled it.
- Whether a box could be connected is judged in the best attempt, with no load, by one run from an outlet that has power there. So a strip that could only hang from another unconnected box gets a reason too. If the cables left have too many combinations to rule a run out, the box counts as one that could be connected.
- What's left out is over the limit on the path, through a box, if it is from every outlet that the cables left could join the box to. That adds the cable laid up to the outlet, the length that the box needs, and the length from the box straight to each piece.
