# Notes

## Open questions
None.

## Rules that must always hold
Comments in src/ cite these by number.

1. The overtopped sections, levels and flags that I'm given are those that a plain solver finds, with any banks and factors, whatever other scenarios I run beside this one. `--plain` is that solver, and never takes an answer from the lanes or the families.
2. A section is flagged exactly when no slow, deep flow balances there.
3. A scenario is never called safe if any section is flagged, even one upstream of `--stations`, or if the water is closer to a picked section's dike top than I allow.
4. Water is never reported below the riverbed.
5. The largest safe flow is one that I tested, it's safe, and no larger one that I tested is.
6. Rounding never makes the water look lower, or the clearance larger, than it was solved to be.
7. Every coarse reach, sharp reach and split section is in its warning, and no other is, whichever report and stations I ask for. Neither a warning nor a skipped row ever changes a result, or the exit code of a good run.
8. A section's three printed flows add up to exactly the scenario's flow. None is negative, and a dry part has none.
9. Banks at every section's ends, with channel factors of 1, give exactly the answers of a run without banks.
10. `--stations` only chooses which dikes are judged and which rows are printed. A dike outside my range is never named as the weakest, too close or overtopped, a picked section's row in the profiles or flows is exactly its row without the option, and a range that picks every section changes no answer.
11. A list of values that's accepted has exactly the values of its items, however it's shared among repeated options.

## Other rules

### Options
- Numbers are read to the nearest millionth. Heights have to be within 10 km of zero, and stations and offsets within 100,000 km. `--help` gives the options' ranges. The ends of `--stations` have no such limit.
- An option's values are sorted, and repeats are dropped. It can have up to a million, counting repeats. A range includes TO only if a step lands on it.
- A comma is only in doubt within one use of an option, so `--flow 1 --flow 740` is two flows. So is `"1, 740"`, since a space beside a comma shows that it isn't in a number. A space before the lone digit doesn't, so `"500, 1,740"` is refused.
- If `--clearance` is given more than once, the largest applies.

### Files
- Sections may come in any order, and columns in any order or case. Other columns are ignored, but two with the same name are refused.
- A row after the header is skipped if its cells, quoted or not, are all empty or only spaces, however many it has. It still counts in line numbers. A tab isn't a space.
- A section is refused if it has no width, if its offsets go backward, if a dike top isn't above its bed, or if it hasn't exactly one row of dikes, and one of banks if those are given.
- The factor of a floodplain that isn't there still has to be from 0.1 to 100.

### The shape of a section
- Above the first and the last surveyed point, a section's sides are vertical walls.
- A conveyance is held so that it never falls as the water rises. With banks, each part's is held by itself.
- The ground's height at a bank between two surveyed points isn't rounded.
- If several points are at a bank's offset, the two parts meet at the highest of them, so each vertical face goes to the part whose water touches it. A slot of no width between two such highest points goes to the main channel.

### Levels and flags
- The sea level applies at the lowest station, which needn't be 0. That section is flagged if the sea is too low for slow flow there.
- Each reach is one step, however long it is. Where friction takes much of the depth in one step, a higher sea can give lower water upstream.
- If several levels balance, the highest one with slow flow is taken, since that's the worst for the dikes.
- A flagged section takes the highest of its critical depths. If no depth up to 100 km would do, it takes 100 km.
- Depths are whole micrometers, so a balance that's within a micrometer of fast flow, or of a dry bed, is flagged. With no flow, so is a section whose bed is at or above the water.

### Reports
- Water that's exactly level with a dike top isn't overtopping it, and exactly the required clearance is enough.
- The largest safe flow is given even if a smaller one isn't safe, with a count of those that aren't. A sill can be flagged at a low flow and drowned at a high one.
- A stretch is a run of neighboring picked sections that are too close to either dike top, around the one with the least clearance. A tie goes to the one nearest the sea.
- The weakest stretch is that of the lowest tested flow that loses the clearance, at the sea level and roughness that leave the least. If no dike ever loses it, it's the section that comes closest. Any other tie between scenarios goes to the one whose row is printed first.
- Rows are printed by sea level, then roughness, then flow, and then station.
- In the flows report, amounts that differ by no more than a trillionth of the largest part's flow count as equal. So mirrored floodplains tie, and an exact half isn't rounded down by 0.01.

### Warnings
- With a CSV report, the warnings are written before the first row, so they're given even if the report is cut short. They're never shortened.
- A mean width that's exactly half a centimeter over is rounded up. Its area is exact, except that the triangle at each sloping shore is rounded up to half a square micrometer.
