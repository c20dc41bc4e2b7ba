# Notes

## Open questions
None.

## Rules that must always hold
Comments in src/ cite these by number.

1. The overtopped sections, levels and flags that I'm given are those that a plain solver finds, with any banks and factors, whatever other scenarios I run beside this one. `--plain` is that solver, and never takes an answer from the lanes or the families.
2. A section is flagged exactly when no slow, deep flow balances there.
3. A scenario is never called safe if any section is flagged, even one upstream of `--stations`, or if the water is closer to a picked section's dike top than I allow.
4. Water is never reported below the riverbed.
5. The largest safe flow is one that I tested, it's safe, and no larger one that I tested is.
6. Rounding never makes the water look lower, or the clearance larger, than it was solved to be.
7. Every coarse reach, sharp reach and split section is in its warning, and no other is, whichever report and stations I ask for. Neither a warning nor a skipped row ever changes a result, or the exit code of a good run.
8. A section's three printed flows add up to exactly the scenario's flow. None is negative, and a dry part has none.
9. Banks at every section's ends, with channel factors of 1, give exactly the answers of a run without banks.
10. `--stations` only chooses which dikes are judged and which rows are printed. A dike outside my range is never named as the weakest, too close or overtopped, a picked section's row in the profiles or flows is exactly its row without the option, and a range that picks every section changes no answer.
11. A list of values that's accepted has exactly the values of its items, however it's shared among repeated options.

## Other rules

### Options
- Numbers are read to the nearest millionth. Heights have to be within 10 km of zero, and stations and offsets within 100,000 km. `--help` gives the options' ranges. The ends of `--stations` have no such limit.
- An option's values are sorted, and repeats are dropped. It can have up to a million, counting repeats. A range includes TO only if a step lands on it.
- Two kinds of comma are refused in `--flow`, `--sea` and `--roughness`, since they look like part of a number. One is followed by a zero and another digit, as in `2,000`. The other is between an item that's just a digit from 1 to 9 and an item that starts with exactly three digits, as in `1,500:3000:100`. Any other comma separates two items, as in `1.0,740`.
- A comma is only in doubt within one use of an option, so `--flow 1 --flow 740` is two flows. So is `"1, 740"`, since a space beside a comma shows that it isn't in a number. A space before the lone digit doesn't, so `"500, 1,740"` is refused.
- If `--clearance` is given more than once, the largest applies.
- The ends of `--stations` are included, may be equal, and needn't be surveyed stations. The option is refused if it isn't two numbers joined by a colon, if FROM is greater than TO, if it picks no section, or if it's given twice. The survey outside the range is still checked.

### Files
- Sections may come in any order, and columns in any order or case. Other columns are ignored, but two with the same name are refused.
- A row after the header is skipped if its cells, quoted or not, are all empty or only spaces, however many it has. It still counts in line numbers. A tab isn't a space.
- A section is refused if it has no width, if its offsets go backward, if a dike top isn't above its bed, or if it hasn't exactly one row of dikes, and one of banks if those are given.
- A section's banks have to be within its offsets, with the left less than the right. A bank at the section's end means no floodplain on that side. Every factor has to be from 0.1 to 100, even that of a floodplain that isn't there.

### The shape of a section
- Above the first and the last surveyed point, a section's sides are vertical walls.
- The parts share one water level, and each has its own area A and wetted perimeter P. The water between two parts isn't perimeter, and an end wall belongs to the outermost part.
- A part's conveyance is A × (A/P)^(2/3) over its factor, held so that it never falls as the water rises. A section's is the sum of its parts', and without banks it's that of one part with a factor of 1.
- A bank may lie between two surveyed points, and the ground's height there isn't rounded.
- If several points are at a bank's offset, the two parts meet at the highest of them, so each vertical face goes to the part whose water touches it. A slot of no width between two such highest points goes to the main channel.

### Levels and flags
- The sea level applies at the lowest station, which needn't be 0. That section is flagged if the sea is too low for slow flow there.
- Each reach is one step, however long it is, with friction from the mean conveyance of its two sections. Where friction takes much of the depth in one step, a higher sea can give lower water upstream.
- If several levels balance, the highest one with slow flow is taken, since that's the worst for the dikes.
- A flagged section takes the highest of its critical depths. If no depth up to 100 km would do, it takes 100 km.
- Depths are whole micrometers, so a balance that's within a micrometer of fast flow, or of a dry bed, is flagged. With no flow, so is a section whose bed is at or above the water.

### Reports
- Water that's exactly level with a dike top isn't overtopping it, and exactly the required clearance is enough.
- The largest safe flow is given even if a smaller one isn't safe, with a count of those that aren't. A sill can be flagged at a low flow and drowned at a high one.
- A stretch is a run of neighboring picked sections that are too close to either dike top, around the one with the least clearance. A tie goes to the one nearest the sea.
- The weakest stretch is that of the lowest tested flow that loses the clearance, at the sea level and roughness that leave the least. If no dike ever loses it, it's the section that comes closest. Any other tie between scenarios goes to the one whose row is printed first.
- If `--stations` leaves out any section, the summary's first line says which are picked.
- Rows are printed by sea level, then roughness, then flow, and then station.
- The scenarios report also gives the first station from the sea that's too close, and the weakest station's clearance. It lists every flagged station, picked or not.
- The profiles report also gives each section's bed, the state of its dikes and its flag. The flows report has the level and the flag.
- The parts' flows are in proportion to their conveyances, flagged or not. The two smaller are rounded down to 0.01 m3/s, and the largest gets the rest. On a tie that's the channel, and then the left. Without `--banks`, the whole flow is in the channel.
- In the flows report, amounts that differ by no more than a trillionth of the largest part's flow count as equal. So mirrored floodplains tie, and an exact half isn't rounded down by 0.01.

### Warnings
- The warnings depend only on the sections and the dikes, and not on the banks.
- They come in the order coarse, sharp, split. Each line is `Warning: `, then `sections may be too far apart from`, `the width changes sharply from` or `land behind a dike may be counted as river at`, and then the places, as in `station 0 to 100, 400. Levels there and upstream may be too low.`
- Reaches that share a section join into one run, and so do neighboring split sections. A line gives every run, from the sea upstream, and is never shortened.
- They follow the summary's first line. With a CSV report, each comes after `backwater: `, and they're written before the first row, so they're given even if the report is cut short.
- A mean width is rounded to the nearest centimeter, and an exact half goes up. Its area is exact, except that the triangle at each sloping shore is rounded up to half a square micrometer.
