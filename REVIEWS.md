# Reviews

## 2027-01-07, after `--stations` (d264717)
**No bug found.**

### What was tried
- Levels, flags and the three flows matched a separate model, written in Python from README.md and NOTES.md, on 9,000 random rivers with and without banks.
- A normal run matched `--plain` byte for byte on 9,000 random rivers and 13,000 extreme ones, and nothing panicked. They had flat floodplains, sills, slots of no width, micrometer shelves and values at their limits, and about half had banks or `--stations`. It also matched on 25,000 sections, 140,000 flows and 201 sea levels.
- On 2,700 rivers with dikes within millimeters of a limit, the reports with `--stations` were rebuilt from the profiles and flows of a run without it. The rows, verdicts, lists, counts and the summary's table all agreed.
- Odd ranges for `--stations`. Files with a BOM, CRLF, quoted newlines or repeated rows, and files that were cut short, linked or piped, including the program's own output. A full disk, and a closed standard error.

### Known gaps, for the owner to decide
1. **A river that widens can look safer than it is, with no warning.** The warning looks only at the beds. Take two rectangular sections with beds at -3 and dikes at 2, one 50 m wide at station 0 and one 150 m wide at station 5000. With `--flow 1:1500:1 --sea 0 --roughness 0.03 --clearance 0.5`, the largest safe flow is 484 m3/s. With the same river surveyed every 12.5 m, it's 390. README.md does call the warning a rule of thumb. Should a large change of width be warned about too?
2. **A flag far upstream of `--stations` takes away every safe flow** (NOTES.md's open question). On the example without banks, `--flow 1000:2000:10 --sea 0 --roughness 0.03 --clearance 0.5 --stations 2000:6000` gives 2000 m3/s. Add a weir at station 20100, flat at height 8, 400 m wide and with dikes at 14, and it gives "none", though the picked sections' water is the same. The summary doesn't say where the flag is, or that it's outside the range.
3. **A steep river takes minutes, which is more than README.md's "100 times as long" suggests.** The summary that test/time_load.py times takes 0.26 s. With that river's ground and dikes raised by a fiftieth of the station, it takes 256 s, though the scenarios report takes 12 s. On a 20 km river at 1 in 70, with as many sections and scenarios, the summary took 247 s and the scenarios report 69 s. Very wide floodplains are slow too, which README.md doesn't mention: with 5 km on each side, level to 0.1 m, such a summary took 35 s, or 60 s with banks.
4. **A sections file that's cut short inside its last section is accepted,** since the rest looks like a narrower section. Without its last four rows, the example has no safe flow at station 20000, in place of 1680 m3/s. No cut that was tried raised the safe flow.
