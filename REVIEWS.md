# Reviews

## 2027-01-07, after `--stations` (d264717)
**No bug found.**

### What was tried
- Levels, flags and the three flows matched a separate model, written in Python from README.md and NOTES.md, on 9,000 random rivers with and without banks.
- A normal run matched `--plain` byte for byte on 9,000 random rivers and 13,000 extreme ones, and nothing panicked. They had flat floodplains, sills, slots of no width, micrometer shelves and values at their limits, and about half had banks or `--stations`. It also matched on 25,000 sections, 140,000 flows and 201 sea levels.
- On 2,700 rivers with dikes within millimeters of a limit, the reports with `--stations` were rebuilt from the profiles and flows of a run without it. The rows, verdicts, lists, counts and the summary's table all agreed.
- Odd ranges for `--stations`. Files with a BOM, CRLF, quoted newlines or repeated rows, and files that were cut short, linked or piped, including the program's own output. A full disk, and a closed standard error.

### Known gaps, for the owner to decide
1. **A river that widens can look safer than it is, with no warning.** The warning looks only at the beds. Take two rectangular sections with beds at -3 and dikes at 2, one 50 m wide at station 0 and one 150 m wide at station 5000. With `--flow 1:1500:1 --sea 0 --roughness 0.03 --clearance 0.5`, the largest safe flow is 484 m3/s. With the same river surveyed every 12.5 m, it's 390. README.md does call the warning a rule of thumb. Should a large change of width be warned about too?
2. **A flag far upstream of `--stations` takes away every safe flow** (NOTES.md's open question). On the example without banks, `--flow 1000:2000:10 --sea 0 --roughness 0.03 --clearance 0.5 --stations 2000:6000` gives 2000 m3/s. Add a weir at station 20100, flat at height 8, 400 m wide and with dikes at 14, and it gives "none", though the picked sections' water is the same. The summary doesn't say where the flag is, or that it's outside the range.
3. **A steep river takes minutes, which is more than README.md's "100 times as long" suggests.** The summary that test/time_load.py times takes 0.26 s. With that river's ground and dikes raised by a fiftieth of the station, it takes 256 s, though the scenarios report takes 12 s. On a 20 km river at 1 in 70, with as many sections and scenarios, the summary took 247 s and the scenarios report 69 s. Very wide floodplains are slow too, which README.md doesn't mention: with 5 km on each side, level to 0.1 m, such a summary took 35 s, or 60 s with banks.
4. **A sections file that's cut short inside its last section is accepted,** since the rest looks like a narrower section. Without its last four rows, the example has no safe flow at station 20000, in place of 1680 m3/s. No cut that was tried raised the safe flow.

## 2027-01-07, a second look at the same code (96289b9)
**No bug found.** The four gaps above are still open.

### What was tried
- The families, on 5,900 rivers of 17 to 700 sections with up to 130 sea levels, most with dikes within micrometers of a limit. They had sills, narrows and long reaches, some at the ends of legs. The summary and the scenarios report matched `--plain` byte for byte.
- 37 sweeps of up to 524,000 scenarios, sized to fall on either side of where the work is cut up, matched `--plain` on one, three and four cores. So did all four reports on 19 rivers under valgrind, which has no AVX-512.
- 8,700 rivers were moved to another datum, mirrored, and given extra points along their straight ground. No level moved by more than a millimeter, and no flag changed, except with a roughness of 0. There some flags changed, and on nine rivers some levels, by as much as 0.8 m. In the 3,000 that were looked into, that was always upstream of a flag, so no such scenario was safe.
- On those rivers, the summary's weakest scenario, station, side and clearance agreed with the scenarios report.
- 1,000 sections files gave the same result by name as through a pipe, which has another reader. They had interleaved sections and odd ways of writing numbers, and most had a stray byte or two.
- On 400 rivers of one width, whose sections were far apart but got no warning, the safe flow was never above that of a survey 100 times as fine.
- Odd numbers in the options, sections of 100,000 points, and 200,000 pairs of a sea level and a roughness.

### Known gaps, for the owner to decide
5. **Land that's surveyed behind a dike counts as river, and raises the safe flow with no warning.** On the example without banks, `--flow 1000:2000:10 --sea 0 --roughness 0.03 --clearance 0.5` gives 1420 m3/s. Add two points at height 1 to each section, 15 m and 200 m beyond its right end, and it gives 1980, a flow that overtops the real river's dikes. README.md does say to end a section at the dikes. Should there be a warning when a section has low ground beyond a point that's as high as its dike?
6. **A comma in a number makes it two numbers.** In that command, `--flow 1,740`, as TICKET.md writes flows, tests 1 and 740 and says "2 safe". `--flow 1740` is overtopped. Likewise `--sea 2,5` is 2 and 5. The report does show the values that were used.
7. **A tide that just covers a flat marsh is flagged, and lowers the safe flow.** Take one section with the points (0, 1), (1000, 1), (1000, -4), (1100, -4), (1100, 1) and (2100, 1), and dikes at 5. With `--flow 100:1500:100 --sea 0.99,1,1.1,1.2 --roughness 0.03 --clearance 0.5`, the four safe flows are 1500, 700, 1200 and 1500, so the answer is 700, with the water nearly 4 m below the dikes. Banks don't help, since slow flow is judged for the whole section, as README.md says. At a sea level of exactly 1 the marsh has no water on it, but its width already counts.
8. **A narrow bridge costs almost nothing,** since there are no losses for changes of width, as README.md says. Take a flat, rectangular river 100 m wide, with its bed at -5, dikes at 2, and sections at 0, 500, 990, 1000, 1010, 1020, 1500 and 2000. With `--flow 100:2000:1 --sea 1 --roughness 0.03 --clearance 0.5`, the safe flow is 1011 m3/s. With the sections at 1000 and 1010 only 40 m wide, it's still 978, with no warning. Unlike gap 1, a finer survey wouldn't add those losses.
9. **The flows report is slow on a very long survey.** For 2,250 scenarios on 200,000 sections it took 52 s, or 130 s with banks, where the profiles took 4 s and 7 s. On 20,000 sections it took 2 s and 4 s.
