"""Writes sections.csv and dikes.csv for 100,000 sections, and prints the warnings that they should get.

Usage: make_long_survey.py coarse|sharp_and_split

In the first, every other reach is coarse, and there are empty rows between the sections. In the
second, every other reach is sharp, and every other section is split.
"""
import sys

COUNT = 100_000
is_coarse = {"coarse": True, "sharp_and_split": False}[sys.argv[1]]
gap, empty_row = (200, ",,\n") if is_coarse else (1, "")


def points_of(i):
    is_changed = (i + 1) // 2 % 2  # This flips at each odd section.
    if is_coarse:
        bed = -2 if is_changed else -4
        return [(0, bed), (60, bed)]
    width = 100 if is_changed else 60
    land_behind = [(width + 1, 1)] if i % 2 else []
    return [(0, -4), (width, -4), (width, 2), *land_behind]


def warn(doubt, places):
    print(f"Warning: {doubt} station {', '.join(places)}. Levels there and upstream may be too low.")


with open("sections.csv", "w") as sections, open("dikes.csv", "w") as dikes:
    sections.write("station,offset,elevation\n")
    dikes.write("station,left,right\n")
    for i in range(COUNT):
        sections.writelines(f"{gap * i},{offset},{elevation}\n" for offset, elevation in points_of(i))
        sections.write(empty_row)
        dikes.write(f"{gap * i},2,2\n{empty_row}")

odd_stations = range(gap, gap * COUNT, 2 * gap)
reaches = [f"{station - gap} to {station}" for station in odd_stations]
if is_coarse:
    warn("sections may be too far apart from", reaches)
else:
    warn("the width changes sharply from", reaches)
    warn("land behind a dike may be counted as river at", map(str, odd_stations))
