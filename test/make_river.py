"""Writes sections.csv, dikes.csv and banks.csv for a made-up river, with floodplains and a sill.

Usage: make_river.py SECTIONS POINTS_PER_SECTION [RUN]

With RUN, the ground and the dikes are raised by the station divided by that.
"""
import math
import random
import sys

LENGTH = 100_000
section_count, point_count = map(int, sys.argv[1:3])
run = int(sys.argv[3]) if len(sys.argv) > 3 else math.inf
noise = random.Random(1)

with (
    open("sections.csv", "w") as sections,
    open("dikes.csv", "w") as dikes,
    open("banks.csv", "w") as banks,
):
    print("station,offset,elevation", file=sections)
    print("station,left,right", file=dikes)
    print("station,left_bank,right_bank,left_factor,channel_factor,right_factor", file=banks)
    for i in range(section_count):
        station = LENGTH * i // section_count
        floodplain = 1 + station / 10_000 + station / run
        width = 700 + 200 * math.sin(station / 3000) + 40 * noise.random()
        depth = 1.5 if i == section_count * 4 // 5 else 6 + noise.random()
        left, right = (floodplain + 5 + 0.8 * noise.random() for _ in range(2))
        print(f"{station},{left:.2f},{right:.2f}", file=dikes)
        factors = f"{2 + i % 3},{1 + 0.2 * math.sin(station / 7000):.2f},{1.5 + i % 5}"
        print(f"{station},{0.24 * width:.1f},{0.66 * width:.1f},{factors}", file=banks)
        for k in range(point_count):
            across = k / (point_count - 1)
            channel = depth * math.exp(-(((across - 0.45) / 0.17) ** 4))
            ground = floodplain - channel + 0.4 * noise.random()
            elevation = left if k == 0 else right if k == point_count - 1 else ground
            print(f"{station},{across * width:.1f},{elevation:.2f}", file=sections)
