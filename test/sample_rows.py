"""Reads a scenarios report that's too large to keep, and prints the rows of some scenarios.

Usage: sample_rows.py SAMPLE COUNTS < REPORT

SAMPLE is a smaller report that has those scenarios. The file COUNTS gets the number of each verdict
in the whole report, in the summary's words.
"""
import collections
import sys

with open(sys.argv[1], "rb") as sample:
    wanted = {tuple(row.split(b",")[:3]) for row in sample}

counts = collections.Counter()
with open(sys.stdin.fileno(), "rb", buffering=1 << 16) as report:
    for row in report:
        flow, sea, roughness, verdict, _ = row.split(b",", 4)
        counts[verdict.decode().replace("_", " ")] += 1
        if (flow, sea, roughness) in wanted:
            sys.stdout.buffer.write(row)

verdicts = "safe", "flagged", "too close", "overtopped"
with open(sys.argv[2], "w") as out:
    print(", ".join(f"{counts[verdict]:,} {verdict}" for verdict in verdicts), file=out)
