"""Fails if a summary takes over twice as long as the same scenarios report.

Usage: summary_time.py PROGRAM ARGUMENT...

It goes by processor time, which a busy machine changes least. If the summary looks too slow, both
are run up to twice more, and their best times are compared.
"""
import math
import os
import subprocess
import sys


def seconds(report):
    child = subprocess.Popen([*sys.argv[1:], "--report", report], stdout=subprocess.DEVNULL)
    _, status, usage = os.wait4(child.pid, 0)
    assert status == 0
    return usage.ru_utime + usage.ru_stime


summary = scenarios = math.inf
for _ in range(3):
    summary, scenarios = min(summary, seconds("summary")), min(scenarios, seconds("scenarios"))
    if summary <= 2 * scenarios:
        break

print(f"the summary took {summary:.2f} s, and the scenarios report {scenarios:.2f} s")
sys.exit(summary > 2 * scenarios)
