"""Fails if a summary takes over twice as long as the same scenarios report.

Usage: summary_time.py PROGRAM ARGUMENT...

It goes by the processor time of the best of three runs, which a busy machine changes least.
"""
import os
import subprocess
import sys


def seconds(report):
    child = subprocess.Popen([*sys.argv[1:], "--report", report], stdout=subprocess.DEVNULL)
    _, status, usage = os.wait4(child.pid, 0)
    assert status == 0
    return usage.ru_utime + usage.ru_stime


summary, scenarios = map(min, zip(*[(seconds("summary"), seconds("scenarios")) for _ in range(3)]))
print(f"the summary took {summary:.2f} s, and the scenarios report {scenarios:.2f} s")
sys.exit(summary > 2 * scenarios)
