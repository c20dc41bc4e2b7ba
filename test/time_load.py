"""Times a build on a flood study: 400,000 scenarios on 2,000 sections, and 40,000 profiles.
Each report is timed without banks, and then with them. Last come the first two on steep rivers.

Usage: python3 time_load.py PROGRAM [OUTPUT]

OUTPUT is the file that the reports go to, which is the null device by default. This isn't a test.
"""
import os
import subprocess
import sys
import tempfile
import time

program = os.path.abspath(sys.argv[1])
output = sys.argv[2] if len(sys.argv) > 2 else os.devnull
helpers = os.path.dirname(os.path.abspath(__file__))
make_river = os.path.join(helpers, "make_river.py")
with open(os.path.join(helpers, "study.options")) as file:
    study = file.read().split()

# The reports that have a row for each section get a tenth of the sea levels.
fewer_seas = study.copy()
fewer_seas[study.index("--sea") + 1] = "-1:3:1"
runs = [("summary", study), ("scenarios", study), ("profiles", fewer_seas), ("flows", fewer_seas)]
runs += [(*run, "--banks", "banks.csv") for run in runs]

rivers = [([], runs), (["150"], runs[:2]), (["50"], runs[:2])]

with tempfile.TemporaryDirectory() as folder:
    for slope, river_runs in rivers:
        subprocess.run([sys.executable, make_river, "2000", "100", *slope], cwd=folder, check=True)
        for report, options, *more in river_runs:
            command = [program, "sections.csv", "dikes.csv", "--clearance", "0.5", *options]
            command += ["--report", report, *more]
            times = []
            for _ in range(5):
                with open(output, "wb") as out:
                    start = time.monotonic()
                    _, status, usage = os.wait4(subprocess.Popen(command, cwd=folder, stdout=out).pid, 0)
                    times.append(time.monotonic() - start)
                assert status == 0
            notes = more + [f"at 1 in {run}" for run in slope]
            print(f"{report:9} {min(times):6.3f} s {usage.ru_maxrss / 1024:4.0f} MB", *notes)
