#!/usr/bin/env python3
# Radar may cost at most five times the time and memory of a quiet recording.
import subprocess
from timing import PROGRAM, rows_of, timed_search

GRID = "--channels 1024 --channel-mhz 0.25 --sample-ms 0.25 --seconds 5".split()
TIMES = [round(0.05 + 0.1 * index, 2) for index in range(50)]


def generate(pulses):
    options = [word for pulse in pulses for word in ("--pulse", pulse)]
    subprocess.check_call([PROGRAM, "generate", "sky.fil", *GRID, *options])


generate([])
_, quiet_seconds, quiet_memory = timed_search()
generate([f"{time},0,2000,1" for time in TIMES] + ["2,300,12,1"])
lines, seconds, memory = timed_search()
assert memory <= 5 * quiet_memory, (memory, quiet_memory)
assert seconds <= 5 * quiet_seconds, (seconds, quiet_seconds)

*spikes, burst = rows_of(lines)
assert sorted(float(row[1]) for row in spikes) == TIMES, spikes
assert all(row[-1] == "interference" and abs(float(row[4]) - 2000) < 20 for row in spikes), spikes
assert burst[-1] == "burst" and abs(float(burst[2]) - 300) < 1, burst
