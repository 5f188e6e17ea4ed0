#!/usr/bin/env python3
# --zero-dm finds a faint burst under a wandering level, hum and radar, and costs little.
import array, math, subprocess
from timing import PROGRAM, rows_of, timed_search

SECONDS = 10


# `extra` gives the standard deviations to add at a time in seconds, in the first `count` channels.
def generate(channels, extra, count):
    grid = f"--channels {channels} --channel-mhz {256 / channels} --seconds {SECONDS}".split()
    subprocess.check_call([PROGRAM, "generate", "sky.fil", *grid, "--pulse", "4.02,300,12,4"])
    with open("sky.fil", "r+b") as file:
        start = file.read(1000).index(b"HEADER_END") + len("HEADER_END")
        for time in range(1000 * SECONDS):
            if height := extra(time / 1000):
                file.seek(start + 4 * channels * time)
                powers = array.array("f", file.read(4 * count))
                file.seek(start + 4 * channels * time)
                file.write(array.array("f", [power + height for power in powers]))


def check_burst(rows):
    bursts = [row for row in rows if row[-1] == "burst"]
    assert len(bursts) == 1, bursts
    assert abs(float(bursts[0][1]) - 4.02) < 0.003 and abs(float(bursts[0][2]) - 300) < 5, bursts


# Each of these fills the list with interference, unless the filter takes it out.
def wander(seconds):
    return 0.3 * (math.sin(7 * seconds) + math.sin(23 * seconds))


def hum(seconds):
    return 0.3 * math.sqrt(2) * math.sin(2 * math.pi * 50 * seconds)


for common in wander, hum:
    generate(128, common, 128)
    assert len(rows_of(timed_search()[0])) > 20
    rows = rows_of(timed_search("--zero-dm")[0])
    assert len(rows) == 1, rows
    check_burst(rows)

# Ten radar pulses a second, in three quarters of the band, are each listed once. The fainter ones
# aren't spared, and cost a second search.
for height, pulses, most in (0, 0, 1.5), (7, 100, 3), (100, 100, 2):
    generate(1024, lambda seconds: height * (round(1000 * seconds) % 100 == 50), 768)
    _, plain_seconds, plain_memory = timed_search()
    lines, seconds, memory = timed_search("--zero-dm")
    rows = rows_of(lines)
    assert len(rows) == pulses + 1, rows
    check_burst(rows)
    assert seconds <= most * plain_seconds, (height, seconds, plain_seconds)
    assert memory <= 1.5 * plain_memory, (height, memory, plain_memory)
