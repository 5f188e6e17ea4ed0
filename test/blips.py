#!/usr/bin/env python3
# With --clean, two blips or one dropout a second may cost at most twice the time and memory of a
# quiet recording, and none of its faint bursts.
import random, struct, subprocess
from timing import PROGRAM, rows_of, timed_search

SECONDS, CHANNELS = 60, 256
BURSTS = [2.1 + 5.8 * index for index in range(10)]


def generate(pulses):
    options = [word for time in pulses for word in ("--pulse", f"{time:.1f},300,12,4")]
    subprocess.check_call([PROGRAM, "generate", "sky.fil", "--seconds", str(SECONDS), *options])


# Each change is a time in samples, the first channel, and the powers from there on.
def spoil(changes):
    with open("sky.fil", "r+b") as file:
        start = file.read(1000).index(b"HEADER_END") + len("HEADER_END")
        for time, channel, powers in changes:
            file.seek(start + 4 * (time * CHANNELS + channel))
            file.write(struct.pack(f"<{len(powers)}f", *powers))


generate([])
_, quiet_seconds, quiet_memory = timed_search()


def check(changes, blanked):
    generate(BURSTS)
    spoil(changes)
    lines, seconds, memory = timed_search("--clean")
    assert lines[1] == "Masked     nothing" and lines[2].endswith(blanked), lines
    rows = rows_of(lines)
    assert sorted(round(float(row[1]), 1) for row in rows) == [round(t, 1) for t in BURSTS], lines
    assert all(row[-1] == "burst" for row in rows), lines
    assert seconds <= 2 * quiet_seconds, (seconds, quiet_seconds)
    assert memory <= 2 * quiet_memory, (memory, quiet_memory)


# The power is about 100, and its noise is 1.
rng = random.Random(1)
times = [rng.randrange(1000 * SECONDS) for _ in range(2 * SECONDS)]
check([(time, rng.randrange(250), [130] * rng.randint(1, 4)) for time in times], " (spike)")
check([(time, 90, [112, 112]) for time in times], " (spike)")

lost = [(1000 * second + 400, 0, [0] * 10 * CHANNELS) for second in range(SECONDS)]
check(
    lost + [(30_000, 0, [float("nan")] * CHANNELS)],
    " 256 samples (invalid), 153,600 samples (dropout)",
)
