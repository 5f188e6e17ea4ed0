#!/usr/bin/env python3
# Noise that stops or gets louder gives no burst, and leaves a real one its S/N.
import array, os, subprocess

PROGRAM = os.environ["PROGRAM"]
ORDINARY = "--channels 128 --channel-mhz 2 --pulse 1,300,15,4"


def generate(options):
    made = subprocess.check_output([PROGRAM, "generate", "-", *options.split()])
    start = made.index(b"HEADER_END") + len("HEADER_END")
    return made[:start], array.array("f", made[start:])


def bursts(header, grid, *options):
    table = subprocess.check_output([PROGRAM, "search", "-", *options], input=header + bytes(grid))
    assert b"Masked     nothing" in table, table
    rows = [line.split() for line in table.decode().splitlines()]
    return [(row[1], float(row[4])) for row in rows if row[-1:] == ["burst"]]


def change(grid, channels, times, changed):
    span = slice(channels * times.start, channels * times.stop)
    grid[span] = array.array("f", map(changed, grid[span]))


def check_same(found, expected):
    assert len(found) == len(expected) == 1, (found, expected)
    assert found[0][0] == expected[0][0] and abs(found[0][1] - expected[0][1]) < 0.3, found


# A quarter of the band is filled with its mean from 2 s on.
header, grid = generate(ORDINARY)
for time in range(2000, 10000):
    grid[128 * time : 128 * time + 32] = array.array("f", [100] * 32)
assert bursts(header, grid) == bursts(header, grid, "--blank", "2-10:0-31") != []

# The power jumps fivefold for 0.1 s, or the noise is three times as loud for 1 s.
for times, changed, options in [
    (range(5000, 5100), lambda power: 5 * power, ["--zero-dm"]),
    (range(5000, 6000), lambda power: 3 * power - 200, []),
]:
    header, grid = generate(ORDINARY)
    steady = bursts(header, grid, *options)
    change(grid, 128, times, changed)
    check_same(bursts(header, grid, *options), steady)

# A very long recording has both.
header, grid = generate("--channels 16 --channel-mhz 16 --seconds 2000 --pulse 1999,25,30,2")
steady = bursts(header, grid)
change(grid, 16, range(100_000, 200_000), lambda power: 2 * power - 100)
grid[16 * 500_000 : 16 * 1_900_000] = array.array("f", [100]) * (16 * 1_400_000)
check_same(bursts(header, grid), steady)
