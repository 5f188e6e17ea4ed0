#!/usr/bin/env python3
# Searches files that are written here, with none of the program's code. Like a telescope's, they
# have skewed noise, uneven gain, a drifting baseline and coarse samples, and their band rises.
import json, math, os, random, struct, subprocess

CHANNELS, LENGTH, SAMPLE_SECONDS = 128, 12_000, 0.0005
FREQUENCIES = [600.0 + 1.5 * channel for channel in range(CHANNELS)]
BURST_SECONDS, BURST_DM, SPIKE_SECONDS = 2.0, 150.0, 2.3


def string(text):
    return struct.pack("<i", len(text)) + text.encode()


def header(bits):
    fields = [("nchans", "<i", CHANNELS), ("nbits", "<i", bits), ("tstart", "<d", 61_000.5),
              ("fch1", "<d", 600.0), ("foff", "<d", 1.5), ("tsamp", "<d", SAMPLE_SECONDS)]
    body = b"".join(string(name) + struct.pack(kind, value) for name, kind, value in fields)
    return string("HEADER_START") + body + string("HEADER_END")


# Returns a channel's power in standard deviations.
def channel_power(rng, mhz):
    power = [(rng.gammavariate(4, 1) - 4) / 2 + time / LENGTH - 0.5 for time in range(LENGTH)]
    delay = 4.1488e3 * BURST_DM * (mhz**-2 - FREQUENCIES[-1] ** -2)
    start = round((BURST_SECONDS + delay) / SAMPLE_SECONDS)
    for age in range(60):
        power[start + age] += math.exp(-age / 6)
    power[round(SPIKE_SECONDS / SAMPLE_SECONDS)] += 4
    return power


def pack(samples, bits):
    samples = [min(max(round(sample), 0), 2**bits - 1) for sample in samples]
    if bits == 16:
        return struct.pack(f"<{len(samples)}H", *samples)
    per_byte = 8 // bits
    return bytes(sum(samples[at + place] << place * bits for place in range(per_byte))
                 for at in range(0, len(samples), per_byte))


rng = random.Random(1)
grid = [channel_power(rng, mhz) for mhz in FREQUENCIES]
grid[17] = [0.0] * LENGTH
gains = [0.6 + 0.4 * math.sin(math.pi * channel / CHANNELS) for channel in range(CHANNELS)]

for bits, mean, sigma in [(2, 1.5, 1), (8, 80, 12), (16, 9000, 700)]:
    samples = [mean + sigma * gain * power
               for spectrum in zip(*grid) for gain, power in zip(gains, spectrum)]
    output = subprocess.check_output(
        [os.environ["PROGRAM"], "search", "-", "--json", "--max-dm", "300"],
        input=header(bits) + pack(samples, bits))
    report = json.loads(output)
    assert report["masked"] == [{"channel": 17, "reason": "dead"}], (bits, report["masked"])

    found = [{**candidate, "detections": None} for candidate in report["candidates"]]
    assert [candidate["label"] for candidate in found] == ["interference", "burst"], (bits, found)
    spike, burst = found
    assert (spike["arrival_seconds"], spike["dm"]) == (SPIKE_SECONDS, 0), (bits, spike)
    assert abs(burst["arrival_seconds"] - BURST_SECONDS) < 0.002, (bits, burst)
    assert abs(burst["dm"] - BURST_DM) < 1, (bits, burst)
