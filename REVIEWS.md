# Reviews

## 2027-01-08, at 89eab7e
Two bugs, and some gaps for the owner to decide on.

I tried about 900 random bursts (16 to 512 channels, rising and falling bands, part of the band, scattering tails, 8, 16 and 32 bits) and 1,500 random undelayed pulses and dips, with and without `--clean` and `--zero-dm`. I also tried hum, swells, steps, radar and dropouts, `--blank` with the filter, noise in 1 to 8 bits, skewed noise, 65,536 channels, extreme options, pipes, a link, and files that were cut short or doubled. Nothing panicked, and no search that I timed took over 10 s.

To repeat a case, build `burst`, and save this as add.py. It adds a formula in the sample `t` and the channel `c` to a generated recording, in standard deviations.

```python
import sys, struct
from math import *
data = bytearray(sys.stdin.buffer.read())
n = struct.unpack_from("<i", data, data.index(b"nchans") + 6)[0]
grid = memoryview(data)[data.index(b"HEADER_END") + 10:].cast("f")
power = eval("lambda t, c: " + sys.argv[1])
for i in range(len(grid)): grid[i] += power(i // n, i % n)
sys.stdout.buffer.write(data)
```

`GEN` stands for `burst generate - --channels 128 --channel-mhz 2`.

### Bug 1: a smooth pulse with no delay is listed as a strong burst, mostly with `--clean`
```sh
GEN --seconds 3 --seed 2 | python3 add.py '15*exp(-(c/34)**2-((t-1500)/30)**2)' | burst search - --clean
```
The recording holds only noise and one pulse. That's 50 ms wide at half height, fades away from the top of the band, and peaks at the same moment in every channel.

**Right answer:** local interference, as it is without `--clean`, or nothing. It has no delay (SPEC.md), and README.md limits false bursts to an S/N of about 11.

**What it did:** it blanked 3,259 samples as `spike`, and listed one candidate: a **burst at 1.432 s, DM 102.61, S/N 29.86**. Of seeds 1 to 20, 14 give a burst of S/N over 12, and none gives a burst without `--clean`. With `c/20`, it's 15 of 20, and seed 1 is at DM 305. It happens at the bottom of the band too.

A shorter pulse sometimes does it with no options. With `/10` in place of `/30`, seed 8 masks channels 0-40, and lists a burst at DM 47.62 and S/N 15.83. Seeds 13 and 17 give 13.38 and 12.99.

### Bug 2: with `--zero-dm`, a bright burst of large delay is listed twice
```sh
burst generate - --seconds 2 --pulse 0.5,500,1000,35 | burst search - --zero-dm
```
**Right answer:** one burst, as there is without the filter (rule 5). README.md allows doubles only for a few percent of wide bursts of small delay. This one is delayed by 417 ms, or 12 widths, and is narrower than `--max-width`.

**What it did:** it listed two bursts at DM 502: 0.501 s with S/N 877.42, and **0.534 s, 1 ms wide, with S/N 50.22**. That would pass for a real second component. Of seeds 1 to 20:

| `--pulse` | Listed more than once with the filter | Without |
|-|-|-|
| `0.5,500,1000,35` | 20 | 0 |
| `0.5,900,1000,35` | 16 | 0 |
| `0.5,500,300,40` | 17 | 0 |
| `0.5,500,100,36` | 9 | 0 |
| `0.5,500,50,36` | 4 | 0 |
| `0.5,500,50,35` | 1 | 1 (seed 18, a second burst of S/N 7.35) |

Bursts with an exponential tail do it too, and the extra one is then at another DM. In 128 channels, a tail of 30 ms at DM 500 and S/N 3,000 gave extra bursts for 10 seeds of 10, and for none without the filter.

### For the owner to decide
The first four follow from how TICKET.md or NOTES.md defines S/N, so I don't count them as bugs. But each goes against a reader's sense of rule 5 or 12, and README.md's limits give none of them.

1. **Strong hum still hides bursts under `--zero-dm`.** `GEN --pulse 2.5,300,12,4` with `3*sin(t*pi/10)` added gives no candidate, nor does a burst of S/N 30 under `10*sin(t*pi/10)`. Hum of 1 takes an S/N of 12.18 to 9.96. A wandering level does the same. The ticket says both that equal power hides no burst and that noise isn't measured again. Which comes first?
2. **Under `--zero-dm`, a bright burst hides a fainter one beside it.** `burst generate - --pulse 2.5,300,200,16 --pulse 2.55,300,20,16` gives both without the filter, the second at S/N 17.4. With it, the second is gone.
3. **A short dip hides a burst that crosses it.** `GEN --pulse 2.5,300,20,4` with `-50*(2540<=t<2544 and c<80)` gives no candidate, with no options, `--clean` or `--zero-dm`. Nothing is masked, blanked or listed to warn of it. `--blank 2.54-2.544` gives the burst at S/N 19.58. Is a dip interference, under rule 5?
4. **Blanking part of the band lets equal power through the filter.** `GEN` with `sin(t/1000)` gives nothing under `--zero-dm`. Adding `--blank 5-10:0-63` gives interference at DM 396 and S/N 16.71. I saw no false burst from this.

These are limits that README.md or NOTES.md already gives, and that lose a burst without warning:

5. **Saturation.** `GEN --pulse 2.5,300,12,4` with `600*(2530<=t<2680)` gives no candidate at all under `--zero-dm`.
6. **A spike in every channel beside an uneven one.** With its seed set to 12106, the test "a bright spike in most of the band hides no burst that crosses it in the rest" fails, with the burst lost. So a run that draws that seed fails too.
7. **The ends of a recording.** `GEN --pulse 9.85,300,50,4` gives no candidate, though over half of the burst was recorded.
8. **Wide bursts of small delay.** `GEN --pulse 2.5,30,30,32` is listed as interference.
9. **A file with no `nsamples` that's cut between spectra** is searched as a shorter one, with exit code 0.
