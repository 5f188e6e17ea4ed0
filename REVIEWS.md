# Reviews
Bugs 1 to 5 have since been fixed. Bug 6 and the owner's items stay, and README.md gives each as a limit.

## 2027-01-08, at 89eab7e
Two bugs, and some gaps for the owner to decide on.

I tried about 900 random bursts (16 to 512 channels, rising and falling bands, part of the band, scattering tails, 8, 16 and 32 bits) and 1,500 random undelayed pulses and dips, with and without `--clean` and `--zero-dm`. I also tried hum, swells, steps, radar and dropouts, `--blank` with the filter, noise in 1 to 8 bits, skewed noise, 65,536 channels, extreme options, pipes, a link, and files that were cut short or doubled. Nothing panicked, and no search that I timed took over 10 s.

To repeat a case, build `burst`, and save this as add.py. It adds a formula in the sample `t` and the channel `c` to a generated recording, in standard deviations.

```python
import sys, struct
from math import *
data = bytearray(sys.stdin.buffer.read())
n = struct.unpack_from("<i", data, data.index(b"nchans") + 6)[0]
grid = memoryview(data)[data.index(b"HEADER_END") + 10:].cast("f")
power = eval("lambda t, c: " + sys.argv[1])
for i in range(len(grid)): grid[i] += power(i // n, i % n)
sys.stdout.buffer.write(data)
```

`GEN` stands for `burst generate - --channels 128 --channel-mhz 2`.

### Bug 1: a smooth pulse with no delay is listed as a strong burst, mostly with `--clean`
```sh
GEN --seconds 3 --seed 2 | python3 add.py '15*exp(-(c/34)**2-((t-1500)/30)**2)' | burst search - --clean
```
The recording holds only noise and one pulse. That's 50 ms wide at half height, fades away from the top of the band, and peaks at the same moment in every channel.

**Right answer:** local interference, as it is without `--clean`, or nothing. It has no delay (SPEC.md), and README.md limits false bursts to an S/N of about 11.

**What it did:** it blanked 3,259 samples as `spike`, and listed one candidate: a **burst at 1.432 s, DM 102.61, S/N 29.86**. Of seeds 1 to 20, 14 give a burst of S/N over 12, and none gives a burst without `--clean`. With `c/20`, it's 15 of 20, and seed 1 is at DM 305. It happens at the bottom of the band too.

A shorter pulse sometimes does it with no options. With `/10` in place of `/30`, seed 8 masks channels 0-40, and lists a burst at DM 47.62 and S/N 15.83. Seeds 13 and 17 give 13.38 and 12.99.

### Bug 2: with `--zero-dm`, a bright burst of large delay is listed twice
```sh
burst generate - --seconds 2 --pulse 0.5,500,1000,35 | burst search - --zero-dm
```
**Right answer:** one burst, as there is without the filter (rule 5). README.md allows doubles only for a few percent of wide bursts of small delay. This one is delayed by 417 ms, or 12 widths, and is narrower than `--max-width`.

**What it did:** it listed two bursts at DM 502: 0.501 s with S/N 877.42, and **0.534 s, 1 ms wide, with S/N 50.22**. That would pass for a real second component. Of seeds 1 to 20:

| `--pulse` | Listed more than once with the filter | Without |
|-|-|-|
| `0.5,500,1000,35` | 20 | 0 |
| `0.5,900,1000,35` | 16 | 0 |
| `0.5,500,300,40` | 17 | 0 |
| `0.5,500,100,36` | 9 | 0 |
| `0.5,500,50,36` | 4 | 0 |
| `0.5,500,50,35` | 1 | 1 (seed 18, a second burst of S/N 7.35) |

Bursts with an exponential tail do it too, and the extra one is then at another DM. In 128 channels, a tail of 30 ms at DM 500 and S/N 3,000 gave extra bursts for 10 seeds of 10, and for none without the filter.

### For the owner to decide
The first four follow from how TICKET.md or NOTES.md defines S/N, so I don't count them as bugs. But each goes against a reader's sense of rule 5 or 12, and README.md's limits give none of them.

1. **Strong hum still hides bursts under `--zero-dm`.** `GEN --pulse 2.5,300,12,4` with `3*sin(t*pi/10)` added gives no candidate, nor does a burst of S/N 30 under `10*sin(t*pi/10)`. Hum of 1 takes an S/N of 12.18 to 9.96. A wandering level does the same. The ticket says both that equal power hides no burst and that noise isn't measured again. Which comes first?
2. **Under `--zero-dm`, a bright burst hides a fainter one beside it.** `burst generate - --pulse 2.5,300,200,16 --pulse 2.55,300,20,16` gives both without the filter, the second at S/N 17.4. With it, the second is gone.
3. **A short dip hides a burst that crosses it.** `GEN --pulse 2.5,300,20,4` with `-50*(2540<=t<2544 and c<80)` gives no candidate, with no options, `--clean` or `--zero-dm`. Nothing is masked, blanked or listed to warn of it. `--blank 2.54-2.544` gives the burst at S/N 19.58. Is a dip interference, under rule 5?
4. **Blanking part of the band lets equal power through the filter.** `GEN` with `sin(t/1000)` gives nothing under `--zero-dm`. Adding `--blank 5-10:0-63` gives interference at DM 396 and S/N 16.71. I saw no false burst from this.

These are limits that README.md or NOTES.md already gives, and that lose a burst without warning:

5. **Saturation.** `GEN --pulse 2.5,300,12,4` with `600*(2530<=t<2680)` gives no candidate at all under `--zero-dm`.
6. **A spike in every channel beside an uneven one.** With its seed set to 12106, the test "a bright spike in most of the band hides no burst that crosses it in the rest" fails, with the burst lost. So a run that draws that seed fails too.
7. **The ends of a recording.** `GEN --pulse 9.85,300,50,4` gives no candidate, though over half of the burst was recorded.
8. **Wide bursts of small delay.** `GEN --pulse 2.5,30,30,32` is listed as interference.
9. **A file with no `nsamples` that's cut between spectra** is searched as a shorter one, with exit code 0.

## 2027-01-08, second review, at 031a991
Four more bugs. They and the owner's items are numbered on from those above, which I didn't try again.

I tried noise that changes with time, filled and lost data, bursts outside the range of DM, 700 pairs of bursts, pulsars, scintillating and drifting bursts, transmitters that switch on and off, bursts in 1 to 8 bits, band edges that are rounded almost flat, scattered NaNs, and `generate` through a link and to a pipe or a full disk. 600 single bursts in bands from 110 MHz to 8 GHz, with steep spectra, wide or comb-like masks and blanks, were each found once. 4,000 random small recordings with random options gave no panic and no search of over 10 s.

`GEN` is as above. Save this as set.py. It replaces each sample `x` with a formula.

```python
import sys, struct
data = bytearray(sys.stdin.buffer.read())
n = struct.unpack_from("<i", data, data.index(b"nchans") + 6)[0]
grid = memoryview(data)[data.index(b"HEADER_END") + 10:].cast("f")
power = eval("lambda x, t, c: " + sys.argv[1])
for i in range(len(grid)): grid[i] = power(grid[i], i // n, i % n)
sys.stdout.buffer.write(data)
```

### Bug 3: channels that are filled with their mean for most of a recording give hundreds of strong bursts
```sh
GEN | python3 set.py '100 if t>=2000 and c<32 else x' | burst search -
```
A quarter of the band is lost after 2 s, and filled with its mean, as a recorder or an earlier flagging step may do. The rest is plain noise.

**Right answer:** no candidates, as with `--blank 2-10:0-31`. README.md says that noise alone gives none, and limits false bursts to an S/N of about 11.

**What it did:** it masked only 11 of those channels, and listed **747 bursts, at up to S/N 749**. That took about 15 s, against under 1 s with the blank. Seeds 2 to 4 give 307 to 411 bursts. A real burst (`--pulse 1,300,15,4`) is one of 685, at DM 289 and S/N 668. Of seeds 1 to 4:

| Formula | Bursts | Highest S/N | With `--clean` |
|-|-|-|-|
| `100 if t>=2000 and c<32 else x` | 307 to 747 | 749 | 641 for seed 1, and none for the others |
| `100 if t>=2000 else x` | 844 to 1,039 | 2,337 | much the same |
| `0 if t>=2000 else x-100` | the same | 2,337 | none |
| `100 if t>=3000 else x` | 40 to 59 | 10.78 | the same |
| `100 if t>=4000 else x` | 9 to 17 | 9.33 | the same |

It was milder in 60 s. Filling after 12 s gave 4 candidates for a quarter of the band, and 676 at up to S/N 13.74 for all of it.

### Bug 4: a stretch of louder noise is listed as many bursts, above all under `--zero-dm`
```sh
GEN | python3 set.py 'x*5 if 5000<=t<5100 else x' | burst search - --zero-dm
```
The power is five times as high in every channel for 0.1 s, and so is its noise. That's what a jump in gain, or a noise-like source that fills the band, does in a radiometer. Nothing is delayed.

**Right answer:** local interference, as it is without the filter, or nothing. README.md says that noise on top of wide interference is only occasionally a burst, with an S/N of up to about 11.

**What it did:** it listed **21 bursts, the first at DM 117 and S/N 19.58**, and no interference to warn of them. Seeds 2 to 4 give 15 to 28, at up to S/N 22.58, and `--clean` doesn't help. `x*3 if 5000<=t<6000 else x` gives 74 to 124.

It happens with no options if the level is held steady. `100+(x-100)*3 if 5000<=t<6000 else x` gives 116 to 125 bursts at up to S/N 15.16, and `*2` gives about 30.

### Bug 5: a burst swallows a separate one that follows it
```sh
burst generate - --seconds 2 --pulse 0.5,400,100,32 --pulse 0.556,400,30,16 | burst search -
```
In every channel, 24 ms of plain noise lie between the two.

**Right answer:** two bursts (rule 5). Alone, the second has an S/N of 28.35. NOTES.md says that a candidate covers only as far as its own power reaches, and no limit in README.md fits.

**What it did:** it listed **one burst, 32 ms wide at 0.500 s**, for 10 seeds of 10. The second is lost even at S/N 70, and is listed if it comes 8 ms later. A 60 ms burst swallows one that begins 48 ms after its end (`--pulse 0.5,400,100,60 --pulse 0.608,400,30,16`), and a 16 ms one does so across 8 ms. In the random pairs, fainter bursts just before a bright one were lost too.

### Bug 6: a bright burst outside the range of DM is listed as several
```sh
burst generate - --seconds 5 --pulse 1,2000,1000,4 | burst search -
```
**Right answer:** one candidate at most. NOTES.md says that if no trial fits a pulse whole, its candidate covers the track that does, "at any delay". Real bursts do pass the default `--max-dm` of 1,000.

**What it did:** it listed **five bursts, at 1.009, 1.217, 1.467, 1.733 and 1.724 s, with S/N 20 to 37**. Four are at DM 977 to 999, so they'd pass for a repeating source inside the range. Of seeds 1 to 10:

| `--pulse` | Options | Bursts listed |
|-|-|-|
| `1,1300,300,4` | | 2 or 3, every time |
| `1,1500,1000,4` | | 3, every time (seed 1 gives one with `--max-dm 2000`) |
| `1,2600,1000,4` | | 6 or 7 |
| `1,560,1000,4` | `--max-dm 200` | 2, every time |

It happens below the range too. `--pulse 1,300,300,4` with `--min-dm 600` gives interference and two bursts, at DM 606 and 802, both before the pulse arrives.

### For the owner to decide
10. **A second `--mask` replaces the first, without warning.** `--mask 0-127 --mask 200` masks only channel 200, and searches the others. `--blank` adds up when it's repeated, so a user may expect the same.
11. **A range of DM that doesn't fit in the recording isn't refused.** `--min-dm 2500 --max-dm 3000` on 2 s of the default band tries only DM 0, finds nothing, and exits with 0. The `Searched` line is the only sign.
12. **A scintillating burst masks its own brightest channels.** With an exponentially distributed strength in each of 256 channels, a burst of S/N 15 masks none, one of 60 masks 6 to 10, and one of 200 masks 5 to 20. It was still found each time. Does such a burst "fill" its channels, under rule 9?
13. **A bright burst in under eight channels can be lost,** as README.md allows. One of 9 standard deviations a sample in five of 128 channels got three of them masked as spiky, and gave no candidate.
