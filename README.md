# Radio Burst Search

`burst` searches radio telescope data for faint pulses that arrive later at lower frequencies. It masks noisy channels, undoes a range of trial delays, scans each sum with several pulse widths, and merges related detections into ranked candidates.

## Running it
Build it, make a recording with a burst, an undelayed spike and four noisy channels, and search that:

```sh
stet build -o tmp/burst
tmp/burst generate tmp/sky.fil --pulse 2.5,300,15,4 --pulse 6,0,40,2 --noisy 40-43
tmp/burst search tmp/sky.fil
```
```text
Recording  10 s, 256 channels from 1245 to 1500 MHz
Masked     40-43 (noisy)
Searched   662 trial delays, up to DM 1000.37
Found      2 candidates from 487 detections

Rank  Arrival (s)      DM  Width (ms)    S/N  Detections  Label
   1     6.000000    0.00       2.000  40.41         356  local interference
   2     2.500000  300.23       4.000  14.14         131  burst
```

*Arrival* is when the pulse begins in the recording's highest channel. *DM*, the dispersion measure in pc/cm³, is the delay strength: a pulse is 4148.808 × DM / f² seconds late at f MHz. *S/N* is the signal-to-noise ratio.

`search` reads a SIGPROC filterbank file of 2 to 65,536 channels, with unsigned samples of 1, 2, 4, 8 or 16 bits, or 32-bit floats.

| Option | Default | Meaning |
|-|-|-|
| `--min-dm`, `--max-dm` | 0, 1000 | The range of trial delays. No delay is always tried too. |
| `--max-width` | 64 | Tries widths of 1, 2, 4 and so on, up to this many samples. |
| `--threshold` | 7 | The least S/N of a detection. |
| `--mask` | | More channels to mask, such as `7,40-43`, counted from 0 in the file's order. |
| `--json` | | Prints JSON, with each candidate's detections. |

`generate` plants a pulse for each `--pulse SECONDS,DM,SNR,WIDTH_MS`. Its `--help` lists the options for the grid and the seed.

Both take `-` in place of the file. They exit with 0 whether or not anything is found, 2 for bad options or input, and 3 if the output can't be written.

On four cores, a minute of 1,024 channels at 0.25 ms (1 GB) takes about 35 s for 2,948 trial delays, and 1.5 GB of memory. A threshold far below 3 turns noise into millions of detections, and so does each very bright spike. Merging those can take many minutes, and gigabytes of memory.

## What's masked
**Noisy channels.** A smooth change in noise across the band is gain, and a sharp step up and back down is interference. A block of channels with four or more times the noise of those around it is masked whole, in the middle of the band or at an edge, as long as the blocks together fill no more than a third of the band. So is a channel with over twice the median noise of those within 32, or within 24 if there are fewer than 96 channels. With 64 or more channels, nothing is masked for gain that slopes by a factor of ten, or rolls off to a tenth over the outer tenths.

- A step is a factor of 2.7 from one unmasked channel to the next. A wide block with gentler edges counts as gain, and so does one that's wider than a third of the band.
- Where the gain falls steeply under blocks, a part that's no longer a step above the quiet channels beyond it may be kept.
- Ordinary channels count as a block if weak ones cut them off, and are at least half as many.
- Frequent bright pulses count as noise, unless the same train comes later at lower frequencies, as a pulsar's does. They may count anyway if they're delayed by less than about two samples across their channels, or fall in over a quarter of the recording's stretches of 16 samples.

**Spiky channels.** A swing that's shared by adjacent channels, and is later at lower frequencies, is a pulse. Any other is a spike. A channel is masked if its largest swing is over twice the median of those within 32, and is a spike. If it's a pulse, the next highest is judged too. So a dispersed pulse that fills eight or more adjacent channels masks none of them, however bright it is. An undelayed spike that stands out in up to half of the unmasked band is masked whole. A wider one is left to be listed as local interference, and so is one that fills most of those nearby channels and reaches an S/N of 70 in one sample.

- Noise may hide a pulse in a channel or two, so six of eight adjacent channels are enough, or four if the rest are masked. A narrower pulse counts as a spike.
- A pulse that's delayed by less than about two samples across its own channels may count as undelayed. Under 6 standard deviations a sample, it may need four or five. One that takes longer than the recording to cross the band may count as a spike.
- An undelayed spike may be left in the search if it's under about 8 standard deviations a sample, or its neighbors have large swings of their own. It's then listed as local interference. But if it's faint and in part of the band, noise sometimes gives it a delay, and it's listed as a weak burst.
- A pulse that lasts over an eighth of the recording, or of 2,048 samples in a longer one, may count as noise.

## What's proved
These hold for every search that finishes. A *window* is a stretch of time at one trial delay and width.

**Detections**
- **Masked samples never contribute.** A detection's total is exactly the sum of its window over all of the unmasked channels, each of which is counted once, and scaled from its own samples alone.
- **Nothing wraps around.** In every channel, that window lies inside the recording.
- Its S/N is that total divided by the noise of as many independent samples, each rounded down, and it reaches the threshold. That scaling gives a channel the right noise is only tested.
- **No window is missed.** If one reaches the threshold, some candidate has a detection of the same delay and width that's at least as strong, and less than four widths away.
- No delay is always tried, and so are both ends of the range of delays, as far as they fit in the recording. Widths go from 1 to `--max-width`, or the recording's length, at most doubling each time. The spacing of the delays, and how a DM becomes one, are only tested.

**Candidates**
- **Each detection belongs to exactly one candidate,** and candidates hold nothing else. They're ranked strongest first, and each has an S/N from the threshold up to its peak's.
- Each of a candidate's detections overlaps or adjoins its peak's run of windows in some channel. Where a run begins and ends, and which of those that touch it are merged, are only tested. So it isn't proved that one pulse never swallows another.
- **A candidate whose strongest detection has no delay is labeled as local interference,** even in a tie. If the strongest window of the whole search has no delay and reaches the threshold, there's a first candidate, with that label. One that's delayed by more than its width, and has no undelayed detection, is labeled as a burst, unless a check of its own samples finds the delay false.
- That check is only tested, and so is what becomes of the rest of an undelayed pulse. Noise on top of one is occasionally listed as a faint burst (see NOTES.md).

**The mask**
- A channel that's listed by `--mask`, or has a sample that isn't finite, is masked for that reason. Any other is masked just if it's found dead, noisy or spiky. The search then goes ahead unless fewer than two are left.
- **Under even gain, just the loud channels are noisy,** in blocks of any number and shape. That's when two thirds of the channels have noise from some floor to 1.4 times it, and each of the rest is already masked or has at least four times it. The floor may be from 1e-40 to 1e40, and noise up to 1e50. Noise is judged twice, between frequent pulses and with those that aren't delayed counted in, and a channel is noisy if either says so. Telling whether they're delayed is only tested.
- Nothing is spiky unless one channel's largest swing is over twice another's.
- A channel is spiky only if its largest swing is over twice the median of those within 32, given that they're from 0 to 1e50. Such a channel is kept only if that swing is a delayed pulse, and is then masked only for a second one that's a lone spike. This needs two unmasked channels, and leaves out a band in which adjacent channels share a large swing with little or no delay. Telling a pulse from a spike is only tested.

**Input and output**
- A file is accepted only if its data is a whole number of spectra, and as many as its header declares, if it does. The channels, frequencies and sample format are the header's.
- The search gets the options that were read, and the report is of its findings. That has each candidate with its own rank, label, S/N and detections, and its peak's time, DM and width. It lists just the masked channels, each with its reason. Converting samples to seconds and DM is only tested.
- A search changes no file.

## What's only tested
Besides what's named above:
- That planted pulses are found, once each and at the right time, DM and S/N, however bright they are, and that noise alone gives no candidates.
- How a channel's baseline, noise and swings are measured, the rest of the mask's rules and limits, and each channel's share of the delay.
- Parsing options and headers, accepting good files, unpacking samples, generating recordings, and printing the table and JSON.

Most indexes and arithmetic are checked at run time, where the compiler can't show them safe.
