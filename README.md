# Radio Burst Search

`burst` searches radio telescope data for faint pulses that arrive later at lower frequencies. It masks noisy channels, undoes a range of trial delays, scans each sum with several pulse widths, and merges related detections into ranked candidates.

## Running it
Build it, make a recording with a burst, an undelayed spike and four noisy channels, and search that:

```sh
stet build -o tmp/burst
tmp/burst generate tmp/sky.fil --pulse 2.5,300,15,4 --pulse 6,0,40,2 --noisy 40-43
tmp/burst search tmp/sky.fil
```
```text
Recording  10 s, 256 channels from 1245 to 1500 MHz
Masked     40-43 (noisy)
Searched   662 trial delays, up to DM 1000.37
Found      2 candidates from 487 detections

Rank  Arrival (s)      DM  Width (ms)    S/N  Detections  Label
   1     6.000000    0.00       2.000  40.41         356  local interference
   2     2.500000  300.23       4.000  14.14         131  burst
```

*Arrival* is when the pulse begins in the recording's highest channel. *DM*, the dispersion measure in pc/cm³, is the delay strength: a pulse is 4148.808 × DM / f² seconds late at f MHz. *S/N* is the signal-to-noise ratio.

`search` reads a SIGPROC filterbank file of 2 to 65,536 channels, with unsigned samples of 1, 2, 4, 8 or 16 bits, or 32-bit floats.

| Option | Default | Meaning |
|-|-|-|
| `--min-dm`, `--max-dm` | 0, 1000 | The range of trial delays. No delay is always tried too. |
| `--max-width` | 64 | Tries widths of 1, 2, 4 and so on, up to this many samples. |
| `--threshold` | 7 | The least S/N of a detection. |
| `--mask` | | More channels to mask, such as `7,40-43`, counted from 0 in the file's order. |
| `--json` | | Prints JSON, with each candidate's detections. |

`generate` plants a pulse for each `--pulse SECONDS,DM,SNR,WIDTH_MS`. Its `--help` lists the options for the grid and the seed.

Both take `-` in place of the file. They exit with 0 whether or not anything is found, 2 for bad options or input, and 3 if the output can't be written.

On four cores, a minute of 1,024 channels at 0.25 ms (1 GB) takes about 35 s for 2,948 trial delays, and 1.5 GB of memory. A threshold far below 3 turns noise into millions of detections, and merging those takes many minutes.

## What's masked
**Noisy channels.** A smooth change in noise across the band is gain, and a sharp step up and back down is interference. A block of channels with four or more times the noise of those around it is masked whole, in the middle of the band or at an edge, as long as the blocks together fill no more than a third of the band. So is a channel with over twice the median noise of those within 32, or within 24 if there are fewer than 96 channels. With 64 or more channels, nothing is masked for gain that slopes by a factor of ten, or rolls off to a tenth over the outer tenths.

- A step is a factor of 2.7 from one unmasked channel to the next. A wide block with gentler edges counts as gain, and so does one that's wider than a third of the band.
- Where the gain falls steeply under blocks, a part that's no longer a step above the quiet channels beyond it may be kept.
- Ordinary channels count as a block if weak ones cut them off, and are at least half as many.

**Spiky channels.** A swing that's shared by adjacent channels, and is later at lower frequencies, is a pulse. Any other is a spike. A channel is masked if its largest swing is over twice the median of those within 32, and is a spike. If it's a pulse, the next highest is judged too. So a dispersed pulse that fills eight or more adjacent channels masks none of them, however bright it is. An undelayed spike that stands out in up to half of the unmasked band is masked whole. A wider one is left to be listed as local interference, and so is one that fills most of those nearby channels and reaches an S/N of 70 in one sample.

- Noise may hide a pulse in a channel or two, so six of eight adjacent channels are enough, or four if the rest are masked. A narrower pulse counts as a spike.
- A pulse that's delayed by less than about two samples across its own channels may count as undelayed. Under 6 standard deviations a sample, it may need four or five. One that takes longer than the recording to cross the band may count as a spike.
- An undelayed spike of under about 8 standard deviations a sample may be left in the search. If it's in part of the band, noise sometimes gives it a delay, and it's then listed as a weak burst.
- A pulse that lasts over an eighth of the recording, or of 2,048 samples in a longer one, may count as noise.

## What's proved
- **Masked samples never contribute.** A detection's total is exactly the sum of its window over unmasked channels, each of which is scaled from its own samples alone. A channel that the search is asked to mask isn't among them.
- **Nothing wraps around.** In every channel, that window lies inside the recording.
- **Each detection belongs to exactly one candidate** after merging, which adds none, and ranks the candidates strongest first.
- **A candidate whose strongest detection has no delay is labeled as local interference,** even in a tie. One that's delayed by more than its width, and has no undelayed detection, is labeled as a burst. No delay is always among the trials.
- A search changes no file.

## What's only tested
- That pulses are found, once each and at the right time, DM and S/N, and that noise alone gives no candidates.
- Which channels are masked, with all of the rules and limits above, and how they're scaled, each channel's share of the delay, and which detections are merged.
- Reading options and files, refusing damaged ones, generating recordings, and printing the table and JSON.

Most indexes and arithmetic are checked at run time, where the compiler can't show them safe.
