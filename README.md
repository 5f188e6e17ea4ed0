# Radio Burst Search

`burst` is a command that looks for short bursts of radio waves from space in a telescope's recording.

A recording is a grid of power. Each of its *channels* is one frequency, and has one *sample* for each moment. Gas between the stars delays low frequencies more than high ones, so a pulse from far away comes later in each channel than in the one above. A pulse from the Earth, such as radar, reaches every channel at once.

The search uses that difference. It leaves out bad channels, undoes each of many trial delays, adds up the channels, and looks for pulses of several widths in each sum. It then lists the pulses that it found, strongest first, and labels each as a burst or as local interference.

## Run a search
These commands build the program, make up a recording, and search it. The recording has a burst at 2.5 s, an undelayed spike at 6 s, and four noisy channels.

```sh
stet build -o tmp/burst
tmp/burst generate tmp/sky.fil --pulse 2.5,300,15,4 --pulse 6,0,40,2 --noisy 40-43
tmp/burst search tmp/sky.fil
```
```text
Recording  10 s, 256 channels from 1245 to 1500 MHz
Masked     40-43 (noisy)
Searched   662 trial delays, up to DM 1000.37
Found      2 candidates from 487 detections

Rank  Arrival (s)      DM  Width (ms)    S/N  Detections  Label
   1     6.000000    0.00       2.000  40.41         356  local interference
   2     2.500000  300.23       4.000  14.14         131  burst
```

To search a recording of your own, give its SIGPROC filterbank file in place of `tmp/sky.fil`.

## Read the table
The first lines say what was searched. Here the program found that channels 40 to 43 were noisy, and *masked* them, which means that it left them out. Check the `Searched` line too, since delays that are too long for the recording aren't tried.

One pulse shows up at many delays and widths, and each of those is a *detection*. The detections of one pulse are merged into a *candidate*, which gets one row.

| Column | What it says |
|-|-|
| Rank | The strongest candidate is first. |
| Arrival | This is when the pulse begins in the recording's highest channel. |
| DM | The dispersion measure, in pc/cm³, is the strength of the delay, and 0 means none. A pulse is 4148.808 × DM / f² seconds late at f MHz. |
| Width | This is the trial width that fits the pulse best. |
| S/N | The signal-to-noise ratio says how far the pulse stands above the noise. By default it has to reach 7. |
| Detections | This many were merged into the candidate. |
| Label | A `burst` seems to be really delayed. `local interference` has no delay, or one that can't be told from none. |

So the second row is the burst that was planted, and the first is the spike. Be wary of a burst with an S/N under about 11, since noise on top of interference can give one.

## If the recording has interference
Start with no options, since dead, noisy and spiky channels are masked for you. Then add any of these that fit. They can be combined.

- **Use `--mask` when you know that some channels are bad throughout,** as when a transmitter sits in them. `--mask 7,200-209` leaves those channels out. Give them all in one list, because a second `--mask` replaces the first.
- **Use `--blank` when you know that some seconds are bad.** `--blank 5.9-6.1` *blanks* those seconds, which leaves out their samples and searches the rest. In the example, it removes the spike. `--blank 5.9-6.1:7,200-209` does so in those channels only.
- **Use `--clean` when brief faults cost you whole channels,** so that the `Masked` line lists many as `spiky` or `invalid`, or when lost data was written as zeros. It finds the bad samples, blanks them, and keeps the rest of their channels.
- **Use `--zero-dm` when power rises and falls in all channels together,** as mains hum does, and fills the list with interference. It takes from each sample the mean of all channels at that moment. In the example, that removes the spike too. It also weakens bursts, above all wide ones of small delay, so leave it off unless you need it.

## What you can rely on
The compiler proves these of every search that finishes:
- No detection sums a masked channel, and a blanked sample adds nothing to a sum.
- Shifted data never wraps around the end of the recording.
- Each detection belongs to exactly one candidate, and the strongest candidate comes first.
- A candidate whose strongest detection has no delay is labeled as local interference.
- `--zero-dm` changes no mask, blank or trial delay.

These are only tested, and hold within [limits](#limits-of-the-search):
- A burst is found, and listed once at the right time and DM.
- Noise alone gives no burst.
- Most other labels are right, including those of faint or wide bursts.
- Interference is masked or blanked, and bursts aren't.

[What's proved](#whats-proved) has the exact promises, and some more. The rest of this page is for reference.

## Commands and options
`search` reads a SIGPROC filterbank file of 2 to 65,536 channels, with unsigned samples of 1, 2, 4, 8 or 16 bits, or 32-bit floats.

| Option | Default | Meaning |
|-|-|-|
| `--min-dm`, `--max-dm` | 0, 1000 | The range of trial delays. No delay is always tried too. |
| `--max-width` | 64 | Tries widths of 1, 2, 4 and so on, up to this many samples. |
| `--threshold` | 7 | The least S/N of a detection. |
| `--mask` | | More channels to mask, such as `7,40-43`, counted from 0 in the file's order. A second `--mask` replaces the first. |
| `--blank` | | Seconds to leave out, such as `1.5-2`, or `1.5-2:7,40-43` for some channels. It may be repeated. |
| `--clean` | | Blanks invalid samples, dropouts and spikes, and keeps the rest of their channels. |
| `--zero-dm` | | Takes from each sample the mean of the channels at that moment. |
| `--json` | | Prints JSON, with each candidate's detections. |

`generate` plants a pulse for each `--pulse SECONDS,DM,SNR,WIDTH_MS`. As in a telescope, it's at least as wide as its delay between the two lowest channels. The command's `--help` lists the options for the grid and the seed.

Both take `-` in place of the file. They exit with 0 whether or not anything is found, 2 for bad options or input, and 3 if the output can't be written.

On four cores, a minute of 1,024 channels at 0.25 ms (1 GB) takes about 35 s for 2,948 trial delays, and 1.5 GB of memory. Ten bright radar pulses a second about double the time, and add little memory. A threshold far below 3 turns noise into millions of detections, and so do many very bright bursts, as from a pulsar. Merging those can take many minutes, and gigabytes of memory.

## What's masked
The `Masked` line gives each channel's reason:

| Reason | Meaning |
|-|-|
| `requested` | `--mask` lists it. |
| `blanked` | Blanking leaves it under 32 samples. |
| `invalid` | It has a sample that isn't finite. |
| `dead` | Its power never changes. |
| `noisy` | It has far more noise than the channels around it. |
| `spiky` | It has a large swing in power that's no part of a pulse from the sky. |

**Noisy channels.** A smooth change in noise across the band is gain, and a sharp step up and back down is interference. A block of channels with four or more times the noise of those around it is masked whole, in the middle of the band or at an edge, as long as the blocks together fill no more than a third of the band. So is a channel with over twice the median noise of those within 32, or within 24 if there are fewer than 96 channels. With 64 or more channels, nothing is masked for gain that slopes by a factor of ten, or rolls off to a tenth over the outer tenths. Channels with the noise that most of the band has are never noisy, so a notch filter costs none.

- A step is a factor of 2.7 from one unmasked channel to the next. A wide block with gentler edges counts as gain, and so does one that's wider than a third of the band.
- Where the gain falls steeply under blocks, a part that's no longer a step above the quiet channels beyond it may be kept.
- "Most of the band" is over half of the unmasked channels and a third of them all, within a factor of 1.4. If the gain is too uneven for that, ordinary channels count as a block when weak ones cut them off, and are at least half as many.
- Frequent bright pulses count as noise, unless the same train comes later at lower frequencies, as a pulsar's does. Such a train in eight or more adjacent channels masks none, if its period is at least 32 samples and its pulses fill at most a tenth of it. It may count as noise if it's faster or fuller, is delayed by less than about three samples across its channels, or is in a recording of under 256 samples. Noise costs a faint one a few channels in about one recording in a thousand.
- A fast transmitter whose pulses fit some delay from the sky as well may be kept.

**Spiky channels.** A swing that's shared by adjacent channels, and is later at lower frequencies, is a pulse. Any other is a spike. A channel is masked if its largest swing is over twice the median of those within 32, and is a spike. If it's a pulse, the next highest is judged too. So a dispersed pulse that fills eight or more adjacent channels masks none of them, however bright it is. An undelayed spike that stands out in up to half of the unmasked band is masked whole. A wider one is left to be listed as local interference, and so is one that fills most of those nearby channels and reaches an S/N of 70 in one sample. A spike of 20 standard deviations that no nearby channel shares masks its channel, whatever swings its neighbors have.

- To allow for noise, that last rule starts at 15 standard deviations. It leaves out dips. Among frequent wide pulses, one such spike in fifty or so lines up with them at some delay, and so counts as shared.
- Noise may hide a pulse in a channel or two, so six of eight adjacent channels are enough, or four if the rest are masked. A narrower pulse counts as a spike.
- A pulse that's delayed by less than about two samples across its own channels may count as undelayed. Under 6 standard deviations a sample, it may need four or five. One that takes longer than the recording to cross the band may count as a spike.
- An undelayed spike may be left in the search if it's under about 8 standard deviations a sample, or if its neighbors have large swings of their own, and it's under 20 or they share it. It's then listed as local interference. But if it's faint and in part of the band, noise sometimes gives it a delay, and it's listed as a weak burst.
- A pulse that lasts over an eighth of the recording, or of 2,048 samples in a longer one, may count as noise.

## What's blanked
A blanked sample has no part in a baseline, a noise, the judging of channels, a sum or a label. The rest of its channel is searched as usual.

`--blank FROM-TO` takes seconds from the recording's start, with no delay undone. It blanks each sample whose middle is at or after FROM, and before TO, as `requested`. `--clean` then blanks these in order, each from what's left:

1. `invalid`: samples that aren't finite.
2. `dropout`: zeros, where a channel has 16 or more in a row, or where zero is over 6 standard deviations below its baseline.
3. `spike`: each swing that would get its channel masked as spiky, until none would. It extends each way until 16 samples in a row are within 3 standard deviations of the baseline, and includes the first of those.

Dead and noisy channels are still masked whole, before spikes are judged, and a spike that wouldn't mask its channels is left in the search. A channel that blanking leaves with under 32 samples is masked as `blanked`.

A window's S/N is the total of its remaining samples, over the noise of that many. It gives no detection if none remain, or if it's delayed and under a quarter do.

With either option the table has a line such as `Blanked    1,024 samples (dropout), 1 sample (spike)`, and JSON has `blanked`, which lists each stretch's `channel`, `from_seconds`, `to_seconds` and `reason`. Both leave out masked channels.

Two narrow blips or one dropout a second add under half to the time of a minute's search in 256 channels, and little memory. Blips cost more the longer the recording and the fewer the channels: about 70% for 1,000 s of 16 channels.

## Noise that changes
**Filled samples.** A recorder may fill lost data with one value, such as a channel's mean. Those samples have no part in the channel's baseline or noise, so a burst at other times has the S/N that it has when they're blanked. Nothing is masked, blanked or listed for them. A stretch of one value counts as filled if it lasts 16 samples, and 16 times as long as three quarters of the channel's runs of one value. It also has to be under the highest of the other samples, and within 6 standard deviations of their mean.

- Other flat stretches count as noise, and may give false bursts if they take up much of a recording. In coarsely rounded data, that goes for those of up to hundreds of samples, and for any at the top value, such as ones in 1 bit. They can't be told from noise, or from a burst that saturates. Use `--blank` for them, or `--clean` for zeros.
- A window's filled samples still count toward its noise, so a burst that crosses them has a lower S/N than it does with `--blank`. They're in the zero-DM filter's means too, so hum in the other channels is then uneven.

**Louder noise.** Where noise is louder across the band for 100 samples or more, those samples are scaled down by as much, alike in every channel. A burst there has its S/N against the louder noise. The other times are scaled as if those were blanked, so a burst there keeps its S/N. A level that rises with the noise is listed as interference, and hides a burst that's wholly under it, unless `--zero-dm` removes it.

- Noise that's louder for a shorter time, in only part of the band, or by over five times, may still give false bursts. So may a slight rise in fewer than about 16 channels, where it's hard to measure.
- A slight rise, or one that lasts over seven eighths of the recording, may count in the channels' noise and lower every S/N. So may a rise in level that lasts over about a quarter of it, which can also get channels masked, and now and then give a false burst.
- A swing of the louder noise that passes 15 standard deviations gets a channel or two masked as spiky now and then, or many if the noise is strongly skewed.
- Bright pulses that come every 64 samples or sooner, in only part of a recording, may count as louder noise. They then lose up to about a quarter of their S/N.

## The zero-DM filter
Power that moves in all channels together, such as mains hum or a wandering level, hides faint bursts and fills the list with interference. `--zero-dm` removes it. Once each channel is scaled by its baseline and noise, it takes from each sample the mean of its spectrum, to within a 64th of a standard deviation. Masked and blanked samples have no part in a mean. Detections and their S/N come from the filtered samples, and noise isn't measured again. The mask, the blanks and the trial delays stay the same.

The table then has the line `Filter     zero-DM`, and JSON has `"zero_dm":true`.

**Bursts lose the part of themselves that's in the mean, so wide ones of small delay lose most.** One that fills the band loses about its width over its delay across the band: a tenth of its S/N if it's delayed by ten widths, and two thirds if by one. Where the delay is less than the width, little but its edges is left. Its time and width may then be those of one edge, or its DM several times too high.

**Uneven interference isn't removed.** What's left of an undelayed pulse that's stronger in some channels than in others is listed as local interference. It's at a DM above 0, since filtered samples add up to nothing with no delay. The filter spares such a pulse if it would keep an S/N of 100, or if its mean would hide a burst that crosses it. It's then listed as it is without the filter, and only a straight line between the means on either side is taken.

The filter adds nothing measurable to a minute's search of 1,024 channels, about a sixth to the time of one in 16, and little memory. Ten uneven pulses a second that are too faint to be spared make it take up to about twice as long as it does without.

## Limits of the search
- **Faint false bursts.** Noise on top of wide or crowded interference is occasionally listed as a burst, with an S/N of up to about 11. So is about one in five undelayed spikes that are in part of the band, and under an S/N of 5 in most of their channels, and about one in 500 smooth undelayed pulses whose brightest part is masked or blanked. The checks against these dismiss under 1% of real bursts, mostly faint and wide ones.
- **Small delays.** A pulse with no measurable delay across its own channels isn't a burst. Nor is one that's delayed by no more than its width, or is 90% as strong with no delay, unless its edges show a delay. They do if it reaches 6 standard deviations a sample in eight adjacent channels, and is delayed by eight samples across them. Even so, noise now and then makes a wide one strongest with no delay, and it's then interference. Its DM is rough.
- **The ends of a recording.** A delay is tried only at times for which every unmasked channel was recorded. A pulse that either end cuts gives one burst at most. Its DM may be too low, and it may be missed or listed as interference. So consecutive files should overlap by the longest delay.
- **The range of DM.** A bright burst outside it may be listed as several bursts, mostly near the end of the range. Delays that don't fit in the recording are left out without warning, so a search may try only DM 0, and still exit with 0. The `Searched` line shows what was tried.
- **Cut files.** One with no `nsamples` that's cut between spectra is searched as a shorter recording.
- **Dips.** A short, deep dip in much of the band can hide a burst that crosses it, with nothing masked or listed. `--blank` gets it back.
- **Bursts that get masked.** A bright one that scintillates may have its brightest channels masked as spiky. One in under eight channels may be lost that way.
- **Close pairs.** Two bursts are each listed if plain noise parts them by half of the wider one's width, and at least four samples. A detection that overlaps both may stay with the brighter, so the fainter may get a rough width and too low an S/N. A closer pair may be listed as one, and so may one that's strongest as one wide pulse, or is delayed by no more than its width.
- **Crossing pulses.** In few channels, a pulse can be lost under one that crosses it and is a hundred times as strong.
- **Pulses that blanks cut.** What's left of a burst may count as a spike if it's in just one channel, or shows no delay. A wide one in few channels is occasionally listed twice or as interference, and at 6 standard deviations a sample, about one in 500 counts as a spike. One that's delayed by under about two widths across its own channels may be listed as interference, if a blank hides much of it, or it's faint and anything is masked or blanked. A blank of over 64 samples, or the pulse's width, may part it in two. About one lone spike in 2,500 that's beside a blank passes for part of a hidden burst, and is left in.
- **With `--zero-dm`:**
  - Strong hum or a wandering level still counts in each channel's noise, so it lowers every S/N. Hum of 3 standard deviations hides a burst of S/N 12.
  - A bright burst lowers the other channels while it crosses the band, which can hide a fainter one beside it.
  - Blanking part of the band for long can let some equal power through, as interference.
  - A sample saturates at 512 standard deviations, so anything brighter in every channel hides what's under it. Noise is never measured exactly, so a pulse of 50 or more in every channel may leave some interference. A wide one can then hide a faint burst.
  - A spike in every channel that falls on an uneven pulse isn't removed if that's spared. Rarely, the two together hide a burst that crosses them.
  - Hum that's much stronger in some channels than in others leaves interference, and occasionally a burst with an S/N of up to about 11.
  - An uneven pulse that keeps an S/N of under 25 is never spared, and may hide a burst near the threshold. One that lasts for much of a burst's sweep hides it about as often as it does without the filter.
  - A few percent of wide bursts of small delay are listed twice. On a bright swell, about one in 30 is listed as interference.
- **Fast trains and short recordings** may be masked, as above.

## What's proved
These hold for every search that finishes. A *window* is a stretch of time at one trial delay and width.

**Detections**
- **Masked samples never contribute, and blanked ones add nothing.** A detection's total is exactly the sum of its window over all of the unmasked channels, each of which is counted once, and scaled from its own samples alone, but for how far louder noise is scaled down, and what `--zero-dm` takes. Finding louder noise, and scaling around it, are only tested. A blanked sample counts as 0. That it has no part in the scaling, the mask or a label is only tested.
- **Nothing wraps around.** In every channel, that window lies inside the recording.
- Its S/N is that total divided by the noise of as many independent samples as aren't blanked, each rounded down, and it reaches the threshold. The window has enough samples left: one, and a quarter of them if it's delayed. That scaling gives a channel the right noise, and leaves out filled samples, is only tested.
- **No window is missed.** If one has enough samples left and reaches the threshold, some candidate has a detection of the same delay and width that's at least as strong, and less than four widths away. The one exception is a delayed window that crosses an undelayed pulse of S/N 100 or more, is weaker than such a pulse, and is under the threshold without their samples. Such a pulse is an undelayed window of that S/N, with the raised samples beside it and one more on each side. That a burst isn't taken for one is only tested.
- No delay is always tried, and so are both ends of the range of delays, as far as they fit in the recording. Widths go from 1 to `--max-width`, or the recording's length, at most doubling each time. The spacing of the delays, and how a DM becomes one, are only tested.

**Candidates**
- **Each detection belongs to exactly one candidate,** and candidates hold nothing else. They're ranked strongest first, and each has an S/N from the threshold up to its peak's.
- Each of a candidate's detections overlaps or adjoins its peak's run of windows in some channel, or comes within a width of a track that crosses the peak. Where a run or a track lies, and which of those that touch it are merged, are only tested. So it isn't proved that one pulse never swallows another, or that each is listed just once.
- **A candidate whose strongest detection has no delay is labeled as local interference,** even in a tie. If the strongest window of the whole search, among those with enough samples left, has no delay and reaches the threshold, there's a first candidate, with that label.
- **A clearly delayed pulse on plain noise is labeled as a burst.** Take an S/N of 5 from its total, divide by its width, and call that its *height*. It has to meet all of these:
  - It's delayed by more than its width, and has no undelayed detection.
  - While it crosses the band, there's no stronger candidate or blanked sample, and no spectrum adds up to more than its height. Noise alone usually breaks this for a faint or wide burst.
  - Either no channel passes an S/N of 5 by itself, or no choice of channels adds up to 90% of its height at any one time, from a width before it to a width after.
  - With `--zero-dm`, these are of the filtered samples, and while it crosses the band, no choice of channels adds up to over half of its height at any one time. That takes a burst of about 2 standard deviations a sample, delayed by several widths.
- Other labels are only tested, including those of most faint or wide bursts. So it isn't proved that a pulse with no delay is never called a burst: what masking or blanking leaves of one can be strongest at a delay.

**The zero-DM filter**
- It's applied, and reported, just if it's asked for. Otherwise each channel is searched as it was scaled.
- **It takes the same from every scaled sample at one time, and leaves blanked ones at 0.** What's left saturates at 512 standard deviations.
- Outside the pulses that it spares, it takes the mean of the samples that aren't masked or blanked, to within a 64th of a standard deviation. So it leaves nothing of a spectrum whose scaled samples are all the same. Which pulses it spares, and what it takes during them, are only tested.
- **It changes no mask, blank or trial delay.**
- What's proved above of detections and candidates is then true of the filtered samples. The label of an uneven, undelayed pulse is only tested.
- That equal power gives no candidate and hides no burst is only tested, and for hum and wandering levels, only faint ones. They still count in the noise that each channel is scaled by, so strong ones lower every S/N, and can hide a burst.

**The mask**
- A channel that's listed by `--mask` is masked for that reason. Without `--clean`, any other is `blanked` if `--blank` leaves it under 32 samples, or else `invalid` if one that remains isn't finite, and is otherwise masked just if it's found dead, noisy or spiky. Counting what's left is only tested. A search goes ahead unless fewer than two are left.
- **With `--clean`, no channel is masked as invalid or spiky,** and none that's kept would be. Noisy channels are those found before any spike is blanked. Which samples it blanks, which channels it masks as blanked or dead, and that it spares bursts, are only tested.
- In an unmasked channel, the samples that are blanked as `requested` are just those that `--blank` names, and without `--clean` no others are blanked. Working out those samples from its seconds and channels is only tested.
- **Under even gain, just the loud channels are noisy,** in blocks of any number and shape. That's when two thirds of the channels have noise from some floor to 1.4 times it, and each of the rest is already masked or has at least four times it. The floor may be from 1e-40 to 1e40, and noise up to 1e50. Noise is judged twice, between frequent pulses and with those that aren't delayed counted in, and a channel is noisy if either says so. Telling whether they're delayed is only tested.
- Nothing is spiky unless one channel's largest swing is over twice another's, or over 15 standard deviations.
- Unless it has a spike that bright, a channel is spiky only if its largest swing is over twice the median of those within 32, given that they're from 0 to 1e50. Such a channel is kept only if that swing is a delayed pulse, and is then masked only for a second one that's a lone spike. This needs two unmasked channels, and leaves out a band in which adjacent channels share a large swing with little or no delay. Telling a pulse from a spike is only tested.

**Input and output**
- A file is accepted only if its data is a whole number of spectra, and as many as its header declares, if it does. The channels, frequencies and sample format are the header's.
- The search gets the options that were read, and the report is of its findings. That has each candidate with its own rank, label, S/N and detections, and its peak's time, DM and width. It lists just the masked channels, each with its reason. With `--blank` or `--clean`, it lists just the blanked stretches of the other channels, each as long as it can be with one reason. Converting samples to seconds and DM is only tested.
- A search changes no file.

## What's only tested
Besides what's named above:
- That planted pulses are found, once each and at the right time, DM and S/N, however bright they are, even in close pairs or with a scattering tail. That noise alone gives no candidates, and no burst if it stops or gets louder.
- That changing the samples which `--blank` names changes nothing in the report.
- The limits of the search above, and what radar, blips, dropouts and the filter cost in time and memory.
- How a channel's baseline, noise and swings are measured, the rest of the mask's rules and limits, and each channel's share of the delay.
- Parsing options and headers, accepting good files, unpacking samples, generating recordings, and printing the table and JSON.

Most indexes and arithmetic are checked at run time, where the compiler can't show them safe.

## Finding your way in the code
Start at `run` in src/search.stet, which calls each stage in turn. src/promises.stet spells out what it promises, and NOTES.md has the rules that this page doesn't give.

| Stage | Start at | It uses |
|-|-|-|
| Read the options and the file | main | filterbank, recording, request, channel_list |
| Scale each channel | signal | baseline, fill |
| Mask and blank | mask | noisy, spiky, swing, train, outlier, clean, blank |
| Line up the channels, and filter them | band | louder, zero_dm, spare |
| Scan the trials | detect | glare, losses |
| Merge the detections | candidate | coverage, track, hollow, neighbor |
| Judge each candidate's delay | delay/verdict | the rest of delay/, free |
| Print | report | |

Several stages share span, time_set, chance, tally, drift and dispersion. synthetic makes the recordings for `generate`.

A module's tests are in the .tests file beside it. blanking.tests, changing.tests, counting.tests and filtering.tests run whole searches, and share helpers in fixtures.tests and searches.tests. The scripts in test/ run the built program. To check a change, run `stet prove --thorough`, and then `stet test --thorough --scripts`.
