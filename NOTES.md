# Notes

## Open questions
- **May very bright undelayed interference be blanked before the search, or its weaker detections be left out?** Today it gives a detection at nearly every time and delay that crosses it, and each has to join a candidate. Five seconds of 1,024 channels at 0.25 ms takes 2 s if it's quiet, 8 s with one spike of S/N 5,000, and nearly four minutes and 4 GB with fifty of S/N 2,000. A minute of that would run out of memory.
- **Is it worth losing faint bursts, so that noise on top of interference is never called one?** Undelayed power that's wide or crowded lifts the noise, which can then pass the threshold at some delay. About one in a hundred drawn recordings full of such power gives a false burst, with S/N up to 9. The checks for a false delay already dismiss under 1% of real bursts, mostly faint and wide ones. Stricter ones would dismiss more.
- **Which file format does the data center supply?** SPEC.md only says "a grid of power by time and frequency". The command reads SIGPROC filterbank, the usual format for such searches.
- **Is a pulse with almost no delay interference too?** Noise often moves the peak of an undelayed pulse to a small trial delay, so the rule as written would call much interference a burst. A pulse that's 90% as strong with no delay is labeled as interference as well. That takes in some real bursts whose delay is plain to see, such as one of 40 ms at DM 400 in 16 channels of 256, however bright it is.
- **Should a pulse that runs off the end of the recording be searched for?** Here it isn't: each trial delay is scanned only at times for which every unmasked channel was recorded. A bright one shows up at too small a delay, often as interference, as `--pulse 9.9,300,500,2` does. Consecutive files have to overlap by the longest delay.
- **Is it worth losing faint bursts in part of the band, so that a faint undelayed spike there is never called one?** A bright spike is masked or labeled as interference. One that stays under an S/N of 5 in most of its channels can be given a delay by noise: 44 of 200 were listed as bursts, at up to S/N 11.
- **How should pulses that crowd a channel be told from noise?** Rules 5 and 9 fail where bright pulses fall in over a quarter of a channel's stretches of 16 samples, or where a recording of under 256 samples has several. A bright pulsar with a period of 33 samples in 48 channels of 256 is masked as noisy, though it's found when fainter.
- **Should a wide block of channels that each have a spike of their own be masked?** None stands out from its neighbors, so most are kept. A delay that crosses two or three of the spikes can then be listed as a burst.
- **Should trial delays be closer, or `generate` smear its pulses?** The spacing supposes that a pulse is smeared within each channel, as in most real data, but planted ones aren't. In few channels a narrow one can fall between trials: `--channels 32 --channel-mhz 9.5 --pulse 2,495,12,1` is missed. Closer trials would take longer.
- **Is a pulse a burst if it has no measurable delay across its own channels?** In part of the band it looks just like an undelayed spike, so a bright one is masked as one.
- **May merging change, so that each pulse is always reported once?** Rarely, no trial delay fits all of a bright burst of one sample in few channels, and it gives two candidates with rough DMs. And in few channels, a faint pulse can be lost in the smear of one that crosses it and is a hundred times as strong. Both fall short of rule 5.

## Rules that must always hold
1. Masked samples never contribute to a candidate.
2. Shifted data never wraps around the end of the recording.
3. Each detection belongs to exactly one candidate.
4. A pulse that's strongest with no delay is always labeled as local interference.
5. A pulse well above the threshold is reported once, at its own time and delay, even when interference crosses it, as long as what's outside the interference still passes the threshold.
6. The strongest candidate comes first.
7. A file whose header is unusable, or doesn't match its data, is refused with a reason.
8. Noisy channels are masked even when their neighbors are noisy too, up to a third of the band.
9. Making a burst that fills eight or more adjacent channels brighter never makes it disappear, even if it repeats.

## Other rules
- Whole channels are masked: `requested` by `--mask`, `invalid` if a sample isn't finite, `dead` if the power never changes, and `noisy` or `spiky` as README.md says.
- Blocks are masked first, then other noisy channels, then spiky ones. Each step treats what's already masked as if `--mask` had listed it. In a median of noise, a gap counts as a straight line between the channels on either side.
- A search is refused if fewer than two channels are left.
- A channel's baseline is followed in blocks of at least 2,048 samples and 32 times the widest pulse. Bright pulses and dips are left out of it, and out of the noise if the recording has 256 samples or more, as long as they fall in under a quarter of its stretches of 16 samples. In a shorter one, only the mask leaves out a channel's brightest pulse, so S/N is understated. A sample saturates at 512 standard deviations.
- S/N supposes that the noise is independent from sample to sample and channel to channel.
- Trial delays are one sample apart across the unmasked band, and further once a pulse smears over more than that within a channel. The range is rounded outward, and delays that don't fit in the recording are left out. The report gives the greatest DM that was tried.
- A detection is the strongest of a run of consecutive windows that reach the threshold, at one delay and width. A long run gives one for every four widths.
- A detection starts a candidate only if it reaches the threshold without the samples that stronger candidates cover, and the candidate's S/N leaves those out. So one of its detections can show a higher S/N than it does.
- A candidate covers its run of windows, but in each sixteenth of the band only as far as its own power reaches there. If the run reaches the start or end of the recording, that may be up to the edge.
- A pulse that's much wider than `--max-width` gets a rough time and DM, and may give more than one candidate.
- A candidate is also interference if its delay across the band is no more than its width, or if it's at least 90% as strong with no delay, leaving out what that owes to other candidates. So is one that stands on power which the other channels have at the same times, and rises above that by an S/N of under 5. So is one that's only in channels that each reach an S/N of 5, if those show no delay. In JSON that label is `interference`.
- Files with signed samples, several polarizations or unknown header fields are refused. A file that's cut exactly between spectra is only noticed if its header has `nsamples`.
- `generate` writes 32-bit floats, and replaces its file all at once. Its pulses are flat-topped, and any part outside the recording is dropped. Its noisy channels have eight times the noise.
