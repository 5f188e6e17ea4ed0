# Notes

## Rules that must always hold
Rules 1 to 4, 6, 7, 10 and 12 hold for every input, and README.md says how much of each is proved. Those that are marked *within limits* hold only within the limits that README.md gives.

1. Masked and blanked samples never contribute to a candidate.
2. Shifted data never wraps around the end of the recording.
3. Each detection belongs to exactly one candidate.
4. A pulse whose remaining samples are strongest with no delay is always labeled as local interference.
5. *Within limits:* each pulse that's well above the threshold and clear of its neighbors is listed once, at its own time and delay, with or without `--zero-dm`. So is one that interference crosses, as long as what's outside the interference still passes the threshold. Rule 4 comes first.
6. The strongest candidate comes first.
7. A file whose header is unusable, or doesn't match its data, is refused with a reason.
8. *Within limits:* noisy channels are masked even when their neighbors are noisy too, up to a third of the band.
9. *Within limits:* making a burst that fills eight or more adjacent channels brighter never masks it, hides it or turns it into interference, even if it repeats. Nor does `--clean` take it for a spike, however bright it is.
10. In unmasked channels, the report lists exactly the samples that are blanked. Changing samples that `--blank` names changes nothing in it.
11. *Within limits:* with `--zero-dm`, power that's equal in every channel, once scaled, gives no candidate and hides no burst.
12. The zero-DM filter changes no mask, blank or trial delay.
13. *Within limits:* noise alone gives no burst, even if it stops or gets louder for a while.
14. *Within limits:* a pulse with no measurable delay across its own channels isn't a burst. One with no delay is never listed as a strong burst, whatever is masked or blanked.

## Other rules
These are the ones that neither SPEC.md nor README.md gives.

### Files
- Files with signed samples, several polarizations or unknown header fields are refused.
- `generate` writes 32-bit floats, and replaces its file all at once. Its pulses are flat-topped, with the S/N that was asked for, and any part outside the recording is dropped. Its noisy channels have eight times the noise.

### Masking and blanking
- Under `--clean`, a channel is `dead` if its spikes were all that changed, but one of nothing but zeros is `blanked`.
- Blocks are masked first, then other noisy channels, then spiky ones. Each step treats what's already masked as if `--mask` had listed it. In a median of noise, a gap counts as a straight line between the channels on either side.
- `--blank`'s times are digits with at most one point, and an empty list after the colon is malformed. A time that's within rounding error of a sample's middle, a part in 10^15, counts as that middle.
- A blank parts a run of zeros, or of any one value, in two.
- A zero is judged by the baseline and noise of its channel's other samples. In coarsely rounded data, one that's only a step below them has to be 6 standard deviations down with the zeros counted in.
- A spike treats blanked samples as within 3 standard deviations, so a blank of 16 ends it.
- To follow a swing, a channel that's blanked there counts as masked. If blanks may hide the rest of a pulse, two channels that show a delay are enough.

### Baseline and noise
- A channel's baseline is followed in blocks of at least 2,048 samples and 32 times the widest pulse. Blocks share out its remaining samples, which keep their own times. A blank that's as long as a block parts the baseline, if 32 samples remain on each side.
- Bright pulses and dips are left out of the baseline, and out of the noise if the recording has 256 samples or more, as long as they fall in under a quarter of its stretches of 16 samples. Faster pulses are left out too, if they raise the noise by half, and with a sample on each side fill at most a quarter of the recording. In a shorter recording, only the mask leaves out a channel's brightest pulse, so S/N is understated.
- A sample saturates at 512 standard deviations, even without `--zero-dm`.
- A filled sample counts as its channel's baseline. To follow a swing or a train, it counts as blanked.
- Louder noise is judged in blocks of 16 samples, in up to 128 channels from across the band, against the quietest eighth or more of the recording. It's scaled after masking and blanking, and before the zero-DM filter.

### The zero-DM filter
- It rounds each mean up or down, so that the errors don't add up over time.
- It spares dips as it does pulses. The S/N that either would keep is that of the sixteenths of the band which the filter would leave raised. From an S/N of 25, it spares one that would take the strongest detection that crosses it under the threshold, take a quarter from it, or double it.

### Detections
- Trial delays are one sample apart across the unmasked band, and further once a pulse smears over more than that within a channel. The range is rounded outward.
- A detection is the strongest of a run of consecutive windows that reach the threshold, at one delay and width. A long run gives one for every four widths.
- An undelayed pulse of S/N 100 or more keeps its undelayed detections, and any that are stronger than it. Any other window that crosses it gives one only if it reaches the threshold without that pulse's samples.

### Candidates
- A detection starts a candidate only if it reaches the threshold without the samples that stronger candidates cover, and the candidate's S/N leaves those out. So one of its detections can show a higher S/N than it does.
- A candidate covers its run of windows, but in each sixteenth of the band only as far as its own power reaches there. If the run reaches the start or end of the recording, that may be up to the edge. Interference of S/N 100 or more covers nothing beyond a sharp edge.
- One that's delayed by more than its width stops in the middle of any gap of plain noise that has a pulse of S/N 5 beyond it.
- If no trial fits a pulse whole, its candidate also covers the track that does, at any delay and past either end of the recording. It's reported at its peak's time and DM. A pulse that carries on past a blank is covered for up to 64 samples more, or its own width.
- With `--zero-dm`, power counts if it's there before the filter or after it, and a candidate also covers any tail that halves within four widths. A remnant of an uneven pulse covers that pulse. Any other candidate that's delayed by at most eight widths covers the track that best matches its pulse before the filter.
- A pulse that's much wider than `--max-width` gets a rough time and DM, and may give more than one candidate.

### Labels
Besides rule 4, a candidate is interference if any of these is true. In JSON that label is `interference`.
- Its delay across the band is no more than its width.
- It's at least 90% as strong with no delay, leaving out what that owes to other candidates.
- It stands on power which the other channels have at the same times, and rises above that by an S/N of under 5.
- It's only in channels that each reach an S/N of 5, and those show no delay.
- Its samples fit one spectrum that rises and falls with no delay, as well as they fit one with the candidate's delay, or a half or a quarter of it, give or take noise. Noise is allowed more if anything is masked or blanked.
- With `--zero-dm`, it's a remnant. That's when an undelayed pulse that's uneven across the band is at least 90% as strong, shows no delay in the channels that it raises, and gives the candidate half of its S/N or all but 5.

None of these counts if both of its edges come steadily later across eight adjacent channels. If a blank hides one edge, the other decides, and the power has to drift from channel to channel too. Edges are judged without the zero-DM filter.
