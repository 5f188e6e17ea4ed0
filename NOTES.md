# Notes

## Open questions
None.

## Rules that must always hold
Rules 5, 8, 9, 11, 12 and 14 to 16 hold within the limits that README.md gives.

1. Masked and blanked samples never contribute to a candidate.
2. Shifted data never wraps around the end of the recording.
3. Each detection belongs to exactly one candidate.
4. A pulse whose remaining samples are strongest with no delay is always labeled as local interference.
5. A pulse well above the threshold is reported once, at its own time and delay, even when interference crosses it, as long as what's outside the interference still passes the threshold. Rule 4 comes first.
6. The strongest candidate comes first.
7. A file whose header is unusable, or doesn't match its data, is refused with a reason.
8. Noisy channels are masked even when their neighbors are noisy too, up to a third of the band.
9. Making a burst that fills eight or more adjacent channels brighter never masks it, hides it or turns it into interference, even if it repeats. A pulse with no measurable delay across its own channels isn't a burst.
10. In unmasked channels, the report lists exactly the samples that are blanked. Changing samples that `--blank` names changes nothing in it.
11. `--clean` never takes a burst in eight or more adjacent channels for a spike, however bright it is.
12. With `--zero-dm`, power that's equal in every channel, once scaled, gives no candidate and hides no burst.
13. The zero-DM filter changes no mask, blank or trial delay. Without `--zero-dm`, it costs no time and changes no answer.
14. Noise alone gives no burst, even if it stops or gets louder for a while.
15. A pulse with no delay is never listed as a strong burst, whatever is masked or blanked.
16. Each burst that's well above the threshold and clear of its neighbors is listed once, with or without `--zero-dm`.

## Other rules
- Whole channels are masked: `requested` by `--mask`, `invalid` if a sample isn't finite, `blanked` if blanking leaves it under 32 samples, `dead` if the power never changes, and `noisy` or `spiky` as README.md says. Only the samples that aren't blanked are judged. With `--clean`, none is `invalid` or `spiky`.
- Blocks are masked first, then other noisy channels, then spiky ones. Each step treats what's already masked as if `--mask` had listed it. In a median of noise, a gap counts as a straight line between the channels on either side.
- `--blank` names each sample whose middle is at or after FROM, and before TO. A time that's within rounding error of a middle, a part in 10^15, counts as that middle. Times are digits with at most one point. An empty list after the colon is malformed.
- A sample has the first reason that applies, of `requested`, `invalid`, `dropout` and `spike`. Each is judged from the samples that the earlier ones leave, so zeros on either side of a blank are two runs. Under `--clean`, a channel of nothing but zeros is `blanked`, and not `dead`.
- A zero is judged by the baseline and noise of its channel's other samples. In coarsely rounded data, one that's only a step below them has to be 6 standard deviations down with the zeros counted in.
- Spikes are blanked until no channel would be masked as spiky. A spike treats blanked samples as within 3 standard deviations, so a blank of 16 ends it. A channel is judged noisy just once, before any spike, but is masked as `dead` if its spikes were all that changed. To follow a swing, a channel that's blanked there counts as masked. If blanks may hide the rest of a pulse, two channels that show a delay are enough.
- A search is refused if fewer than two channels are left.
- A channel's baseline is followed in blocks of at least 2,048 samples and 32 times the widest pulse. Bright pulses and dips are left out of it, and out of the noise if the recording has 256 samples or more, as long as they fall in under a quarter of its stretches of 16 samples. Faster pulses are left out too, if they raise the noise by half, and with a sample on each side fill at most a quarter of the recording. In a shorter recording, only the mask leaves out a channel's brightest pulse, so S/N is understated. A sample saturates at 512 standard deviations.
- A filled sample counts as its channel's baseline, and is still one of a window's samples and a spectrum's. To follow a swing or a train, it counts as blanked. A blank parts a run of one value in two.
- Blocks share out a channel's remaining samples, which keep their own times. A blank that's as long as a block parts the baseline, if 32 samples remain on each side.
- Louder noise is judged in blocks of 16 samples, in up to 128 channels from across the band, against the quietest eighth or more of the recording. It's scaled after masking and blanking, and before the zero-DM filter.
- The zero-DM filter rounds each mean up or down, so that the errors don't add up over time.
- The filter spares an undelayed pulse or dip if the sixteenths of the band that it would leave raised have an S/N of 100. From an S/N of 25, it spares one that would take the strongest detection that crosses it under the threshold, take a quarter from it, or double it. During a spared pulse, it takes a straight line between the means on either side.
- S/N supposes that the noise is independent from sample to sample and channel to channel. A window's S/N is the total of its remaining samples over the noise of that many. It gives no detection if none remain, or if it's delayed and under a quarter do.
- Trial delays are one sample apart across the unmasked band, and further once a pulse smears over more than that within a channel. The range is rounded outward, and delays that don't fit in the recording are left out. The report gives the greatest DM that was tried.
- A detection is the strongest of a run of consecutive windows that reach the threshold, at one delay and width. A long run gives one for every four widths.
- An undelayed pulse of S/N 100 or more keeps its undelayed detections, and any that are stronger than it. Any other window that crosses it gives one only if it reaches the threshold without that pulse's samples.
- A detection starts a candidate only if it reaches the threshold without the samples that stronger candidates cover, and the candidate's S/N leaves those out. So one of its detections can show a higher S/N than it does.
- A candidate covers its run of windows, but in each sixteenth of the band only as far as its own power reaches there. If it's delayed by more than its width, it stops in the middle of any gap of plain noise that has a pulse of S/N 5 beyond it. If the run reaches the start or end of the recording, that may be up to the edge. With `--zero-dm`, power counts if it's there before the filter or after it, and a candidate also covers any tail that halves within four widths. Interference of S/N 100 or more covers nothing beyond a sharp edge.
- If no trial fits a pulse whole, its candidate also covers the track that does, at any delay and past either end of the recording. It's still reported at its peak's time and DM. A pulse that carries on past a blank is covered for up to 64 samples more, or its own width.
- A pulse that's much wider than `--max-width` gets a rough time and DM, and may give more than one candidate.
- A candidate is also interference if its delay across the band is no more than its width, or if it's at least 90% as strong with no delay, leaving out what that owes to other candidates. So is one that stands on power which the other channels have at the same times, and rises above that by an S/N of under 5. So is one that's only in channels that each reach an S/N of 5, if those show no delay. So is one whose samples fit one spectrum that rises and falls with no delay, as well as they fit one with the candidate's delay, or a half or a quarter of it, give or take noise. Noise is allowed more if anything is masked or blanked. None of these counts if both of its edges come steadily later across eight adjacent channels, as they do at 6 standard deviations a sample and a delay of eight samples. If a blank hides one edge, the other decides, and the power has to drift from channel to channel too. In JSON that label is `interference`.
- With `--zero-dm`, a candidate is also interference if an undelayed pulse that's uneven across the band is at least 90% as strong, shows no delay in the channels that it raises, and gives the candidate half of its S/N or all but 5. It then covers that pulse. Any other that's delayed by at most eight widths covers the track that best matches its pulse before the filter. Edges are judged without the filter.
- With `--blank` or `--clean`, the report counts the blanked samples for each reason, and JSON lists each longest stretch that has one reason. Both leave out masked channels.
- Files with signed samples, several polarizations or unknown header fields are refused.
- `generate` writes 32-bit floats, and replaces its file all at once. Its pulses are flat-topped, and at least as wide as their delay between the two lowest channels, with the S/N that was asked for. Any part outside the recording is dropped. Its noisy channels have eight times the noise.
