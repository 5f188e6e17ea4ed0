# Notes

## Open questions
- **Which file format does the data center supply?** SPEC.md only says "a grid of power by time and frequency". The command reads SIGPROC filterbank, the usual format for such searches.
- **Is a pulse with almost no delay interference too?** Noise often moves the peak of an undelayed pulse to a small trial delay, so the rule as written would call much interference a burst. A pulse whose delay can't be told from none is labeled as interference as well.
- **Should a pulse that runs off the end of the recording be searched for?** Here it isn't: each trial delay is scanned only at times for which every unmasked channel was recorded. Consecutive files have to overlap by the longest delay.

## Rules that must always hold
1. Masked samples never contribute to a candidate.
2. Shifted data never wraps around the end of the recording.
3. Each detection belongs to exactly one candidate.
4. A pulse that's strongest with no delay is always labeled as local interference.
5. A pulse well above the threshold is reported once, at its own time and delay, even when interference crosses it.
6. The strongest candidate comes first.
7. A damaged file is refused with a reason, and never searched as if it were whole.
