# Notes

## Open questions about the spec

1. **What does a reading say about the time after it?** The spec doesn't say. Here a reading stands
   for the temperature until the next reading, or for the probe's logging interval if that ends
   sooner. All other time is missing. A swing that starts and ends between two readings isn't seen,
   so engineers have to add what the cabinet can drift in one interval to the probe's accuracy.
2. **What are the "limits for missing readings"?** They could be the temperatures that a missing
   reading may have had, or how much may be missing. Both are taken. The temperatures are required,
   since nothing can be bounded without them, and the amounts are optional.
4. **What is a pass?** The spec gives no criteria, so the engineers do: a range for the mean kinetic
   temperature, a storage range, and the most seconds allowed above it and below it.
5. **Do any of your loggers leave out the last line break?** CSV allows that, but such a log is
   refused, since it can't be told from a download that's cut off inside its last cell.
6. **Can a logger that rounds toward zero then shift its readings by whole steps?** The log wouldn't
   show it. With a step of 1 and a shift of 1, a cabinet at 0.1 °C reads 1, which is taken for 1 to
   2 °C, and could pass wrongly. The alternative is to allow a step on both sides of every reading.
8. **Should an empty cell start a gap?** It's the same as no row, so probes with different intervals
   can share a log. But if a 600 s interval is lengthened to 660 s for jitter, a missed reading counts
   as only 540 s missing, and at 1200 s as none. That can make a pass.

## Rules that must always hold

1. A run passes only if every temperature history that the logs allow would pass, at every probe.
2. A probe fails only if every history that its log allows would fail.
3. The mean kinetic temperature, and the time too warm or too cold, of every allowed history lie
   within the bounds that are reported.
4. Exponentials and logarithms are always rounded outward.
5. Seconds inside, outside and uncertain add up exactly to the run's length.
6. No reading is guessed at or silently dropped. Input that can't be understood gets no verdict.
7. A probe never passes with a gap next to one of its own readings that's surely outside
   `missing.celsius`.
8. A probe whose readings contradict `missing.celsius`, or don't cover any of the run, fails only if
   it fails at every temperature that its gaps could have had.

## Other rules

- A run includes its first second and not the second at which it ends.
- A reading from before the run counts for as much of its interval as falls in the run.
- A reading that comes late leaves missing seconds. To allow for jitter, lengthen the interval.
- A reading needn't be a multiple of its probe's resolution, since calibration may have shifted it.
- Logs are checked in full, so a bad cell or a conflict is refused even if it's outside the run.
- A leap second is read as the second after it, so it isn't counted in the run's length.
- `--help` exits with 0, as a pass does, but prints no verdict.
- A sure failure outranks a retest, for a probe and for the run.
- A probe fails only if one criterion fails in every history. If every history fails, but not all by
  the same criterion, it needs a retest.
- One plan's limits apply to all of its probes.
