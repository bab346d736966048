# Notes

## Open questions

None.

## Rules that must always hold

1. A run passes only if every temperature history that the logs allow would pass, at every probe.
2. A probe fails only if every history that its log allows would fail.
3. The mean kinetic temperature, and the time too warm or too cold, of every allowed history lie
   within the bounds that are reported.
4. Exponentials and logarithms are always rounded outward.
5. Seconds inside, outside and uncertain add up exactly to the run's length.
6. No reading is guessed at or silently dropped. Input that can't be understood gets no verdict.
7. A probe never passes with a gap next to one of its own readings that's surely outside
   `missing.celsius`.
8. A probe whose readings contradict `missing.celsius`, or don't cover any of the run, fails only if
   it fails at every temperature that its gaps could have had. Where its `max_celsius_per_minute` is
   used, that still holds in the gaps.
9. Where a probe's `max_celsius_per_minute` is used, the histories in 1 to 3 are all those that keep
   to it and fit the readings and the gaps' limits, however they swing between readings.
10. A `max_celsius_per_minute` that a probe's own readings contradict never lets it pass, and never
    makes it fail.
11. A probe without `max_celsius_per_minute` is judged and reported as if there were no such field.
12. A correction applies to its own probe alone, and once to each reading, however many logs hold
    that reading.
13. A probe without a correction is judged and reported as if there were no such field.
14. There's no verdict if two logs overlap for a probe and share none of its readings.
15. A probe never passes with more than a tenth of its run missing, unless the plan gives a number
    that allows it.
16. There's no verdict if a reading, as logged, is outside its own probe's `readable_celsius`.

## Other rules

- A run includes its first second and not the second at which it ends.
- A reading from before the run covers as much of its interval as falls in the run.
- `missing.celsius` holds only for the run's own missing seconds, and not before or after the run.
- A reading that comes late leaves missing seconds. To allow for jitter, lengthen the interval.
- A reading needn't be a multiple of its probe's resolution, since calibration may have shifted it.
- Logs are checked in full, so a bad cell, a conflict or a reading that's corrected to outside -200
  to 1000 °C is refused even if it's outside the run.
- An `interval_seconds` has to be written with no point or exponent.
- A probe's name may begin or end with white space that a heading keeps, such as a no-break space.
- A message about a reading quotes it as it was logged.
- A leap second is read as the second after it, so it isn't counted in the run's length.
- A sure failure outranks a retest, for a probe and for the run.
- One plan's limits apply to all of its probes, except `max_celsius_per_minute`.
- An optional field that's `null` counts as left out.
- A number of degrees in the plan, such as a correction, may be in quotes.
