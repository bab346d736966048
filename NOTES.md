# Notes

## Rules that must always hold

1. The report and the verdicts hold for every temperature history that the logs allow. Each
   history's mean kinetic temperature, and its time too warm or too cold, lie within the reported
   bounds. A run passes only if every history would pass at every probe, and a probe fails only if
   every one would fail. Where a probe's `max_celsius_per_minute` is used, these are all the
   histories that keep to it and fit the readings and the gaps' limits, however they swing between
   readings.
2. Exponentials and logarithms are always rounded outward.
3. Seconds inside, outside and uncertain add up exactly to the run's length.
4. No reading is guessed at or silently dropped. There's no verdict if the input can't be
   understood, if two logs overlap for a probe and share none of its readings, or if a reading, as
   logged, is outside its own probe's `readable_celsius`.
5. A probe never passes with more than a tenth of its run missing, unless the plan gives a number
   that allows it.
6. A probe never passes with a gap next to one of its own readings that's surely outside
   `missing.celsius`. If its readings contradict that range, or don't cover any of the run, it fails
   only if it fails at every temperature that its gaps could have had. Where its
   `max_celsius_per_minute` is used, that still holds in the gaps.
7. A `max_celsius_per_minute` that a probe's own readings contradict never lets it pass, and never
   makes it fail.
8. A correction applies to its own probe alone, and once to each reading, however many logs hold
   that reading.

## Other rules

- A run includes its first second and not the second at which it ends.
- A reading from before the run covers as much of its interval as falls in the run.
- `missing.celsius` holds only for the run's own missing seconds, and not before or after the run.
- A reading needn't be a multiple of its probe's resolution, since calibration may have shifted it.
- Logs are checked in full, so a bad cell or a conflict is refused even if it's outside the run.
- An `interval_seconds` has to be written with no point or exponent.
- A probe's name may begin or end with white space that a heading keeps, such as a no-break space.
- A message about a reading quotes it as it was logged.
- A leap second is read as the second after it, so it isn't counted in the run's length.
- A number of degrees in the plan, such as a correction, may be in quotes.
