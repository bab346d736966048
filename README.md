# fridge-bounds

Decides whether a refrigerator's test run proves a pass, from logs whose readings are rounded,
inexact and sometimes missing. For each probe it bounds the mean kinetic temperature (MKT) and the
time spent too warm or too cold, over every temperature history that the log allows.

| Verdict | Exit code | Meaning |
|-|-|-|
| PASS | 0 | Every allowed history passes, at every probe. |
| FAIL | 1 | At some probe, every allowed history fails. |
| RETEST | 3 | The logs prove neither, too much of them is missing, or they contradict the plan. |
| none | 2 | The input can't be used, or the report couldn't be written. |

A history passes if its MKT is in the plan's range, and its time above and below the storage range
is within the plan's limits. A probe fails only if one of those criteria fails in every history. If
every history fails, but not all by the same criterion, it needs a retest. `--help` exits with 0, as
a pass does, but prints no verdict.

## Running it

Build it, and give it a plan and one or more logs:

    stet release -o out/fridge-bounds
    out/fridge-bounds examples/plan.json examples/log.csv

That prints:

    Run from 2027-01-04T08:00:00Z to 2027-01-04T10:00:00Z, 7200 s, MKT constant 10000 K

    Probe top: PASS
      Mean kinetic temperature  4.285843 to 6.589162 °C   allowed 3 to 7 °C           PASS
      Too warm                  0 to 600 s                allowed 900 s               PASS
      Too cold                  0 to 0 s                  allowed 0 s                 PASS
      Missing                   600 s, longest gap 600 s  allowed 1800 s, gap 1200 s  PASS
      Seconds against 2 to 8 °C: 6600 inside, 0 outside, 600 uncertain

    Probe door: RETEST
      Mean kinetic temperature  4.740332 to 7.596992 °C   allowed 3 to 7 °C           RETEST
      Too warm                  0 to 1200 s               allowed 900 s               RETEST
      Too cold                  0 to 0 s                  allowed 0 s                 PASS
      Missing                   600 s, longest gap 600 s  allowed 1800 s, gap 1200 s  PASS
      Seconds against 2 to 8 °C: 6000 inside, 0 outside, 1200 uncertain

    Run: RETEST

**The plan** is JSON, like [examples/plan.json](examples/plan.json). Ranges are written
`{ "low": 2, "high": 8 }`, and include both ends. Only the fields marked optional may be left out.

| Field | Meaning |
|-|-|
| `start`, `end` | The run's times. |
| `mkt_constant_kelvin` | The constant in exp(-constant / T), from 1000 to 50000. For the usual 83.144 kJ/mol, it's 10000. |
| `mkt_celsius` | The range that the MKT has to be in. |
| `storage_celsius` | Above this range is too warm, and below it is too cold. |
| `max_warm_seconds`, `max_cold_seconds` | The most time allowed, in all, on each side. |
| `missing.celsius` | The range that the cabinet is assumed to stay in while readings are missing. |
| `missing.max_seconds` | Optional. More missing time than this, in all, rules out a pass. Left out or `null`, it's a tenth of the run's length, rounded down. |
| `missing.max_gap_seconds` | Optional. A gap that's longer than this rules out a pass. |
| `probes[].name` | The probe's column in the logs. It can't begin or end with a space, tab, line break or form feed, since a log's heading loses those. |
| `probes[].accuracy_celsius` | How far the probe may be from the truth, either way, up to 25. |
| `probes[].resolution_celsius` | The step that readings are rounded to, up to 25. |
| `probes[].rounding` | `nearest`, `down`, `up` or `toward_zero`. |
| `probes[].interval_seconds` | From 1 to 7200. A reading stands until the next one, or for this long at most. All other time is missing. |
| `probes[].max_celsius_per_minute` | Optional. How fast the probe can warm and cool. See [Limits on change](#limits-on-change). |
| `probes[].correction_celsius` | Optional. What to add to each of the probe's readings. See [Corrections](#corrections). |
| `probes[].readable_celsius` | Optional. The range that the probe can read, which keeps out its error codes. |

With `toward_zero`, a logged reading's sign tells which side it was rounded from. One that isn't a
multiple of the resolution was shifted afterward, so it may be from either side. A shift by whole
steps can't be seen, and can make a wrong pass. So give a correction in the plan, and not in the log.
If your logger applies one itself after rounding toward zero, add the resolution to the accuracy.

A swing between two readings can't be seen. So give the probe a `max_celsius_per_minute`, or else add
what the cabinet can drift in one interval to the accuracy.

**A `missing.celsius` that's too narrow lets lost readings help a run.** Missing seconds are taken to
be within it, so at 2 to 8 °C a lost reading of 25 counts as in range, and a failure can become a
pass. Give the range that the cabinet could really reach, and allow no more missing time than you need.

A probe's readings *contradict* `missing.celsius` if it has missing time, and one of these is surely
outside that range: a reading that stands during the run, its last reading before a gap in the run,
or its first after one, however far outside the run those were taken. Other readings outside the run
don't count, and nor do another probe's. A limit on change adds one more way, which is given below.

If a probe's readings contradict `missing.celsius`, or no reading covers any of the run, that range
isn't used for it, and its missing seconds may be anything from -200 to 1000 °C. It can't pass, and
fails only if it would whatever happened in its gaps. Other probes keep the plan's range, and can
fail on that alone, even if they have more missing time than the plan allows.

**A log** is CSV, like [examples/log.csv](examples/log.csv), with a column `time` and a column of °C
for each probe that it covers. An empty cell is no reading, so the one before it stands for the rest
of its interval. That lets probes with different intervals share a log. But an interval that's
lengthened for jitter hides some or all of a missed reading, which can make a pass: with readings
every 600 s, one that's missed counts as 540 s at an interval of 660 s, and as none at 1200 s.

Logs may be in any order. Two of them *overlap* for a probe if each has a reading of it that's earlier
than the other's last. Any two that overlap, even outside the run, must share at least one of that
probe's reading times, or they're refused, since one may be another cabinet's. So a log that fills a
gap in another has to include one of that log's readings too.

Two different readings of one probe at one time are refused. So is a column that isn't in the plan,
and a probe that has no column in any log. A log has to end with a line break, though CSV doesn't ask
for one, since otherwise its last cell may have been cut short.

A broken probe may log an error code, such as -127 or 85, which would count as a temperature. So give
each probe the range that it can read:

    "readable_celsius": { "low": -40, "high": 60 }

If one of its readings is outside that range as logged, before any correction, there's no verdict,
even if the reading is outside the run. The message gives the probe, the reading and its time. The
range changes no bounds and nothing in the report.

Times are whole seconds in RFC 3339, with `Z` or an offset. Temperatures are from -200 to 1000 °C,
with at most six decimal places. Thirty million readings take about 9 seconds and 1 GB.

## What can't be seen

These look like good input, and can make a wrong pass:

- **A log with the wrong offset.** Its readings count at the wrong times, where they can fill a gap.
- **Another cabinet's log that doesn't overlap** yours, or that happens to share a reading with it.
  If its column has your probe's name, its readings count as that probe's.
- **A log that was rounded more coarsely than the plan says,** as a spreadsheet may do. Its readings
  are taken to be closer to the truth than they are.
- **An error code where no readable range rules it out.** If it's from -200 to 1000, and the probe has
  no `readable_celsius` or one that includes it, it counts as a temperature.

## Corrections

If a probe's calibration certificate gives a correction, put it in the plan, and leave the log as the
logger wrote it:

    "correction_celsius": -0.4

It's from -25 to 25, with up to six decimal places. Leaving it out, `null` and 0 all mean no
correction. It's added once to each of that probe's readings, however many logs hold that reading.
The bounds, the verdicts, the limit on change and whether `missing.celsius` is contradicted all go by
the corrected readings, and the probe's accuracy is that of those. The plan's own ranges, including
`missing.celsius`, aren't moved. The probe's section gets one more line, after "Seconds against":

    Readings corrected by -0.4 °C

A reading has to be from -200 to 1000 °C both as logged and as corrected, even outside the run.

With `toward_zero`, the side that a reading was rounded from still goes by what was logged. With a
resolution of 1 and a correction of 2, a logged 0 is from 1 to 3 °C, give or take the accuracy. So
such a probe's bounds can differ from those of a log that was corrected in a spreadsheet.

## Limits on change

If you know how fast a probe can warm and cool, give it a limit, in °C a minute:

    "max_celsius_per_minute": { "rise": 0.6, "fall": 0.3 }

Both are needed, above 0 and at most 100, with up to six decimal places. A run with such a probe may
last 100 days at most. [examples/limited_plan.json](examples/limited_plan.json) adds limits to the
plan above:

    out/fridge-bounds examples/limited_plan.json examples/log.csv

That prints:

    Run from 2027-01-04T08:00:00Z to 2027-01-04T10:00:00Z, 7200 s, MKT constant 10000 K

    Probe top: PASS
      Mean kinetic temperature  3.858708 to 5.787938 °C   allowed 3 to 7 °C               PASS
      Too warm                  0 to 0 s                  allowed 900 s                   PASS
      Too cold                  0 to 0 s                  allowed 0 s                     PASS
      Missing                   600 s, longest gap 600 s  allowed 1800 s, gap 1200 s      PASS
      Change per minute         none too fast             allowed rise 0.3, fall 0.15 °C  PASS
      Seconds against 2 to 8 °C: 7200 inside, 0 outside, 0 uncertain

    Probe door: RETEST
      Mean kinetic temperature  3.817013 to 7.751570 °C   allowed 3 to 7 °C              RETEST
      Too warm                  0 to 2442 s               allowed 900 s                  RETEST
      Too cold                  0 to 298 s                allowed 0 s                    RETEST
      Missing                   600 s, longest gap 600 s  allowed 1800 s, gap 1200 s     PASS
      Change per minute         none too fast             allowed rise 0.6, fall 0.3 °C  PASS
      Seconds against 2 to 8 °C: 4758 inside, 0 outside, 2442 uncertain

    Run: RETEST

Now `top` can't have got too warm in its gap, while `door` may have peaked between its readings.

**The histories allowed** for a probe with a limit are those that fit all of these:

1. From one second to the next, the temperature rises by at most a sixtieth of `rise`, and falls by
   at most a sixtieth of `fall`, each rounded up to six decimal places. It stays within -250 to
   1050 °C.
2. A reading, with its accuracy and rounding, tells the temperature at its own second only. The
   interval still decides which seconds are missing.
3. The readings that count go from the last at or before the run's start to the first at or after its
   end, or as far as there are any. The limit holds out to those.
4. The run's missing seconds keep to `missing.celsius`, which can narrow the seconds near them.

If some history fits 1 to 3 but none fits 4 too, the readings contradict `missing.celsius`. However
that range is contradicted, the gaps get -200 to 1000 °C in its place, and the limit still holds in
them.

**If no history fits 1 to 3,** the readings contradict the limit. It may take readings that aren't
neighbors to show that. The probe is then bounded and judged as it would be without the limit, except
that it can't pass. Its row gives the time, in UTC, of the first reading that counts and can't be
reached from those before it:

    Change per minute  too fast at 2027-01-04T08:30:00Z  allowed rise 0.04, fall 0.3 °C  RETEST

A probe whose readings cover none of the run is also bounded as it would be without its limit.

These probes are bounded second by second. Thirty days of 24 of them, each read every minute, take
about 18 seconds and 200 MB. A hundred days take about a minute and 650 MB.

## What's proved, and what's tested

A *history* has one temperature for each second. A reading's *band* is the temperatures that it could
stand for, given its probe's correction, accuracy and rounding. A history is *allowed* if it stays in
each reading's band while that reading stands, and its gaps keep to `missing.celsius`, or to -200 to
1000 °C where that range isn't used. Where a limit on change is used, it's allowed if it fits the four
rules under [Limits on change](#limits-on-change) instead.

The rules below are proved for all inputs, as far as [Where the proofs stop](#where-the-proofs-stop)
says.

**The verdicts** (src/verdict.stet, src/run.stet)

- A run passes only if every allowed history at every probe meets the limits on MKT, warm time and
  cold time. A probe fails only if none of its allowed histories meets them.
- Every allowed history's MKT, warm time and cold time are within the computed bounds.
- The cabinet's true history is one of those allowed, if the plan is right about all of these:
  - The probe's correction, accuracy and rounding. Readings may also have been shifted in the log,
    except by whole steps with `toward_zero`.
  - The gaps, in which the cabinet kept to `missing.celsius`.
  - The time between readings. The cabinet kept to the limit on change, if one is used. Otherwise,
    each reading stayed accurate for as long as it stands.
- Every log allows at least one history, so no verdict holds just because there is none.
- Exponentials are rounded outward. The logarithm is taken by searching with them, and the proof of
  the MKT's bounds covers it.
- Seconds inside, outside and uncertain add up exactly to the run's length.

**Missing time** (src/gaps.stet, src/verdict.stet, src/plan.stet)

- The missing seconds and the longest gap are exactly what going through the run second by second
  would find.
- Each of these reasons for a retest is found exactly when the readings bear it out: no readings, too
  much missing, a gap that's too long, and a contradicted `missing.celsius`. A probe with one can't
  pass.
- A probe never passes with more missing time than `missing.max_seconds`, or than a tenth of its run
  if the plan gives no number.
- A second counts as missing unless the probe has a reading in the two hours up to it.
- A probe never passes with a gap next to one of its own readings that's surely outside
  `missing.celsius`.
- A probe whose readings contradict `missing.celsius`, or cover none of the run, fails only if it
  fails at every temperature from -200 to 1000 °C that its gaps could have had, within its limit on
  change if that's used.

**Limits on change** (src/reach.stet, src/envelope.stet, src/verdict.stet)

- However a history swings between readings, if it keeps to the limit and fits the readings and the
  gaps' limits, its MKT, warm time and cold time are within the computed bounds. The probe passes
  only if every such history would, and fails only if none would.
- A probe is found too fast exactly when no history fits its limit and its readings' bands. It then
  can't pass. It fails only if every history that's allowed without the limit fails.

**Corrections** (src/probe.stet, src/plan.stet, src/main.stet)

- Each probe is judged with its own correction, or with 0 if it has none. That moves each of its
  readings' bands by exactly that much, however many logs hold the reading.
- There's no verdict if a reading is outside -200 to 1000 °C, as logged or as corrected.

**From the logs to the report** (src/logs.stet, src/overlaps.stet, src/main.stet, src/report.stet)

- A log's text is accepted exactly when it's in the format above, which src/log_format.stet spells
  out. There's no verdict unless every log that's named was read and accepted, and none if a probe
  has two different readings at one time.
- There's no verdict if two logs overlap for a probe and share none of its readings.
- There's no verdict if a reading, as logged, is outside its own probe's `readable_celsius`.
- Each filled cell becomes a reading of its column's probe at its row's time. Each probe is judged
  with its own settings, on all of its own readings and no others.
- The report has one section for each probe, in the plan's order. It's made from that probe's own
  assessment, and begins with its name and verdict. The last line has the run's verdict.
- Given a valid command line, the exit code is that same verdict, or 2 if there is none.

**It always finishes.** No input makes the command panic, overflow or loop forever. It can still run
out of memory, or wait for a pipe.

### Where the proofs stop

- Each reading's band is proved to be wide enough. That it's no wider is only tested. The rules on
  readings that are "surely outside", contradict `missing.celsius` or are too fast all go by that band.
  So one that was too wide could hide such a reading, and let a probe pass that needs a retest.
- They start from the plan as it was decoded, whose ranges and other rules are checked as it's read.
  Decoding its JSON is only tested. So is handing over the MKT constant, the MKT and storage ranges,
  and the limits on warm time, cold time and one gap to the code that judges by them. The limit on
  missing time in all is proved to be no looser than the plan's, and only tested to be no tighter.
- They use whole numbers, so they can't name the exponential itself. They hold for any function that
  keeps to the two inequalities in src/mkt.stet, and it's proved that there is one. That the real
  exponential keeps to them is taken from mathematics.
- They take CSV, timestamps and decimal numbers to mean what Stet's libraries define, and rely on
  those libraries' claims.

### Only tested

- That the bounds are tight, so that a clear pass or failure isn't called a retest. With a limit on
  change, that includes the warm and cold times being exactly the least and the most.
- Which reading is named as the first that's too fast.
- That a probe whose limit on change isn't used gets just the bounds that it would without one.
- That a probe without a correction gets the section that it got before there were any.
- That `readable_celsius` changes nothing in the report.
- That a probe with no column in any log is refused, and that valid files do get a verdict.
- That a log that's cut short is refused, or gives only readings that the whole log has.
- The words and numbers that the report prints, including the reasons for a retest, and the
  messages for refused input.

On 3,000 random runs with mixed and overlapping logs, half of them drawn with limits on change and a
third with corrections, test/reference.py checks every line of the report and the exit code against a
50-digit model. The counts match exactly, and the MKT's bounds are within 0.00001 °C. Some of those
runs are repeated with most readings dropped, or with readable ranges, to check which are refused.
