# fridge-bounds

fridge-bounds is a command for engineers who test vaccine refrigerators. You give it the plan of a
test run and the logs from the cabinet's probes, and it says whether the run proves a pass.

A log can't say exactly what happened, since its readings are rounded, inexact and sometimes missing.
Call a list of temperatures, one for each second of the run, a *history*. Many histories fit the same
log, and those are the ones that it *allows*. The command passes a run only if all of them would pass.

A history passes if it keeps to the plan's limits on three things: the time spent too warm, the time
spent too cold, and the *mean kinetic temperature* (MKT). The MKT is an average in which warm spells
count for more than cool ones, because heat spoils a vaccine faster and faster as it rises. Each
second at T kelvins gets the weight exp(-constant / T), and the MKT is the one steady temperature that
would give the same mean weight.

- To get started, read [An example](#an-example), [Reading the report](#reading-the-report) and
  [What to do about a retest](#what-to-do-about-a-retest).
- The rules are under [The plan](#the-plan), [The logs](#the-logs),
  [Accuracy and rounding](#accuracy-and-rounding), [Gaps](#gaps), [Error codes](#error-codes),
  [Corrections](#corrections) and [Limits on change](#limits-on-change).
- Before you rely on a pass, read [What can't be seen](#what-cant-be-seen) and
  [What's proved, and what's tested](#whats-proved-and-whats-tested).
- For a large run, see [Time and memory](#time-and-memory). To change the program, see
  [Working on the code](#working-on-the-code).

## An example

The plan in [examples/plan.json](examples/plan.json) describes a run of two hours with two probes.
The MKT has to be from 3 to 7 °C. The cabinet may be above 8 °C for 900 seconds, and never below 2 °C.
While readings are missing, it's assumed to be somewhere from 2 to 15 °C.

    {
      "start": "2027-01-04T08:00:00Z",
      "end": "2027-01-04T10:00:00Z",
      "mkt_constant_kelvin": 10000,
      "mkt_celsius": { "low": 3, "high": 7 },
      "storage_celsius": { "low": 2, "high": 8 },
      "max_warm_seconds": 900,
      "max_cold_seconds": 0,
      "missing": {
        "celsius": { "low": 2, "high": 15 },
        "max_seconds": 1800,
        "max_gap_seconds": 1200
      },
      "probes": [
        { "name": "top", "accuracy_celsius": 0.3, "resolution_celsius": 0.1, "rounding": "nearest", "interval_seconds": 600 },
        { "name": "door", "accuracy_celsius": 0.5, "resolution_celsius": 0.5, "rounding": "down", "interval_seconds": 600 }
      ]
    }

The log in [examples/log.csv](examples/log.csv) has a row every ten minutes. Each probe missed one
reading.

    time,top,door
    2027-01-04T08:00:00Z,4.6,5.0
    2027-01-04T08:10:00Z,4.9,5.5
    2027-01-04T08:20:00Z,5.3,5.5
    2027-01-04T08:30:00Z,5.1,7.5
    2027-01-04T08:40:00Z,4.7,6.0
    2027-01-04T08:50:00Z,,5.5
    2027-01-04T09:00:00Z,4.4,5.0
    2027-01-04T09:10:00Z,4.8,
    2027-01-04T09:20:00Z,5.2,5.5
    2027-01-04T09:30:00Z,5.0,5.0
    2027-01-04T09:40:00Z,4.6,4.5
    2027-01-04T09:50:00Z,4.3,4.5

From the top of this project, build the command, and give it the plan and one or more logs:

    stet release -o out/fridge-bounds
    out/fridge-bounds examples/plan.json examples/log.csv

It prints this report, and exits with 3:

    Run from 2027-01-04T08:00:00Z to 2027-01-04T10:00:00Z, 7200 s, MKT constant 10000 K

    Probe top: PASS
      Mean kinetic temperature  4.285843 to 6.589162 °C   allowed 3 to 7 °C           PASS
      Too warm                  0 to 600 s                allowed 900 s               PASS
      Too cold                  0 to 0 s                  allowed 0 s                 PASS
      Missing                   600 s, longest gap 600 s  allowed 1800 s, gap 1200 s  PASS
      Seconds against 2 to 8 °C: 6600 inside, 0 outside, 600 uncertain

    Probe door: RETEST
      Mean kinetic temperature  4.740332 to 7.596992 °C   allowed 3 to 7 °C           RETEST
      Too warm                  0 to 1200 s               allowed 900 s               RETEST
      Too cold                  0 to 0 s                  allowed 0 s                 PASS
      Missing                   600 s, longest gap 600 s  allowed 1800 s, gap 1200 s  PASS
      Seconds against 2 to 8 °C: 6000 inside, 0 outside, 1200 uncertain

    Run: RETEST

## Reading the report

Each probe has a section. Its first three rows give the least and the most that the MKT, the time too
warm and the time too cold can have been, and then what the plan allows. A row says PASS if that whole
range is allowed, FAIL if none of it is, and otherwise RETEST. The row "Missing" says how long the
probe had no reading, in all and in its longest gap. If that row says RETEST, the section ends with
the reasons.

The line "Seconds against" splits the run into the seconds that were surely inside the storage range,
those that were surely outside it, and those that may have been either.

In the example, `door` logged 7.5 at 08:30. It rounds down to a half degree and may be off by another
half, so the truth may have been 8.5 °C for those 600 seconds. It may also have been up to 15 °C for
the 600 seconds after its missed reading. So it was too warm for anything from 0 to 1200 seconds, where
900 are allowed, and its MKT may have been above 7 °C. The log proves neither a pass nor a failure.
`top` passes, since it would be within the limits even if its whole gap was at 15 °C.

A probe gets the worst verdict of its rows, and the run gets the worst of its probes. FAIL is worse
than RETEST. The exit code gives the run's verdict too.

| Verdict | Exit code | Meaning |
|-|-|-|
| PASS | 0 | Every allowed history passes, at every probe. |
| FAIL | 1 | At some probe, every allowed history fails. |
| RETEST | 3 | The logs prove neither, too much of them is missing, or they contradict the plan. |
| none | 2 | The input can't be used, or the report couldn't be written. A message says why. |
| none | 102 | The command ran out of memory. |

A probe fails only if one of the three limits is broken in every history. If every history fails, but
not all by the same limit, it needs a retest. `--help` exits with 0, as a pass does, but prints no
verdict.

## What to do about a retest

A retest doesn't mean that the cabinet is bad. It means that these logs and this plan can't show that
it's good. Look at the rows that say RETEST:

- **If readings are missing,** look for them, for instance in the logger's own memory, and give them
  as another log. If they're lost, repeat the run.
- **If a range is only partly allowed though nothing is missing,** the cabinet was too near a limit
  for this probe to tell. Repeat the run with a probe that's more accurate or rounds more finely. If
  the probe has a limit on change, reading it more often helps too.
- **If no reading covers any of the run,** check that it's the right log, and check the dates and
  offsets in it and in the plan.
- **If a reading is outside the limits for missing readings,** the plan's assumption about gaps can't
  be trusted. Find the missing readings, or give the range that the cabinet could really reach. See
  [Gaps](#gaps).
- **If a change is too fast,** the probe or its [limit on change](#limits-on-change) is wrong. Check
  the readings up to the time that the row gives.

Change the plan only where it's wrong. The command believes what the plan says, so a plan that's bent
to fit the log can make a wrong pass.

In the example, suppose that the logger still has the reading that `door` missed.
[examples/recovered.csv](examples/recovered.csv) holds it, along with the one before it, since
[logs that overlap have to share a reading](#several-logs):

    time,door
    2027-01-04T09:00:00Z,5.0
    2027-01-04T09:10:00Z,5.0

With both logs, the report ends with `Run: PASS`:

    out/fridge-bounds examples/plan.json examples/log.csv examples/recovered.csv

## The plan

The plan is JSON. Ranges are written `{ "low": 2, "high": 8 }`, and include both ends. Only the fields
marked optional may be left out, and `null` counts as left out. The fields outside `probes` apply to
every probe.

| Field | Meaning |
|-|-|
| `start`, `end` | The run's times. |
| `mkt_constant_kelvin` | The constant in exp(-constant / T), from 1000 to 50000. For the usual 83.144 kJ/mol, it's 10000. |
| `mkt_celsius` | The range that the MKT has to be in. |
| `storage_celsius` | Above this range is too warm, and below it is too cold. |
| `max_warm_seconds`, `max_cold_seconds` | The most time allowed, in all, on each side. |
| `missing.celsius` | The range that the cabinet is assumed to stay in while readings are missing. See [Gaps](#gaps). |
| `missing.max_seconds` | Optional. More missing time than this, in all, rules out a pass. Left out, it's a tenth of the run's length, rounded down. |
| `missing.max_gap_seconds` | Optional. A gap that's longer than this rules out a pass. |
| `probes[].name` | The probe's column in the logs. It can't begin or end with a space, tab, line break or form feed, since a log's heading loses those. |
| `probes[].accuracy_celsius` | How far the probe may be from the truth, either way, up to 25. |
| `probes[].resolution_celsius` | The step that readings are rounded to, up to 25. |
| `probes[].rounding` | `nearest`, `down`, `up` or `toward_zero`. |
| `probes[].interval_seconds` | From 1 to 7200. The longest that one reading can stand for. See [Gaps](#gaps). |
| `probes[].max_celsius_per_minute` | Optional. How fast the probe can warm and cool. See [Limits on change](#limits-on-change). |
| `probes[].correction_celsius` | Optional. What to add to each of the probe's readings. See [Corrections](#corrections). |
| `probes[].readable_celsius` | Optional. The range that the probe can read, which keeps out its error codes. See [Error codes](#error-codes). |

In the plan and in the logs, times are whole seconds in RFC 3339, with `Z` or an offset. Temperatures
are from -200 to 1000 °C, with at most six decimal places.

## The logs

A log is CSV, with a column `time` and a column of °C for each probe that it covers. An empty cell is
no reading, so the one before it stands for the rest of its interval. That lets probes with different
intervals share a log.

A log has to end with a line break, though CSV doesn't ask for one, since otherwise its last cell may
have been cut short. Two different readings of one probe at one time are refused. So is a column that
isn't in the plan, and a probe that has no column in any log.

### Several logs

Logs may be in any order. Two of them *overlap* for a probe if each has a reading of it that's earlier
than the other's last. Any two that overlap, even outside the run, must share at least one of that
probe's reading times, or they're refused, since one may be another cabinet's. So a log that fills a
gap in another has to include one of that log's readings too.

## Accuracy and rounding

Each reading has a *band* of true temperatures: all those that could have been logged that way,
given the probe's accuracy, rounding and correction. The reading is *surely outside* a range if its
whole band is.

A swing between two readings can't be seen. So give the probe a `max_celsius_per_minute`, or else add
what the cabinet can drift in one interval to the accuracy.

With `toward_zero`, a logged reading's sign tells which side it was rounded from. One that isn't a
multiple of the resolution was shifted afterward, so it may be from either side. A shift by whole
steps can't be seen, and can make a wrong pass. So give a correction in the plan, and not in the log.
If your logger applies one itself after rounding toward zero, add the resolution to the accuracy.

## Gaps

A reading stands until the next one, or for its probe's `interval_seconds` at most. All other time is
*missing*, and a stretch of it is a *gap*. A probe can't pass with more missing time than the plan
allows, which is a tenth of the run unless the plan gives a number.

A reading that comes late leaves missing seconds, so to allow for jitter, lengthen the interval. **But
a longer interval hides some or all of a missed reading, which can make a pass.** With readings every
600 s, one that's missed counts as 540 s at an interval of 660 s, and as none at 1200 s.

**A `missing.celsius` that's too narrow lets lost readings help a run.** Missing seconds are taken to
be within it, so at 2 to 8 °C a lost reading of 25 counts as in range, and a failure can become a
pass. Give the range that the cabinet could really reach, and allow no more missing time than you need.

A probe's readings *contradict* `missing.celsius` if it has missing time, and one of these is surely
outside that range: a reading that stands during the run, its last reading before a gap in the run,
or its first after one, however far outside the run those were taken. Other readings outside the run
don't count, and nor do another probe's. A [limit on change](#limits-on-change) adds one more way.

If a probe's readings contradict `missing.celsius`, or no reading covers any of the run, that range
isn't used for it, and its missing seconds may be anything from -200 to 1000 °C. It can't pass, and
fails only if it would whatever happened in its gaps. Other probes keep the plan's range, and can
fail on that alone, even if they have more missing time than the plan allows.

## Error codes

A broken probe may log an error code, such as -127 or 85, which would count as a temperature. So give
each probe the range that it can read:

    "readable_celsius": { "low": -40, "high": 60 }

If one of its readings is outside that range as logged, before any correction, there's no verdict,
even if the reading is outside the run. The message gives the probe, the reading and its time. The
range changes no bounds and nothing in the report.

## Corrections

If a probe's calibration certificate gives a correction, put it in the plan, and leave the log as the
logger wrote it:

    "correction_celsius": -0.4

It's from -25 to 25, with up to six decimal places. Leaving it out, `null` and 0 all mean no
correction. It's added once to each of that probe's readings, however many logs hold that reading.
The bounds, the verdicts, the limit on change and whether `missing.celsius` is contradicted all go by
the corrected readings, and the probe's accuracy is that of those. The plan's own ranges, including
`missing.celsius`, aren't moved. The probe's section gets one more line, after "Seconds against":

    Readings corrected by -0.4 °C

A reading has to be from -200 to 1000 °C both as logged and as corrected, even outside the run.

With `toward_zero`, the side that a reading was rounded from still goes by what was logged. With a
resolution of 1 and a correction of 2, a logged 0 is from 1 to 3 °C, give or take the accuracy. So
such a probe's bounds can differ from those of a log that was corrected in a spreadsheet.

## Limits on change

If you know how fast a probe can warm and cool, give it a limit, in °C a minute:

    "max_celsius_per_minute": { "rise": 0.6, "fall": 0.3 }

Both are needed, above 0 and at most 100, with up to six decimal places. A run with such a probe may
last 100 days at most. [examples/limited_plan.json](examples/limited_plan.json) adds limits to the
example's plan:

    out/fridge-bounds examples/limited_plan.json examples/log.csv

That prints:

    Run from 2027-01-04T08:00:00Z to 2027-01-04T10:00:00Z, 7200 s, MKT constant 10000 K

    Probe top: PASS
      Mean kinetic temperature  3.858708 to 5.787938 °C   allowed 3 to 7 °C               PASS
      Too warm                  0 to 0 s                  allowed 900 s                   PASS
      Too cold                  0 to 0 s                  allowed 0 s                     PASS
      Missing                   600 s, longest gap 600 s  allowed 1800 s, gap 1200 s      PASS
      Change per minute         none too fast             allowed rise 0.3, fall 0.15 °C  PASS
      Seconds against 2 to 8 °C: 7200 inside, 0 outside, 0 uncertain

    Probe door: RETEST
      Mean kinetic temperature  3.817013 to 7.751570 °C   allowed 3 to 7 °C              RETEST
      Too warm                  0 to 2442 s               allowed 900 s                  RETEST
      Too cold                  0 to 298 s                allowed 0 s                    RETEST
      Missing                   600 s, longest gap 600 s  allowed 1800 s, gap 1200 s     PASS
      Change per minute         none too fast             allowed rise 0.6, fall 0.3 °C  PASS
      Seconds against 2 to 8 °C: 4758 inside, 0 outside, 2442 uncertain

    Run: RETEST

Now `top` can't have got too warm in its gap, while `door` may have peaked between its readings.

**The histories allowed** for a probe with a limit are those that fit all of these:

1. From one second to the next, the temperature rises by at most a sixtieth of `rise`, and falls by
   at most a sixtieth of `fall`, each rounded up to six decimal places. It stays within -250 to
   1050 °C.
2. A reading, with its accuracy and rounding, tells the temperature at its own second only. The
   interval still decides which seconds are missing.
3. The readings that count go from the last at or before the run's start to the first at or after its
   end, or as far as there are any. The limit holds out to those.
4. The run's missing seconds keep to `missing.celsius`, which can narrow the seconds near them.

If some history fits 1 to 3 but none fits 4 too, the readings contradict `missing.celsius`. However
that range is contradicted, the gaps get -200 to 1000 °C in its place, and the limit still holds in
them.

**If no history fits 1 to 3,** the readings contradict the limit. It may take readings that aren't
neighbors to show that. The probe is then bounded and judged as it would be without the limit, except
that it can't pass. Its row gives the time, in UTC, of the first reading that counts and can't be
reached from those before it:

    Change per minute  too fast at 2027-01-04T08:30:00Z  allowed rise 0.04, fall 0.3 °C  RETEST

A probe whose readings cover none of the run is also bounded as it would be without its limit.

## What can't be seen

These look like good input, and can make a wrong pass:

- **A log with the wrong offset.** Its readings count at the wrong times, where they can fill a gap.
- **Another cabinet's log that doesn't overlap** yours, or that happens to share a reading with it.
  If its column has your probe's name, its readings count as that probe's.
- **A log that was rounded more coarsely than the plan says,** as a spreadsheet may do. Its readings
  are taken to be closer to the truth than they are.
- **An error code where no readable range rules it out.** If it's from -200 to 1000, and the probe has
  no `readable_celsius` or one that includes it, it counts as a temperature.

## Time and memory

Thirty million readings take about 10 seconds. They need about 1 GB if they're spread over 24 probes,
and about 1.9 GB if they're all one probe's.

Probes with a limit on change are bounded second by second. Thirty days of 24 of them, each read every
minute, take about 18 seconds and 200 MB. A hundred days take about a minute and 650 MB.

If the command runs out of memory, it exits with 102 and gives no verdict.

## What's proved, and what's tested

The program is written in Stet, whose compiler proves the claims that are written beside the code. A
proof covers every input, while a test covers only those that it tries.

Here, a history is *allowed* if it stays in each reading's band while that reading stands, and its gaps
keep to `missing.celsius`, or to -200 to 1000 °C where that range isn't used. Where a limit on change
is used, it's allowed if it fits the four rules under [Limits on change](#limits-on-change) instead.

The rules below are proved for all inputs, as far as [Where the proofs stop](#where-the-proofs-stop)
says.

**The verdicts** (src/verdict.stet, src/run.stet)

- A run passes only if every allowed history at every probe meets the limits on MKT, warm time and
  cold time. A probe fails only if none of its allowed histories meets them.
- Every allowed history's MKT, warm time and cold time are within the computed bounds.
- The cabinet's true history is one of those allowed, if the plan is right about all of these:
  - The probe's correction, accuracy and rounding. Readings may also have been shifted in the log,
    except by whole steps with `toward_zero`.
  - The gaps, in which the cabinet kept to `missing.celsius`.
  - The time between readings. The cabinet kept to the limit on change, if one is used. Otherwise,
    each reading stayed accurate for as long as it stands.
- Every log allows at least one history, so no verdict holds just because there is none.
- Exponentials are rounded outward. The logarithm is taken by searching with them, and the proof of
  the MKT's bounds covers it.
- Seconds inside, outside and uncertain add up exactly to the run's length.

**Missing time** (src/gaps.stet, src/verdict.stet, src/plan.stet)

- The missing seconds and the longest gap are exactly what going through the run second by second
  would find.
- Each of these reasons for a retest is found exactly when the readings bear it out: no readings, too
  much missing, a gap that's too long, and a contradicted `missing.celsius`. A probe with one can't
  pass.
- A probe never passes with more missing time than `missing.max_seconds`, or than a tenth of its run
  if the plan gives no number.
- A second counts as missing unless the probe has a reading in the two hours up to it.
- A probe never passes with a gap next to one of its own readings that's surely outside
  `missing.celsius`.
- A probe whose readings contradict `missing.celsius`, or cover none of the run, fails only if it
  fails at every temperature from -200 to 1000 °C that its gaps could have had, within its limit on
  change if that's used.

**Limits on change** (src/reach.stet, src/envelope.stet, src/verdict.stet)

- However a history swings between readings, if it keeps to the limit and fits the readings and the
  gaps' limits, its MKT, warm time and cold time are within the computed bounds. The probe passes
  only if every such history would, and fails only if none would.
- A probe is found too fast exactly when no history fits its limit and its readings' bands. It then
  can't pass. It fails only if every history that's allowed without the limit fails.

**Corrections** (src/probe.stet, src/plan.stet, src/screening.stet, src/main.stet)

- Each probe is judged with its own correction, or with 0 if it has none. That moves each of its
  readings' bands by exactly that much, however many logs hold the reading.
- There's no verdict if a reading is outside -200 to 1000 °C, as logged or as corrected.

**From the logs to the report** (src/logs.stet, src/pool.stet, src/overlaps.stet, src/screening.stet,
src/main.stet, src/report.stet)

- A log's text is accepted exactly when it's in the format under [The logs](#the-logs), which
  src/log_format.stet spells out. There's no verdict unless every log that's named was read and
  accepted, and none if a probe has two different readings at one time.
- There's no verdict if two logs overlap for a probe and share none of its readings.
- There's no verdict if a reading, as logged, is outside its own probe's `readable_celsius`.
- Each filled cell becomes a reading of its column's probe at its row's time. Each probe is judged
  with its own settings, on all of its own readings and no others.
- The report has one section for each probe, in the plan's order. It's made from that probe's own
  assessment, and begins with its name and verdict. The last line has the run's verdict.
- Given a valid command line, the exit code is that same verdict, or 2 if there is none.

**It always finishes.** No input makes the command panic, overflow or loop forever. It can still run
out of memory, or wait for a pipe.

### Where the proofs stop

- Each reading's band is proved to be wide enough. That it's no wider is only tested. The rules on
  readings that are "surely outside", contradict `missing.celsius` or are too fast all go by that band.
  So one that was too wide could hide such a reading, and let a probe pass that needs a retest.
- They start from the plan as it was decoded, whose ranges and other rules are checked as it's read.
  Decoding its JSON is only tested. So is handing over the MKT constant, the MKT and storage ranges,
  and the limits on warm time, cold time and one gap to the code that judges by them. The limit on
  missing time in all is proved to be no looser than the plan's, and only tested to be no tighter.
- They use whole numbers, so they can't name the exponential itself. They hold for any function that
  keeps to the two inequalities in src/mkt.stet, and it's proved that there is one. That the real
  exponential keeps to them is taken from mathematics.
- They take CSV, timestamps and decimal numbers to mean what Stet's libraries define, and rely on
  those libraries' claims.

### Only tested

- That the bounds are tight, so that a clear pass or failure isn't called a retest. With a limit on
  change, that includes the warm and cold times being exactly the least and the most.
- Which reading is named as the first that's too fast.
- That a probe whose limit on change isn't used gets just the bounds that it would without one.
- That a correction of 0 or `null` gets the same report as none.
- That `readable_celsius` changes nothing in the report.
- That a probe with no column in any log is refused, and that valid files do get a verdict.
- That a log that's cut short is refused, or gives only readings that the whole log has.
- The words and numbers that the report prints, including the reasons for a retest, and the
  messages for refused input.

On 3,000 random runs with mixed and overlapping logs, half of them drawn with limits on change and a
third with corrections, test/reference.py checks every line of the report and the exit code against
the 50-digit model in test/model.py. The counts match exactly, and the MKT's bounds are within
0.00001 °C. Some of those runs are repeated with no limit on missing time in the plan, to check the
default, and some with most readings dropped or with readable ranges, to check which are refused.

## Working on the code

Start at src/main.stet. It reads the plan (plan.stet) and each log (logs.stet). For each probe, it
pools the readings (pool.stet), and refuses overlaps and impossible readings (overlaps.stet,
screening.stet). Then it judges the probes (run.stet, verdict.stet) and prints the report
(report.stet). Each of those begins by saying what it does, and the longer proofs are in src/proofs/.

A file's tests are beside it. The tests in src/trials/ run the whole command, and the scripts in test/
run the built program on large and random input. [NOTES.md](NOTES.md) has the rules that must always
hold, and a few details that this page leaves out. Before you commit a change, run:

    stet prove --thorough
    stet test --thorough --scripts
