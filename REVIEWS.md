# Reviews

The owner has decided the cases below. 1, 3, 10 and 12 led to new rules, which README.md gives. The
others stand as built.

## 2027-01-07, at 6b9d181

**No bug found.**

### What was tried

- 6,000 runs made from a known true history, through a simulated logger with every rounding,
  corrections, limits on change and overlapping logs. The truth was always within the bounds, and no
  verdict was wrong. The cases in examples.jsonl and ticket.jsonl get their exit codes and reports.
- Over 150 odd numbers, cells, times, headers, probe names and plans, such as decimal commas, repeated
  fields and a log pasted after itself. None was misread.
- Corrections at ±25 with readings at both ends of the scale, and a run from the year 0 to 9999.
- A log cut at every byte, replaced while in use, named twice, behind a link and in a pipe. Output to
  a full disk or a closed pipe exits 2.
- Size: 30 million readings took 9 s and 1 GB, or 10 s and 1.9 GB if they're all one probe's. 5,000
  logs took 4 s, and 5,000 probes under 1 s. A hundred days of 24 probes with limits on change took
  49 s, whether they were read every minute or every hour.

### For the owner to decide

These all follow README.md or NOTES.md, but could hurt a user. Unless a case says otherwise, the run is
an hour long, every range is 2 to 8 °C, no warm or cold time is allowed, and missing time has no limit.
The probe has an accuracy of 0.25, rounds to the nearest 0.5, and is read every 1200 s from the start.

1. **Almost no log can pass.** One reading of 5 passes a run of 30 days, with 2,590,800 s missing.
   And `5, 25, 5` fails, but passes if the 25 is lost, or the log is cut at the line before it. Should
   `missing.max_seconds` be required, or a `missing.celsius` that can't fail be refused?
2. **With a limit on change, losing readings can make a pass.** Take a rise of 0.6 and a fall of 0.3,
   an MKT of 2 to 10, and 1200 s warm and 600 s cold allowed. `7, 7, 7, 7` needs a retest, since it may
   have been warm for 3147 s. With the middle two readings lost it passes, at 1149 s, since missing
   seconds are held to `missing.celsius` and the others aren't. Too short an interval does the same.
   Should a gap ever be narrower than it would be between readings?
3. **A broken probe's code can count as a reading.** -999 and 9999 are refused, but -127 and 999.9
   aren't. Take an MKT of 2 to 6, 1200 s cold allowed, and no missing time allowed. `7, -127, 7` passes
   with an MKT of 3.4 to 4.3, though the real readings are above 6. An empty cell there gets a retest.
   Should a plan give the range that a probe can read?
4. **Another probe's hot reading casts no doubt on a gap.** Take 1200 s warm allowed and an MKT of 2
   to 20. `top` reads `5, (none), 5` while `door` reads `5, 25, 5`. The run passes, and `top` is
   reported as inside for all 3600 s. Should it be a retest?
5. **A long interval hides a missed reading.** With readings of 5 every 600 s, one missed, and
   `missing.celsius` 2 to 15, an interval of 600 or 660 gets a retest. At 1200 it passes with
   "Missing 0 s". Should jitter have a setting of its own?
6. **Without a limit on change, a swing between readings isn't counted.** `2.5, 7.5, 2.5` passes with
   no uncertain seconds, and the report doesn't say that each reading was taken to hold. Should it?
7. **A log that was corrected in a spreadsheet can't be told from the logger's own.** If the plan has
   the correction too, it's added twice: 7.9 with -0.4 passes, even if the logger wrote 8.3. And with
   `toward_zero`, steps of 1 and an accuracy of 0, a 0 that was shifted to 2 passes, though it was 1 to
   3 °C. Should past runs like that be judged again from their own logs?
8. **With `toward_zero`, a correction in the plan can get another verdict than the spreadsheet did.**
   With steps of 1 and an accuracy of 0, a 3 corrected by -0.4 passes, where a 2.6 needs a retest.
   This is the open question in NOTES.md. The runs from a known history bear out the way it's built.
9. **A cabinet can fail on an assumption.** With `missing.celsius` 8.2 to 15, one reading of 8 and then
   none fails as too warm, even if the plan allows no missing time. And with 900 s warm allowed,
   `5, 9, 5, 5` needs a retest at a limit of 0.5 a minute, but fails at 0.1, which it contradicts,
   since the 9 is then taken to hold for 1200 s. Should these be retests?

## 2027-01-07, a second review, at fbe9716

**No bug found.** This one looked where the first didn't.

### What was tried

- 20,000 runs of a few seconds, against a new model that tries every temperature, in millionths of a
  degree, at every second. They had many ties, every rounding, corrections, limits on change, and
  readings at 0, -200 and 1000 °C. Verdicts, counts, contradictions and the first reading that's too
  fast all matched exactly. The MKT's bounds were outward, by under 0.000003 °C. `stet release` in a
  clean checkout gave a program that does the same, and prints README.md's two reports.
- Each field of the plan left out, or given each of 40 odd values. Whatever was accepted was a valid
  value. Plans that were doubled, nested a million deep or in UTF-16 were refused.
- Over 30 command lines, with `-`, odd file names, swapped files and closed streams.
- Seven signals, both while it's busy and while it waits for a log, and too little memory. None gave
  a verdict's exit code. A pipe that paused for 70 s, or was non-blocking, was still read to its end.
- Logs with stray quotes, lone CRs, NULs, a Ctrl-Z or a row that's commented out were refused. Times
  in reports and messages were right with offsets in the plan, and in the years 0 to 9999.
- Size: two million rows took a second at most, and gave one report whether in order, reversed,
  shuffled or repeated. A hot reading at the end of a 4.4 GB log was found. 4,000 logs of 300 probes
  took under 1 s. Thirty days of 24 probes with limits on change took 19 s, even with half of the
  readings lost, or with the least or greatest limits.

### For the owner to decide

As above, these follow README.md or NOTES.md but could hurt a user. They have the same settings,
except that no missing time is allowed.

10. **Another cabinet's log can turn a failure into a pass.** With 60 s warm allowed, `25, 25, 25`
    fails. Add a second log with the same probe name that reads `5, 5, 5`, each 10 s later, as `*.csv`
    might. The run passes with 30 s too warm, since each 25 now stands for just 10 s. Only a limit on
    change notices. Should two logs be refused if they overlap in time with different reading times?
11. **A copy of a log can fill a gap.** An hour's log of `5, 5, 5` gets a retest on a two-hour run.
    Add the same download with its offset wrong by an hour, and the run passes with "Missing 0 s".
    Should the report name each log, with its first and last reading?
12. **A run can pass with no reading taken during it.** With the interval given in milliseconds, as
    1200000, one reading of 5 from a week before the start passes, with "Missing 0 s" and 3600 s
    inside. Should the interval have a cap, or a pass need a reading from within the run?
13. **The report leaves out what a pass rests on.** It doesn't show `missing.celsius`, or a probe's
    accuracy, resolution, rounding or interval. So whoever signs case 12 can't see the slip. `5, 5, 5`
    gets the very same report with an accuracy of 0, steps of 1 and an interval of 999999. Should it
    show them, as it does the constant and the correction?
14. **A log that's coarser than the plan says can pass.** Take an accuracy and a resolution of 0.1, and
    an MKT of 3 to 7.2. `7.4, 7.4, 7.4` fails. Saved from a spreadsheet that shows whole degrees, it's
    `7, 7, 7`, and passes with an MKT of 6.85 to 7.15. Should cells with fewer decimal places than the
    resolution, all through a log, be refused?

Two lesser things give no wrong verdict. A correction written as `+0.4`, the way that the report prints
it, isn't JSON, so it gets "a syntax error at byte 516" and the field isn't named. And running out of
memory exits with 102, which README.md's table of exit codes doesn't have.
