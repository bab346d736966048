#!/usr/bin/env python3
"""Runs the built program on a million readings: ten probes, every 30 seconds for 35 days."""
import re

from harness import limits, make_plan, make_probe, passing_report, timestamp, write_log

ROWS, INTERVAL = 100_000, 30
NAMES = [f"p{number}" for number in range(10)]
CORRECTIONS = [0, -0.4] * 5


def row(number):
    """No two of a probe's readings are alike, and one in a hundred is missing."""
    celsius = 4 + number / 50_000
    cells = ["" if number % 100 == 0 else f"{celsius - each:.6f}" for each in CORRECTIONS]
    return [timestamp(number * INTERVAL), *cells]


probes = [make_probe(name, interval_seconds=INTERVAL) for name in NAMES]
for probe, correction in zip(probes, CORRECTIONS, strict=True):
    if correction:
        probe["correction_celsius"] = correction

plan = make_plan(
    ROWS * INTERVAL,
    probes,
    max_warm_seconds=30_000,
    missing={"celsius": limits(2, 15), "max_seconds": 30_000},
)

# The rows go backward, so the program has to sort them.
log = write_log("log.csv", ["time", *NAMES], map(row, reversed(range(ROWS))))
report = passing_report(plan, [log])
assert report.count(": 2970000 inside, 0 outside, 30000 uncertain\n") == len(NAMES), report
assert len(re.findall(r"Too warm +0 to 30000 s", report)) == len(NAMES), report
assert report.count("  Readings corrected by -0.4 °C\n") == len(NAMES) // 2, report

# Once they're corrected, all of the probes read the same.
assert len(set(re.findall(r"Mean kinetic temperature.*", report))) == 1, report
