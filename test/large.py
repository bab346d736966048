#!/usr/bin/env python3
"""Runs the built program on a million readings: ten probes, every 30 seconds for 35 days."""
import json
import os
import re
import subprocess
from datetime import datetime, timedelta, timezone

ROWS, INTERVAL = 100_000, 30
START = datetime(2027, 1, 4, tzinfo=timezone.utc)
NAMES = [f"p{number}" for number in range(10)]
CORRECTIONS = [0, -0.4] * 5


def timestamp(row):
    return (START + timedelta(seconds=row * INTERVAL)).isoformat()


probe = {
    "accuracy_celsius": 0.3,
    "resolution_celsius": 0.1,
    "rounding": "nearest",
    "interval_seconds": INTERVAL,
}
plan = {
    "start": timestamp(0),
    "end": timestamp(ROWS),
    "mkt_constant_kelvin": 10_000,
    "mkt_celsius": {"low": 2, "high": 8},
    "storage_celsius": {"low": 2, "high": 8},
    "max_warm_seconds": 30_000,
    "max_cold_seconds": 0,
    "missing": {"celsius": {"low": 2, "high": 15}, "max_seconds": 30_000},
    "probes": [
        {"name": name, **probe, **({"correction_celsius": correction} if correction else {})}
        for name, correction in zip(NAMES, CORRECTIONS, strict=True)
    ],
}
with open("plan.json", "w") as file:
    json.dump(plan, file)

# The rows go backward, no two of a probe's readings are alike, and one in a hundred is missing.
with open("log.csv", "w") as file:
    file.write(",".join(["time", *NAMES]) + "\n")
    for row in reversed(range(ROWS)):
        celsius = 4 + row / 50_000
        cells = ["" if row % 100 == 0 else f"{celsius - each:.6f}" for each in CORRECTIONS]
        file.write(",".join([timestamp(row), *cells]) + "\n")

command = [os.environ["PROGRAM"], "plan.json", "log.csv"]
report = subprocess.run(command, check=True, capture_output=True, encoding="utf-8").stdout
assert report.count(": 2970000 inside, 0 outside, 30000 uncertain\n") == len(NAMES), report
assert len(re.findall(r"Too warm +0 to 30000 s", report)) == len(NAMES), report
assert report.count("  Readings corrected by -0.4 °C\n") == len(NAMES) // 2, report

# Once they're corrected, all of the probes read the same.
assert len(set(re.findall(r"Mean kinetic temperature.*", report))) == 1, report
assert report.endswith("\nRun: PASS\n"), report
