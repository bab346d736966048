#!/usr/bin/env python3
"""Runs the built program on 2,000 logs that overlap, and then with a stranger among them."""
import json
import os
import subprocess
from datetime import datetime, timedelta, timezone

LOGS, STEP, SPAN = 2000, 600, 6000
START = datetime(2027, 1, 4, tzinfo=timezone.utc)
NAMES = [f"p{number}" for number in range(10)]
LIMITS = {"low": 2, "high": 8}
PROBE = {
    "accuracy_celsius": 0.3,
    "resolution_celsius": 0.1,
    "rounding": "nearest",
    "interval_seconds": 60,
}


def timestamp(second):
    return (START + timedelta(seconds=second)).isoformat()


def write_log(first):
    with open(f"{first}.csv", "w") as file:
        file.write(",".join(["time", *NAMES]) + "\n")
        for second in range(first, first + SPAN, 60):
            file.write(timestamp(second) + ",5" * len(NAMES) + "\n")
    return file.name


def run(logs):
    command = [os.environ["PROGRAM"], "plan.json", *logs]
    return subprocess.run(command, capture_output=True, encoding="utf-8")


plan = {
    "start": timestamp(0),
    "end": timestamp(LOGS * STEP),
    "mkt_constant_kelvin": 10_000,
    "mkt_celsius": LIMITS,
    "storage_celsius": LIMITS,
    "max_warm_seconds": 0,
    "max_cold_seconds": 0,
    "missing": {"celsius": LIMITS, "max_seconds": 0},
    "probes": [{"name": name, **PROBE} for name in NAMES],
}
with open("plan.json", "w") as file:
    json.dump(plan, file)

logs = [write_log(number * STEP) for number in reversed(range(LOGS))]
result = run(logs)
assert result.returncode == 0 and result.stdout.endswith("\nRun: PASS\n"), result

stranger = write_log(LOGS * STEP + 10)
result = run([stranger, *logs])
assert (result.returncode, result.stdout) == (2, ""), result
assert f' and {stranger} overlap for the probe "p0"' in result.stderr, result
