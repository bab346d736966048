#!/usr/bin/env python3
"""Runs the built program on probes with a limit on change, which are read every minute."""
import json
import os
import re
import subprocess
from datetime import datetime, timedelta, timezone

START = datetime(2027, 1, 4, tzinfo=timezone.utc)
PROBE = {
    "accuracy_celsius": 0.25,
    "resolution_celsius": 0.1,
    "rounding": "nearest",
    "interval_seconds": 60,
    "max_celsius_per_minute": {"rise": 0.6, "fall": 0.3},
}


def timestamp(minute):
    return (START + timedelta(minutes=minute)).isoformat()


def check_run(days, probes):
    minutes = days * 24 * 60
    names = [f"p{number}" for number in range(probes)]

    # Each reading allows 7.9 °C. It takes over 10 s to rise from there past 8, and over 20 s to fall
    # back, so seconds 11 to 39 of each minute may be too warm.
    warm = 29 * minutes
    plan = {
        "start": timestamp(0),
        "end": timestamp(minutes),
        "mkt_constant_kelvin": 10_000,
        "mkt_celsius": {"low": 2, "high": 8.01},
        "storage_celsius": {"low": 2, "high": 8},
        "max_warm_seconds": warm,
        "max_cold_seconds": 0,
        "missing": {"celsius": {"low": 2, "high": 15}},
        "probes": [{"name": name, **PROBE} for name in names],
    }
    with open("plan.json", "w") as file:
        json.dump(plan, file)
    with open("log.csv", "w") as file:
        file.write(",".join(["time", *names]) + "\n")
        for minute in range(minutes + 1):
            file.write(timestamp(minute) + ",7.6" * probes + "\n")

    command = [os.environ["PROGRAM"], "plan.json", "log.csv"]
    report = subprocess.run(command, check=True, capture_output=True, encoding="utf-8").stdout
    assert report.count(f": {31 * minutes} inside, 0 outside, {warm} uncertain\n") == probes, report
    assert len(re.findall(f"Too warm +0 to {warm} s", report)) == probes, report
    assert report.endswith("\nRun: PASS\n"), report


check_run(days=30, probes=24)
check_run(days=100, probes=1)
