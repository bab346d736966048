#!/usr/bin/env python3
"""Runs the built program on probes with a limit on change, which are read every minute."""
import re

from harness import limits, make_plan, make_probe, passing_report, timestamp, write_log

SETTINGS = {"accuracy_celsius": 0.25, "max_celsius_per_minute": {"rise": 0.6, "fall": 0.3}}


def check_run(days, probes):
    minutes = days * 24 * 60
    names = [f"p{number}" for number in range(probes)]

    # Each reading allows 7.9 °C. It takes over 10 s to rise from there past 8, and over 20 s to fall
    # back, so seconds 11 to 39 of each minute may be too warm.
    warm = 29 * minutes
    plan = make_plan(
        60 * minutes,
        [make_probe(name, **SETTINGS) for name in names],
        mkt_celsius=limits(2, 8.01),
        max_warm_seconds=warm,
        missing={"celsius": limits(2, 15)},
    )
    rows = ([timestamp(60 * minute)] + ["7.6"] * probes for minute in range(minutes + 1))
    report = passing_report(plan, [write_log("log.csv", ["time", *names], rows)])
    assert report.count(f": {31 * minutes} inside, 0 outside, {warm} uncertain\n") == probes, report
    assert len(re.findall(f"Too warm +0 to {warm} s", report)) == probes, report


check_run(days=30, probes=24)
check_run(days=100, probes=1)
