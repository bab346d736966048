#!/usr/bin/env python3
"""Runs the built program on 2,000 logs that overlap, and then with a stranger among them."""
from harness import limits, make_plan, make_probe, passing_report, run, timestamp, write_log

LOGS, STEP, SPAN = 2000, 600, 6000
NAMES = [f"p{number}" for number in range(10)]


def write_log_from(first):
    rows = ([timestamp(second)] + ["5"] * len(NAMES) for second in range(first, first + SPAN, 60))
    return write_log(f"{first}.csv", ["time", *NAMES], rows)


plan = make_plan(
    LOGS * STEP,
    [make_probe(name) for name in NAMES],
    missing={"celsius": limits(2, 8), "max_seconds": 0},
)
logs = [write_log_from(number * STEP) for number in reversed(range(LOGS))]
passing_report(plan, logs)

stranger = write_log_from(LOGS * STEP + 10)
result = run(plan, [stranger, *logs])
assert (result.returncode, result.stdout) == (2, ""), result
assert f' and {stranger} overlap for the probe "p0"' in result.stderr, result
