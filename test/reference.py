#!/usr/bin/env python3
"""Compares the built program with the slow model in model.py, on random plans and logs.

Each check returns the names of the cases that it met. Those are counted, so that the script fails
if the random runs stop reaching one.
"""
import random
import re
from collections import Counter
from decimal import Decimal

import harness
from harness import timestamp, write_log
from model import clashes, correction_of, exact, is_in_range, is_readable, mkt, model_probe
from random_runs import random_run, thinned, with_missing, with_readable_ranges

MODEL_ERROR = Decimal("1e-40")
MOST_SLACK = Decimal("0.00001")
EXIT_CODES = {"PASS": 0, "FAIL": 1, "RETEST": 3}
DOUBTS = [
    "No reading covers any of the run.",
    "More time is missing than the plan allows.",
    "A gap is longer than the plan allows.",
    "A reading is outside the limits for missing readings, so a gap may be too.",
]

SEEDS = range(1000)

# Each extra check runs the program once more. To keep this script under a minute, it gets only a
# share of the seeds, which is enough for the counts below. Overlaps get the most, since only a run
# with several logs can have one.
DEFAULT_ALLOWANCE_SEEDS = SEEDS[::3]
OVERLAP_SEEDS = SEEDS[::2]
READABLE_RANGE_SEEDS = SEEDS[1::10]

# The fewest times that each case has to come up in a batch of runs.
COMMON_CASES = {
    **dict.fromkeys([*EXIT_CODES, *DOUBTS], 50),
    **dict.fromkeys(["overlaps accepted", "overlaps refused"], 70),
    **dict.fromkeys(["readable", "unreadable"], 20),
}
CHANGE_LIMIT_CASES = dict.fromkeys(
    ["limit not used", "gaps contradicted", "gaps out of reach", "gaps within reach"], 50
)
CORRECTION_CASES = dict.fromkeys(["out of range", "sign changed", "between steps"], 20)


def worst(verdicts):
    return next(word for word in ("FAIL", "RETEST", "PASS") if word in verdicts)


def judge(least, most, low, high):
    if low <= least and most <= high:
        return "PASS"
    return "FAIL" if most < low or least > high else "RETEST"


def limits_text(limits):
    return f"{limits['low']} to {limits['high']} °C"


def mkt_row(section, plan, model):
    """Takes the bounds from the report, which have to be just outside the model's."""
    coldest, warmest = zip(*model.bands)
    least, most = map(Decimal, re.search(r"temperature +(\S+) to (\S+)", section).groups())
    constant = exact(plan["mkt_constant_kelvin"])
    assert -MODEL_ERROR <= mkt(coldest, constant) - least <= MOST_SLACK
    assert -MODEL_ERROR <= most - mkt(warmest, constant) <= MOST_SLACK
    return [
        "Mean kinetic temperature",
        f"{least:.6f} to {most:.6f} °C",
        f"allowed {limits_text(plan['mkt_celsius'])}",
        judge(least, most, **plan["mkt_celsius"]),
    ]


def excursion_rows(plan, model):
    coldest, warmest = zip(*model.bands)
    low, high = plan["storage_celsius"]["low"], plan["storage_celsius"]["high"]
    for kind, least, most in [
        ("warm", sum(t > high for t in coldest), sum(t > high for t in warmest)),
        ("cold", sum(t < low for t in warmest), sum(t < low for t in coldest)),
    ]:
        limit = plan[f"max_{kind}_seconds"]
        verdict = judge(least, most, 0, limit)
        yield [f"Too {kind}", f"{least} to {most} s", f"allowed {limit} s", verdict]


def missing_row_and_doubts(plan, model):
    missing, length = plan["missing"], len(model.bands)
    total, longest = sum(model.gaps), max(model.gaps, default=0)
    max_seconds = length // 10 if missing.get("max_seconds") is None else missing["max_seconds"]
    conditions = [
        total == length,
        total > max_seconds,
        longest > missing.get("max_gap_seconds", length),
        model.has_outlier or model.are_gaps_out_of_reach,
    ]
    doubts = [doubt for doubt, holds in zip(DOUBTS, conditions, strict=True) if holds]
    allowed = f"allowed {max_seconds} s"
    if "max_gap_seconds" in missing:
        allowed += f", gap {missing['max_gap_seconds']} s"
    verdict = "RETEST" if doubts else "PASS"
    return ["Missing", f"{total} s, longest gap {longest} s", allowed, verdict], doubts


def change_row(limit, model):
    allowed = f"allowed rise {exact(limit['rise']):f}, fall {exact(limit['fall']):f} °C"
    if model.too_fast_at is None:
        return ["Change per minute", "none too fast", allowed, "PASS"]
    time = timestamp(model.too_fast_at).replace("+00:00", "Z")
    return ["Change per minute", f"too fast at {time}", allowed, "RETEST"]


def seconds_line(plan, model):
    low, high = plan["storage_celsius"]["low"], plan["storage_celsius"]["high"]
    inside = sum(low <= a and b <= high for a, b in model.bands)
    outside = sum(b < low or a > high for a, b in model.bands)
    counts = f"{inside} inside, {outside} outside, {len(model.bands) - inside - outside} uncertain"
    return f"Seconds against {limits_text(plan['storage_celsius'])}: {counts}"


def check_section(section, plan, probe, model):
    """Checks every line of a probe's part of the report, and returns its verdict and its doubts."""
    missing_row, doubts = missing_row_and_doubts(plan, model)
    rows = [mkt_row(section, plan, model), *excursion_rows(plan, model), missing_row]
    if "max_celsius_per_minute" in probe:
        rows.append(change_row(probe["max_celsius_per_minute"], model))

    verdict = worst([row[-1] for row in rows])
    correction = correction_of(probe).normalize()
    assert [re.split("  +", line.strip()) for line in section.splitlines()] == [
        [f"Probe {probe['name']}: {verdict}"],
        *rows,
        [seconds_line(plan, model)],
        *([[f"Readings corrected by {correction:+f} °C"]] if correction else []),
        *([doubt] for doubt in doubts),
    ]
    return verdict, doubts


def change_limit_cases(probe, model):
    if "max_celsius_per_minute" not in probe:
        return []
    if not model.is_change_limit_used:
        return ["limit not used"]
    if model.has_outlier:
        return ["gaps contradicted"]
    return ["gaps out of reach" if model.are_gaps_out_of_reach else "gaps within reach"]


def correction_cases(probe, readings):
    """The ways in which a correction could hide the side that a reading was rounded from."""
    correction, step = correction_of(probe), exact(probe["resolution_celsius"])
    if probe["rounding"] == "toward_zero" and step:
        if any(shown * (shown + correction) < 0 for shown in readings.values()):
            yield "sign changed"
        if correction % step:
            yield "between steps"


def check_report(result, run):
    """Checks every line of a report, and the exit code."""
    plan = run.plan
    heading, *sections, ending = result.stdout.split("\n\n")
    times = f"{plan['start']} to {plan['end']}".replace("+00:00", "Z")
    constant = plan["mkt_constant_kelvin"]
    assert heading == f"Run from {times}, {run.length} s, MKT constant {constant} K"

    verdicts, doubts, cases = [], set(), []
    for section, probe in zip(sections, plan["probes"], strict=True):
        readings = run.readings[probe["name"]]
        model = model_probe(plan, run.length, probe, readings)
        its_verdict, its_doubts = check_section(section, plan, probe, model)
        verdicts.append(its_verdict)
        doubts.update(its_doubts)
        cases += [*change_limit_cases(probe, model), *correction_cases(probe, readings)]

    verdict = worst(verdicts)
    assert (ending, result.returncode) == (f"Run: {verdict}\n", EXIT_CODES[verdict])
    return [verdict, *doubts, *cases]


def check_result(result, run):
    """Checks the report, or the refusal if a reading is off the scale."""
    refused = [p["name"] for p in run.plan["probes"] if not is_in_range(p, run.readings[p["name"]])]
    try:
        if not refused:
            return check_report(result, run)
        assert (result.returncode, result.stdout) == (2, "")
        assert any(f'"{name}"' in result.stderr for name in refused)
        return ["out of range"]
    except Exception:
        print(f"{run.plan}\n{result.stdout}{result.stderr}")
        raise


def run_program(rng, plan, tables):
    files = []
    for number, table in enumerate(tables):
        columns = rng.sample(list(table), len(table))
        rows = ([table[name].get(at, "") for name in columns] for at in table["time"])
        files.append(write_log(f"{number}.csv", columns, rows))
    return harness.run(plan, files)


def check_default_allowance(rng, run):
    """Checks a run whose plan gives no limit on missing time, by leaving it out or by null."""
    run = with_missing(run, rng.choice([{}, {"max_seconds": None}]))
    check_result(run_program(rng, run.plan, run.tables), run)


def check_overlaps(rng, run):
    """Checks that thinned logs are refused just when two of them overlap and share no reading."""
    tables = thinned(rng, run.tables)
    result, found = run_program(rng, run.plan, tables), list(clashes(tables))
    if not found:
        assert result.returncode in EXIT_CODES.values()
        return ["overlaps accepted"]

    assert (result.returncode, result.stdout) == (2, "")
    assert any(
        all(word in result.stderr for word in (f'"{name}"', f"{i}.csv", f"{j}.csv"))
        for name, i, j in found
    )
    return ["overlaps refused"]


def check_readable_ranges(rng, run, result):
    """Checks that ranges leave the result as it was, unless a reading is outside its own."""
    plan = with_readable_ranges(rng, run).plan
    ranged = run_program(rng, plan, run.tables)
    messages = [
        f'"{probe["name"]}" reads {shown.normalize() + 0:f} at {timestamp(at)[:19]}Z'
        for probe in plan["probes"]
        for at, shown in run.readings[probe["name"]].items()
        if not is_readable(probe, shown)
    ]
    if not messages:
        assert (ranged.returncode, ranged.stdout) == (result.returncode, result.stdout)
        return ["readable"]

    assert (ranged.returncode, ranged.stdout) == (2, "")
    assert any(message in ranged.stderr for message in messages), ranged.stderr
    return ["unreadable"]


def check_seed(seed, has_change_limits, has_corrections):
    rng = random.Random(seed)
    drawn = random_run(rng, has_change_limits, has_corrections)
    has_allowance = "max_seconds" in drawn.plan["missing"]
    if not has_allowance and seed in DEFAULT_ALLOWANCE_SEEDS:
        check_default_allowance(rng, drawn)

    # The default allowance would hold back most of the passes that have gaps.
    run = drawn if has_allowance else with_missing(drawn, {"max_seconds": drawn.length})
    result = run_program(rng, run.plan, run.tables)
    cases = check_result(result, run)
    if "out of range" in cases:
        assert has_corrections
        return cases

    if len(run.tables) > 1 and seed in OVERLAP_SEEDS:
        cases += check_overlaps(rng, run)
    if seed in READABLE_RANGE_SEEDS:
        cases += check_readable_ranges(rng, run, result)
    return cases


def check_batch(fewest, change_limit_seeds=(), correction_seeds=()):
    seen = Counter()
    for seed in SEEDS:
        options = seed in change_limit_seeds, seed in correction_seeds
        try:
            seen.update(check_seed(seed, *options))
        except Exception:
            print(f"in check_seed{(seed, *options)}")
            raise

    print(seen)
    assert all(seen[case] >= count for case, count in fewest.items()), f"too alike: {seen}"


check_batch(COMMON_CASES)
check_batch(COMMON_CASES | CHANGE_LIMIT_CASES, change_limit_seeds=SEEDS)

# Half of the runs with corrections have limits on change too, since those go by corrected readings.
check_batch(COMMON_CASES | CORRECTION_CASES, change_limit_seeds=SEEDS[1::2], correction_seeds=SEEDS)
