#!/usr/bin/env python3
"""Compares the built program with the slow model in model.py, on random plans and logs."""
import random
import re
from collections import Counter
from decimal import Decimal

from harness import run, timestamp, write_log
from model import clashes, correction_of, exact, is_in_range, is_readable, mkt, model_probe

MODEL_ERROR = Decimal("1e-40")
MOST_SLACK = Decimal("0.00001")
EXIT_CODES = {"PASS": 0, "FAIL": 1, "RETEST": 3}
DOUBTS = [
    "No reading covers any of the run.",
    "More time is missing than the plan allows.",
    "A gap is longer than the plan allows.",
    "A reading is outside the limits for missing readings, so a gap may be too.",
]

# How often each way of treating a limit on change has come up.
limit_cases = Counter()

# How often a correction has been refused, or has moved a reading that was rounded toward zero.
correction_cases = Counter()

# How often a probe's readings have all been in its readable range, and how often not.
readable_cases = Counter()

# How often logs that overlap have been refused.
overlap_cases = Counter()


def worst(verdicts):
    return next(word for word in ("FAIL", "RETEST", "PASS") if word in verdicts)


def judge(least, most, low, high):
    if low <= least and most <= high:
        return "PASS"
    return "FAIL" if most < low or least > high else "RETEST"


def limits_text(limits):
    return f"{limits['low']} to {limits['high']} °C"


def mkt_row(section, plan, model):
    """Takes the bounds from the report, which have to be just outside the model's."""
    coldest, warmest = zip(*model.bands)
    least, most = map(Decimal, re.search(r"temperature +(\S+) to (\S+)", section).groups())
    constant = exact(plan["mkt_constant_kelvin"])
    assert -MODEL_ERROR <= mkt(coldest, constant) - least <= MOST_SLACK
    assert -MODEL_ERROR <= most - mkt(warmest, constant) <= MOST_SLACK
    return [
        "Mean kinetic temperature",
        f"{least:.6f} to {most:.6f} °C",
        f"allowed {limits_text(plan['mkt_celsius'])}",
        judge(least, most, **plan["mkt_celsius"]),
    ]


def excursion_rows(plan, model):
    coldest, warmest = zip(*model.bands)
    low, high = plan["storage_celsius"]["low"], plan["storage_celsius"]["high"]
    for kind, least, most in [
        ("warm", sum(t > high for t in coldest), sum(t > high for t in warmest)),
        ("cold", sum(t < low for t in warmest), sum(t < low for t in coldest)),
    ]:
        limit = plan[f"max_{kind}_seconds"]
        verdict = judge(least, most, 0, limit)
        yield [f"Too {kind}", f"{least} to {most} s", f"allowed {limit} s", verdict]


def missing_row_and_doubts(plan, model):
    missing, length = plan["missing"], len(model.bands)
    total, longest = sum(model.gaps), max(model.gaps, default=0)
    max_seconds = length // 10 if missing.get("max_seconds") is None else missing["max_seconds"]
    conditions = [
        total == length,
        total > max_seconds,
        longest > missing.get("max_gap_seconds", length),
        model.has_outlier or model.are_gaps_out_of_reach,
    ]
    doubts = [doubt for doubt, holds in zip(DOUBTS, conditions, strict=True) if holds]
    allowed = f"allowed {max_seconds} s"
    if "max_gap_seconds" in missing:
        allowed += f", gap {missing['max_gap_seconds']} s"
    verdict = "RETEST" if doubts else "PASS"
    return ["Missing", f"{total} s, longest gap {longest} s", allowed, verdict], doubts


def change_row(limit, model):
    allowed = f"allowed rise {exact(limit['rise']):f}, fall {exact(limit['fall']):f} °C"
    if model.too_fast_at is None:
        return ["Change per minute", "none too fast", allowed, "PASS"]
    time = timestamp(model.too_fast_at).replace("+00:00", "Z")
    return ["Change per minute", f"too fast at {time}", allowed, "RETEST"]


def seconds_line(plan, model):
    low, high = plan["storage_celsius"]["low"], plan["storage_celsius"]["high"]
    inside = sum(low <= a and b <= high for a, b in model.bands)
    outside = sum(b < low or a > high for a, b in model.bands)
    counts = f"{inside} inside, {outside} outside, {len(model.bands) - inside - outside} uncertain"
    return f"Seconds against {limits_text(plan['storage_celsius'])}: {counts}"


def check_section(section, plan, probe, model):
    """Checks every line of a probe's part of the report, and returns its verdict and its doubts."""
    missing_row, doubts = missing_row_and_doubts(plan, model)
    rows = [mkt_row(section, plan, model), *excursion_rows(plan, model), missing_row]
    if "max_celsius_per_minute" in probe:
        rows.append(change_row(probe["max_celsius_per_minute"], model))

    verdict = worst([row[-1] for row in rows])
    correction = correction_of(probe).normalize()
    assert [re.split("  +", line.strip()) for line in section.splitlines()] == [
        [f"Probe {probe['name']}: {verdict}"],
        *rows,
        [seconds_line(plan, model)],
        *([[f"Readings corrected by {correction:+f} °C"]] if correction else []),
        *([doubt] for doubt in doubts),
    ]
    return verdict, doubts


def change_limit_case(model):
    """Which of the four ways of treating a limit on change the probe got."""
    if not model.is_change_limit_used:
        return "limit not used"
    if model.has_outlier:
        return "gaps contradicted"
    return "gaps out of reach" if model.are_gaps_out_of_reach else "gaps within reach"


def random_plan(rng, length, center):
    def limits(reach):
        return {"low": center - rng.randint(1, reach), "high": center + rng.randint(1, reach)}

    amounts = [name for name in ("max_seconds", "max_gap_seconds") if rng.random() < 0.3]
    return {
        "start": timestamp(0),
        "end": timestamp(length),
        "mkt_constant_kelvin": rng.choice([1000, 9999.75, 10_000, 30_000, 50_000]),
        "mkt_celsius": limits(6),
        "storage_celsius": limits(5),
        "max_warm_seconds": rng.randint(0, length),
        "max_cold_seconds": rng.randint(0, length),
        "missing": {"celsius": limits(8), **{name: rng.randint(0, 30) for name in amounts}},
        "probes": [
            {
                "name": name,
                "accuracy_celsius": rng.choice([0, 0.25, 0.5]),
                "resolution_celsius": rng.choice([0, 0.0625, 0.5, 1]),
                "rounding": rng.choice(["nearest", "down", "up", "toward_zero"]),
                "interval_seconds": rng.randint(1, 30),
            }
            for name in rng.sample("abc", rng.randint(1, 3))
        ],
    }


def deal_logs(rng, logs):
    """Deals the readings out to tables that overlap, with their rows in any order."""
    tables = [{"time": {}} for _ in range(rng.randint(1, 3))]
    for name, readings in logs.items():
        own = rng.sample(tables, rng.randint(1, len(tables)))
        for table in own:
            table[name] = {}
        for at, shown in readings.items():
            for table in rng.sample(own, rng.randint(1, len(own))):
                table["time"][at] = timestamp(at, offset_hours=rng.choice([0, 0, 5.5, -8]))
                table[name][at] = str(shown)
    return tables


def run_program(rng, plan, tables):
    files = []
    for number, table in enumerate(tables):
        columns = rng.sample(list(table), len(table))
        rows = ([table[name].get(at, "") for name in columns] for at in table["time"])
        files.append(write_log(f"{number}.csv", columns, rows))
    return run(plan, files)


def share_readings(tables):
    """Copies readings from one table to another, until no two clash."""
    while clash := next(clashes(tables), None):
        name, i, j = clash
        at = next(iter(tables[i][name]))
        tables[j]["time"][at] = tables[i]["time"][at]
        tables[j][name][at] = tables[i][name][at]


def check_overlaps(rng, plan, tables):
    """Drops most of the readings, so that the tables may overlap and share none."""
    tables = [
        {name: {at: cell for at, cell in cells.items() if name == "time" or rng.random() < 0.2}
         for name, cells in table.items()}
        for table in tables
    ]
    result, found = run_program(rng, plan, tables), list(clashes(tables))
    if found:
        assert (result.returncode, result.stdout) == (2, "")
        assert any(
            all(word in result.stderr for word in (f'"{name}"', f"{i}.csv", f"{j}.csv"))
            for name, i, j in found
        )
    else:
        assert result.returncode in EXIT_CODES.values()
    overlap_cases["refused" if found else "accepted"] += 1


def add_change_limit(rng, plan, length, probe, readings):
    """Gives the probe a limit, and returns readings that drift about as fast as that allows."""
    rise, fall = rng.choices([0.000001, 0.5, 2, 6, 10.000001, 100], k=2)
    probe["max_celsius_per_minute"] = {"rise": rise, "fall": fall}
    gap_limits = plan["missing"]["celsius"]
    times = sorted(rng.sample(list(readings), rng.randint(0, len(readings))))
    level = rng.uniform(gap_limits["low"] - 2, gap_limits["high"] + 2)
    pace = rng.choice([0, 0.3, 1, 2])
    drifting = {}
    for earlier, at in zip(times[:1] + times, times):
        level += rng.uniform(-1, 1) * min(rise, fall) * pace * (at - earlier) / 60
        drifting[at] = round(exact(max(level, -200)), 1)

    # One reading near the end, and one after it that's as far away as the limit allows, often leave
    # the gap before them out of reach.
    if rng.random() < 0.2:
        edge, rate = rng.choice([(gap_limits["high"], rise), (gap_limits["low"], -fall)])
        near = edge + exact(probe["accuracy_celsius"]).copy_sign(exact(rate))
        far = near + (near - edge) * 2 + round(exact(rate) / 6, 6)
        drifting = {length - 1: near, length + 9: far}
    return drifting


def add_correction(rng, probe, readings):
    """Gives the probe a correction, and returns readings that are off by about as much."""
    probe["correction_celsius"] = rng.choice(
        [None, 0, 0.000001, -0.4, 0.5, -1, 1.25, 5, -20, 25, -25, round(rng.uniform(-25, 25), 6)]
    )
    correction = correction_of(probe)
    error = rng.choice([correction, round(correction)])
    logged = {at: shown - error for at, shown in readings.items()}
    if rng.random() < 0.05:
        edge = rng.choice([-200, 1000]) - rng.choice([0, correction])
        logged[rng.choice([-1000, 1000])] = edge + rng.randint(-1, 1) * Decimal("0.000001")

    if probe["rounding"] == "toward_zero" and probe["resolution_celsius"]:
        correction_cases["sign changed"] += any(t * (t + correction) < 0 for t in logged.values())
        correction_cases["between steps"] += correction % exact(probe["resolution_celsius"]) != 0
    return logged


def add_readable_range(rng, probe, readings):
    """Gives the probe a range that just holds its readings, or misses one by a millionth."""
    low, high = min(readings.values()), max(readings.values())
    if -200 <= low < high <= 1000:
        below, above = rng.choices([0, Decimal("0.000001")], k=2)
        probe["readable_celsius"] = {"low": float(low + below), "high": float(high - above)}


def check_readable_ranges(rng, plan, tables, logs, result):
    """Checks that ranges leave the result as it was, unless a reading is outside its own."""
    probes = [dict(probe) for probe in plan["probes"]]
    for probe in probes:
        if logs[probe["name"]] and rng.random() < 0.6:
            add_readable_range(rng, probe, logs[probe["name"]])

    ranged = run_program(rng, {**plan, "probes": probes}, tables)
    messages = [
        f'"{probe["name"]}" reads {shown.normalize() + 0:f} at {timestamp(at)[:19]}Z'
        for probe in probes
        for at, shown in logs[probe["name"]].items()
        if not is_readable(probe, shown)
    ]
    if messages:
        assert (ranged.returncode, ranged.stdout) == (2, "")
        assert any(message in ranged.stderr for message in messages), ranged.stderr
    else:
        assert (ranged.returncode, ranged.stdout) == (result.returncode, result.stdout)
    readable_cases["refused" if messages else "accepted"] += 1


def check_run(seed, has_change_limits=False, has_corrections=False):
    rng = random.Random(seed)
    length, center = rng.randint(1, 120), rng.choice([5, 5, 0, -20, -80])
    plan = random_plan(rng, length, center)
    logs = {}
    for probe in plan["probes"]:
        times = rng.sample(range(-20, length + 20), rng.randint(0, 40))
        spread = rng.randint(0, 8)
        readings = {at: center + Decimal(rng.randint(-spread, spread)) / 2 for at in times}
        if has_change_limits and rng.random() < 0.8:
            readings = add_change_limit(rng, plan, length, probe, readings)
        if has_corrections and rng.random() < 0.8:
            readings = add_correction(rng, probe, readings)
        logs[probe["name"]] = readings

    tables = deal_logs(rng, logs)
    share_readings(tables)
    missing = plan["missing"]
    try:
        if "max_seconds" not in missing and seed % 3 == 0:
            missing.update(rng.choice([{}, {"max_seconds": None}]))
            check_result(run_program(rng, plan, tables), plan, length, logs)

        # The default would hold back most of the passes that have gaps.
        if missing.get("max_seconds") is None:
            missing["max_seconds"] = length
        result = run_program(rng, plan, tables)
        outcomes = check_result(result, plan, length, logs)
        assert outcomes or has_corrections
        if outcomes and len(tables) > 1 and seed % 2 == 0:
            check_overlaps(rng, plan, tables)
        if outcomes and seed % 10 == 1:
            check_readable_ranges(rng, plan, tables, logs, result)
    except Exception:
        print(f"seed {seed}: {plan}")
        raise
    return outcomes


def check_result(result, plan, length, logs):
    """Checks a whole report, and returns its verdict and its doubts, or nothing if it's refused."""
    refused = [p["name"] for p in plan["probes"] if not is_in_range(p, logs[p["name"]])]
    try:
        if refused:
            assert (result.returncode, result.stdout) == (2, "")
            assert any(f'"{name}"' in result.stderr for name in refused)
            correction_cases["refused"] += 1
            return set()

        heading, *sections, ending = result.stdout.split("\n\n")
        times = f"{plan['start']} to {plan['end']}".replace("+00:00", "Z")
        assert heading == f"Run from {times}, {length} s, MKT constant {plan['mkt_constant_kelvin']} K"
        models = [model_probe(plan, length, probe, logs[probe["name"]]) for probe in plan["probes"]]
        verdicts, doubts = zip(*(
            check_section(section, plan, probe, model)
            for section, probe, model in zip(sections, plan["probes"], models, strict=True)
        ))
        for probe, model in zip(plan["probes"], models):
            if "max_celsius_per_minute" in probe:
                limit_cases[change_limit_case(model)] += 1
        verdict = worst(verdicts)
        assert (ending, result.returncode) == (f"Run: {verdict}\n", EXIT_CODES[verdict])
    except Exception:
        print(result.stdout + result.stderr)
        raise
    return {verdict}.union(*doubts)


seen = Counter(outcome for seed in range(1000) for outcome in check_run(seed))
assert all(seen[outcome] >= 50 for outcome in [*EXIT_CODES, *DOUBTS]), f"too alike: {seen}"
print(seen)

seen = Counter(outcome for seed in range(1000) for outcome in check_run(seed, has_change_limits=True))
assert all(seen[outcome] >= 50 for outcome in [*EXIT_CODES, *DOUBTS]), f"too alike: {seen}"
assert len(limit_cases) == 4 and min(limit_cases.values()) >= 50, f"too alike: {limit_cases}"
print(seen, limit_cases)

seen = Counter(
    outcome
    for seed in range(1000)
    for outcome in check_run(seed, has_change_limits=seed % 2 == 1, has_corrections=True)
)
assert all(seen[outcome] >= 50 for outcome in [*EXIT_CODES, *DOUBTS]), f"too alike: {seen}"
assert len(correction_cases) == 3 and min(correction_cases.values()) >= 20, correction_cases
print(seen, correction_cases)

assert len(overlap_cases) == 2 and min(overlap_cases.values()) >= 200, overlap_cases
assert len(readable_cases) == 2 and min(readable_cases.values()) >= 50, readable_cases
print(overlap_cases, readable_cases)
