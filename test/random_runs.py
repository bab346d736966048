"""Draws the random plans and logs that reference.py checks."""
from dataclasses import dataclass, replace
from decimal import Decimal

from harness import timestamp
from model import clashes, correction_of, exact


@dataclass(frozen=True)
class Run:
    plan: dict
    length: int
    readings: dict  # By probe, and then by second.
    tables: list  # The same readings as logs. Each has its cells by column, and then by second.


def random_run(rng, has_change_limits, has_corrections):
    length, center = rng.randint(1, 120), rng.choice([5, 5, 0, -20, -80])
    plan = random_plan(rng, length, center)
    logs = {}
    for probe in plan["probes"]:
        times = rng.sample(range(-20, length + 20), rng.randint(0, 40))
        spread = rng.randint(0, 8)
        readings = {at: center + Decimal(rng.randint(-spread, spread)) / 2 for at in times}
        if has_change_limits and rng.random() < 0.8:
            readings = add_change_limit(rng, plan, length, probe, readings)
        if has_corrections and rng.random() < 0.8:
            readings = add_correction(rng, probe, readings)
        logs[probe["name"]] = readings

    tables = deal_logs(rng, logs)
    share_readings(tables)
    return Run(plan, length, logs, tables)


def random_plan(rng, length, center):
    def limits(reach):
        return {"low": center - rng.randint(1, reach), "high": center + rng.randint(1, reach)}

    amounts = [name for name in ("max_seconds", "max_gap_seconds") if rng.random() < 0.3]
    return {
        "start": timestamp(0),
        "end": timestamp(length),
        "mkt_constant_kelvin": rng.choice([1000, 9999.75, 10_000, 30_000, 50_000]),
        "mkt_celsius": limits(6),
        "storage_celsius": limits(5),
        "max_warm_seconds": rng.randint(0, length),
        "max_cold_seconds": rng.randint(0, length),
        "missing": {"celsius": limits(8), **{name: rng.randint(0, 30) for name in amounts}},
        "probes": [
            {
                "name": name,
                "accuracy_celsius": rng.choice([0, 0.25, 0.5]),
                "resolution_celsius": rng.choice([0, 0.0625, 0.5, 1]),
                "rounding": rng.choice(["nearest", "down", "up", "toward_zero"]),
                "interval_seconds": rng.randint(1, 30),
            }
            for name in rng.sample("abc", rng.randint(1, 3))
        ],
    }


def add_change_limit(rng, plan, length, probe, readings):
    """Gives the probe a limit, and returns readings that drift about as fast as that allows."""
    rise, fall = rng.choices([0.000001, 0.5, 2, 6, 10.000001, 100], k=2)
    probe["max_celsius_per_minute"] = {"rise": rise, "fall": fall}
    gap_limits = plan["missing"]["celsius"]
    times = sorted(rng.sample(list(readings), rng.randint(0, len(readings))))
    level = rng.uniform(gap_limits["low"] - 2, gap_limits["high"] + 2)
    pace = rng.choice([0, 0.3, 1, 2])
    drifting = {}
    for earlier, at in zip(times[:1] + times, times):
        level += rng.uniform(-1, 1) * min(rise, fall) * pace * (at - earlier) / 60
        drifting[at] = round(exact(max(level, -200)), 1)

    # One reading near the end, and one after it that's as far away as the limit allows, often leave
    # the gap before them out of reach.
    if rng.random() < 0.2:
        edge, rate = rng.choice([(gap_limits["high"], rise), (gap_limits["low"], -fall)])
        near = edge + exact(probe["accuracy_celsius"]).copy_sign(exact(rate))
        far = near + (near - edge) * 2 + round(exact(rate) / 6, 6)
        drifting = {length - 1: near, length + 9: far}
    return drifting


def add_correction(rng, probe, readings):
    """Gives the probe a correction, and returns readings that are off by about as much."""
    probe["correction_celsius"] = rng.choice(
        [None, 0, 0.000001, -0.4, 0.5, -1, 1.25, 5, -20, 25, -25, round(rng.uniform(-25, 25), 6)]
    )
    correction = correction_of(probe)
    error = rng.choice([correction, round(correction)])
    logged = {at: shown - error for at, shown in readings.items()}
    if rng.random() < 0.05:
        edge = rng.choice([-200, 1000]) - rng.choice([0, correction])
        logged[rng.choice([-1000, 1000])] = edge + rng.randint(-1, 1) * Decimal("0.000001")
    return logged


def deal_logs(rng, logs):
    """Deals the readings out to tables that overlap, with their rows in any order."""
    tables = [{"time": {}} for _ in range(rng.randint(1, 3))]
    for name, readings in logs.items():
        own = rng.sample(tables, rng.randint(1, len(tables)))
        for table in own:
            table[name] = {}
        for at, shown in readings.items():
            for table in rng.sample(own, rng.randint(1, len(own))):
                table["time"][at] = timestamp(at, offset_hours=rng.choice([0, 0, 5.5, -8]))
                table[name][at] = str(shown)
    return tables


def share_readings(tables):
    """Copies readings from one table to another, until no two clash."""
    while clash := next(clashes(tables), None):
        name, i, j = clash
        at = next(iter(tables[i][name]))
        tables[j]["time"][at] = tables[i]["time"][at]
        tables[j][name][at] = tables[i][name][at]


def with_missing(run, fields):
    """The same run, with these fields added to its plan's "missing"."""
    return replace(run, plan={**run.plan, "missing": {**run.plan["missing"], **fields}})


def with_readable_ranges(rng, run):
    probes = [dict(probe) for probe in run.plan["probes"]]
    for probe in probes:
        if run.readings[probe["name"]] and rng.random() < 0.6:
            add_readable_range(rng, probe, run.readings[probe["name"]])
    return replace(run, plan={**run.plan, "probes": probes})


def add_readable_range(rng, probe, readings):
    """Gives the probe a range that just holds its readings, or misses one by a millionth."""
    low, high = min(readings.values()), max(readings.values())
    if -200 <= low < high <= 1000:
        below, above = rng.choices([0, Decimal("0.000001")], k=2)
        probe["readable_celsius"] = {"low": float(low + below), "high": float(high - above)}


def thinned(rng, tables):
    """Drops most of the readings, so that the tables may overlap and share none."""
    return [
        {name: {at: cell for at, cell in cells.items() if name == "time" or rng.random() < 0.2}
         for name, cells in table.items()}
        for table in tables
    ]
