"""What the scripts in this folder share: writing a plan and its logs, and running the program."""
import json
import os
import subprocess
from datetime import datetime, timedelta, timezone

START = datetime(2027, 1, 4, tzinfo=timezone.utc)


def timestamp(second, offset_hours=0):
    """The time that's this many seconds after the run's start."""
    zone = timezone(timedelta(hours=offset_hours))
    return (START + timedelta(seconds=second)).astimezone(zone).isoformat()


def limits(low, high):
    return {"low": low, "high": high}


def make_probe(name, **fields):
    """A probe that reads in tenths of a degree every minute, unless `fields` say otherwise."""
    return {
        "name": name,
        "accuracy_celsius": 0.3,
        "resolution_celsius": 0.1,
        "rounding": "nearest",
        "interval_seconds": 60,
        **fields,
    }


def make_plan(length, probes, **fields):
    """A run of this many seconds that has to stay at 2 to 8 °C, unless `fields` say otherwise."""
    return {
        "start": timestamp(0),
        "end": timestamp(length),
        "mkt_constant_kelvin": 10_000,
        "mkt_celsius": limits(2, 8),
        "storage_celsius": limits(2, 8),
        "max_warm_seconds": 0,
        "max_cold_seconds": 0,
        "missing": {"celsius": limits(2, 8)},
        "probes": probes,
        **fields,
    }


def write_log(file_name, columns, rows):
    """Writes rows of cells under their columns' names, and returns the file's name."""
    with open(file_name, "w") as file:
        file.write(",".join(columns) + "\n")
        file.writelines(",".join(row) + "\n" for row in rows)
    return file_name


def run(plan, log_files):
    with open("plan.json", "w") as file:
        json.dump(plan, file)
    command = [os.environ["PROGRAM"], "plan.json", *log_files]
    return subprocess.run(command, capture_output=True, encoding="utf-8")


def passing_report(plan, log_files):
    """Runs the program, which has to give a pass, and returns its report."""
    result = run(plan, log_files)
    assert result.returncode == 0 and result.stdout.endswith("\nRun: PASS\n"), result
    return result.stdout
