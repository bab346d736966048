"""A slow model of what a plan and its logs allow, which reference.py compares the program with.

It goes second by second, and takes its exponentials and logarithms from Python's decimal module, at
50 digits. A probe is as it is in the plan, and its readings map seconds to what was logged.
"""
import functools
import itertools
from dataclasses import dataclass
from decimal import ROUND_CEILING, Decimal, getcontext

getcontext().prec = 50
KELVIN = Decimal("273.15")


def exact(number):
    return Decimal(str(number))


@functools.cache
def weight(celsius, constant):
    return (-constant / (celsius + KELVIN)).exp()


def mkt(history, constant):
    mean = sum(weight(celsius, constant) for celsius in history) / len(history)
    return -constant / mean.ln() - KELVIN


def correction_of(probe):
    return exact(probe.get("correction_celsius") or 0)


def is_in_range(probe, readings):
    """Whether each reading is from -200 to 1000 °C, both as logged and as corrected."""
    corrected = [shown + correction_of(probe) for shown in readings.values()]
    return all(-200 <= celsius <= 1000 for celsius in [*readings.values(), *corrected])


def is_readable(probe, shown):
    limits = probe.get("readable_celsius")
    return not limits or exact(limits["low"]) <= shown <= exact(limits["high"])


def clashes(tables):
    """Each two tables that overlap for a probe, and share none of its reading times."""
    for (i, ours), (j, theirs) in itertools.combinations(enumerate(tables), 2):
        for name in sorted(ours.keys() & theirs.keys() - {"time"}):
            pairs = list(itertools.product(ours[name], theirs[name]))
            overlap = any(a < b for a, b in pairs) and any(b < a for a, b in pairs)
            if overlap and not any(a == b for a, b in pairs):
                yield name, i, j


def allowed_at(second, probe, readings):
    """The lowest and highest true temperature at one second, or None if no reading stands."""
    latest = max((at for at in readings if at <= second), default=None)
    if latest is None or second - latest >= probe["interval_seconds"]:
        return None
    shown, step = readings[latest], exact(probe["resolution_celsius"])
    rounding = probe["rounding"]
    if rounding == "nearest":
        low, high = shown - step / 2, shown + step / 2
    elif rounding == "toward_zero" and step and shown % step:
        low, high = shown - step, shown + step
    elif rounding == "down" or (rounding == "toward_zero" and shown > 0):
        low, high = shown, shown + step
    elif rounding == "up" or shown < 0:
        low, high = shown - step, shown
    else:
        low, high = -step, step

    # That's what the probe sensed, which the certificate corrects.
    accuracy, correction = exact(probe["accuracy_celsius"]), correction_of(probe)
    return low + correction - accuracy, high + correction + accuracy


def bands_next_to_gaps(logged, probe, readings):
    """The bands of the last reading before each missing second, and of the first after it."""
    times = set()
    for second, band in enumerate(logged):
        if band is None:
            times.add(max((at for at in readings if at < second), default=None))
            times.add(min((at for at in readings if at > second), default=None))
    return [allowed_at(at, probe, readings) for at in times - {None}]


def counted_bands(length, probe, readings):
    """The time and band of each reading that counts for a limit on change, in order."""
    first = max((at for at in readings if at <= 0), default=0)
    last = min((at for at in readings if at >= length), default=length)
    return [(at, allowed_at(at, probe, readings)) for at in sorted(readings) if first <= at <= last]


@functools.cache
def per_second(rate):
    return (exact(rate) / 60).quantize(Decimal("0.000001"), ROUND_CEILING)


def reachable_at(second, known, limit):
    """What every known band leaves possible at one second. If nothing, the ends have crossed."""
    rise, fall = per_second(limit["rise"]), per_second(limit["fall"])
    lowest, highest = Decimal(-250), Decimal(1050)
    for at, (low, high) in known:
        down, up = (fall, rise) if at < second else (rise, fall)
        lowest = max(lowest, low - down * abs(second - at))
        highest = min(highest, high + up * abs(second - at))
    return lowest, highest


def first_unreachable(known, limit):
    """The time of the first known band that can't be reached from those before it, or None."""
    known = sorted(known)
    for count, (at, _) in enumerate(known, start=1):
        low, high = reachable_at(at, known[:count], limit)
        if low > high:
            return at
    return None


@dataclass
class ProbeModel:
    """What one probe's readings say about the run."""

    bands: list  # The lowest and highest temperature that each second can have.
    gaps: list  # The length of each stretch of missing seconds.
    too_fast_at: int | None
    is_change_limit_used: bool

    # The two ways to contradict missing.celsius. The second is only looked for without the first.
    has_outlier: bool
    are_gaps_out_of_reach: bool


def model_probe(plan, length, probe, readings):
    gap_low, gap_high = plan["missing"]["celsius"]["low"], plan["missing"]["celsius"]["high"]
    logged = [allowed_at(second, probe, readings) for second in range(length)]
    gap_seconds = [second for second, band in enumerate(logged) if band is None]
    gaps = [len(gap) for gap in "".join("x" if band is None else " " for band in logged).split()]
    counted = [band for band in logged if band] + bands_next_to_gaps(logged, probe, readings)
    has_outlier = None in logged and any(a > gap_high or b < gap_low for a, b in counted)

    change_limit = probe.get("max_celsius_per_minute")
    known = counted_bands(length, probe, readings)
    too_fast_at = first_unreachable(known, change_limit) if change_limit else None
    is_used = change_limit is not None and too_fast_at is None and any(logged)
    assumed = [(second, (gap_low, gap_high)) for second in gap_seconds]
    are_gaps_out_of_reach = (
        is_used and not has_outlier and first_unreachable(known + assumed, change_limit) is not None
    )

    if has_outlier or are_gaps_out_of_reach or not any(logged):
        gap_low, gap_high = -200, 1000
    bands = [band or (Decimal(gap_low), Decimal(gap_high)) for band in logged]
    if is_used:
        known += [(second, bands[second]) for second in gap_seconds]
        bands = [reachable_at(second, known, change_limit) for second in range(length)]
    return ProbeModel(bands, gaps, too_fast_at, is_used, has_outlier, are_gaps_out_of_reach)
