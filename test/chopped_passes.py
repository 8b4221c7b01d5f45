#!/usr/bin/env python3
"""Checks that the built program, $PROGRAM, schedules a pass in time that's in proportion to its
looks, even if the stations can only follow it in thousands of short stretches, or it circles
thousands of times. The yardstick is the track command on the same plan, so the machine's speed
doesn't matter."""
import os
import resource
import subprocess
from datetime import datetime, timedelta, timezone
from itertools import product

LOOKS, MOST_TIMES_SLOWER = 60_000, 8
START = datetime(2027, 1, 7, tzinfo=timezone.utc)


def cpu_seconds(command):
    before = resource.getrusage(resource.RUSAGE_CHILDREN)
    subprocess.run([os.environ["PROGRAM"], command, "plan"], capture_output=True, check=True)
    after = resource.getrusage(resource.RUSAGE_CHILDREN)
    return after.ru_utime + after.ru_stime - before.ru_utime - before.ru_stime


def check(case, margin, rate, step_ms, direction, stops="", wraps=1, min_segment=0, retries=0):
    with open("plan", "w") as plan:
        print(f"origin lat=48 lon=11\nmargin {margin}", file=plan)
        if min_segment:
            print("min_segment", min_segment, file=plan)
        for name in "a", "b":
            limits = f"az_rate={rate} el_rate={rate} mask=5 {stops}"
            print(f"station {name} lat=48 lon=11 {limits}", file=plan)
        print("pass chopped", file=plan)
        if retries:
            print("2027-01-06T23:59:59.8Z 100 30\n2027-01-06T23:59:59.9Z 100 30", file=plan)
        for i in range(LOOKS):
            time = START + timedelta(milliseconds=i * step_ms)
            print(time.isoformat(), *direction(i), file=plan)
    ratio = cpu_seconds("schedule") / cpu_seconds("track")
    # Each wrap has its own windows, and each of those is tried with the windows of every wrap.
    most = MOST_TIMES_SLOWER * wraps**2 * (1 + retries)
    assert ratio < most, f"{case}: {ratio:.0f} times slower than track"


# A step of one millidegree in a millisecond is over the limit, and every third step is one.
check("a look every millisecond", 20, 0.35, 1, lambda i: (90, 10 + i * 0.0003))

# The satellite moves in jumps, every so many looks. Between them, the margins and rates put the
# next window that a station can reach nearby, far off, or past the end of the pass.
for margin, rate, every in product((0, 5000, 1_000_000), (0, 0.001, 0.1), (2, 30)):
    case = f"margin {margin}, rate {rate}, a jump every {every} looks"
    check(case, margin, rate, 1000, lambda i: (i // every * 5.003 % 360, 30))

# The satellite circles, and each turn has its own window. The mounts can just keep up, or can unwind
# at once.
ONE_TURN, TWO_TURNS = "az_min=0 az_max=360", "az_min=-360 az_max=360"
for margin, degrees, rate in (0, 1, 1), (5000, 100, 100), (0, 100, 1000):
    case = f"margin {margin}, rate {rate}, {degrees} degrees a look"
    for stops, wraps in (ONE_TURN, 1), (TWO_TURNS, 2):
        check(f"{case}, {stops}", margin, rate, 1000, lambda i: (i * degrees % 360, 30), stops, wraps)

# It circles in jumps, so every short stretch fits on two wraps.
check("circling in jumps", 0, 4, 1000, lambda i: (i // 2 * 5.003 % 360, 30), TWO_TURNS, 2)

# The stretches are all too short, or just long enough, or they're thousands of looks long and still
# too short.
for margin, (every, least) in product((0, 5000), ((30, 30), (30, 29), (20_000, 20_000))):
    case = f"margin {margin}, min_segment {least}, a jump every {every} looks"
    check(case, margin, 0.1, 1000, lambda i: (i // every * 5.003 % 360, 30), min_segment=least)

# The pass starts with a stretch of 0.1 s, so it's searched again with each stricter min_segment that
# its other stretches are long enough for.
for step_ms, retries in (1000, 3), (60_000, 7):
    case = f"one short stretch, and the rest of {step_ms} ms"
    check(case, 0, 0.01, step_ms, lambda i: (i // 2 * 5.003 % 360, 30), retries=retries)
