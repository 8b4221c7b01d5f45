#!/usr/bin/env python3
"""Checks that the built program, $PROGRAM, schedules a pass in time that's in proportion to its
looks, even if the stations can only follow it in thousands of short stretches. The yardstick is
the track command on the same plan, so the machine's speed doesn't matter."""
import os
import resource
import subprocess
from datetime import datetime, timedelta, timezone
from itertools import product

LOOKS, MOST_TIMES_SLOWER = 60_000, 8
START = datetime(2027, 1, 7, tzinfo=timezone.utc)


def cpu_seconds(command):
    before = resource.getrusage(resource.RUSAGE_CHILDREN)
    subprocess.run([os.environ["PROGRAM"], command, "plan"], capture_output=True, check=True)
    after = resource.getrusage(resource.RUSAGE_CHILDREN)
    return after.ru_utime + after.ru_stime - before.ru_utime - before.ru_stime


def check(case, margin, rate, step_ms, direction):
    with open("plan", "w") as plan:
        print(f"origin lat=48 lon=11\nmargin {margin}", file=plan)
        for name in "a", "b":
            print(f"station {name} lat=48 lon=11 az_rate={rate} el_rate={rate} mask=5", file=plan)
        print("pass chopped", file=plan)
        for i in range(LOOKS):
            time = START + timedelta(milliseconds=i * step_ms)
            print(time.isoformat(), *direction(i), file=plan)
    ratio = cpu_seconds("schedule") / cpu_seconds("track")
    assert ratio < MOST_TIMES_SLOWER, f"{case}: {ratio:.0f} times slower than track"


# A step of one millidegree in a millisecond is over the limit, and every third step is one.
check("a look every millisecond", 20, 0.35, 1, lambda i: (90, 10 + i * 0.0003))

# The satellite moves in jumps, every so many looks. Between them, the margins and rates put the
# next window that a station can reach nearby, far off, or past the end of the pass.
for margin, rate, every in product((0, 5000, 1_000_000), (0, 0.001, 0.1), (2, 30)):
    case = f"margin {margin}, rate {rate}, a jump every {every} looks"
    check(case, margin, rate, 1000, lambda i: (i // every * 5.003 % 360, 30))
