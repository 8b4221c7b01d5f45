#!/usr/bin/env python3
"""Checks that the built program, $PROGRAM, schedules a pass in time that's in proportion to its
looks, even if the stations can only follow it in thousands of short stretches, or it circles
thousands of times. The yardstick is the track command on the same plan, so the machine's speed
doesn't matter."""
import os
import resource
import subprocess
from datetime import datetime, timedelta, timezone
from itertools import product

LOOKS, MOST_TIMES_SLOWER = 60_000, 8
START = datetime(2027, 1, 7, tzinfo=timezone.utc)


def cpu_seconds(command):
    before = resource.getrusage(resource.RUSAGE_CHILDREN)
    subprocess.run([os.environ["PROGRAM"], command, "plan"], capture_output=True, check=True)
    after = resource.getrusage(resource.RUSAGE_CHILDREN)
    return after.ru_utime + after.ru_stime - before.ru_utime - before.ru_stime


def opening(margin, rate, stops="", min_segment=0):
    """Returns a plan's lines as far as its first look. It has two stations that are alike."""
    text = f"origin lat=48 lon=11\nmargin {margin}\n"
    if min_segment:
        text += f"min_segment {min_segment}\n"
    for name in "a", "b":
        text += f"station {name} lat=48 lon=11 az_rate={rate} el_rate={rate} mask=5 {stops}\n"
    return text + "pass chopped\n"


def looks(direction, step_ms=1000):
    """Returns the lines for a pass whose look i is at the azimuth and elevation direction(i)."""
    lines = []
    for i in range(LOOKS):
        time = START + timedelta(milliseconds=i * step_ms)
        azimuth, elevation = direction(i)
        lines.append(f"{time.isoformat()} {azimuth} {elevation}\n")
    return "".join(lines)


def jumping(every):
    """The satellite stands still, and jumps every so many looks."""
    return lambda i: (i // every * 5.003 % 360, 30)


def circling(degrees):
    """The satellite circles, by so many degrees a look."""
    return lambda i: (i * degrees % 360, 30)


def check(case, plan, allowance=1):
    """The allowance is how many times the usual work this plan is expected to take."""
    with open("plan", "w") as file:
        file.write(plan)
    ratio = cpu_seconds("schedule") / cpu_seconds("track")
    assert ratio < MOST_TIMES_SLOWER * allowance, f"{case}: {ratio:.0f} times slower than track"


# A step of one millidegree in a millisecond is over the limit, and every third step is one.
rising = looks(lambda i: (90, 10 + i * 0.0003), step_ms=1)
check("a look every millisecond", opening(margin=20, rate=0.35) + rising)

# Between the satellite's jumps, the margins and rates put the next window that a station can reach
# nearby, far off, or past the end of the pass.
for margin, rate, every in product((0, 5000, 1_000_000), (0, 0.001, 0.1), (2, 30)):
    case = f"margin {margin}, rate {rate}, a jump every {every} looks"
    check(case, opening(margin, rate) + looks(jumping(every)))

# As the satellite circles, each turn has its own window. The mounts can just keep up, or can unwind
# at once. Each wrap has its own windows, and each of those is tried with the windows of every wrap.
ONE_TURN, TWO_TURNS = "az_min=0 az_max=360", "az_min=-360 az_max=360"
for margin, degrees, rate in (0, 1, 1), (5000, 100, 100), (0, 100, 1000):
    for stops, wraps in (ONE_TURN, 1), (TWO_TURNS, 2):
        case = f"margin {margin}, rate {rate}, {degrees} degrees a look, {stops}"
        check(case, opening(margin, rate, stops) + looks(circling(degrees)), allowance=wraps**2)

# It circles in jumps, so every short stretch fits on two wraps.
plan = opening(margin=0, rate=4, stops=TWO_TURNS) + looks(jumping(2))
check("circling in jumps", plan, allowance=2**2)

# The stretches are all too short, or just long enough, or they're thousands of looks long and still
# too short.
for margin, (every, least) in product((0, 5000), ((30, 30), (30, 29), (20_000, 20_000))):
    case = f"margin {margin}, min_segment {least}, a jump every {every} looks"
    check(case, opening(margin, rate=0.1, min_segment=least) + looks(jumping(every)))

# The pass starts with a stretch of 0.1 s, so it's searched again with each stricter min_segment that
# its other stretches are long enough for.
SHORT_STRETCH = "2027-01-06T23:59:59.8Z 100 30\n2027-01-06T23:59:59.9Z 100 30\n"
for step_ms, retries in (1000, 3), (60_000, 7):
    plan = opening(margin=0, rate=0.01) + SHORT_STRETCH + looks(jumping(2), step_ms)
    check(f"one short stretch, and the rest of {step_ms} ms", plan, allowance=1 + retries)
