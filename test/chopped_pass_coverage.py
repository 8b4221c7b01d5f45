#!/usr/bin/env python3
"""Schedules simulated near-zenith passes for slow mounts with the built program, $PROGRAM. Where a
satellite's rate is near a mount's limit, the rounding of the looks chops the pass into many short
stretches. A min_segment line only takes choices away, so it mustn't win such a pass over 10 s."""
import os
import random
import subprocess
from math import atan2, cos, degrees, hypot, radians, sin, sqrt

PASSES, SECONDS = 60, 680
STOPS = "", "", "", "az_min=0 az_max=360", "az_min=-270 az_max=270"


def random_plan(rng, per_second, decimals):
    lines = ["origin lat=48 lon=11", f"margin {rng.choice((0, 2, 10, 20))}"]
    for station in range(rng.randint(2, 4)):
        tilt = f"yaw={rng.randrange(360)} pitch={rng.choice((0, 5, 15, 30))}"
        rates = f"az_rate={rng.uniform(0.2, 2):.2f} el_rate={rng.uniform(0.2, 1):.2f}"
        limits = f"{rates} mask={rng.choice((0, 5, 10, 20))} {rng.choice(STOPS)}"
        lines.append(f"station s{station} lat=48 lon=11 {tilt} {limits}")
    lines.append("pass rounded")
    radius, aside, heading = rng.uniform(6750, 7400), radians(rng.gauss(0, 0.7)), rng.randrange(360)
    for ms in range(0, SECONDS * 1000 + 1, 1000 // per_second):
        along = sqrt(398_600 / radius**3) * (ms / 1000 - SECONDS / 2)
        ahead, side = radius * sin(along), radius * cos(along) * sin(aside)
        up = radius * cos(along) * cos(aside) - 6378
        azimuth = (degrees(atan2(side, ahead)) + heading) % 360
        elevation = degrees(atan2(up, hypot(ahead, side)))
        time = f"2027-01-07T10:{ms // 60_000:02}:{ms % 60_000 / 1000:06.3f}Z"
        lines.append(f"{time} {azimuth:.{decimals}f} {elevation:.{decimals}f}")
    return "\n".join(lines) + "\n"


def covered_seconds(plan):
    command = [os.environ["PROGRAM"], "schedule", "-"]
    ran = subprocess.run(command, input=plan, text=True, capture_output=True, check=True)
    return float(ran.stdout.split()[2])


rng = random.Random(1)
losses = []
for per_second, decimals in (10, 3), (10, 2), (1, 1):
    for number in range(PASSES):
        plan = random_plan(rng, per_second, decimals)
        with_line = max(covered_seconds(f"{plan}min_segment {least}") for least in (0.5, 2, 10))
        loss = with_line - covered_seconds(plan)
        if loss > 10:
            losses.append((round(loss), f"pass {number}, {per_second} a second, {decimals} decimals"))
assert not losses, f"{len(losses)} passes lose over 10 s, and the worst is {max(losses)}"
