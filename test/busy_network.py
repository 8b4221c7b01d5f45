#!/usr/bin/env python3
"""Schedules a crowded day of simulated orbits with the built program, $PROGRAM, and checks what it
prints against the spec. The geometry here is worked out separately, with plain vectors. The day is
scheduled once with mounts that turn freely, then with end stops, and then with min_segment."""
import os
import random
import re
import subprocess
from datetime import datetime, timedelta, timezone
from math import atan2, cos, degrees, hypot, radians, sin, sqrt

PASSES, MARGIN_MS, MASK, AZ_RATE, EL_RATE = 200, 5000, 5, 2, 1
ROUNDING = 0.00101  # The program rounds each end of a step to the nearest millidegree.
DAY = datetime(2027, 1, 7, tzinfo=timezone.utc)
ORIGIN = (48, 11, 600)
STATIONS = {  # (lat, lon, height), (yaw, pitch, roll)
    "level": ((48, 11, 600), (0, 0, 0)),
    "near": ((48.01, 11.02, 650), (40, 12, -5)),
    "far": ((48.6, 10.1, 1200), (-100, -3, 15)),
}


def dot(a, b):
    return sum(x * y for x, y in zip(a, b))


def mix(*terms):
    return [sum(weight * vector[i] for weight, vector in terms) for i in range(3)]


def site(lat, lon, height):
    """Returns the position in km, and the directions north, east and up."""
    lat, lon = radians(lat), radians(lon)
    up = [cos(lat) * cos(lon), cos(lat) * sin(lon), sin(lat)]
    north = [-sin(lat) * cos(lon), -sin(lat) * sin(lon), cos(lat)]
    squares = [6378.137**2, 6378.137**2, 6356.752314245**2]
    scale = sqrt(dot(squares, [u * u for u in up]))
    position = [s * u / scale + u * height / 1000 for s, u in zip(squares, up)]
    return position, (north, [-sin(lon), cos(lon), 0], up)


def turn(a, b, angle):
    """Turns the axis a toward the axis b."""
    c, s = cos(radians(angle)), sin(radians(angle))
    return mix((c, a), (s, b)), mix((-s, a), (c, b))


def tilt(axes, yaw, pitch, roll):
    front, right, up = axes
    front, right = turn(front, right, yaw)
    front, up = turn(front, up, pitch)
    up, right = turn(up, right, roll)
    return front, right, up


def look(position, axes, satellite):
    offset = [s - p for s, p in zip(satellite, position)]
    x, y, z = (dot(offset, axis) for axis in axes)
    return degrees(atan2(y, x)), degrees(atan2(z, hypot(x, y))), sqrt(x * x + y * y + z * z)


def frame(name):
    """Returns the station's position, the axes of its horizon, and the axes of its mount."""
    place, angles = STATIONS[name]
    position, horizon = site(*place)
    return position, horizon, tilt(horizon, *angles)


def orbit(rng):
    """Returns the satellite's position by time in ms, for a pass that goes nearly overhead."""
    position, (north, east, up) = site(*ORIGIN)
    ahead, side = turn(north, east, rng.uniform(0, 360))
    up, _ = turn(up, side, rng.gauss(0, 0.7))
    start = rng.randrange(86_400_000)
    angles = {start + i * 1000 + rng.randrange(50): (i - 350) * 0.0011 for i in range(701)}
    return {ms: mix((6900 * cos(a), up), (6900 * sin(a), ahead)) for ms, a in angles.items()}


def write_plan(passes, stops, min_segment):
    with open("plan", "w") as plan:
        print("origin lat=%s lon=%s height=%s" % ORIGIN, file=plan)
        print("margin", MARGIN_MS / 1000, file=plan)
        if min_segment:
            print("min_segment", min_segment, file=plan)
        for name, (place, angles) in STATIONS.items():
            mount = "lat=%s lon=%s height=%s yaw=%s pitch=%s roll=%s" % (place + angles)
            limits = f"az_rate={AZ_RATE} el_rate={EL_RATE} mask={MASK}"
            if name in stops:
                limits += " az_min=%s az_max=%s" % stops[name]
            print("station", name, mount, limits, file=plan)
        origin = site(*ORIGIN)
        for number, positions in enumerate(passes):
            print("pass", number, file=plan)
            for ms, satellite in positions.items():
                time = (DAY + timedelta(milliseconds=ms)).isoformat()
                print(time, *look(*origin, satellite), file=plan)


def times_in(line):
    stamps = re.findall(r"(\S+)Z", line)
    return [(datetime.fromisoformat(s + "+00:00") - DAY) // timedelta(milliseconds=1) for s in stamps]


def check_pass(positions, lines, duties):
    """Checks the tiling and the handoffs, and adds to what each station has to track."""
    reached, carrier, overlap = min(positions), None, None
    for line in lines:
        kind, (start, end) = line.split()[0], times_in(line)
        assert start == reached, line
        if kind == "handoff":
            overlap = end
            assert carrier and carrier[1] <= overlap <= start - MARGIN_MS, line
            continue
        assert start < end, line
        if kind == "segment":
            assert (carrier is None) == (overlap is None), line
            name, since = line.split()[4].rstrip(","), start if overlap is None else overlap
            path = [(ms, at) for ms, at in positions.items() if since <= ms <= end]
            ends = re.search(r", azimuth (\S+) to (\S+)$", line)
            duties[name].append((path, ends and (float(ends[1]), float(ends[2]))))
        reached, carrier, overlap = end, (name, since) if kind == "segment" else None, None
    assert reached == max(positions)


def check_figures(positions, heading, lines):
    """Checks the printed totals, and that each segment's peak rates are its real ones."""
    covered = 0
    for line in lines:
        peaks = re.search(r"(\S+), peak az_rate (\S+), el_rate ([^\s,]+)", line)
        if not peaks:
            continue
        start, end = times_in(line)
        covered += end - start
        position, _, mount = frame(peaks[1])
        path = [(ms, *look(position, mount, at)) for ms, at in positions.items() if start <= ms <= end]
        for axis, limit in (1, AZ_RATE), (2, EL_RATE):
            steps = [(b[axis] - a[axis], b[0] - a[0]) for a, b in zip(path, path[1:])]
            peak = max(abs((turned + 180) % 360 - 180) * 1000 / ms for turned, ms in steps)
            printed = float(peaks[axis + 1])
            # Looks are over 0.95 s apart, and a printed rate is rounded up to 0.001.
            assert -ROUNDING / 0.95 <= printed - peak <= ROUNDING / 0.95 + 0.001, line
            assert printed <= limit, line
    total = max(positions) - min(positions)
    assert heading.endswith(f": {covered / 1000:.3f} s of {total / 1000:.3f} s covered"), heading


def check_station(name, duty):
    """Checks the station's whole day as one path, which includes its slews."""
    position, horizon, mount = frame(name)
    before = None
    for ms, satellite in sorted(each for path, _ in duty for each in path):
        azimuth, elevation, _ = look(position, mount, satellite)
        assert min(elevation, look(position, horizon, satellite)[1]) >= MASK - ROUNDING, (name, ms)
        if before:
            seconds = (ms - before[0]) / 1000
            step = (azimuth - before[1] + 180) % 360 - 180
            assert abs(step) <= AZ_RATE * seconds + ROUNDING, (name, ms)
            assert abs(elevation - before[2]) <= EL_RATE * seconds + ROUNDING, (name, ms)
        before = ms, azimuth, elevation


def check_stops(name, duty, low, high):
    """Follows the mount from each printed position, and checks its stops and its slews."""
    position, _, mount = frame(name)
    before = None
    for path, (first, last) in sorted(duty):
        start = path[0][0]
        if before:
            assert abs(first - before[1]) <= AZ_RATE * (start - before[0]) / 1000 + 1e-9, (name, start)
        wound = first
        for ms, satellite in path:
            wound += (look(position, mount, satellite)[0] - wound + 180) % 360 - 180
            assert low - ROUNDING <= wound <= high + ROUNDING, (name, ms)
            assert ms > start or abs(wound - first) <= ROUNDING, (name, ms)
        assert abs(wound - last) <= ROUNDING, (name, ms)
        before = ms, last


def check_day(passes, stops, min_segment=0):
    write_plan(passes, stops, min_segment)
    output = subprocess.check_output([os.environ["PROGRAM"], "schedule", "plan"], text=True)
    blocks = output.split("\n\n")
    assert len(blocks) == PASSES

    duties = {name: [] for name in STATIONS}
    for positions, block in zip(passes, blocks):
        heading, *lines = block.splitlines()
        check_pass(positions, lines, duties)
        check_figures(positions, heading, lines)
    for name, duty in duties.items():
        check_station(name, duty)
        assert all((ends is not None) == (name in stops) for _, ends in duty), name
        if name in stops:
            check_stops(name, duty, *stops[name])

    spans = [times_in(line) for line in output.splitlines() if line.startswith("  segment")]
    assert min(end - start for start, end in spans) >= min_segment * 1000

    # A schedule that left everything uncovered would pass all of the above.
    assert sum(len(path) for duty in duties.values() for path, _ in duty) > PASSES * 400
    assert output.count("handoff") > PASSES / 4 and "busy" in output and "az_rate, slew" in output
    assert ("az_stop" in output) == bool(stops)
    assert ("min_segment" in output) == bool(min_segment)


rng = random.Random(1)
passes = [orbit(rng) for _ in range(PASSES)]
check_day(passes, {})
check_day(passes, {"level": (0, 360), "near": (-270, 270), "far": (-360, 360)})
check_day(passes, {"level": (-270, 270), "far": (20.5, 300)})
check_day(passes, {"level": (0, 360), "near": (-270, 270), "far": (-360, 360)}, min_segment=30)
