#!/usr/bin/env python3
"""Runs the built program on a long dive, and checks that it finds the robot at every fix.

The travel times come from the textbook's formulas, which share nothing with the program's.
"""
import math
import random

from surveys import fix_of, profile_of, report_of, survey_of

FIXES = 3000
PROFILE = [(0, 1442), (2, 1444), (5, 1461), (9, 1478), (20, 1481), (60, 1483), (150, 1486), (300, 1489)]
BEACONS = [(0, 0, 298), (900, 0, 290), (1300, 800, 295), (450, 1400, 280), (-400, 800, 299), (450, 600, 285)]
ORIGIN = (350_000, 6_780_000)


def speed(depth):
    for (top, above), (bottom, below) in zip(PROFILE, PROFILE[1:]):
        if depth <= bottom:
            return above + (below - above) * (depth - top) / (bottom - top)


def travel_time(across, shallow, deep):
    """Every robot below is close enough to be reached without a turn."""
    depths = [shallow] + [depth for depth, _ in PROFILE if shallow < depth < deep] + [deep]
    speeds = [speed(depth) for depth in depths]
    low, high = 0, 1 / speeds[-1]
    for _ in range(40):
        p = (low + high) / 2
        reach = seconds = 0
        for top, bottom, c1, c2 in zip(depths, depths[1:], speeds, speeds[1:]):
            gradient = (c2 - c1) / (bottom - top)
            s1, s2 = math.sqrt(1 - (p * c1) ** 2), math.sqrt(1 - (p * c2) ** 2)
            reach += (s1 - s2) / (p * gradient)
            seconds += math.log(c2 * (1 + s1) / (c1 * (1 + s2))) / gradient
        low, high = (p, high) if reach < across else (low, p)
    assert abs(reach - across) < 0.001
    return seconds


random.seed(1)
fixes, truths = [], []
for number in range(FIXES):
    east, north, depth = random.uniform(0, 900), random.uniform(0, 1200), random.randint(1, 150)
    times = [
        travel_time(math.hypot(east - x, north - y), depth, z) + random.uniform(-1e-4, 1e-4)
        for x, y, z in BEACONS
    ]
    statuses = ["used"] * len(BEACONS)
    late, lost = random.sample(range(len(BEACONS)), 2)
    if number % 3 == 0:
        times[late], statuses[late] = times[late] + 0.03, "inconsistent"
    if number % 5 == 0:
        times[lost], statuses[lost] = 150, "no_direct_path"
    fixes.append(fix_of(number, depth, enumerate(times)))
    truths.append(((ORIGIN[0] + east, ORIGIN[1] + north), statuses))

beacons = [(ORIGIN[0] + x, ORIGIN[1] + y, z) for x, y, z in BEACONS]
reports = report_of(survey_of(profile_of(PROFILE), beacons, fixes))["fixes"]

assert len(reports) == FIXES
for fix, report, (place, statuses) in zip(fixes, reports, truths):
    listed = [{"beacon": ping["beacon"], "seconds": ping["seconds"]} for ping in report["pings"]]
    assert listed == fix["pings"], report
    [position] = report["positions"]
    assert math.dist(place, (position["east"], position["north"])) < 1, report
    assert [ping["status"] for ping in report["pings"]] == statuses, report
