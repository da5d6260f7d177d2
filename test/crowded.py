#!/usr/bin/env python3
"""Runs the built program on a fix with many pings, and on one whose pings have many paths.

Each takes a second or two, and a minute or more if a fit is tried wherever any two rings cross.
"""
import math
import random

from surveys import fix_of, profile_of, report_of, survey_of


def corrected(profile, beacons, depth, pings):
    survey = survey_of(profile_of(profile), beacons, [fix_of("one", depth, pings)])
    return report_of(survey, timeout=45)["fixes"][0]


# The robot holds still for 200 pings, and every fifth is an echo.
random.seed(1)
beacons, robot = [(0, 0, 120), (400, 0, 120), (0, 400, 120), (-300, -300, 120)], (140, 90, 20)
errors = [random.uniform(5, 50) if i % 5 == 0 else random.uniform(-0.3, 0.3) for i in range(200)]
pings = [(i % 4, (math.dist(beacons[i % 4], robot) + error) / 1500) for i, error in enumerate(errors)]
report = corrected([(0, 1500), (200, 1500)], beacons, robot[2], pings)
[position] = report["positions"]
assert math.dist(robot[:2], (position["east"], position["north"])) < 0.1, position
assert [ping["status"] for ping in report["pings"]] == ["inconsistent" if error > 1 else "used" for error in errors]

# Everything lies on a sound channel's axis, and the pings come by the level path.
beacons, robot = [(0, 0, 40), (30_000, 0, 40), (0, 30_000, 40), (30_000, 30_000, 40)], (9000, 12_000, 40)
pings = [(i, math.dist(beacon, robot) / 1460) for i, beacon in enumerate(beacons)]
report = corrected([(0, 1500), (10, 1480), (40, 1460), (100, 1490)], beacons, robot[2], pings)
assert all(len(ping["paths"]) > 100 and ping["status"] == "used" for ping in report["pings"])
assert any(math.dist(robot[:2], (at["east"], at["north"])) <= 1 for at in report["positions"])
