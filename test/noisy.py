#!/usr/bin/env python3
"""Runs the built program on a dive through a noisy profile, and has it thin two very long ones."""
import math
import random

from surveys import fix_of, profile_of, report_of, survey_of

GRADIENT = 0.016
BEACONS = [(0, 0, 97), (700, 0, 98), (300, 900, 96), (800, 700, 97)]


def run(profile, fixes=(), **settings):
    return report_of(survey_of(profile, BEACONS, fixes, **settings), timeout=45)


def speed(depth):
    return 1480 + GRADIENT * depth


def measured(depths):
    return profile_of((depth, round(speed(depth) + random.gauss(0, 0.02), 2)) for depth in depths)


def travel_time(beacon, robot):
    """This is the textbook's formula for one gradient."""
    stretch = (GRADIENT * math.dist(beacon, robot)) ** 2 / (2 * speed(beacon[2]) * speed(robot[2]))
    return math.acosh(1 + stretch) / GRADIENT


def unused(report):
    return sum(ping["status"] != "used" for fix in report["fixes"] for ping in fix["pings"])


# The robot is 7 m off the seabed, and all 480 of its pings are good.
random.seed(1)
robots = [(random.uniform(0, 800), random.uniform(0, 900), 93) for _ in range(120)]
fixes = [
    fix_of(number, robot[2], enumerate(travel_time(beacon, robot) for beacon in BEACONS))
    for number, robot in enumerate(robots)
]
profiles = [measured(step / 2 for step in range(201)) for _ in range(8)]

# The noise in one of these happens to shadow no ping, but the others lose from 37 to 243.
assert sum(unused(run(profile, fixes)) > 0 for profile in profiles) == 7
for profile in profiles:
    report = run(profile, fixes, thinning=0.2)
    assert unused(report) == 0
    for robot, fix in zip(robots, report["fixes"], strict=True):
        [position] = fix["positions"]
        assert math.dist(robot[:2], (position["east"], position["north"])) < 0.1, fix
    assert run(report.pop("profile"), fixes) == report

# The deepest sea, with a speed every 5 cm, is a straight line under its noise.
profile = measured(step / 20 for step in range(220_001))
assert run(profile, thinning=0.2)["profile"] == [profile[0], profile[-1]]

# A zigzag is the slowest profile to thin, since it's split one speed at a time.
profile = profile_of((step / 2, 1480 + step % 2) for step in range(22_001))
assert run(profile, thinning=0.2)["profile"] == profile
