#!/usr/bin/env python3
"""Runs the built program on dives through smooth, finely sampled casts, without thinning them.

Each takes at most a few seconds, and minutes if every band of rays is traced for every ping.
"""
import math
import os

from surveys import fix_of, profile_of, report_of, survey_of

BEACONS = [(0, 0, 100), (1000, 0, 100), (450, 900, 100)]
WATERS = {
    "rising": lambda depth: 1480 + 0.02 * depth,
    "falling": lambda depth: 1500 - 0.02 * depth,
    "curving": lambda depth: 1480 + 0.02 * depth - 1e-5 * depth**2,
    "slowest at 200 m": lambda depth: 1480 + 5e-5 * (depth - 200) ** 2,
}


def travel_time(speed, beacon, robot):
    """In these waters, the straight line takes as long as the path, to a few millimetres."""
    slowness = (1 / speed(beacon[2]) + 4 / speed((beacon[2] + robot[2]) / 2) + 1 / speed(robot[2])) / 6
    return math.dist(beacon, robot) * slowness


def dive(name, layers, count, *options):
    speed = WATERS[name]
    robots = [(400 + i / 200, 300, round(20 + 200 * i / count, 3)) for i in range(count)]
    profile = profile_of((500 * i / layers, round(speed(500 * i / layers), 3)) for i in range(layers + 1))
    fixes = [fix_of(name, robot[2], enumerate(travel_time(speed, at, robot) for at in BEACONS)) for robot in robots]
    before = os.times().children_user  # Other scripts run beside this one, so the clock would mislead.
    report = report_of(survey_of(profile, BEACONS, fixes), *options, timeout=45)
    assert os.times().children_user - before < 10, (name, layers)
    for robot, fix in zip(robots, report["fixes"], strict=True):
        [position] = fix["positions"]
        assert math.dist(robot[:2], (position["east"], position["north"])) < 0.05, fix
        assert all(ping["status"] == "used" for ping in fix["pings"]), fix


for name in WATERS:
    dive(name, 500, 4000)
    dive(name, 5000, 30)

# This map is wide enough for over a thousand bands of rays to turn and come back up within it.
dive("rising", 5000, 30, "--map-margin", "3000")
