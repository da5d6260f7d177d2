#!/usr/bin/env python3
"""Runs the built program on dives where half of the pings have an echo that's up to 2 m late.

Wherever the rings run nearly the same way, an echo leaves the fit a long, flat valley to follow.
Each dive takes about a second.
"""
import math
import random

from surveys import fix_of, profile_of, report_of, survey_of


def dive(beacons, robots):
    def pings(robot):
        heard = [(i, math.dist((*at, 100), (*robot, 50)) + random.uniform(-0.3, 0.3)) for i, at in enumerate(beacons)]
        heard += [(i, metres + random.uniform(0, 2)) for i, metres in heard if random.random() < 0.5]
        return [(i, round(metres / 1483, 6)) for i, metres in heard]

    survey = survey_of(
        profile_of([(0, 1483), (102, 1483)]),
        [(*at, 100) for at in beacons],
        [fix_of(i, 50, pings(robot)) for i, robot in enumerate(robots)],
    )
    fixes = report_of(survey, timeout=10)["fixes"]
    assert len(fixes) == len(robots)
    for fix in fixes:
        assert fix["positions"], fix
        for position in fix["positions"]:
            agreed = {ping["beacon"] for ping, misfit in zip(fix["pings"], position["misfits"]) if abs(misfit) <= 1}
            assert len(agreed) == len(beacons), fix


def around(metres, count):
    return [(metres * math.cos(math.tau * i / count), metres * math.sin(math.tau * i / count)) for i in range(count)]


random.seed(1)
bent = [(0, 0), (200, 100), (400, 100)]
dive(bent, [(-300 - i / 100, -100) for i in range(4000)])

# The robot circles the same beacons, a line of them and a tight cluster, near and far.
for beacons in bent, [(0, 0), (150, 0), (400, 0)], [(0, 0), (3, 0), (1, 3)]:
    dive(beacons, around(500, 2000) + around(5000, 2000))
