#!/usr/bin/env python3
"""Runs the built program on dives where half of the pings have an echo that's up to 2 m late.

Wherever the rings run nearly the same way, an echo leaves the fit a long, flat valley to follow.
Each dive takes about a second.
"""
import json
import math
import os
import random
import subprocess


def dive(beacons, robots):
    def pings(robot):
        heard = [(i, math.dist((*at, 100), (*robot, 50)) + random.uniform(-0.3, 0.3)) for i, at in enumerate(beacons)]
        heard += [(i, metres + random.uniform(0, 2)) for i, metres in heard if random.random() < 0.5]
        return [{"beacon": f"b{i}", "seconds": round(metres / 1483, 6)} for i, metres in heard]

    survey = {
        "profile": [{"depth": depth, "speed": 1483} for depth in (0, 102)],
        "beacons": [{"name": f"b{i}", "east": x, "north": y, "depth": 100} for i, (x, y) in enumerate(beacons)],
        "fixes": [{"name": str(i), "depth": 50, "pings": pings(robot)} for i, robot in enumerate(robots)],
    }
    command = [os.environ["PROGRAM"], "--json", "-"]
    output = subprocess.run(command, input=json.dumps(survey).encode(), stdout=subprocess.PIPE, check=True, timeout=10)
    fixes = json.loads(output.stdout)["fixes"]
    assert len(fixes) == len(robots)
    for fix in fixes:
        assert fix["positions"], fix
        for position in fix["positions"]:
            agreed = {ping["beacon"] for ping, misfit in zip(fix["pings"], position["misfits"]) if abs(misfit) <= 1}
            assert len(agreed) == len(beacons), fix


def around(metres, count):
    return [(metres * math.cos(math.tau * i / count), metres * math.sin(math.tau * i / count)) for i in range(count)]


random.seed(1)
bent = [(0, 0), (200, 100), (400, 100)]
dive(bent, [(-300 - i / 100, -100) for i in range(4000)])

# The robot circles the same beacons, a line of them and a tight cluster, near and far.
for beacons in bent, [(0, 0), (150, 0), (400, 0)], [(0, 0), (3, 0), (1, 3)]:
    dive(beacons, around(500, 2000) + around(5000, 2000))
