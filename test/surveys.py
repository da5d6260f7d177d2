"""Builds surveys for the scripts beside this file, and runs the built program on them."""
import json
import os
import subprocess


def profile_of(points):
    """Each point is a depth and a speed."""
    return [{"depth": depth, "speed": speed} for depth, speed in points]


def fix_of(name, depth, pings, **others):
    """Each ping is a beacon's index and a travel time."""
    heard = [{"beacon": f"b{i}", "seconds": seconds} for i, seconds in pings]
    return {"name": str(name), "depth": depth, "pings": heard, **others}


def survey_of(profile, beacons, fixes, **settings):
    """Each beacon is an east, a north and a depth. They're named from b0 on."""
    named = [{"name": f"b{i}", "east": x, "north": y, "depth": z} for i, (x, y, z) in enumerate(beacons)]
    return {"profile": profile, "beacons": named, "fixes": fixes, **settings}


def printed(survey, *options, timeout=None):
    command = [os.environ["PROGRAM"], *options, "-"]
    run = subprocess.run(command, input=json.dumps(survey).encode(), stdout=subprocess.PIPE, check=True, timeout=timeout)
    return run.stdout.decode()


def report_of(survey, *options, timeout=None):
    return json.loads(printed(survey, "--json", *options, timeout=timeout))
