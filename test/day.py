#!/usr/bin/env python3
"""Follows a day's dive among three beacons, with echoes and missed pings, through the built program."""
import math
import os
import random

from surveys import fix_of, printed, profile_of, report_of, survey_of

FIXES = 40_000
PROFILE = profile_of([(0, 1500), (100, 1500)])
BEACONS = [(0, 0, 90), (1000, 0, 90), (450, 900, 90)]
START = 1_800_000_000

random.seed(1)
fixes, truths = [], []
for number in range(FIXES):
    time = 2.16 * number
    place = (500 + 300 * math.sin(time / 300), 300 + 150 * math.sin(time / 170))  # Under 1.4 m/s
    pings = []
    for i, beacon in enumerate(BEACONS):
        if random.random() < 0.1:
            continue
        echo = random.uniform(30, 90) if random.random() < 0.1 else 0
        metres = math.hypot(math.dist(place, beacon[:2]), 40) + random.uniform(-0.02, 0.02) + echo
        pings.append((i, metres / 1500))
    fixes.append(fix_of(number, 50, pings, time=START + time))
    truths.append(place)


def run(**settings):
    return report_of(survey_of(PROFILE, BEACONS, fixes, **settings))["fixes"]


def lines_for(report):
    """Returns the table's lines for a fix in the JSON report."""
    places = report["positions"]
    if all(at.get("ruled_out") for at in places):
        places = [report.get("estimate", {})] + places
    with_pings = next(at for at in places if not at.get("ruled_out"))
    for at in places:
        east, north, within = (
            f"{at[key]:.2f}".replace("-0.00", "0.00") if key in at else "" for key in ("east", "north", "within")
        )
        track = "ruled_out" if at.get("ruled_out") else report.get("track", "")
        cells = [report["name"], report.get("time", ""), report["depth"], east, north, track, within]
        pings = report["pings"] if at is with_pings else []
        for status in "used", "inconsistent", "no_direct_path":
            cells.append(" ".join(str(i) for i, ping in enumerate(pings, 1) if ping["status"] == status))
        yield ",".join(map(str, cells)) + "\n"


def check_table(reports, **settings):
    lines = printed(survey_of(PROFILE, BEACONS, fixes, **settings), "--csv").splitlines(keepends=True)[1:]
    expected = [line for report in reports for line in lines_for(report)]
    for line, wanted in zip(lines, expected):
        assert line == wanted, (line, wanted)
    assert len(lines) == len(expected) > FIXES


def error(place, truth):
    return math.dist((place["east"], place["north"]), truth)


def unchanged_part(report):
    positions = [(at["east"], at["north"], at["misfits"]) for at in report["positions"]]
    return positions, [{**ping, "status": None} for ping in report["pings"]], report["disagreements"]


reports = run()
alone = [unchanged_part(report) for report in reports]
seconds_alone = os.times().children_user
check_table(reports)


def follow(**settings):
    seconds_before = os.times().children_user
    reports = run(**settings)
    assert os.times().children_user - seconds_before < 4 * seconds_alone, "the track is slow"
    assert [unchanged_part(report) for report in reports] == alone
    return reports


def count(reports, state):
    return sum(report["track"] == state for report in reports)


reports = follow(top_speed=1.5)
check_table(reports, top_speed=1.5)
assert count(reports, "open") < FIXES / 1000
settled = [number for number, report in enumerate(reports) if report["track"] == "settled"]
for number, (report, truth) in enumerate(zip(reports, truths)):
    for at in report["positions"]:
        assert error(at, truth) > 1 if at["ruled_out"] else error(at, truth) < 10, report
    assert ("estimate" in report) == (report["track"] == "lost" and settled[0] < number < settled[-1])
    if "estimate" in report:
        assert error(report["estimate"], truth) <= report["estimate"]["within"], report

# These leave most positions with nothing recent in reach, which is the slowest to search.
assert count(follow(top_speed=0.01), "lost") > 0.9 * FIXES
assert count(follow(top_speed=1.5, launch={"time": START, "east": 1e6, "north": 0}), "lost") == FIXES
