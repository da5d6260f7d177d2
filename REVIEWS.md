# Reviews
All five bugs below have since been fixed, and have tests. The owner has accepted the thirteen limits, which README.md lists.

## 2027-01-08, of commit 63f03c1
Two bugs were found. The program wasn't changed.

### Bug 1: near a line of beacons, the true position can be left out, and its mirror image given alone
    {"profile": [{"depth": 0, "speed": 1500}, {"depth": 100, "speed": 1500}],
     "beacons": [
       {"name": "A", "east": -25, "north": -0.1, "depth": 90},
       {"name": "B", "east": 105, "north": -0.1, "depth": 90},
       {"name": "C", "east": 217, "north": 0, "depth": 100},
       {"name": "D", "east": 327, "north": 0, "depth": 100}],
     "fixes": [{"name": "f", "time": 1, "depth": 50, "pings": [
       {"beacon": "A", "seconds": 0.344869}, {"beacon": "B", "seconds": 0.259312},
       {"beacon": "C", "seconds": 0.185187}, {"beacon": "D", "seconds": 0.11452}]}]}

The times are from a robot at east 491, north 10, with each range off by less than the tolerance.

**The right answer** is two positions, 15 m apart. Each is a least-squares minimum that all four pings agree with. SPEC.md and rule 4 of NOTES.md say that both are reported. They share a region, but NOTES.md says that a region has several positions "if it holds several best fits".

| East | North | Misfits (m) | Sum of squares |
|-|-|-|-|
| 490.95 | 7.87 | -0.26, 0.87, -0.81, 0.19 | 1.508 |
| 490.97 | -7.09 | -0.26, 0.87, -0.81, 0.21 | 1.514 |

**The program** prints `1 position`, at east 490.97, north -7.09, with every ping used and no warning. That's the worse fit, on the wrong side of the line.
- With every ping listed twice, it gives both.
- With each beacon's east and north swapped, it gives only the other one.
- With `"top_speed": 2, "launch": {"time": 0, "east": 491, "north": 10}`, the fix should be settled. It's lost, and all four pings are inconsistent.

A best fit was missing from 15 of 120,000 generated fixes near a line of three or four beacons. The missing one was from 9 m to 107 m from the one that was reported.

### Bug 2: a smooth, finely sampled profile takes minutes, though each ping has one path
This prints a survey of water 500 m deep, whose speed rises steadily. Its arguments are the metres between samples, and the number of fixes.

    import json, math, sys
    step, count = float(sys.argv[1]), int(sys.argv[2])
    beacons = {"A": (0, 0), "B": (1000, 0), "C": (450, 900)}
    depths = [round(i * step, 3) for i in range(round(500 / step) + 1)]
    print(json.dumps({
      "profile": [{"depth": z, "speed": round(1480 + 0.02 * z, 3)} for z in depths],
      "beacons": [{"name": n, "east": e, "north": y, "depth": 100} for n, (e, y) in beacons.items()],
      "fixes": [{"name": str(i), "depth": 50, "pings": [
        {"beacon": n, "seconds": math.hypot(400 + i / 200 - e, 300 - y, 50) / 1481.5}
        for n, (e, y) in beacons.items()]} for i in range(count)]}))

| Arguments | Speeds | Fixes | `tmp/main --csv` took |
|-|-|-|-|
| `1 4000` | 501 | 4000 | 122 s |
| `500 4000` | 2 | 4000 | 0.3 s |
| `0.1 30` | 5001 | 30 | 90 s |
| `500 30` | 2 | 30 | 0.005 s |

**The right answer** is the same table in seconds. Each pair is the same water, and prints the same bytes. A speed for every metre is an ordinary cast, there's no noise or sound channel, and each ping has one path, with no turns.

**The program** would take 20 minutes at that rate for a day's 40,000 fixes, where README.md says 3 to 4 s. It's none of the slow cases that README.md lists. `"thinning": 0.01` avoids it, but README.md only offers thinning as a cure for noise.

### For the owner to decide
README.md or NOTES.md names or implies each of these, so they aren't counted as bugs. Each was tried, and could hurt a user.
- **A weak position looks like a firm one.** Near a line of beacons, and beyond its end, a fix's only position was 157 m from the robot, with every range good to 1 m. Should the report say how far a position could be off?
- **With two beacons, an echo is `used`.** One that was 60 m too long moved the position by 65 m, with no disagreement.
- **A mistyped launch overrules good fixes.** With its east and north swapped, the first four fixes of six were lost, though three beacons agreed on each.
- **Closely timed fixes escape `top_speed`.** At four fixes a second, a run at 8 m/s was all settled under a `top_speed` of 1.
- **A robot and a beacon that are both on the seabed** have no direct path at 7 m, if the speed rises with depth. A millimetre higher, the ping is used.
- **The tolerance doesn't reach into a shadow.** A ping that was at most 15 cm too long for a shadow's edge had no direct path.
- **Beacons within the tolerance of each other count as one.** Three that were 30 to 42 m apart, at a tolerance of 50, gave "too few beacons give a range" above their three ranges.
- **Thinning can hide a real shadow.** At 0.1, it took out a peak of 0.09 m/s, and a shadow from 2565 m became "a direct path reaches the whole map".
- **A fix named `=1+1`** goes into the table as it is, where a spreadsheet may run it.

### What else was tried
- **Paths and shadows:** 4000 profiles against a separate ray tracer, with uniform layers, channels, and ends on or a millimetre from a sample, the surface or the seabed. No traced ray was missed, or landed in a shadow.
- **Positions:** 60,000 fixes from known places, with noise, echoes and UTM coordinates, and with their pings reversed and doubled. Doubling changed four, which led to bug 1. Of about 3000 more in layered water, the worst missed the robot by about twice its tolerance of 0.1 m.
- **The track and the table:** 3000 short dives against a list of every track, and their tables against their JSON. All agreed. A robot at rest for 200,000 fixes took 9 s.
- **Input:** odd names, a byte-order mark, a file that's empty, cut short or doubled, repeated fields, the report piped back in, and bad options. Each was read rightly or refused.
- **Limits:** 1000 surveys with values at the ends of their ranges. None panicked. Two were stopped after 10 s, and both had a sound channel on a map 10,000 km wide, which README.md calls slow.

## 2027-01-08, a second review, of commit c00e231
Three more bugs were found, and are given worst first. The program wasn't changed, so bugs 1 and 2 are still open.

### Bug 3: with beacons exactly in a line, a position can be given without its mirror image
    {"profile": [{"depth": 0, "speed": 1500}, {"depth": 100, "speed": 1500}],
     "beacons": [
       {"name": "A", "east": 0, "north": 0, "depth": 100},
       {"name": "B", "east": 300, "north": 0, "depth": 100},
       {"name": "C", "east": 600, "north": 0, "depth": 100}],
     "fixes": [{"name": "f", "time": 1, "depth": 50, "pings": [
       {"beacon": "A", "seconds": 0.597553}, {"beacon": "B", "seconds": 0.396925},
       {"beacon": "C", "seconds": 0.199305}]}]}

The times are from a robot at east 894, north 16, with ranges off by 0.79, -0.93 and 0.31 m.

**The right answer** has a position on each side, since no range can tell north from south here. At east 894.05, north 16.28 and north -16.28 have the very same misfits, all within the tolerance, and are 33 m apart. SPEC.md says that both are reported, and README.md that beacons in a line "give a position and its mirror image".

**The program** prints `1 position`, at east 894.05, north -16.28, with every ping used and no warning. With `"top_speed": 2, "launch": {"time": 0, "east": 894, "north": 16}`, the fix is lost, and all three pings are inconsistent.

It looks like bug 1, but neither place is a least-squares minimum, so finding every such minimum wouldn't give the missing one. It happened in 52 of 100,000 fixes within 30 m of these beacons' line, with ranges off by up to 0.95 m. On other lines, a lone position was as far as 60 m to one side.

### Bug 4: echoes that come about a millisecond late make a short dive take minutes
    {"profile": [{"depth": 0, "speed": 1483}, {"depth": 102, "speed": 1483}],
     "beacons": [
       {"name": "A", "east": 0, "north": 0, "depth": 100},
       {"name": "B", "east": 200, "north": 100, "depth": 100},
       {"name": "C", "east": 400, "north": 100, "depth": 100}],
     "fixes": [{"name": "f", "depth": 50, "pings": [
       {"beacon": "A", "seconds": 0.23824}, {"beacon": "B", "seconds": 0.386564},
       {"beacon": "C", "seconds": 0.514615}, {"beacon": "A", "seconds": 0.239336}]}]}

The last ping is A's again, 1.6 m longer, as an echo from something beside the beacon would be.

**The right answer** is its one position, in milliseconds. There are four pings with one path each, in uniform water, which is none of the slow cases that README.md lists.

**The program** takes about 30 s for this one fix, and under 0.01 s without the last ping.

It isn't rare. This prints a dive in which half of the pings have an echo. Its arguments are the most metres that an echo adds, and the number of fixes.

    import json, math, random, sys
    random.seed(1)
    late, count = float(sys.argv[1]), int(sys.argv[2])
    beacons = {"A": (0, 0), "B": (200, 100), "C": (400, 100)}
    def pings(east, north):
        heard = [(n, math.hypot(east - e, north - y, 50) + random.uniform(-0.3, 0.3))
                 for n, (e, y) in beacons.items()]
        heard += [(n, r + random.uniform(0, late)) for n, r in heard if random.random() < 0.5]
        return [{"beacon": n, "seconds": round(r / 1483, 6)} for n, r in heard]
    print(json.dumps({
      "profile": [{"depth": z, "speed": 1483} for z in (0, 102)],
      "beacons": [{"name": n, "east": e, "north": y, "depth": 100} for n, (e, y) in beacons.items()],
      "fixes": [{"name": str(i), "depth": 50, "pings": pings(-300 - i / 100, -100)} for i in range(count)]}))

With `1 4000`, `tmp/main --csv` took 0.5 s. With `2 4000`, it was stopped unfinished after 570 s, and about one fix in 40 took over a second. The robot is outside the beacons here. Inside a wide triangle of them, 40,000 fixes with such echoes took 4 s.

### Bug 5: at the depth of a line of beacons, a fix can get an extra position that's no best fit
    {"profile": [{"depth": 0, "speed": 1500}, {"depth": 100, "speed": 1500}],
     "beacons": [
       {"name": "A", "east": 0, "north": 0, "depth": 100},
       {"name": "B", "east": 300, "north": 0, "depth": 100},
       {"name": "C", "east": 600, "north": 0, "depth": 100}],
     "fixes": [{"name": "f", "time": 1, "depth": 100, "pings": [
       {"beacon": "A", "seconds": 0.8015}, {"beacon": "B", "seconds": 0.6015},
       {"beacon": "C", "seconds": 0.4017}]}]}

**The right answer** is two positions, at east 1201.88, north 27.85 and -27.85. There's one region, and by NOTES.md its positions are its best fits.

**The program** adds a third, at east 1202.35, north 0.00. Its sum of squares is nine times theirs, and falls if it's moved north or south.

An extra position can also lie on a region's edge. Put B at east 211 and C at 577, with the times 0.010667, 0.151333 and 0.395333, which are exact to the microsecond for east -16, north 0. The program finds that place, and adds one at east -17.00, which misses every ping by the whole tolerance. With `"top_speed": 2`, the fix is then open, and not settled.

This is the least of the bugs. Such extras were in about 360 of 824,000 fixes by a line of beacons, with round coordinates in uniform water.

### For the owner to decide
README.md or NOTES.md names or implies each of these. Each was tried, and could hurt a user.
- **The map can show good coverage where no position is possible.** Three beacons on one mooring, at depths of 20, 60 and 100 m, gave "three or more" in every cell. A fix with three exact pings had no position, since there they count as one.
- **The default map can hide the shadows that a dive met.** With two more fixes at 100 m, examples/fjord.json is only mapped at that depth. Every beacon then "reaches the whole map", though half of the fixes are at 6 m, where a ping has no direct path.
- **A close echo discredits the good ping.** With three exact pings, and an echo of A's that was 2.5 m longer, there were two positions 1.5 m apart, and both of A's pings were inconsistent.
- **A lone ping is `used`, however wrong.** One gave a range of 7.5 km, at the very time of a launch 500 m from its beacon.

### What else was tried
- **Each path's details:** 89,000 fjord-like profiles, with speeds rounded as an instrument would, and with the robot at or near the beacon's depth. About 960,000 paths were traced again from their reported angles, in 60-digit arithmetic. Their ends, lengths and shallowest and deepest points agreed to 5 mm, and their turns exactly. None left the water, or ended in a mapped shadow.
- **Positions in layered water:** 229,000 fixes against a separate least-squares fit, of which 9,700 had a ping with several paths. The only five misses had two beacons within the tolerance of each other, which the first review lists.
- **Thinning and the printed map:** 8000 surveys with shuffled profiles, a raised seabed, and negative or UTM coordinates. Rules 7 and 8 of NOTES.md held, and the text map's cells, labels and marks matched the JSON.
- **The track:** 40,000 fixes that circle across the line between two beacons took about 2 s, at a `top_speed` from 0.01 to 100.
- **Files:** links to the survey and to the program, a named pipe, a pipe that stalls, and a file name that isn't UTF-8 all gave the same report. A folder, closed input or output, and a full disk gave the right exit codes.
