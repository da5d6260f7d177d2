# Reviews

## 2027-01-08, of commit 63f03c1
Two bugs were found. The program wasn't changed.

### Bug 1: near a line of beacons, the true position can be left out, and its mirror image given alone
    {"profile": [{"depth": 0, "speed": 1500}, {"depth": 100, "speed": 1500}],
     "beacons": [
       {"name": "A", "east": -25, "north": -0.1, "depth": 90},
       {"name": "B", "east": 105, "north": -0.1, "depth": 90},
       {"name": "C", "east": 217, "north": 0, "depth": 100},
       {"name": "D", "east": 327, "north": 0, "depth": 100}],
     "fixes": [{"name": "f", "time": 1, "depth": 50, "pings": [
       {"beacon": "A", "seconds": 0.344869}, {"beacon": "B", "seconds": 0.259312},
       {"beacon": "C", "seconds": 0.185187}, {"beacon": "D", "seconds": 0.11452}]}]}

The times are from a robot at east 491, north 10, with each range off by less than the tolerance.

**The right answer** is two positions, 15 m apart. Each is a least-squares minimum that all four pings agree with. SPEC.md and rule 4 of NOTES.md say that both are reported. They share a region, but NOTES.md says that a region has several positions "if it holds several best fits".

| East | North | Misfits (m) | Sum of squares |
|-|-|-|-|
| 490.95 | 7.87 | -0.26, 0.87, -0.81, 0.19 | 1.508 |
| 490.97 | -7.09 | -0.26, 0.87, -0.81, 0.21 | 1.514 |

**The program** prints `1 position`, at east 490.97, north -7.09, with every ping used and no warning. That's the worse fit, on the wrong side of the line.
- With every ping listed twice, it gives both.
- With each beacon's east and north swapped, it gives only the other one.
- With `"top_speed": 2, "launch": {"time": 0, "east": 491, "north": 10}`, the fix should be settled. It's lost, and all four pings are inconsistent.

A best fit was missing from 15 of 120,000 generated fixes near a line of three or four beacons. The missing one was from 9 m to 107 m from the one that was reported.

### Bug 2: a smooth, finely sampled profile takes minutes, though each ping has one path
This prints a survey of water 500 m deep, whose speed rises steadily. Its arguments are the metres between samples, and the number of fixes.

    import json, math, sys
    step, count = float(sys.argv[1]), int(sys.argv[2])
    beacons = {"A": (0, 0), "B": (1000, 0), "C": (450, 900)}
    depths = [round(i * step, 3) for i in range(round(500 / step) + 1)]
    print(json.dumps({
      "profile": [{"depth": z, "speed": round(1480 + 0.02 * z, 3)} for z in depths],
      "beacons": [{"name": n, "east": e, "north": y, "depth": 100} for n, (e, y) in beacons.items()],
      "fixes": [{"name": str(i), "depth": 50, "pings": [
        {"beacon": n, "seconds": math.hypot(400 + i / 200 - e, 300 - y, 50) / 1481.5}
        for n, (e, y) in beacons.items()]} for i in range(count)]}))

| Arguments | Speeds | Fixes | `tmp/main --csv` took |
|-|-|-|-|
| `1 4000` | 501 | 4000 | 122 s |
| `500 4000` | 2 | 4000 | 0.3 s |
| `0.1 30` | 5001 | 30 | 90 s |
| `500 30` | 2 | 30 | 0.005 s |

**The right answer** is the same table in seconds. Each pair is the same water, and prints the same bytes. A speed for every metre is an ordinary cast, there's no noise or sound channel, and each ping has one path, with no turns.

**The program** would take 20 minutes at that rate for a day's 40,000 fixes, where README.md says 3 to 4 s. It's none of the slow cases that README.md lists. `"thinning": 0.01` avoids it, but README.md only offers thinning as a cure for noise.

### For the owner to decide
README.md or NOTES.md names or implies each of these, so they aren't counted as bugs. Each was tried, and could hurt a user.
- **A weak position looks like a firm one.** Near a line of beacons, and beyond its end, a fix's only position was 157 m from the robot, with every range good to 1 m. Should the report say how far a position could be off?
- **With two beacons, an echo is `used`.** One that was 60 m too long moved the position by 65 m, with no disagreement.
- **A mistyped launch overrules good fixes.** With its east and north swapped, the first four fixes of six were lost, though three beacons agreed on each.
- **Closely timed fixes escape `top_speed`.** At four fixes a second, a run at 8 m/s was all settled under a `top_speed` of 1.
- **A robot and a beacon that are both on the seabed** have no direct path at 7 m, if the speed rises with depth. A millimetre higher, the ping is used.
- **The tolerance doesn't reach into a shadow.** A ping that was at most 15 cm too long for a shadow's edge had no direct path.
- **Beacons within the tolerance of each other count as one.** Three that were 30 to 42 m apart, at a tolerance of 50, gave "too few beacons give a range" above their three ranges.
- **Thinning can hide a real shadow.** At 0.1, it took out a peak of 0.09 m/s, and a shadow from 2565 m became "a direct path reaches the whole map".
- **A fix named `=1+1`** goes into the table as it is, where a spreadsheet may run it.

### What else was tried
- **Paths and shadows:** 4000 profiles against a separate ray tracer, with uniform layers, channels, and ends on or a millimetre from a sample, the surface or the seabed. No traced ray was missed, or landed in a shadow.
- **Positions:** 60,000 fixes from known places, with noise, echoes and UTM coordinates, and with their pings reversed and doubled. Doubling changed four, which led to bug 1. Of about 3000 more in layered water, the worst missed the robot by about twice its tolerance of 0.1 m.
- **The track and the table:** 3000 short dives against a list of every track, and their tables against their JSON. All agreed. A robot at rest for 200,000 fixes took 9 s.
- **Input:** odd names, a byte-order mark, a file that's empty, cut short or doubled, repeated fields, the report piped back in, and bad options. Each was read rightly or refused.
- **Limits:** 1000 surveys with values at the ends of their ranges. None panicked. Two were stopped after 10 s, and both had a sound channel on a map 10,000 km wide, which README.md calls slow.
