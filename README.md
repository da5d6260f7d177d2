# Bent Sound Ranging

Corrects an underwater robot's acoustic ranges for sound bending through layered fjord water, and marks places where no direct path is found.

Sound speed is taken to change linearly between the depths that you give, so a ping follows an arc through each layer. The arcs are traced in C, with the GNU C library's `asin`, `log1p` and `hypot`. The command searches for every direct path that takes each ping's time, including those that turn back or swing along a sound channel, and fits positions to their ranges.

## Running it
It needs a C compiler and glibc.

    stet build
    tmp/main examples/fjord.json
    tmp/main --json --map-depth 2 --map-depth 60 --map-margin 3000 examples/fjord.json
    tmp/main --csv examples/track/lost.json > dive.csv

The first prints [examples/fjord.txt](examples/fjord.txt), which ends with a map, and begins:

    Fix 10:00, at depth 6 m: 1 position
      position 1: east 750.00, north 420.00
      ping  beacon  seconds   status        corrected range (m)
      1     A       0.585547  used          866.86
      2     B       0.309678  used          458.41
      3     C       0.310177  used          459.11
      4     D       0.45      inconsistent  666.23
      disagreement: ping 4 (D) is 40.36 m too long for position 1, from 1 (A), 2 (B), 3 (C)

It exits with 0 if it made a report, even one with no positions, with 1 for an invalid survey or a map below its seabed, with 2 for a bad option or a file that can't be read, and with 3 if output was lost.

## The survey
A survey is a JSON file like [examples/fjord.json](examples/fjord.json), or `-` for standard input. Lengths are in metres, and depths count down from the surface.

| Field | Meaning |
|-|-|
| `profile` | Each `depth` and its sound `speed` in m/s, from depth 0 to the seabed. |
| `seabed` | Optional. The depth of the flat seabed, which is the profile's deepest by default. |
| `thinning` | Optional. How far the profile's speeds may be moved to take out noise, from 0.01 to 10 m/s. See below. |
| `tolerance` | Optional. How far a range may be off and still agree with a position. It's 1 by default. |
| `top_speed` | Optional. The robot's top speed over the ground, from 0.01 to 100 m/s. It asks for a track. See below. |
| `launch` | Optional, with `top_speed`. A known `time`, `east` and `north`, no later than the first fix. |
| `beacons` | Each one's `name`, `east`, `north` and `depth`. |
| `fixes` | For each place where the robot listened: a `name`, its `depth` and its `pings`. A ping has a `beacon` and a one-way time in `seconds`, with no transponder delay. A fix may have a `time`, from 0 to 10,000,000,000 seconds. With `top_speed`, each needs one, later than the one before, and without it the times change nothing. |

### Thinning a noisy profile
A measured profile has a few cm/s of noise, which casts shadows that the fjord doesn't have. Thin a finely sampled one, above all if the robot runs near the beacons' depth and good pings come out as inconsistent or lacking a direct path. **About five times the noise is a good amount,** such as `"thinning": 0.1` for 2 cm/s. But a real layer that's weaker than that amount can be lost with the noise, along with the shadows that it really casts.

Thinning keeps the speeds at the surface and the seabed, and drops others where a straight line stays within `thinning` of them. Every path, range, position, shadow and map is then that of the thinned profile. With `--map-margin 0`, [examples/noisy.json](examples/noisy.json) gives [one position](examples/noisy.txt), where without its `thinning` it gives [none](examples/noisy-unthinned.txt). Its report begins:

    Profile: thinned from 14 speeds to 3, within 0.2 m/s

With `--json`, the report begins with the kept `profile`. Giving that back in the same survey, without `thinning`, gives the same fixes and maps.

### Following the robot's track
With `top_speed`, the fixes sort out each other's mirror images and echoes. The **reach** between two times is `top_speed` times their difference, plus twice the tolerance. A **track** takes at most one position from each fix, in order, and may skip any. Each is within reach of the one before it on the map, and so is the first of any launch. The **best** tracks are all those that take the most positions.

A position that no best track takes is **ruled out**. It's still listed, but neither marks nor widens a map. A fix is `settled` if every best track takes the same position from it, `lost` if none takes any, and `open` otherwise. A lost fix between two settled ones gets an **estimate**, on the straight line between them. If those two are right, the robot was `within` the given distance of it.

[examples/track/lost.json](examples/track/lost.json) has `"top_speed": 2`. With `--map-margin 0`, it gives [a report](examples/track/lost.txt) with these lines:

    Fix 2, at depth 50 m: 1 position
      position 1: east 340.00, north 40.00 (ruled out)
      track: lost, estimated at east 104.80, north 102.00, within 15.20 m

    Pings: 7 used, 3 inconsistent, 0 no direct path
    Track: 2 settled, 0 open, 3 lost

With `--json`, each position ends with `ruled_out`, and each fix with its `time`, its `track` and any `estimate`. [examples/track](examples/track) also has an echo, a launch and a tie.

The track has limits:
- **`top_speed` is over the ground,** so it includes the current.
- **Set too low, it rules out true positions.** Many lost fixes are the sign.
- **A wrong position within reach can be settled,** and a weakly fixed true one ruled out, as near a line of beacons, where a small error in range moves a position a long way.
- With only two beacons, a track ties with its mirror image, unless a launch tells them apart.

## The report
- **A corrected range** is the straight line from the beacon to the robot. A ping has several if several paths take its time, since any of them may be the one that was heard.
- **The positions** are the places that the most beacons agree on, and at least two. All that tie are reported, unless they're within the tolerance of each other. So two beacons, or several in a line, give a position and its mirror image, and beacons that are nearly in line give each least-squares fit that they agree on.
- **A ping** has no direct path if none takes its time. Otherwise it's used if it agrees with every position of its fix, and inconsistent if it doesn't. Three beacons that only agree in pairs are all inconsistent, since nothing says which is wrong. In a fix with no position, it's used unless its ring on the map can't meet another ping's. With a track, it only has to agree with the positions that aren't ruled out, and it's inconsistent if they all are.
- **A disagreement** says how far a ping misses a position, or if there's no position, how far apart two pings' rings stay.
- **The map** shows how many beacons have a direct path to each place, and the distances at which each has none. It's drawn at the robot's median depth, or at each `--map-depth`.

`--json` adds every ping's misfit at every position, and each path's extent on the map (`across`), curved `length`, launch angle below the horizontal (`degrees`), `turns`, and `shallowest` and `deepest` points. It counts pings and positions from 0.

### A table for plotting
`--csv` prints the fixes in the survey's order, with no totals, profile or map. It can't be used with `--json`, `--map-depth` or `--map-margin`. For [examples/track/lost.json](examples/track/lost.json), it prints:

    fix,time,depth,east,north,track,within,used,inconsistent,no_direct_path
    1,100,50,100.00,100.00,settled,,1 2 3,,
    2,104,50,104.80,102.00,lost,15.20,,1 2 3,
    2,104,50,340.00,40.00,ruled_out,,,,
    3,112.5,50,115.00,106.25,lost,26.75,1,,
    4,120,50,124.00,110.00,settled,,1 2 3,,
    5,130,50,,,lost,,,,

- **Each position has a row,** in the full report's order, so a fix can have several. A fix with no position, or only ruled-out ones, has a row of its own first. That has its estimate and `within`, or no place if there's no estimate.
- **`track`** is `ruled_out` for such a position, and otherwise the fix's `settled`, `open` or `lost`. Without `top_speed`, it and `time` are empty.
- **To plot the track, leave out the `ruled_out` rows,** which can be most of the table. The rest still have every fix and every ping, with one row for each settled or lost fix.
- **The last three columns** have the numbers of the fix's pings with each status, counting from 1. They're only on one of its rows, so that no ping is counted twice.

Names aren't altered, so a spreadsheet may take one such as `=1+1` for a formula, or `10:00` for a time. Import the `fix` column as text.

## Limits to know
Of positions:
- **A weak position looks like a firm one.** Beyond the end of a line of beacons, it can be over 100 m off with every range good to 1 m.
- **With two beacons, an echo is `used`,** and moves the position with no disagreement.
- **A close echo discredits the good ping.** One that's 2.5 m late can give two positions, and both of that beacon's pings are then inconsistent.
- **A lone ping is `used`,** however wrong.
- **Beacons within the tolerance of each other count as one,** so a wide tolerance can leave too few for a position.

Of paths and maps:
- **The seabed is flat,** so a sill between a beacon and the robot isn't seen.
- **A robot and a beacon that are both on the seabed** have no direct path, if the speed rises with depth.
- **The tolerance doesn't reach into a shadow.** A ping that's centimetres too long for its edge has no direct path.
- **Thinning can hide a real shadow,** with the weak layer that casts it.
- **The map can show good coverage where no position is possible,** as with three beacons on one mooring.
- **The default map can hide the shadows that a dive met,** since it's only drawn at the median depth. Use `--map-depth`.

Of the track and the table:
- **A mistyped launch overrules good fixes,** which are lost until they're within its reach.
- **Closely timed fixes escape `top_speed`,** since each step gets twice the tolerance anew.
- **A fix named `=1+1`** goes into the table as it is, where a spreadsheet may run it.

[NOTES.md](NOTES.md) has the finer rules.

## What's proved, checked and tested
**Proved,** of the results before they're printed. [src/promises.stet](src/promises.stet) has most of these rules in full.
- Every fix is listed, and each of its pings exactly once, in order, with one status.
- A ping is marked as lacking a direct path exactly when no path is listed for it. That the search misses no path is only tested.
- A ping's misfit at a position is its nearest listed range, less the straight line from its beacon to that position.
- In a fix that has positions, a ping with a path is used exactly when some position isn't ruled out, and its misfit at every such position is within the tolerance.
- A disagreement gives each misfit that's past the tolerance, even at a ruled-out position, and no other. Which pings it names as agreeing on that position is only tested.
- In a fix with no position, a ping is inconsistent exactly when the ring that its range draws on the map can't meet another ping's, at the survey's tolerance. Working out whether two rings meet is only tested.
- A fix's positions are sought from all of its listed ranges. They're more than the tolerance apart, and each agrees with at least two beacons that are also that far apart.
- The positions tie in how many beacons agree on them, and merging the places that the search returns only drops one for another within the tolerance of it. Counting the beacons is only tested.
- Each cell of the map counts the beacons whose listed shadows don't cover its center. Where the shadows lie is only tested.

**It isn't proved that the search finds every position,** or the place that the most beacons agree on. So it's only tested that two separate positions are both reported, that every best fit and exact mirror image is, and that a region with a best fit has no extra position.

**Proved,** of the track. It never guesses: no best track takes a position that's ruled out, or any from a lost fix, and they all take the same one from a settled fix. It changes no position, path or disagreement, or their order. Without `top_speed`, no fix or position has any of the track's fields. The claims use the program's own formula for being within reach, which is only tested. It's also only tested that the track rules out and settles all that it could, that the estimates are right, and that the maps leave out what's ruled out.

**Proved,** of a fix's rows in the table, before they're printed. They have all of its positions, unchanged and in order. There's one more row exactly if it has no position that isn't ruled out, and that has its estimate, if any. Its pings are all on one row, which isn't ruled out, and each is numbered once, in order, under its own status. Putting the fixes' rows together in order and writing their cells are only tested.

**Proved,** of thinning. It keeps the speeds at the surface and the seabed, and changes no speed or depth that it keeps. Each speed that it drops is within `thinning`, plus 1e-10 m/s for rounding, of the line between its kept neighbours. It's only tested that it keeps the right speeds and no more, that the depths between samples are as close, and that the survey uses the result.

**Proved,** of single steps of the search for paths and shadows. Putting the steps together, picking out the water above, between and below the two depths, passing over the rays that can't take a ping's time or reach a shadow, and tracing the rays are only tested.
- Before any are passed over, the rays cover every angle, from the flattest ray that joins the beacon's depth to the robot's. A ray may turn back above or below them exactly where the water on that side is fast enough to turn it, and swing up and down exactly where both sides are.
- Merging paths invents none, and only drops one for another within 1 cm of its range. A ping is searched for with its own depths and time, and gets every path that the search returns.
- A beacon's shadows are in order and don't overlap. Marking a stretch of distances as reached takes all of it out of them, and nothing else.

**Checked on every search:** each path stays between the surface and the seabed, to the millimetre, and takes its ping's time, to 2 microseconds. If one didn't, the program would stop. It's proved that no listed path escapes these checks, with one exception: a ping that's early by no more than the tolerance is given the vertical path alone, which is checked to be vertical and in the water. Its range is proved to be shortened to the ping's time. The checks read the depths and the time that tracing gave, and don't trace the path again.

**Tested:** the paths are compared with textbook formulas, and in generated water with a step-by-step integration of the ray equations, both ways: each path that's found arrives, and each ray that arrives is found. The shadows are compared with the paths. Rays from every band of generated casts are checked not to be passed over, and test/casts.py times dives through finely sampled ones. Positions are tried on generated beacons and noise, and against two models that look for a region with no position: at every half metre of a small map, and along the slivers near a line of beacons. A third lists the least-squares fits near such a line, to find missing and extra positions. Positions by exact lines are reflected in them, and test/echoes.py times dives with close echoes. Votes are compared with every choice of beacons. test/large.py follows a dive of 3000 fixes with late and lost pings, and test/crowded.py tries a fix with 200 pings and one with hundreds of paths. Thinning is compared with a model in exact arithmetic, and test/noisy.py follows a dive through eight noisy profiles, and gives each thinned one back. The track is compared with a model that lists every track, and test/day.py follows 40,000 fixes with echoes and missed pings, and compares their table with the JSON report. Reading the survey, laying out the map and the printing are only tested.

The C code runs in the program's own process. Nothing is proved about it, and the proofs assume that it leaves the program's memory alone. They cover the runs that finish: it isn't proved that the program never stops early, or that a search ends.

## Speed
The long dive's 18,000 pings take under half a second. A day's 40,000 fixes among three beacons took 3 to 4 s and 100 MB with a track, or up to 7 s if `top_speed` was far too low, and 400,000 took 40 s and 1 GB. The slowest day that was tried, a straight run at exactly `top_speed`, took 10 s.

A dive of 4000 fixes with close echoes on half of its pings took half a second. Through a smooth cast with a speed at every metre to 500 m, 4000 fixes took 2 s, or 6 s with the robot 400 m below the beacons, since time grows with the speeds between the two. With a speed every 0.1 m, 30 fixes took 0.2 s.

These take far longer:
- **A finely sampled cast at ranges of several kilometres,** where paths turn back many layers down. At 5 to 7 km, a fix took 0.01 s with a speed at every metre, and 0.5 s with one every 0.1 m. With the latter, a map 40 km wide took 5 to 8 s. `"thinning": 0.01` avoids this.
- **Many paths,** as in a sound channel. In one, a profile of 1000 noisy samples took 0.3 s a ping. On its axis, a fix among beacons 30 km apart took 2 s. At 100 km it took a minute and up to 390 MB, and two beacons gave over 40,000 positions.
- **Many pings in one fix.** Time grows with the cube of their number: 200 took 1.3 s, and 400 took 9 s.
- **Dozens of beacons that are each within the tolerance of the next.** Counting their votes grows exponentially: a grid of 25 took 0.06 s a fix, and one of 49 took 16 s.
- **Thinning a long, regular zigzag.** Time grows with the square of its speeds: 22,000 took 0.3 s, and 110,000 took 6 s. A million speeds with random noise took 0.3 s, and the most that a profile can have, 11 million, took 2 s and 1.5 GB.
- **A sound channel only millimetres thick, or a map thousands of kilometres wide,** where a ray may swing millions of times.
