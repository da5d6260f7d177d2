# Bent Sound Ranging

This command works out where an underwater robot was, from the times that sound took to reach it from beacons at known places.

In a fjord, fresh water lies over salt water, and the layers bend the sound. A travel time then doesn't simply give a distance, and some places lie in a **shadow**, which no sound reaches without bouncing off the surface or the seabed. You give the command the speed of sound at several depths, the beacons' places, the robot's depth and the travel times. It reports the corrected ranges, the robot's positions, any disagreements between beacons, and a map of the shadows.

A **ping** is one travel time from one beacon, and a **fix** is the set of pings that the robot heard at one place. A **direct path** is one that stays in the water, with no bounce.

## Running it
Building the program needs Stet, a C compiler and the GNU C library. Its input is a **survey**, which is a JSON file. This one is [examples/small.json](examples/small.json), and has three beacons and one fix:

```json
{
  "profile": [
    {"depth": 0, "speed": 1445},
    {"depth": 4, "speed": 1450},
    {"depth": 12, "speed": 1492},
    {"depth": 40, "speed": 1480},
    {"depth": 120, "speed": 1476}
  ],
  "beacons": [
    {"name": "A", "east": 0, "north": 0, "depth": 118},
    {"name": "B", "east": 1200, "north": 0, "depth": 112},
    {"name": "C", "east": 600, "north": 320, "depth": 115}
  ],
  "fixes": [
    {"name": "10:00", "depth": 6, "pings": [
      {"beacon": "A", "seconds": 0.342748},
      {"beacon": "B", "seconds": 0.498196},
      {"beacon": "C", "seconds": 0.173946}
    ]}
  ]
}
```

These commands build the program and run it on that survey:

```sh
stet build
tmp/main --map-margin 0 examples/small.json
```

The report gives the robot's position, and the map shows that toward its east and west ends, only two beacons can be heard:

```text
Fix 10:00, at depth 6 m: 1 position
  position 1: east 480.00, north 120.00
  ping  beacon  seconds   status  corrected range (m)
  1     A       0.342748  used    507.29
  2     B       0.498196  used    737.59
  3     C       0.173946  used    257.45

Pings: 3 used, 0 inconsistent, 0 no direct path

Coverage at depth 6 m, in cells of 40 m, with north at the top
   320  2 2 2 2 2 2 . . . . . . . . . .B. . . . . . . . . . 2 2 2 2 2
   280  2 2 2 2 2 2 . . . . . . . . . . . . . . . . . . . . 2 2 2 2 2
   240  2 2 2 2 2 2 . . . . . . . . . . . . . . . . . . . . 2 2 2 2 2
   200  2 2 2 2 2 . . . . . . . . . . . . . . . . . . . . . . 2 2 2 2
   160  2 2 2 2 2 . . . . . . . . . . . . . . . . . . . . . . 2 2 2 2
   120  2 2 2 2 2 . . . . . . . .*. . . . . . . . . . . . . . 2 2 2 2
    80  2 2 2 2 2 . . . . . . . . . . . . . . . . . . . . . . 2 2 2 2
    40  2 2 2 2 2 . . . . . . . . . . . . . . . . . . . . . . 2 2 2 2
     0  2B2 2 2 2 . . . . . . . . . . . . . . . . . . . . . . 2 2 2 2B
  east  ^0          ^240        ^480        ^720        ^960        ^1200
  Beacons with a direct path:  # none   1 one   2 two   . three or more
  B is a beacon, and * is a position of the robot, at whatever depth.
  A: no direct path from 1066.5 m to past the map's edge
  B: no direct path from 1025.6 m to past the map's edge
  C: no direct path from 1046.1 m to past the map's edge
```

[examples/fjord.json](examples/fjord.json) is a less tidy survey. [Its report](examples/fjord.txt) has a late ping, a ping with no direct path, and a fix with two possible positions.

| Argument | What it does |
|-|-|
| `-` | In place of a file's name, it reads the survey from standard input. |
| `--map-depth METRES` | It draws the map at this depth, and may be repeated. By default, the map is drawn at the robot's median depth. |
| `--map-margin METRES` | It sets how far the map reaches past the beacons and positions. |
| `--json` | It prints the report as JSON, with more detail. |
| `--csv` | It prints a table for plotting. It can't be used with any of the other three options. |

The command exits with 0 if it made a report, even one with no positions. It exits with 1 for an invalid survey or a map below its seabed, with 2 for a bad option or a file that can't be read, and with 3 if output was lost.

## The survey
Lengths are in metres, and depths count down from the surface. A survey that doesn't keep to this table is invalid.

| Field | Meaning |
|-|-|
| `profile` | This lists each `depth` and its sound `speed` in m/s, from depth 0 to the seabed. The speed is taken to change linearly between them. |
| `beacons` | This lists each beacon's `name`, `east`, `north` and `depth`. |
| `fixes` | This lists each fix's `name`, the robot's `depth` and its `pings`. A ping has a `beacon` and a one-way time in `seconds`, with no transponder delay. A fix may have a `time`, from 0 to 10,000,000,000 seconds, which only the track uses. |
| `seabed` (optional) | This is the depth of the seabed. By default, it's the profile's deepest. |
| `tolerance` (optional) | This is how far a range may be off and still **agree** with a position. By default, it's 1. |
| `thinning` (optional) | This is how far the profile's speeds may be moved to take out noise, from 0.01 to 10 m/s. |
| `top_speed` (optional) | This is the robot's top speed, from 0.01 to 100 m/s, and asks for a track. Each fix then needs a `time`, later than the one before. |
| `launch` (optional) | This is a `time`, `east` and `north` at which the robot is known to have been, no later than the first fix. It needs `top_speed`. |

## The report
The command searches for every direct path that takes each ping's time, including those that turn back or swing up and down along a sound channel, and fits positions to their ranges.

- **A corrected range** is the straight line from the beacon to the robot. A ping has several if several paths take its time, since any of them may be the one that was heard. At the robot's known depth, a range draws a **ring** around its beacon on the map.
- **The positions** are the places that the most beacons agree on, and at least two. All that tie are reported, unless they're within the tolerance of each other. So two beacons, or several in a line, give a position and its mirror image across that line, and beacons that are nearly in line give each least-squares fit that they agree on.
- **A ping** has no direct path if none takes its time. Otherwise it's used if it agrees with every position of its fix, and inconsistent if it doesn't. Three beacons that only agree in pairs are all inconsistent, since nothing says which is wrong. In a fix with no position, a ping with a path is used unless its ring can't meet another ping's. With a track, a ping only has to agree with the positions that aren't ruled out, and it's inconsistent if they all are.
- **A disagreement** says how far a ping misses a position, or if there's no position, how far apart two pings' rings stay.
- **The map** shows how many beacons have a direct path to each place, and the distances at which each has none.

`--json` adds every ping's **misfit** at every position, which is how much too long its range is. It also adds each path's extent on the map (`across`), curved `length`, launch angle below the horizontal (`degrees`), `turns`, and `shallowest` and `deepest` points. It counts pings and positions from 0.

### Thinning a noisy profile
A measured profile has a few cm/s of noise, which casts shadows that the fjord doesn't have. Thin a finely sampled one, above all if the robot runs near the beacons' depth and good pings come out as inconsistent or lacking a direct path. **About five times the noise is a good amount,** such as `"thinning": 0.1` for 2 cm/s.

Thinning keeps the speeds at the surface and the seabed, and drops others where a straight line stays within `thinning` of them. Every path, range, position, shadow and map is then that of the thinned profile. With `--map-margin 0`, [examples/noisy.json](examples/noisy.json) gives [one position](examples/noisy.txt), where without its `thinning` it gives [none](examples/noisy-unthinned.txt). Its report begins:

    Profile: thinned from 14 speeds to 3, within 0.2 m/s

With `--json`, the report begins with the kept `profile`. Giving that back in the same survey, without `thinning`, gives the same fixes and maps.

### Following the robot's track
With `top_speed`, the fixes sort out each other's mirror images and echoes. The **reach** between two times is `top_speed` times their difference, plus twice the tolerance. A **track** takes at most one position from each fix, in order, and may skip any. Each is within reach of the one before it on the map, and so is the first of any launch. The **best** tracks are all those that take the most positions.

A position that no best track takes is **ruled out**. It's still listed, but neither marks nor widens a map. A fix is `settled` if every best track takes the same position from it, `lost` if none takes any, and `open` otherwise. A lost fix between two settled ones gets an **estimate**, on the straight line between them. If those two are right, the robot was `within` the given distance of it.

[examples/track/lost.json](examples/track/lost.json) has `"top_speed": 2`. With `--map-margin 0`, it gives [a report](examples/track/lost.txt) with these lines:

    Fix 2, at depth 50 m: 1 position
      position 1: east 340.00, north 40.00 (ruled out)
      track: lost, estimated at east 104.80, north 102.00, within 15.20 m

    Pings: 7 used, 3 inconsistent, 0 no direct path
    Track: 2 settled, 0 open, 3 lost

With `--json`, each position ends with `ruled_out`, and each fix with its `time`, its `track` and any `estimate`. [examples/track](examples/track) also has an echo, a launch and a tie.

### A table for plotting
`--csv` prints the fixes in the survey's order, with no totals, profile or map. For [examples/track/lost.json](examples/track/lost.json), it prints:

    fix,time,depth,east,north,track,within,used,inconsistent,no_direct_path
    1,100,50,100.00,100.00,settled,,1 2 3,,
    2,104,50,104.80,102.00,lost,15.20,,1 2 3,
    2,104,50,340.00,40.00,ruled_out,,,,
    3,112.5,50,115.00,106.25,lost,26.75,1,,
    4,120,50,124.00,110.00,settled,,1 2 3,,
    5,130,50,,,lost,,,,

- **Each position has a row,** in the full report's order, so a fix can have several. A fix with no position, or only ruled-out ones, has a row of its own first. That has its estimate and `within`, or no place if there's no estimate.
- **`track`** is `ruled_out` for such a position, and otherwise the fix's `settled`, `open` or `lost`. Without `top_speed`, it and `time` are empty.
- **To plot the track, leave out the `ruled_out` rows,** which can be most of the table. The rest still have every fix and every ping, with one row for each settled or lost fix.
- **The last three columns** have the numbers of the fix's pings with each status, counting from 1. They're only on one of its rows, so that no ping is counted twice.

## Limits to know
### Positions
- **A weak position looks like a firm one.** Near a line of beacons, a small error in range moves a position a long way. Beyond the line's end, it can be over 100 m off with every range good to 1 m.
- **With two beacons, an echo is `used`,** and moves the position with no disagreement.
- **A close echo discredits the good ping.** One that's 2.5 m late can give two positions, and both of that beacon's pings are then inconsistent.
- **A lone ping is `used`,** however wrong.
- **Beacons within the tolerance of each other count as one,** so a wide tolerance can leave too few for a position.

### Paths and maps
- **The seabed is flat,** so a sill between a beacon and the robot isn't seen.
- **A robot and a beacon that are both on the seabed** have no direct path, if the speed rises with depth.
- **The tolerance doesn't reach into a shadow.** A ping that's centimetres too long for its edge has no direct path.
- **Thinning can hide a real shadow,** since a layer that's weaker than `thinning` can be lost with the noise.
- **The map can show good coverage where no position is possible,** as with three beacons on one mooring.
- **The default map can hide the shadows that a dive met,** since it's only drawn at the median depth. Use `--map-depth`.

### The track and the table
- **`top_speed` is over the ground,** so it has to include the current.
- **A `top_speed` that's too low rules out true positions.** Many lost fixes are the sign.
- **Closely timed fixes escape `top_speed`,** since each step gets twice the tolerance anew.
- **A wrong position within reach can be settled,** and a weak but true one ruled out.
- **With only two beacons, a track ties with its mirror image,** unless a launch tells them apart.
- **A mistyped launch overrules good fixes,** which are lost until they're within its reach.
- **The table doesn't alter names,** so a spreadsheet may run one such as `=1+1` as a formula, or take `10:00` for a time. Import the `fix` column as text.

[NOTES.md](NOTES.md) has the finer rules.

## Speed
Ordinary dives take seconds at most:
- A dive of 3000 fixes among six beacons, with 18,000 pings, took under half a second.
- A dive of 4000 fixes, with close echoes on half of its pings, took half a second.
- A day's 40,000 fixes among three beacons took 3 to 4 s and 100 MB with a track, or up to 7 s if `top_speed` was far too low. The slowest day that was tried, a straight run at exactly `top_speed`, took 10 s. A dive of 400,000 fixes took 40 s and 1 GB.
- In a smooth profile with a speed at every metre to 500 m, 4000 fixes took 2 s. They took 6 s with the robot 400 m below the beacons, since time grows with the speeds between the two. With a speed every 0.1 m, 30 fixes took 0.2 s.

These take far longer:
- **A finely sampled profile is slow at ranges of several kilometres,** where paths turn back many layers down. At 5 to 7 km, a fix took 0.01 s with a speed at every metre, and 0.5 s with one every 0.1 m. With the latter, a map 40 km wide took 5 to 8 s. `"thinning": 0.01` avoids this.
- **A sound channel gives each ping many paths.** In one, a profile of 1000 noisy samples took 0.3 s a ping. On its axis, a fix among beacons 30 km apart took 2 s. At 100 km it took a minute and up to 390 MB, and two beacons gave over 40,000 positions.
- **A fix's time grows with the cube of its pings.** One with 200 took 1.3 s, and one with 400 took 9 s.
- **Dozens of beacons that are each within the tolerance of the next are slow to count,** and the time grows exponentially. A grid of 25 took 0.06 s a fix, and one of 49 took 16 s.
- **A long, regular zigzag is slow to thin.** Time grows with the square of its speeds: 22,000 took 0.3 s, and 110,000 took 6 s. A million speeds with random noise took 0.3 s, and the most that a profile can have, 11 million, took 2 s and 1.5 GB.
- **A ray may swing millions of times** in a sound channel that's only millimetres thick, or on a map that's thousands of kilometres wide.

## What's proved, and what's only tested
The rules below are proved for every survey, and hold of the results before they're printed. [src/promises.stet](src/promises.stet) has most of those about pings in full.

**It isn't proved that the search finds every path, shadow or position,** or the place that the most beacons agree on. So it's only tested that two separate positions are both reported, that every best fit and exact mirror image is, and that a region with a best fit has no extra position. Reading the survey, laying out the map and the printing are only tested too.

The rays are traced in C, with the GNU C library's `asin`, `log1p` and `hypot`. That code runs in the program's own process. Nothing is proved about it, and the proofs assume that it leaves the program's memory alone. They cover the runs that finish, so it isn't proved that the program never stops early, or that a search ends.

### Pings and positions
- Every fix is listed, and each of its pings is listed exactly once, in order, with one status.
- A ping is marked as lacking a direct path exactly when no path is listed for it.
- A ping's misfit at a position is its nearest listed range, less the straight line from its beacon to that position.
- In a fix that has positions, a ping with a path is used exactly when some position isn't ruled out, and its misfit at every such position is within the tolerance.
- A disagreement gives each misfit that's past the tolerance, even at a ruled-out position, and no other. Which pings it names as agreeing on that position is only tested.
- In a fix with no position, a ping is inconsistent exactly when the ring that its range draws on the map can't meet another ping's, at the survey's tolerance. Working out whether two rings meet is only tested.
- A fix's positions are sought from all of its listed ranges. They're more than the tolerance apart, and each agrees with at least two beacons that are also that far apart.
- The positions tie in how many beacons agree on them, and merging the places that the search returns only drops one for another within the tolerance of it. Counting the beacons is only tested.

### Paths and maps
Single steps of the search for paths and shadows are proved. Putting the steps together is only tested. So is picking out the water above, between and below the two depths, passing over the rays that can't take a ping's time or reach a shadow, and tracing the rays.

- Before any are passed over, the rays cover every angle, from the flattest ray that joins the beacon's depth to the robot's. A ray may turn back above or below them exactly where the water on that side is fast enough to turn it, and swing up and down exactly where both sides are.
- Merging paths invents none, and only drops one for another within 1 cm of its range. A ping is searched for with its own depths and time, and gets every path that the search returns.
- A beacon's shadows are in order and don't overlap. Marking a stretch of distances as reached takes all of it out of them, and nothing else.
- Each cell of the map counts the beacons whose listed shadows don't cover its center. Where the shadows lie is only tested.

Two rules are **checked on every search:** each path stays between the surface and the seabed, to the millimetre, and takes its ping's time, to 2 microseconds. If one didn't, the program would stop. It's proved that no listed path escapes these checks, with one exception: a ping that's early by no more than the tolerance is given the vertical path alone, which is checked to be vertical and in the water. Its range is proved to be shortened to the ping's time. The checks read the depths and the time that tracing gave, and don't trace the path again.

### Thinning
- Thinning keeps the speeds at the surface and the seabed, and changes no speed or depth that it keeps.
- Each speed that it drops is within `thinning`, plus 1e-10 m/s for rounding, of the line between its kept neighbours.

It's only tested that it keeps the right speeds and no more, that the depths between samples are as close, and that the survey uses the result.

### The track
- The track never guesses. No best track takes a position that's ruled out, or any from a lost fix, and they all take the same one from a settled fix.
- It changes no position, path or disagreement, or their order.
- Without `top_speed`, no fix or position has any of the track's fields.

These proofs use the program's own formula for being within reach, which is only tested. It's also only tested that the track rules out and settles all that it could, that the estimates are right, and that the maps leave out what's ruled out.

### The table
- A fix's rows have all of its positions, unchanged and in order.
- There's one more row exactly if the fix has no position that isn't ruled out, and that row has its estimate, if any.
- The fix's pings are all on one row, which isn't ruled out, and each is numbered once, in order, under its own status.

Putting the fixes' rows together in order and writing their cells are only tested.

## Working on it
Run `stet prove --thorough` and `stet test --thorough --scripts` before you land a change.

### The code
src/main.stet reads a survey with survey.stet, and passes it to corrections.stet, which does the work in three stages:
1. paths.stet finds each ping's paths. It lays out the rays with fans.stet, passes over most of them with sieve.stet, and traces the rest with arcs.c.
2. positions.stet finds each fix's positions. It begins with a list of its steps, and of the modules that take them.
3. tracks.stet follows the track, and estimates.stet fills in its lost fixes.

Then coverage.stet makes the maps from what shadows.stet finds, and report.stet, map_text.stet and dive_table.stet write the output.

### The tests
Each module's tests are beside it, in a .tests file. Those in src/main.tests and src/command/ run the whole command. The tests share the builders in sample_surveys.tests, sample_rings.tests and waters.tests. A **model** is a slow, plain way to get the same answer, and is kept apart from the code that it checks.

| Tests in src/ | What they check |
|-|-|
| paths.tests | Paths are compared with textbook formulas. In generated water, they're compared with models/marching.tests, which integrates the ray equations: each path that's found arrives, and each ray that arrives is found. |
| shadows.tests | Shadows are compared with the paths and with a textbook formula, and those of a finely sampled profile with those of the same water in a few layers. |
| sieve.tests | Rays from every band of generated profiles are checked not to be passed over. |
| positions.tests | Positions are tried on generated beacons and noise. |
| position_rules/every_region.tests | Two models look for a region with no position: models/grid.tests at every half metre of a small map, and models/slivers.tests near a line of beacons. |
| position_rules/every_best_fit.tests and no_extra_positions.tests | A third model, models/valleys.tests, lists the least-squares fits near such a line, to find missing and extra positions. |
| position_rules/mirror_images.tests | Positions by exact lines of beacons are reflected in them. |
| votes.tests | The count of beacons that agree is compared with every choice of beacons. |
| water.tests | Thinning is compared with a model in exact arithmetic. |
| tracks.tests | The track is compared with a model that lists every track. |

The scripts in test/ run the built program on large inputs. The Python ones build their surveys with test/surveys.py.

| Script | What it does |
|-|-|
| large.py | It follows a dive of 3000 fixes, with late and lost pings. |
| day.py | It follows 40,000 fixes with echoes and missed pings, and compares their table with the JSON report. |
| echoes.py | It times dives with close echoes. |
| casts.py | It times dives through finely sampled profiles. |
| crowded.py | It tries a fix with 200 pings, and one with hundreds of paths. |
| noisy.py | It follows a dive through eight noisy profiles, and gives each thinned one back. |
| run.sh | It tries an example, a full disk and the widest map. |
