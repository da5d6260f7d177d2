# Notes

## Open questions about the spec
None.

## Rules that must always hold
1. A direct path never passes through the surface or the seabed.
2. A corrected range belongs to a path that sound could really take, in the time that was measured. The one exception is an early ping, below.
3. A ping or a place is only said to lack a direct path if it has none, and no path, position or shadow is lost for speed.
4. When the ranges allow two separate positions, both are reported. That takes in every best fit that the most beacons agree on, and with beacons exactly in line, each position's mirror image, unless it's within the tolerance of a reported position.
5. In a region with a best fit, every position is a least-squares fit, or the nearby point standing in for one.
6. Every ping is listed exactly once, as used, inconsistent or lacking a direct path.
7. A ping that's listed as used agrees with every position that's reported for it and isn't ruled out. If its fix has positions, at least one of them isn't ruled out.
8. At every depth, the speed that's used is within `thinning` of the measured profile's, and the seabed stays where it was.
9. With `thinning`, every path, range, position, shadow and map is that of the thinned profile, which is then the water that rules 2 and 3 speak of. So giving the reported `profile` back in the same survey, without `thinning`, gives the same fixes and maps.
10. The track never guesses. A position is only ruled out if no best track takes it, and a fix is only settled if they all agree on it. Every position that's reported without a track is still reported, unchanged and in the same order.
11. The table has every fix, in the survey's order, and never disagrees with the full report of the same survey. The rules above hold of it too.

## Other rules that a user would notice
These are the ones that neither SPEC.md nor README.md gives.

### The survey
- Depths are rounded to the millimetre. The profile may be in any order, but no depth may repeat. Speeds aren't extrapolated.
- A value that no sea could give makes the whole survey invalid: a depth outside 0 to 11,000 m, a speed outside 1000 to 2000 m/s, a coordinate past 10,000 km, a travel time that isn't above 0 and at most 150 s, or a tolerance outside 0.01 to 1000 m. The launch's `time` has the same range as a fix's.
- So does an unknown field or beacon, a repeated beacon name, a name that's blank or has control characters, a survey with no beacons, or a beacon or robot below the seabed.
- A survey may have no fixes, even with a launch. It's then only mapped at the depths that `--map-depth` gives.

### Thinning
- Thinning comes after the profile is checked, put in order and cut at the seabed. It begins with the speeds at the surface and the seabed. Between two kept neighbours, it finds the speed that differs most from the straight line between them, or the shallowest of several that tie. If that differs by more than `thinning`, it's kept, and the same is done on each side of it. Otherwise every speed between the two is dropped.
- Amounts within 1e-10 m/s of each other are equal, so that rounding decides nothing: 1480.2 differs from 1480 by 0.2, and no more.
- The text report has its counts of speeds even if none was dropped. The first count has the speed at the seabed, and none below it.

### Paths and maps
- A path may touch the surface or the seabed, and a beacon may stand on the seabed.
- Sound doesn't run level at a peak in speed. A beacon and a robot that are both at exactly such a depth have no direct path, even a metre apart.
- Paths whose ranges are within 1 cm of each other are listed as one, the shortest. At a tolerance of a centimetre or two, that can make a good ping miss.
- An early ping is one that's quicker than the vertical path, by no more than the tolerance. It's given that path, and its range is shortened in proportion to its time, so it's less than the difference in depth.
- A map's cell is judged at its center.
- A shadow's edges are found to 5 cm, or to a hundred-thousandth of the map's diagonal if that's more. A narrower shadow is left out.

### Positions
- A place's votes are the most beacons that agree on it and are all more than the tolerance apart on the map. A fix may have several pings from one beacon, and they have one vote between them.
- So a beacon's repeated pings break no tie. A place that suits only one of them ties with a separate place that suits them all, and the others are then inconsistent. An extra position is better than losing the true one.
- A region is a connected patch on which the same pings agree. A patch isn't one if it borders on a patch that suits another ping as well, since the ping that it leaves out needn't be wrong.
- A best fit is a local least-squares minimum for the pings that agree on it, in one of their regions. A region may hold several.
- If a least-squares fit misses a ping by more than the tolerance, a nearby point that doesn't may stand in for it. That stand-in is always on the slope down to that fit, or to its exact mirror image, and never on another fit's.
- Each region that the most beacons agree on has a position, even if they only agree a micrometre inside the tolerance. Where no fit or stand-in lands in one, it gets a spare, which is usually on its edge.
- Beacons are exactly in line if those that agree on the position are within 1e-7 m of one line on the map, whatever their depths.
- Where the fit is so flat that rounding can't tell which of several places is best, each is kept. That takes a robot in line with the beacons and kilometres beyond them, usually with a tolerance of centimetres.
- Positions are listed by how many pings agree with them, and then by how closely. Mirror images that tie exactly may come in either order.

### The track and the table
- The launch only binds a track's first position. If it can reach none, the best track is empty: every position is ruled out, and every fix is lost.
- An estimate runs between the nearest settled fixes, past any open or lost ones. The launch isn't a fix, so a lost fix before the first settled one has no estimate. Neither the launch nor an estimate marks or widens a map.
- A ruled-out position still counts in its fix's heading, and keeps its misfits and disagreements. So a lost fix's pings can be inconsistent with no disagreement listed. A lost fix's depth still counts toward the median depth.
- In the table, a fix's pings are on its first row that isn't ruled out.
