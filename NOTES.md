# Notes

## Open questions about the spec
None.

## Rules that must always hold
1. A direct path never passes through the surface or the seabed.
2. A corrected range belongs to a path that sound could really take, in the time that was measured. The one exception is an early ping, below.
3. A ping or a place is only said to lack a direct path if it has none.
4. When the ranges allow two separate positions, both are reported.
5. Every ping is listed exactly once, as used, inconsistent or lacking a direct path.
6. A ping that's listed as used agrees with every position that's reported for it and isn't ruled out. If its fix has positions, at least one of them is left.
7. At every depth, the speed that's used is within `thinning` of the measured profile's, and the seabed stays where it was.
8. Giving the reported `profile` back in the same survey, without `thinning`, gives the same fixes and maps.
9. A profile is only thinned, or shown in the report, if the survey has `thinning`. Every path, range, position, shadow and map is then that of the thinned profile, so that's the water that rules 2 and 3 speak of.
10. The track never guesses. A position is only ruled out if no best track takes it, and a fix is only settled if they all agree on it.
11. With a track, every position that's reported without one is still reported, unchanged and in the same order.
12. A survey without `top_speed` has no track, and its fixes' times change nothing in its report.
13. With `--csv`, every fix is in the table, in the survey's order.
14. The table never disagrees with the full report of the same survey, and the rules above hold of it too.
15. Every best fit that the most beacons agree on is reported, and with beacons exactly in line so is each position's mirror image, unless it's within the tolerance of a reported position.
16. In a region with a best fit, every position is a least-squares fit, or the nearby point standing in for one.
17. No path, position or shadow is lost for speed.

## Other rules that a user would notice
- The seabed is flat. It lies at the deepest sound speed, unless the survey puts it higher. A sill between a beacon and the robot isn't seen.
- Travel times are one-way, with no transponder delay.
- Any direct path may be the one that was heard, so each that takes a ping's time gives a range that the ping allows.
- The tolerance is 1 m by default.
- Sound doesn't run level at a peak in speed, or along a seabed where the speed is still rising. A beacon and a robot that are both at exactly such a depth have no direct path, even a metre apart.
- Depths are rounded to the millimetre. The profile may be in any order, but no depth may repeat.
- Speeds aren't extrapolated, so a profile has to start at depth 0 and reach the seabed.
- Thinning comes after the profile is checked, put in order and cut at the seabed. It keeps the speeds at the surface and the seabed. Between two kept neighbours, it finds the speed that differs most from the straight line between them, or the shallowest of several that tie. If that differs by more than `thinning`, it's kept, and the same is done on each side of it. Otherwise every speed between the two is dropped. Kept speeds and depths don't change.
- In thinning, amounts within 1e-10 m/s of each other are equal, so that rounding decides nothing: 1480.2 differs from 1480 by 0.2, and no more.
- With `thinning`, the text report begins with the counts of speeds before and after, even if none was dropped. The first has the speed at the seabed, and none below it.
- A value that no sea could give makes the whole survey invalid: a depth outside 0 to 11,000 m, a speed outside 1000 to 2000 m/s, a coordinate past 10,000 km, a travel time that isn't above 0 and at most 150 s, a tolerance outside 0.01 to 1000 m, a `thinning` outside 0.01 to 10 m/s, a `top_speed` outside 0.01 to 100 m/s, or a fix's or the launch's `time` outside 0 to 10,000,000,000 s.
- So does an unknown field or beacon, a repeated beacon name, a name that's blank or has control characters, a survey with no beacons, or a beacon, robot or map below the seabed.
- With `top_speed`, so does a fix with no `time`, or one that isn't later than the one before. So does a `launch` without `top_speed`, or later than the first fix. It may be at the first fix's own time, and the survey may have no fixes.
- A path may touch the surface or the seabed, and a beacon may stand on the seabed.
- Paths whose ranges are within 1 cm of each other are listed as one, the shortest. At a tolerance of a centimetre or two, that can make a good ping miss.
- A ping that's quicker than the vertical path, by no more than the tolerance, is given that path. Its range is shortened in proportion to its time, so it's less than the difference in depth.
- A fix may have several pings from one beacon. They have one vote between them, as do beacons that are within the tolerance of each other on the map. So a place's votes are the most beacons that agree on it and are all further apart than that.
- A beacon's repeated pings break no tie. A place that suits only one of them ties with a separate place that suits them all, and the others are then inconsistent. A spare position is better than losing the true one.
- A best fit is a local least-squares minimum for the pings that agree on it, in one of their regions. Positions are listed by how many pings agree with them, and then by how closely. Mirror images that tie exactly may come in either order.
- If a least-squares fit misses a ping by more than the tolerance, a nearby point that doesn't may stand in for it. That point is always on the slope down to that fit, or to its exact mirror image, and never on another fit's.
- Beacons are exactly in line if those that agree on the position are within 1e-7 m of one line on the map, whatever their depths.
- Where the fit is so flat that rounding can't tell which of several places is best, each is kept. That takes a robot in line with the beacons and kilometres beyond them, usually with a tolerance of centimetres.
- A region is a connected patch on which the same pings agree. A patch isn't one if it borders on a patch that suits another ping as well, since the ping that it leaves out needn't be wrong.
- Each region that the most beacons agree on has a position, even if they only agree a micrometre inside the tolerance. A region has several if it holds several best fits, and where no fit or stand-in lands in one, its position is usually on its edge.
- In a fix with no position, two pings whose rings can't meet are both inconsistent. Any other ping with a path is used, since it still gives a corrected range.
- The reach only binds neighbours in a track, and the launch only binds its first position. So each step gets twice the tolerance anew, and closely timed fixes can follow a robot that's faster than `top_speed`.
- If the launch can reach no position, the best track is empty: every position is ruled out, and every fix is lost.
- A fix with one position is open if some best tracks take it and others skip it. A fix with no position is lost.
- An estimate runs between the nearest settled fixes, past any open or lost ones. The launch isn't a fix, so a lost fix before the first settled one has no estimate. Neither the launch nor an estimate marks or widens a map.
- A ruled-out position still counts in its fix's heading, and keeps its misfits and disagreements. So a lost fix's pings can be inconsistent with no disagreement listed. A lost fix's depth still counts toward the median depth.
- A map's cell is judged at its center, by the count of beacons alone and not by how well they're placed.
- A shadow's edges are found to 5 cm, or to a hundred-thousandth of the map's diagonal if that's more. A narrower shadow is left out.
- A survey with no fixes is only mapped at the depths that `--map-depth` gives.
- In the table, a fix's pings are on its first row that isn't ruled out. A lost fix's own row comes before those of its ruled-out positions.
