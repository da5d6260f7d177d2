Fix 0, at depth 30 m: no position, as too few beacons give a range
  ping  beacon  seconds  status  corrected range (m)
  1     A       0.0396   used    59.40

Fix 1, at depth 30 m: no position, as too few beacons give a range
  ping  beacon  seconds  status          corrected range (m)
  1     A       0.039    no direct path  none: quicker than the vertical path

Fix 2, at depth 30 m: no position, as the ranges don't meet
  ping  beacon  seconds  status        corrected range (m)
  1     A       0.05     inconsistent  75.00
  2     B       0.104    inconsistent  156.00
  disagreement: the rings of pings 1 (A) and 2 (B) are 211.00 m apart

Pings: 1 used, 2 inconsistent, 1 no direct path

Coverage at depth 30 m, in cells of 20 m, with north at the top
     0  2B2 2 2 2 2 2 2 2 2 2 2 2 2 2 2 2 2 2 2 2B
  east  ^0          ^120        ^240        ^360
  Beacons with a direct path:  # none   1 one   2 two   . three or more
  B is a beacon, and * is a position of the robot, at whatever depth.
  A: a direct path reaches the whole map
  B: a direct path reaches the whole map
