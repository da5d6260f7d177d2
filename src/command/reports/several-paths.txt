Fix 0, at depth 20 m: no position, as too few beacons give a range
  ping  beacon  seconds  status  corrected range (m)
  1     A       0.5      used    735.51

Fix 1, at depth 20 m: no position, as too few beacons give a range
  ping  beacon  seconds  status  corrected range (m)
  1     A       5        used    7360.52 or 7362.35

Fix 2, at depth 20 m: no position, as too few beacons give a range
  ping  beacon  seconds  status  corrected range (m)
  1     A       10       used    14681.70 to 14719.21, by 6 paths

Pings: 3 used, 0 inconsistent, 0 no direct path

Coverage at depth 20 m, in cells of 1 m, with north at the top
     0  1B
  east  ^0
  Beacons with a direct path:  # none   1 one   2 two   . three or more
  B is a beacon, and * is a position of the robot, at whatever depth.
  A: a direct path reaches the whole map
