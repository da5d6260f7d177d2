Fix 1, at depth 50 m: 1 position
  position 1: east 100.00, north 100.00
  track: settled
  ping  beacon  seconds     status  corrected range (m)
  1     A       0.09797959  used    146.97
  2     B       0.60428102  used    906.42
  3     C       0.34208511  used    513.13

Fix 2, at depth 50 m: 1 position
  position 1: east 340.00, north 40.00 (ruled out)
  track: lost, estimated at east 104.80, north 102.00, within 15.20 m
  ping  beacon  seconds     status        corrected range (m)
  1     A       0.22978251  inconsistent  344.67
  2     B       0.4416132   inconsistent  662.42
  3     C       0.19379256  inconsistent  290.69

Fix 3, at depth 50 m: no position, as too few beacons give a range
  track: lost, estimated at east 115.00, north 106.25, within 26.75 m
  ping  beacon  seconds     status  corrected range (m)
  1     A       0.10503968  used    157.56

Fix 4, at depth 50 m: 1 position
  position 1: east 124.00, north 110.00
  track: settled
  ping  beacon  seconds     status  corrected range (m)
  1     A       0.11367791  used    170.52
  2     B       0.58919003  used    883.79
  3     C       0.32571016  used    488.57

Fix 5, at depth 50 m: no position, as too few beacons give a range
  track: lost

Pings: 7 used, 3 inconsistent, 0 no direct path
Track: 2 settled, 0 open, 3 lost

Coverage at depth 50 m, in cells of 30 m, with north at the top
   150  . . . . . . . . . . . . . . . . . . . . .B. . . . . . . . . . . . . .
   120  . . . . .*. . . . . . . . . . . . . . . . . . . . . . . . . . . . . .
    90  . . . .*. . . . . . . . . . . . . . . . . . . . . . . . . . . . . . .
    60  . . . . . . . . . . . . . . . . . . . . . . . . . . . . . . . . . . .
    30  . . . . . . . . . . . . . . . . . . . . . . . . . . . . . . . . . . .
     0  .B. . . . . . . . . . . . . . . . . . . . . . . . . . . . . . . . .B.
  east  ^0          ^180        ^360        ^540        ^720        ^900
  Beacons with a direct path:  # none   1 one   2 two   . three or more
  B is a beacon, and * is a position of the robot, at whatever depth.
  A: a direct path reaches the whole map
  B: a direct path reaches the whole map
  C: a direct path reaches the whole map
