Fix 0, at depth 93 m: no position, as too few beacons give a range
  ping  beacon  seconds   status          corrected range (m)
  1     A       0.337538  used            500.02
  2     B       0.381881  no direct path  none: no path in the water takes this time
  3     C       0.337535  no direct path  none: no path in the water takes this time

Pings: 1 used, 0 inconsistent, 2 no direct path

Coverage at depth 93 m, in cells of 30 m, with north at the top
   900  1 1 1 1 1 1 1 1 1 1 1B1 1 1 1 1 1 1 1 1 1 1 1 1 1
   870  2 2 2 2 2 2 1 1 1 1 1 1 1 1 1 1 1 1 1 1 1 1 1 1 1
   840  2 2 2 2 2 2 2 2 2 2 1 1 1 1 1 1 1 1 1 1 1 1 1 1 1
   810  2 2 2 2 2 2 2 2 2 2 2 2 2 1 1 1 1 1 1 1 1 1 1 1 1
   780  2 2 2 2 2 2 2 2 2 2 2 2 2 2 2 1 1 1 1 1 1 1 1 1 1
   750  2 2 2 2 2 2 2 2 2 2 2 2 2 2 2 2 1 1 1 1 1 1 1 1 1
   720  2 2 2 2 2 2 2 2 2 2 2 2 2 2 2 2 2 2 1 1 1 1 1 1 #
   690  2 2 2 2 2 2 2 2 2 2 2 2 2 2 2 2 2 2 2 1 1 1 1 1 #
   660  2 2 2 2 2 2 2 2 2 2 2 2 2 2 2 2 2 2 2 2 1 1 1 # #
   630  2 2 2 2 2 2 2 2 2 2 2 2 2 2 2 2 2 2 2 2 2 1 1 # #
   600  2 2 2 2 2 2 2 2 2 2 2 2 2 2 2 2 2 2 2 2 2 2 # # #
   570  2 2 2 2 2 2 2 2 2 2 2 2 2 2 2 2 2 2 2 2 2 1 1 # #
   540  1 2 2 2 2 2 2 2 2 2 2 2 2 2 2 2 2 2 2 2 1 1 1 1 #
   510  1 1 1 2 2 2 2 2 2 2 2 2 2 2 2 2 2 2 1 1 1 1 1 1 1
   480  1 1 1 1 1 2 2 2 2 2 2 2 2 2 2 2 1 1 1 1 1 1 1 1 1
   450  1 1 1 1 1 1 1 1 2 2 2 2 2 1 1 1 1 1 1 1 2 2 2 2 2
   420  1 1 1 1 1 1 1 1 1 1 1 1 1 1 1 1 1 2 2 2 2 2 2 2 2
   390  1 1 1 1 1 1 1 1 1 1 1 1 1 1 1 1 2 2 2 2 2 2 2 2 2
   360  1 1 1 1 1 1 1 1 1 1 1 1 1 1 2 2 2 2 2 2 2 2 2 2 2
   330  1 1 1 1 1 1 1 1 1 1 1 1 1 2 2 2 2 2 2 2 2 2 2 2 .
   300  1 1 1 1 1 1 1 1 1 1 1 1 2 2 2 2 2 2 2 2 2 2 . . .
   270  1 1 1 1 1 1 1 1 1 1 1 2 2 2 2 2 2 2 2 2 2 . . . .
   240  2 2 2 1 1 1 1 1 1 1 1 2 2 2 2 2 2 2 . . . . . . .
   210  2 2 2 2 2 2 2 1 1 1 2 2 2 2 . . . . . . . . . . .
   180  2 2 2 2 2 2 2 2 2 2 . . . . . . . . . . . . . . .
   150  2 2 2 2 2 2 2 2 2 . . . . . . . . . . . . . . . .
   120  2 2 2 2 2 2 2 2 2 . . . . . . . . . . . . . . . .
    90  2 2 2 2 2 2 2 2 2 . . . . . . . . . . . . . . . .
    60  2 2 2 2 2 2 2 2 2 . . . . . . . . . . . . . . . .
    30  2 2 2 2 2 2 2 2 . . . . . . . . . . . . . . . . .
     0  2B2 2 2 2 2 2 2 . . . . . . . . . . . . . . . .B.
  east  ^0          ^180        ^360        ^540        ^720
  Beacons with a direct path:  # none   1 one   2 two   . three or more
  B is a beacon, and * is a position of the robot, at whatever depth.
  A: no direct path from 887.3 m to past the map's edge
  B: no direct path from 462.4 m to past the map's edge
  C: no direct path from 456.6 m to 698.0 m, or from 1130.7 m to past the map's edge
