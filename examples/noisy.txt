Profile: thinned from 14 speeds to 3, within 0.2 m/s

Fix 0, at depth 93 m: 1 position
  position 1: east 300.00, north 400.00
  ping  beacon  seconds   status  corrected range (m)
  1     A       0.337538  used    500.02
  2     B       0.381881  used    565.71
  3     C       0.337535  used    500.01

Pings: 3 used, 0 inconsistent, 0 no direct path

Coverage at depth 93 m, in cells of 30 m, with north at the top
   900  . . . . . . . . . . .B. . . . . . . . . . . . . .
   870  . . . . . . . . . . . . . . . . . . . . . . . . .
   840  . . . . . . . . . . . . . . . . . . . . . . . . .
   810  . . . . . . . . . . . . . . . . . . . . . . . . .
   780  . . . . . . . . . . . . . . . . . . . . . . . . .
   750  . . . . . . . . . . . . . . . . . . . . . . . . .
   720  . . . . . . . . . . . . . . . . . . . . . . . . .
   690  . . . . . . . . . . . . . . . . . . . . . . . . .
   660  . . . . . . . . . . . . . . . . . . . . . . . . .
   630  . . . . . . . . . . . . . . . . . . . . . . . . .
   600  . . . . . . . . . . . . . . . . . . . . . . . . .
   570  . . . . . . . . . . . . . . . . . . . . . . . . .
   540  . . . . . . . . . . . . . . . . . . . . . . . . .
   510  . . . . . . . . . . . . . . . . . . . . . . . . .
   480  . . . . . . . . . . . . . . . . . . . . . . . . .
   450  . . . . . . . . . . . . . . . . . . . . . . . . .
   420  . . . . . . . . . . . . . . . . . . . . . . . . .
   390  . . . . . . . . . . .*. . . . . . . . . . . . . .
   360  . . . . . . . . . . . . . . . . . . . . . . . . .
   330  . . . . . . . . . . . . . . . . . . . . . . . . .
   300  . . . . . . . . . . . . . . . . . . . . . . . . .
   270  . . . . . . . . . . . . . . . . . . . . . . . . .
   240  . . . . . . . . . . . . . . . . . . . . . . . . .
   210  . . . . . . . . . . . . . . . . . . . . . . . . .
   180  . . . . . . . . . . . . . . . . . . . . . . . . .
   150  . . . . . . . . . . . . . . . . . . . . . . . . .
   120  . . . . . . . . . . . . . . . . . . . . . . . . .
    90  . . . . . . . . . . . . . . . . . . . . . . . . .
    60  . . . . . . . . . . . . . . . . . . . . . . . . .
    30  . . . . . . . . . . . . . . . . . . . . . . . . .
     0  .B. . . . . . . . . . . . . . . . . . . . . . .B.
  east  ^0          ^180        ^360        ^540        ^720
  Beacons with a direct path:  # none   1 one   2 two   . three or more
  B is a beacon, and * is a position of the robot, at whatever depth.
  A: a direct path reaches the whole map
  B: a direct path reaches the whole map
  C: a direct path reaches the whole map
