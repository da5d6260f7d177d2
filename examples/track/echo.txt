Fix 1, at depth 50 m: 2 possible positions
  position 1: east 100.00, north -100.00 (ruled out)
  position 2: east 100.00, north 100.00
  track: settled
  ping  beacon  seconds     status  corrected range (m)
  1     A       0.09797959  used    146.97
  2     B       0.60428102  used    906.42

Fix 2, at depth 50 m: 1 position
  position 1: east 112.00, north 100.00
  track: settled
  ping  beacon  seconds     status  corrected range (m)
  1     A       0.10358893  used    155.38
  2     B       0.59633846  used    894.51
  3     C       0.33413504  used    501.20

Fix 3, at depth 50 m: 6 possible positions
  position 1: east 124.00, north -100.00 (ruled out)
  position 2: east 124.00, north 100.00
  position 3: east 133.50, north -86.91 (ruled out)
  position 4: east 82.24, north 136.43 (ruled out)
  position 5: east 356.83, north 603.08 (ruled out)
  position 6: east 120.11, north -56.34 (ruled out)
  track: settled
  ping  beacon  seconds     status        corrected range (m)
  1     A       0.10949581  used          164.24
  2     B       0.58839745  used          882.60
  3     C       0.35285407  inconsistent  529.28
  disagreement: ping 3 (C) is 14.22 m too short for position 1, from 1 (A), 2 (B)
  disagreement: ping 3 (C) is 40.00 m too long for position 2, from 1 (A), 2 (B)
  disagreement: ping 2 (B) is 10.83 m too long for position 3, from 1 (A), 3 (C)
  disagreement: ping 2 (B) is 46.11 m too short for position 4, from 1 (A), 3 (C)
  disagreement: ping 1 (A) is 537.63 m too short for position 5, from 2 (B), 3 (C)
  disagreement: ping 1 (A) is 25.68 m too long for position 6, from 2 (B), 3 (C)

Fix 4, at depth 50 m: 1 position
  position 1: east 140.00, north 100.00
  track: settled
  ping  beacon  seconds     status  corrected range (m)
  1     A       0.11775681  used    176.64
  2     B       0.57781196  used    866.72
  3     C       0.31559468  used    473.39

Pings: 10 used, 1 inconsistent, 0 no direct path
Track: 4 settled, 0 open, 0 lost

Coverage at depth 50 m, in cells of 30 m, with north at the top
   150  . . . . . . . . . . . . . . . . . . . . .B. . . . . . . . . . . . . .
   120  . . . . . . . . . . . . . . . . . . . . . . . . . . . . . . . . . . .
    90  . . . .*.*.*. . . . . . . . . . . . . . . . . . . . . . . . . . . . .
    60  . . . . . . . . . . . . . . . . . . . . . . . . . . . . . . . . . . .
    30  . . . . . . . . . . . . . . . . . . . . . . . . . . . . . . . . . . .
     0  .B. . . . . . . . . . . . . . . . . . . . . . . . . . . . . . . . .B.
  east  ^0          ^180        ^360        ^540        ^720        ^900
  Beacons with a direct path:  # none   1 one   2 two   . three or more
  B is a beacon, and * is a position of the robot, at whatever depth.
  A: a direct path reaches the whole map
  B: a direct path reaches the whole map
  C: a direct path reaches the whole map
