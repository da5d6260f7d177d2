Fix 0, at depth 50 m: 1 position
  position 1: east 350120.00, north 6780040.00
  ping  beacon  seconds    status        corrected range (m)
  1     A       0.0884433  used          132.66
  2     B       0.1904381  used          285.66
  3     C       0.1355072  inconsistent  203.26
  4     D       0.1385641  used          207.85
  disagreement: ping 3 (C) is 0.70 m too short for position 1, from 1 (A), 2 (B), 4 (D)

Pings: 3 used, 1 inconsistent, 0 no direct path

Coverage at depth 50 m, in cells of 20 m, with north at the top
  6780240  . . . . . . . . .B. . . . . . . . . . . .
  6780220  . . . . . . . . . . . . . . . . . . . . .
  6780200  .B. . . . . . . . . . . . . . . . . . . .
  6780180  . . . . . . . . . . . . . . . . . . . . .
  6780160  . . . . . . . . . . . . . . . . . . . . .
  6780140  . . . . . . . . . . . . . . . . . . . . .
  6780120  . . . . . . . . . . . . . . . . . . . . .
  6780100  . . . . . . . . . . . . . . . . . . . . .
  6780080  . . . . . . . . . . . . . . . . . . . . .
  6780060  . . . . . . . . . . . . . . . . . . . . .
  6780040  . . . . . . .*. . . . . . . . . . . . . .
  6780020  . . . . . . . . . . . . . . . . . . . . .
  6780000  .B. . . . . . . . . . . . . . . . . . . .B
     east  ^350000     ^350120     ^350240     ^350360
  Beacons with a direct path:  # none   1 one   2 two   . three or more
  B is a beacon, and * is a position of the robot, at whatever depth.
  A: a direct path reaches the whole map
  B: a direct path reaches the whole map
  C: a direct path reaches the whole map
  D: a direct path reaches the whole map
