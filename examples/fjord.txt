Fix 10:00, at depth 6 m: 1 position
  position 1: east 750.00, north 420.00
  ping  beacon  seconds   status        corrected range (m)
  1     A       0.585547  used          866.86
  2     B       0.309678  used          458.41
  3     C       0.310177  used          459.11
  4     D       0.45      inconsistent  666.23
  disagreement: ping 4 (D) is 40.36 m too long for position 1, from 1 (A), 2 (B), 3 (C)

Fix 10:15, at depth 6 m: 2 possible positions
  position 1: east 300.00, north -200.00
  position 2: east 300.00, north 200.00
  ping  beacon  seconds   status          corrected range (m)
  1     A       0.255101  used            377.55
  2     B       0.433175  used            641.28
  3     D       0.92      no direct path  none: no path in the water takes this time

Pings: 5 used, 1 inconsistent, 1 no direct path

Coverage at depth 6 m, in cells of 80 m, with north at the top
  1440  # # # # # 1 1 1 1 1 1 1 1 1 1 1 1 2 2 2 2 2 2 2 2 1 1 1 1 1 1 1 1 1 #
  1360  # # # # # 1 1 1 1 1 1 1 1 1 1 1 2 2 2 2 2 2 2 2 2 2 1 1 1 1 1 1 1 1 1
  1280  # # # # 1 1 1 1 1 1 1 1 1 1 1 2 2 2 2 2 2 2 2 2 2 2 1 1 1 1 1 1 1 1 1
  1200  # # # 1 1 1 1 1 1 1 1 1 1 1 1 2 2 2 2 2 2 2 2 2 2 2 2 1 1 1 1 1 1 1 1
  1120  # # # 1 1 1 1 1 1 1 1 1 1 1 2 2 2 2 2 2 2 2 2 2 2 2 2 1 1 1 1 1 1 1 1
  1040  # # # 1 1 1 1 2 2 2 2 2 1 1 2 2 2 2 2 2 2 2 2 2 2 2 2 2 1 1 1 1 1 1 1
   960  # # 1 1 2 2 2 2 2 2 2 2 2 2 . 2 . . . . . . . . . 2 2 2 1 1 1 1 1 1 1
   880  # # 2 2 2 2 2 2 2 2 2 2 2 . . . . . . . . . . . . . . 2 1 1 1 1 1 1 1
   800  # 1 2 2 2 2 2 2 2 2 2 2 2 . . . . . . . . . . . . . . . 2 1 1 1 1 1 1
   720  1 1 2 2 2 2 2 2 2 2 2 2 . . . .B. . . . . . . . . .B. . 2 2 1 1 1 1 1
   640  1 1 2 2 2 2 2 2 2 2 2 . . . . . . . . . . . . . . . . . 2 2 2 1 1 1 1
   560  1 1 2 2 2 2 2 2 2 2 . . . . . . . . . . . . . . . . . . 2 2 2 1 1 1 1
   480  1 1 2 2 2 2 2 2 2 . . . . . . . . . . . . . . . . . . . 2 2 2 2 1 1 1
   400  1 1 1 2 2 2 2 2 2 . . . . . . . . . .*. . . . . . . . 2 2 2 2 2 2 1 1
   320  1 1 1 2 2 2 2 2 2 . . . . . . . . . . . . . . . . . . 2 2 2 2 2 2 1 1
   240  1 1 1 1 2 2 2 2 . . . . . . . . . . . . . . . . . . . 2 2 2 2 2 2 1 1
   160  1 1 1 1 2 2 2 2 . . . . . .*. . . . . . . . . . . . 2 2 2 2 2 2 2 1 1
    80  1 1 1 1 1 2 2 2 . . . . . . . . . . . . . . . . . 2 2 2 2 2 2 2 2 2 1
     0  1 1 1 1 1 1 2 2 . .B. . . . . . . . . . .B. . . 2 2 2 2 2 2 2 2 2 2 1
   -80  1 1 1 1 1 1 1 2 . . . . . . . . . . . . . . . 2 2 2 2 2 2 2 2 2 2 2 #
  -160  1 1 1 1 1 1 1 1 2 . . . . .*. . . . . . . . . 2 2 2 2 2 2 2 2 2 1 # #
  -240  1 1 1 1 1 1 1 1 2 2 2 . . . . . . . . 2 2 . 2 2 2 2 2 2 2 2 1 1 1 # #
  -320  1 1 1 1 1 1 1 1 1 2 2 2 2 2 2 2 2 2 2 2 2 2 1 1 1 1 1 1 1 1 1 1 1 # #
  -400  1 1 1 1 1 1 1 1 1 2 2 2 2 2 2 2 2 2 2 2 2 2 1 1 1 1 1 1 1 1 1 1 1 # #
  -480  1 1 1 1 1 1 1 1 1 2 2 2 2 2 2 2 2 2 2 2 2 1 1 1 1 1 1 1 1 1 1 1 # # #
  -560  1 1 1 1 1 1 1 1 1 1 2 2 2 2 2 2 2 2 2 2 2 1 1 1 1 1 1 1 1 1 1 # # # #
  -640  1 1 1 1 1 1 1 1 1 1 1 2 2 2 2 2 2 2 2 2 1 1 1 1 1 1 1 1 1 1 1 # # # #
  -720  1 1 1 1 1 1 1 1 1 1 1 1 2 2 2 2 2 2 2 1 1 1 1 1 1 1 1 1 1 1 # # # # #
  -800  # 1 1 1 1 1 1 1 1 1 1 1 1 2 2 2 2 2 1 1 1 1 1 1 1 1 1 1 1 # # # # # #
  -880  # # 1 1 1 1 1 1 1 1 1 1 1 1 2 2 2 1 1 1 1 1 1 1 1 1 1 # # # # # # # #
  east  ^-720       ^-240       ^240        ^720        ^1200       ^1680
  Beacons with a direct path:  # none   1 one   2 two   . three or more
  B is a beacon, and * is a position of the robot, at whatever depth.
  A: no direct path from 1066.5 m to past the map's edge
  B: no direct path from 1025.6 m to past the map's edge
  C: no direct path from 1046.1 m to past the map's edge
  D: no direct path from 1011.8 m to past the map's edge
