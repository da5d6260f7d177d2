Pings: 0 used, 0 inconsistent, 0 no direct path

Coverage at depth 31 m, in cells of 80 m, with north at the top
   960  2 2 2 2 2 2 2 2 2 2 2 2 2 2 2 . . . . . . . 2 2 2 2 2 2 2 2 2 2 2 2
   880  2 2 2 2 2 2 2 2 2 2 2 2 2 2 . . . . . . . . . 2 2 2 2 2 2 2 2 2 2 2
   800  2 2 2 2 2 2 2 2 2 2 2 2 2 . . . . . . . . . . . 2 2 2 2 2 2 2 2 2 2
   720  2 2 2 2 2 2 2 2 2 2 2 2 2 . . . . . . . . . . . 2 2 2 2 2 2 2 2 2 2
   640  2 2 2 2 2 2 2 2 2 2 2 2 . . . . .B. . . . . . . . 2 2 2 2 2 2 2 2 2
   560  2 2 2 2 2 2 2 2 2 2 2 2 . . . . . . . . . . . . . 2 2 2 2 2 2 2 2 2
   480  2 2 2 2 2 2 2 2 2 2 2 . . . . . . . . . . . . . . 2 2 2 2 2 2 2 2 2
   400  2 2 2 2 2 2 2 2 2 2 2 . . . . . . . . . . . . . . 2 2 2 2 2 2 2 2 2
   320  2 2 2 2 2 2 2 2 2 2 2 . . . . . . . . . . . . . . . 2 2 2 2 2 2 2 2
   240  2 2 2 2 2 2 2 2 2 2 2 . . . . . . . . . . . . . . . 2 2 2 2 2 2 2 2
   160  2 2 2 2 2 2 2 2 2 2 2 . . . . . . . . . . . . . . . 2 2 2 2 2 2 2 2
    80  2 2 2 2 2 2 2 2 2 2 . . . . . . . . . . . . . . . . 2 2 2 2 2 2 2 2
     0  2 2 2 2 2B2 2 2 2 2 . . . . . . . . . . . . . . . . 2 2 2 2B2 2 2 2
   -80  2 2 2 2 2 2 2 2 2 2 . . . . . . . . . . . . . . . . 2 2 2 2 2 2 2 2
  -160  2 2 2 2 2 2 2 2 2 2 2 . . . . . . . . . . . . . . . 2 2 2 2 2 2 2 2
  -240  2 2 2 2 2 2 2 2 2 2 2 . . . . . . . . . . . . . . . 2 2 2 2 2 2 2 2
  -320  2 2 2 2 2 2 2 2 2 2 2 . . . . . . . . . . . . . . . 2 2 2 2 2 2 2 2
  east  ^-320       ^160        ^640        ^1120       ^1600       ^2080
  Beacons with a direct path:  # none   1 one   2 two   . three or more
  B is a beacon, and * is a position of the robot, at whatever depth.
  A: no direct path from 1723.7 m to past the map's edge
  B: no direct path from 1525.7 m to past the map's edge
  C: no direct path from 1806.2 m to past the map's edge

Coverage at depth 112 m, in cells of 80 m, with north at the top
   960  # # # # # 1 1 1 1 1 1 1 1 1 1 1 1 1 1 1 1 1 1 1 1 1 1 1 # # # # # #
   880  # 1 1 1 2 2 2 2 1 1 1 1 1 1 1 1 1 1 1 1 1 1 1 1 1 1 1 1 1 # # # # #
   800  1 1 1 1 2 2 2 2 2 2 1 1 1 1 1 1 1 1 1 1 1 1 1 1 1 1 1 1 1 # # # # #
   720  1 1 1 1 2 2 2 2 2 2 2 2 1 1 1 1 1 1 1 1 1 1 1 1 1 1 1 1 2 1 1 # # #
   640  1 1 1 1 2 2 2 2 2 2 2 2 2 1 1 1 1B1 1 1 1 1 1 1 1 2 2 2 2 1 1 1 1 1
   560  1 1 1 1 2 2 2 2 2 2 2 2 2 2 1 1 1 1 1 1 1 1 1 1 2 2 2 2 2 1 1 1 1 1
   480  1 1 1 1 2 2 2 2 2 2 2 2 2 2 1 1 1 1 1 1 1 1 1 2 2 2 2 2 2 1 1 1 1 1
   400  1 1 1 1 2 2 2 2 2 2 2 2 2 2 2 1 1 1 1 1 1 1 2 2 2 2 2 2 2 1 1 1 1 1
   320  1 1 1 1 1 2 2 2 2 2 2 2 2 2 2 1 1 1 1 1 1 2 2 2 2 2 2 2 1 1 1 1 1 1
   240  1 1 1 1 1 2 2 2 2 2 2 2 2 2 2 2 1 1 1 1 1 2 2 2 2 2 2 2 1 1 1 1 1 1
   160  1 1 1 1 1 2 2 2 2 2 2 2 2 2 2 2 1 1 1 1 1 2 2 2 2 2 2 2 1 1 1 1 1 1
    80  1 1 1 1 1 1 2 2 2 2 2 2 2 2 2 2 1 1 1 1 2 2 2 2 2 2 2 1 1 1 1 1 1 1
     0  1 1 1 1 1B1 1 2 2 2 2 2 2 2 2 2 1 1 1 1 2 2 2 2 2 2 1 1 1 1B1 1 1 1
   -80  1 1 1 1 1 1 1 1 2 2 2 2 2 2 2 2 1 1 1 1 2 2 2 2 2 1 1 1 1 1 1 1 1 1
  -160  1 1 1 1 1 1 1 1 1 2 2 2 2 2 2 2 1 1 1 1 1 2 2 2 1 1 1 1 1 1 1 1 1 1
  -240  1 1 1 1 1 1 1 1 1 1 2 2 2 2 2 2 1 1 1 1 1 2 2 1 1 1 1 1 1 1 1 1 1 1
  -320  1 1 1 1 1 1 1 1 1 1 1 1 2 2 2 1 1 1 1 1 1 1 1 1 1 1 1 1 1 1 1 1 1 1
  east  ^-320       ^160        ^640        ^1120       ^1600       ^2080
  Beacons with a direct path:  # none   1 one   2 two   . three or more
  B is a beacon, and * is a position of the robot, at whatever depth.
  A: no direct path from 925.1 m to past the map's edge
  B: no direct path from 727.1 m to past the map's edge
  C: no direct path from 1007.6 m to past the map's edge
