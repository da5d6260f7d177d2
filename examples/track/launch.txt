Fix 1, at depth 20 m: 2 possible positions
  position 1: east 100.00, north -70.00 (ruled out)
  position 2: east 100.00, north 70.00
  track: settled
  ping  beacon  seconds     status  corrected range (m)
  1     A       0.09380832  used    140.71
  2     B       0.60361872  used    905.43

Fix 2, at depth 40 m: 2 possible positions
  position 1: east 121.50, north -70.00 (ruled out)
  position 2: east 121.50, north 70.00
  track: settled
  ping  beacon  seconds     status  corrected range (m)
  1     A       0.09924661  used    148.87
  2     B       0.58846778  used    882.70

Fix 3, at depth 40 m: 2 possible positions
  position 1: east 140.00, north -70.00 (ruled out)
  position 2: east 140.00, north 70.00
  track: settled
  ping  beacon  seconds     status  corrected range (m)
  1     A       0.10954451  used    164.32
  2     B       0.57619441  used    864.29

Pings: 6 used, 0 inconsistent, 0 no direct path
Track: 3 settled, 0 open, 0 lost

Coverage at depth 40 m, in cells of 30 m, with north at the top
    90  2 2 2 2 2 2 2 2 2 2 2 2 2 2 2 2 2 2 2 2 2 2 2 2 2 2 2 2 2 2 2 2 2 2 2
    60  2 2 2 2*2*2*2 2 2 2 2 2 2 2 2 2 2 2 2 2 2 2 2 2 2 2 2 2 2 2 2 2 2 2 2
    30  2 2 2 2 2 2 2 2 2 2 2 2 2 2 2 2 2 2 2 2 2 2 2 2 2 2 2 2 2 2 2 2 2 2 2
     0  2B2 2 2 2 2 2 2 2 2 2 2 2 2 2 2 2 2 2 2 2 2 2 2 2 2 2 2 2 2 2 2 2 2B2
  east  ^0          ^180        ^360        ^540        ^720        ^900
  Beacons with a direct path:  # none   1 one   2 two   . three or more
  B is a beacon, and * is a position of the robot, at whatever depth.
  A: a direct path reaches the whole map
  B: a direct path reaches the whole map
