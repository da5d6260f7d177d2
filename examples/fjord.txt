Fix 10:00, at depth 6 m: 1 position
  position 1: east 750.00, north 420.00
  ping  beacon  seconds   status        corrected range (m)
  1     A       0.585547  used          866.86
  2     B       0.309678  used          458.41
  3     C       0.310177  used          459.11
  4     D       0.45      inconsistent  666.23
  disagreement: ping 4 (D) is 40.36 m too long for position 1, from 1 (A), 2 (B), 3 (C)

Fix 10:15, at depth 6 m: 2 possible positions
  position 1: east 300.00, north -200.00
  position 2: east 300.00, north 200.00
  ping  beacon  seconds   status          corrected range (m)
  1     A       0.255101  used            377.55
  2     B       0.433175  used            641.28
  3     D       0.92      no direct path  none: no path in the water takes this time

Pings: 5 used, 1 inconsistent, 1 no direct path
