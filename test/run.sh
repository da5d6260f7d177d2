#!/bin/sh
# Runs the built program, $PROGRAM, on the example and on the widest map.
set -eu
examples=$(dirname "$0")/../examples

"$PROGRAM" "$examples/fjord.json" > report
diff "$examples/fjord.txt" report

code=0
"$PROGRAM" "$examples/fjord.json" > /dev/full 2> error || code=$?
test "$code" = 3
grep -q 'output was lost' error

# The widest map, from a beacon that only lights narrow zones along a sound channel.
cat > channel.json <<END
{"profile": [{"depth": 0, "speed": 1500}, {"depth": 40, "speed": 1460}, {"depth": 100, "speed": 1490}],
 "beacons": [{"name": "A", "east": 0, "north": 0, "depth": 99.9}], "fixes": []}
END
"$PROGRAM" --map-depth 35 --map-margin 1e7 channel.json | grep -q 'Coverage at depth 35 m'
