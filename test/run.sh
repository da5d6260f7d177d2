#!/bin/sh
# Runs the built program, $PROGRAM, on the example.
set -eu
examples=$(dirname "$0")/../examples

"$PROGRAM" "$examples/fjord.json" > report
diff "$examples/fjord.txt" report

code=0
"$PROGRAM" "$examples/fjord.json" > /dev/full 2> error || code=$?
test "$code" = 3
grep -q 'output was lost' error
