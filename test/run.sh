#!/bin/sh
# Runs the built program, $PROGRAM, on the sample files. It starts in an empty folder.
set -eu

sample="$(dirname "$0")/../sample"

"$PROGRAM" "$sample/network.json" "$sample/day.json" > out
diff "$sample/printout.txt" out

"$PROGRAM" "$sample/network.json" "$sample/crates.json" > out
diff "$sample/crates.txt" out

"$PROGRAM" "$sample/network.json" "$sample/day.json" --next tuesday.json > out
"$PROGRAM" tuesday.json "$sample/day.json" > out
grep -q '^temple  *450 ' out

code=0
"$PROGRAM" tuesday.json "$sample/day.json" --next tuesday.json > out 2> err || code=$?
test "$code" = 3
test ! -s out
