#!/bin/sh
# Runs the built program, $PROGRAM, on the sample files. It starts in an empty folder.
set -eu

sample="$(dirname "$0")/../sample"

"$PROGRAM" "$sample/network.json" "$sample/day.json" > out
diff "$sample/printout.txt" out
