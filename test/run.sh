#!/bin/sh
# Tests the output and exit codes of the built program, $PROGRAM. It runs in an empty folder.
set -eu

example=$(dirname "$0")/../examples/caracas.csv

"$PROGRAM" "$example" > out
grep -q '^24 stations' out
