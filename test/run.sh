#!/bin/sh
# Runs the example corridor through the built program, $PROGRAM, in an empty folder.
set -eu

example=$(dirname "$0")/../examples/caracas.csv
study() { "$PROGRAM" "$example" --capacity 160 --headway 90s --max-hold 45s "$@"; }

# The answer is the same on any number of cores.
study --mornings 200 > all_cores
STET_CORES=1 study --mornings 200 > one_core
diff all_cores one_core
grep -q '^Best: keep the full headway' all_cores
