#!/bin/sh
# Tests the output and exit codes of the built program, $PROGRAM. It runs in an empty folder.
set -eu
examples=$(dirname "$0")/../examples

"$PROGRAM" "$examples/plots.csv" "$examples/plans.csv" --tolerance 10% --confidence 90% > out
diff "$examples/report.txt" out

code=0
"$PROGRAM" "$examples/plots.csv" "$examples/plans.csv" -t 10% -c 99% > out || code=$?
[ "$code" = 1 ] || { echo "expected exit code 1 when no plan will do, but got $code"; exit 1; }
