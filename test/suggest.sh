#!/bin/sh
# Runs the search of the built program, $PROGRAM, on a tract with over 1,400 efficient plans.
set -eu
here=$(dirname "$0")

printf 'plan,pine,fir,oak\nquarter,21,15,12\n' > plans.csv
"$PROGRAM" "$here/forests/tract-in-200s.csv" plans.csv -t 10% -c 90% --suggest --at-least 2 > out 2> tries
diff "$here/expected/suggestions/tract.txt" out
grep -q '^rehearse: tried pine 18 of 83, fir 12 of 61, oak 13 of 47: cost 1485.35, 90.04% ' tries
[ "$(wc -l < tries)" -le 8 ] || { echo "expected 8 tries at most, but got:"; cat tries; exit 1; }
