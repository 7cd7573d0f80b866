#!/bin/sh
# Kills the built program, $PROGRAM, as it adds and grows, while other copies of it check names.
set -eu

batch() { seq 1 20000 | sed "s/^/batch-$1-/"; }
all_are_found() { [ "$("$PROGRAM" check f < "$1" | grep -c '^maybe ')" -eq "$(wc -l < "$1")" ]; }

"$PROGRAM" create f --capacity 1000000
batch 0 > registered
"$PROGRAM" add f < registered

for round in $(seq 1 30); do
  batch "$round" > new
  "$PROGRAM" grow f --steps 50 --step-slots 1000 > /dev/null &
  grower=$!
  "$PROGRAM" add f --serial "$round" < new &
  adder=$!
  all_are_found registered &
  checker=$!

  sleep "$(printf '0.%03d' $((round * 3)))"
  kill -9 "$grower" "$adder" 2> /dev/null || true  # They may have finished.
  wait "$checker"
  wait

  # The serial has this refused if the killed add got through.
  "$PROGRAM" add f --serial "$round" < new 2> error || grep -q "last serial is already $round" error
  cat new >> registered
done

all_are_found registered
"$PROGRAM" stats f | grep -qx 'names: 620000'
"$PROGRAM" verify f
