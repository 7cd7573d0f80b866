#!/bin/bash
# Times ten million lookups by the built program, $PROGRAM, alone and while the filter changes. Run
# it in an empty folder on a quiet machine. Its argument is the filter's number of names.
set -eu
TIMEFORMAT='%R %U %S'

# Each of these runs a command of the program, and prints a time in milliseconds.
timed() { { time "$PROGRAM" "$@" < requests > /dev/null 2>&3; } 3>&2 2> "$1.time"; }
processor_time() { timed "$@" && awk '{ printf "%d", ($2 + $3) * 1000 }' "$1.time"; }
elapsed_time() { timed "$@" && awk '{ printf "%d", $1 * 1000 }' "$1.time"; }

# Fails if a time is more than `factor` times as long as it is alone.
compare() {
  what=$1 beside=$2 factor=$3 alone=$4
  echo "$what: $beside ms, and $alone ms alone"
  [ "$beside" -le $((factor * alone)) ]
}

start_again() { rm -rf f stop && cp -r full f && sync; }

seq 10000000 > requests
"$PROGRAM" create full
seq "${1:-100000000}" | "$PROGRAM" add full
start_again
grow_alone=$(elapsed_time grow f)
trap ': > stop; wait' EXIT

for lookup in check count; do
  start_again
  lookup_alone=$(processor_time $lookup f)

  for ((n = 0; ; n++)); do
    [ ! -e stop ] || break
    "$PROGRAM" add f "new-$n"
    sleep 0.01
  done &
  compare "$lookup beside adds" "$(processor_time $lookup f)" 3 "$lookup_alone"
  : > stop
  wait $!

  # The lookups go on for as long as the doubling does.
  elapsed_time grow f > grown &
  while kill -0 $! 2> /dev/null; do
    compare "$lookup beside grow" "$(processor_time $lookup f)" 3 "$lookup_alone"
  done
  wait $!
  compare "grow beside $lookup" "$(cat grown)" 2 "$grow_alone"
done
