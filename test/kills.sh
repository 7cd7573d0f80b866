#!/bin/sh
# Kills the built program, $PROGRAM, as it adds, removes and grows, while other copies of it check
# names.
set -eu

batch() { seq 1 20000 | sed "s/^/batch-$1-/"; }
all_are_found() { [ "$("$PROGRAM" check f < "$1" | grep -c '^maybe ')" -eq "$(wc -l < "$1")" ]; }
stat() { "$PROGRAM" stats f | sed -n "s/^$1: //p"; }

# Sends a change that was killed again. Its serial has it refused if it got through the first time.
repeat() {
  "$PROGRAM" "$1" f --serial "$serial" < "$2" 2> error ||
    grep -q "last serial is already $serial" error
}

"$PROGRAM" create f --capacity 1000000
batch 0 > registered
"$PROGRAM" add f < registered
serial=0

# Kills a change to the names in a file, and a grow beside it, after some milliseconds.
kill_after() {
  serial=$((serial + 1))
  "$PROGRAM" grow f --steps 50 --step-slots 1000 > /dev/null &
  grower=$!
  "$PROGRAM" "$2" f --serial "$serial" < "$3" &
  writer=$!
  all_are_found registered &
  checker=$!

  sleep "$(printf '0.%03d' "$1")"
  kill -9 "$grower" "$writer" 2> /dev/null || true  # They may have finished.
  wait "$checker"
  wait
  repeat "$2" "$3"
}

for round in $(seq 1 30); do
  batch "$round" > new
  kill_after $((round * 3)) add new
  cat new >> registered
done

# These names are in twice, so a removal that happened twice would hide them.
for round in $(seq 1 10); do
  "$PROGRAM" add f < new
  kill_after $((round * 9)) remove new
done

all_are_found registered
[ "$(stat names)" = 620000 ]
"$PROGRAM" verify f

# Those kills may all have missed. This one aims at the time between the saving of a change's
# journal and its removal. It's a hit if the journal is still there afterward.
kill_at_journal() {
  rm -f pid ended
  { sh -c 'echo $$ > pid; exec "$@"' sh "$PROGRAM" "$@" < new || true; : > ended; } > log 2>&1 &
  until [ -e f/journal ] || [ -e ended ]; do :; done
  read -r writer < pid
  [ -e ended ] || kill -9 "$writer" 2> /dev/null || true
  wait
}

# A change whose journal was saved has been made, both before that's replayed and after.
expect_names() {
  for _ in pending replayed; do
    [ "$(stat names)" = "$1" ]
    all_are_found registered
    "$PROGRAM" verify f > /dev/null
    "$PROGRAM" add f < /dev/null
    [ ! -e f/journal ]
  done
}

rm -r f
"$PROGRAM" create f --capacity 1000000
batch 0 > registered
"$PROGRAM" add f < registered

adds=0 removals=0 grows=0 tries=0
until [ "$adds" -ge 3 ] && [ "$removals" -ge 3 ] && [ "$grows" -ge 3 ]; do
  tries=$((tries + 1))
  if [ "$tries" -gt 50 ]; then
    echo "too few kills hit a change: $adds adds, $removals removals and $grows grows"
    exit 1
  fi

  kill_at_journal add f
  if [ -e f/journal ]; then adds=$((adds + 1)); fi
  expect_names 40000

  kill_at_journal remove f
  if [ -e f/journal ]; then removals=$((removals + 1)); fi
  expect_names 20000

  progress=$(stat doubling)
  kill_at_journal grow f --steps 1 --step-slots 300000
  if [ -e f/journal ]; then grows=$((grows + 1)); fi
  [ "$(stat doubling)" != "$progress" ]
  expect_names 20000
done
