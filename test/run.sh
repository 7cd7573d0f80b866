#!/bin/sh
# Tries each command of the built program, $PROGRAM, on real files. It runs in an empty folder.
set -eu

# Runs the program, and compares its exit code and output with the first two arguments.
expect() {
  expected="$1 $2"
  shift 2
  code=0
  output=$("$PROGRAM" "$@") || code=$?
  [ "$code $output" = "$expected" ] || { echo "$*: expected $expected, but got $code $output"; exit 1; }
}

expect 0 '' create f --key 000102030405060708090a0b0c0d0e0f --min-remainder-bits 24
expect 0 '' add f left-pad left-pad
expect 0 'maybe left-pad' check f left-pad
expect 0 'absent right-pad' check f right-pad
expect 0 'maybe Left_.Pad' check f --fold Left_.Pad
expect 0 'maybe Left_.Pad' check --fold f Left_.Pad
expect 0 'paused with 100 of 2048 slots moved' grow f --steps 1 --step-slots 100
expect 0 '' remove f left-pad --serial 1
expect 1 '' remove f left-pad --serial 1
expect 0 'doubled to 4096 slots' grow f
expect 1 '' grow f
expect 0 '1 left-pad' count f left-pad
expect 0 'ok' verify f
expect 2 '' add f 'two
lines'
expect 3 '' check missing left-pad

# A list whose sender is killed in mid-line is refused, even if there's no filter.
sh -c 'printf "left-pad\nleft"; kill -9 $$' | expect 2 '' remove f --serial 2
expect 0 '1 left-pad' count f left-pad
printf left | expect 2 '' add missing/f

# A name needn't be UTF-8, and is the same name as an operand and on standard input.
expect 0 '' add f "$(printf 'caf\351')"
printf 'caf\351\n' | "$PROGRAM" count f > answer
printf '1 caf\351\n' | cmp - answer
printf 'CAF\351\nCAF\311\n' | "$PROGRAM" check f --fold > answer
printf 'maybe CAF\351\nabsent CAF\311\n' | cmp - answer

# Nor is there a limit on its length.
head -c 20000000 /dev/zero | tr '\0' x > long
expect 2 '' add f < long
echo >> long
"$PROGRAM" add f < long
"$PROGRAM" check f < long > answer
[ "$(head -c 7 answer)" = 'maybe x' ]
tr x X < long | "$PROGRAM" check f --fold > answer
[ "$(head -c 7 answer)" = 'maybe X' ]

# A change that waits is refused if the folder is swapped, or its link is pointed at a copy.
swap_under_add() {
  exec 3< "$1"
  flock -s 3
  expect 3 '' add "$1" vue &
  while flock -n -s "$1/turnstile" true; do kill -0 $!; done
  cp -a "$1/." copy
  sh -c "$2"
  flock -u 3
  wait $!
  expect 0 'absent vue' check "$1" vue
  diff -r old "$1/"
}

swap_under_add f 'mv f old && mv copy f'
ln -s "$PWD/old" link
swap_under_add link 'ln -sfn copy link'
