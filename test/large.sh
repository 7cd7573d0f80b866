#!/bin/sh
# Takes a registry of three million names through each command of the built program, $PROGRAM.
set -eu

stat() { "$PROGRAM" stats f | sed -n "s/^$1: //p"; }
answers() { "$PROGRAM" check f < "$2" | grep -c "^$1 " || true; }

# Without its last byte, a list has to be refused and change no file.
send_cut_then_whole() {
  list=$1 before=$(cksum f/*) code=0
  shift
  head -c $(($(wc -c < "$list") - 1)) "$list" | "$PROGRAM" "$@" || code=$?
  [ "$code" = 2 ]
  [ "$(cksum f/*)" = "$before" ]
  "$PROGRAM" "$@" < "$list"
}

seq 1 3000000 | sed 's/^/package-/' > names
seq 1 3000000 | sed 's/^/missing-/' > unknown
"$PROGRAM" create f --fingerprint-bits 32 --key 000102030405060708090a0b0c0d0e0f
send_cut_then_whole names add f --serial 1
[ "$(stat slots)" = 4194304 ]
[ "$(answers maybe names)" = 3000000 ]

# About 2,095 unknown names should get through, with a standard deviation of 46.
predicted=$(stat 'expected error rate' | awk '{ printf "%d", $1 * 3000000 }')
passed=$(answers maybe unknown)
[ "$passed" -gt $((predicted - 150)) ]
[ "$passed" -lt $((predicted + 150)) ]

"$PROGRAM" grow f --steps 30
[ "$(answers maybe unknown)" = "$passed" ]

# With --fold, an unknown name has a second chance to get through, unless it's in its plain form.
respell() { sed 's/-/_./' "$1" | tr a-m A-M; }
folded_maybes() { "$PROGRAM" check f --fold | grep -c '^maybe '; }
[ "$(respell names | folded_maybes)" = 3000000 ]
[ "$(folded_maybes < unknown)" = "$passed" ]
[ "$(respell unknown | folded_maybes)" -lt $((2 * predicted + 210)) ]

head -n 1500000 names > dropped
send_cut_then_whole dropped remove f --serial 2
tail -n 1500000 names > kept
"$PROGRAM" grow f
[ "$(answers maybe kept)" = 1500000 ]

# One name that's added a million times takes only a few slots.
used=$(stat 'used slots')
yes popular | head -n 1000000 | "$PROGRAM" add f
[ "$("$PROGRAM" count f popular)" = '1000000 popular' ]
[ "$(stat 'used slots')" -eq $((used + 4)) ]
"$PROGRAM" verify f

# An audit with a long report holds nobody up, though its reader stops after the first line.
mkfifo report
"$PROGRAM" audit f < names > report &
auditor=$!
exec 3< report
read -r _ <&3
timeout 60 "$PROGRAM" add f late
cat <&3 > rest
exec 3<&-
code=0
wait "$auditor" || code=$?
[ "$code" = 1 ]

# Each dropped name is missing, or else uses up the count of a kept one, which is missing instead.
[ "$(tail -n 3 rest)" = "$(printf 'listed: 3000000\nmissing: 1500000\nsurplus: 1000000')" ]
[ "$(grep -c '^missing package-' rest)" = 1499999 ]

# A rebuild mends a lost table, and shrinks the filter.
rm f/table-23
send_cut_then_whole names rebuild f --revision 4 --names 3000000 --fingerprint-bits 40
[ "$("$PROGRAM" audit f < names)" = "$(printf 'listed: 3000000\nmissing: 0\nsurplus: 0')" ]
[ "$(answers maybe names)" = 3000000 ]
[ "$(stat slots) $(stat 'last serial') $("$PROGRAM" revision f)" = '4194304 2 5' ]
"$PROGRAM" verify f
