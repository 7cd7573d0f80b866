#!/bin/sh
# Tries README.md's ways to back up, restore and get past a damaged journal, with the built program,
# $PROGRAM. If you change the commands here or there, change both.
set -eu

back_up() {
  rm -rf backup.new &&
    flock -s demo cp -a demo/. backup.new &&
    "$PROGRAM" verify backup.new && sync backup.new backup.new/* &&
    rm -rf backup && mv backup.new backup
}

restore() {
  rm -rf demo.new &&
    cp -a backup/. demo.new &&
    "$PROGRAM" verify demo.new && sync demo.new demo.new/* &&
    rm -rf demo.old && flock -s demo sh -c 'mv demo demo.old && mv demo.new demo'
}

verdicts() { "$PROGRAM" check demo "$@" | cut -d ' ' -f 1 | paste -s -d ' '; }

"$PROGRAM" create demo
chmod 750 demo
chmod 640 demo/*
umask 077

# Each backup replaces the last, unless the filter is damaged.
"$PROGRAM" add demo --serial 1 first
back_up
"$PROGRAM" add demo --serial 2 second
back_up
"$PROGRAM" add demo --serial 3 third
echo junk > demo/journal
if back_up; then exit 1; fi

# A restore brings back the latest good one and nothing else, even if the folder is gone.
for before in true true 'rm -r demo'; do
  $before
  restore
  [ "$(verdicts first second third)" = 'maybe maybe absent' ]
  [ "$(stat -c %a demo demo/* | paste -s -d ' ')" = '750 640 640 640' ]
done

printf 'first\nsecond\nthird\n' > catalog.txt
echo junk > demo/journal
if "$PROGRAM" rebuild demo --revision 2 --names 3 < catalog.txt; then exit 1; fi
rm demo/journal
"$PROGRAM" rebuild demo --revision "$("$PROGRAM" revision demo)" --names 3 < catalog.txt
"$PROGRAM" add demo --serial 3 < /dev/null
[ "$(verdicts first second third)" = 'maybe maybe maybe' ]
"$PROGRAM" stats demo | grep -qx 'last serial: 3'
