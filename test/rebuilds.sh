#!/bin/sh
# Kills the built program, $PROGRAM, as it rebuilds, and races it with other copies of itself.
set -eu

# The lists have 200,000 names each, and share half of them.
seq 1 200000 > list-0
seq 100001 300000 > list-1
seq 100001 200000 > shared
"$PROGRAM" create f
"$PROGRAM" rebuild f --revision 0 --names 200000 < list-1

# While only rebuilds change the filter, an odd revision has list-1, and an even one list-0.
is_whole() { "$PROGRAM" audit f < "list-$(($("$PROGRAM" revision f) % 2))" > /dev/null; }
has() { for file in f/$1; do [ -e "$file" ] || return 1; done; }

# Kills a rebuild as soon as a file that matches the pattern is there, while a check runs.
kill_at() {
  rm -f pid ended
  revision=$("$PROGRAM" revision f)
  "$PROGRAM" check f < shared > answers &
  checker=$!
  {
    sh -c 'echo $$ > pid; exec "$@"' sh "$PROGRAM" rebuild f --revision "$revision" --names 200000 \
      < "list-$(((revision + 1) % 2))" || true
    : > ended
  } > log 2>&1 &
  until has "$1" || [ -e ended ]; do :; done
  read -r rebuilder < pid
  [ -e ended ] || kill -9 "$rebuilder" 2> /dev/null || true
  wait "$checker"
  wait
  [ "$(grep -c '^maybe ' answers)" = 100000 ]
}

drafts=0 journals=0 tries=0
until [ "$drafts" -ge 3 ] && [ "$journals" -ge 3 ]; do
  tries=$((tries + 1))
  if [ "$tries" -gt 50 ]; then
    echo "too few kills hit a rebuild: $drafts left only a draft, and $journals a journal"
    exit 1
  fi

  for target in 'draft-*' journal; do
    kill_at "$target"
    if has journal; then journals=$((journals + 1)); elif has 'draft-*'; then drafts=$((drafts + 1)); fi
    is_whole
    "$PROGRAM" add f < /dev/null
    is_whole
    [ "$(ls -A f | tr '\n' ' ')" = 'head table-19 turnstile ' ]
  done
done

# Whether an add comes before the switch or after it, the name stays.
for round in $(seq 1 10); do
  revision=$("$PROGRAM" revision f)
  "$PROGRAM" rebuild f --revision "$revision" --names 200000 < list-0 2> error &
  rebuilder=$!
  sleep "0.0$((round - 1))"
  "$PROGRAM" add f "late-$round"
  wait "$rebuilder" || grep -q 'the current revision is' error
  [ "$("$PROGRAM" check f "late-$round")" = "maybe late-$round" ]
done

# Others can still read a filter that was rebuilt or doubled by someone who keeps new files private.
chmod 644 f/*
(umask 077 && "$PROGRAM" rebuild f --revision "$("$PROGRAM" revision f)" --names 0 < /dev/null)
[ "$(ls -l f/table-2 | cut -c 1-10)" = -rw-r--r-- ]
(umask 077 && "$PROGRAM" grow f)
[ "$(ls -l f/table-3 | cut -c 1-10)" = -rw-r--r-- ]
