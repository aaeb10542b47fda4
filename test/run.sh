#!/bin/sh
# Tries the built program, $PROGRAM, on real files and streams. It runs in an empty folder.
set -eu

# Runs a command, and checks its exit code, its standard output and its standard error.
expect() {
  expected="$1|$2|$3"
  shift 3
  code=0
  "$@" > out 2> err || code=$?
  actual="$code|$(cat out)|$(cat err)"
  if [ "$actual" != "$expected" ]; then
    echo "$*: expected $expected, but got $actual"
    exit 1
  fi
}

printf '2024-03-01T08:00 bin B\n# \377\n' > journal
expect 0 'ok 1 events' '' "$PROGRAM" check journal
expect 0 'ok 1 events' '' "$PROGRAM" check - < journal
cat journal | expect 0 'ok 1 events' '' "$PROGRAM" check
cat journal | expect 0 'ok 1 events' '' "$PROGRAM" check /dev/stdin

# Any name will do for the journal.
for name in -j --help --file=x 'a b' "$(printf 'caf\351')"; do
  cp -- journal "$name"
  expect 0 'ok 1 events' '' "$PROGRAM" check "$name"
done

ln -s journal link
expect 0 'ok 1 events' '' "$PROGRAM" check link

expect 2 '' usage "$PROGRAM" --help
expect 3 '' unreadable "$PROGRAM" check absent
expect 3 '' unreadable "$PROGRAM" check .
expect 3 '' unreadable "$PROGRAM" check < .
expect 6 '' output sh -c '"$PROGRAM" check journal > /dev/full'
