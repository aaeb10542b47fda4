#!/bin/sh
# Tries the built program, $PROGRAM, on real files and streams. It runs in an empty folder.
set -eu

# Runs a command, and checks its exit code, its standard output and its standard error.
expect() {
  expected="$1|$2|$3"
  shift 3
  code=0
  "$@" > out 2> err || code=$?
  actual="$code|$(cat out)|$(cat err)"
  if [ "$actual" != "$expected" ]; then
    echo "$*: expected $expected, but got $actual"
    exit 1
  fi
}

printf '2024-03-01T08:00 bin B\n# \377\n' > journal
expect 0 'ok 1 events' '' "$PROGRAM" check journal
expect 0 'ok 1 events' '' "$PROGRAM" check - < journal
cat journal | expect 0 'ok 1 events' '' "$PROGRAM" check
cat journal | expect 0 'ok 1 events' '' "$PROGRAM" check /dev/stdin

# Any name will do for the journal.
for name in -j --help --file=x 'a b' "$(printf 'caf\351')"; do
  cp -- journal "$name"
  expect 0 'ok 1 events' '' "$PROGRAM" check "$name"
done

ln -s journal link
expect 0 'ok 1 events' '' "$PROGRAM" check link

expect 2 '' usage "$PROGRAM" --help
expect 3 '' unreadable "$PROGRAM" check absent
expect 3 '' unreadable "$PROGRAM" check .
expect 3 '' unreadable "$PROGRAM" check < .
expect 3 '' unreadable "$PROGRAM" check <&-

# Descriptor 4 is a pipe whose reader has gone before the program starts, so there's no race.
mkfifo pipe
: < pipe &
exec 4> pipe
wait $!

printf '2024-03-01T08:00 %s\n' 'bin B' 'receive D B 1' 'pack B L 1' > mill
cp mill original
for command in check 'forward D' 'back L' 'why D L' 'recall D'; do
  # A full device, a closed output, a pipe with no reader, and a file that's only open to read.
  for lost in '> /dev/full' '>&-' '>&4' '1< mill'; do
    expect 6 '' output sh -c "\"\$PROGRAM\" $command mill $lost"
    expect 6 '' output sh -c "\"\$PROGRAM\" $command < mill $lost"
  done
done

# Lost output is the last failure to be checked, and a lost message doesn't change the exit code.
for lost in /dev/full '&-' '&4'; do
  expect 5 '' no-lot sh -c "\"\$PROGRAM\" back M mill >$lost"
  expect 5 '' '' sh -c "\"\$PROGRAM\" back M mill 2>$lost"
  expect 6 '' '' sh -c "\"\$PROGRAM\" back L mill >$lost 2>$lost"
done

# With a stream closed, the journal may be opened under its number, but is never written.
cmp mill original
