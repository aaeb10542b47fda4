#!/bin/sh
# Writes to a real journal while the built program, $PROGRAM, is reading it, both as a named file and
# as standard input.
set -eu
if [ ! -r /proc/self/io ]; then
  echo "can't tell when a program has begun to read" > "$SKIP_FILE"
  exit 0
fi

events() { printf '2024-03-01T08:00 %s\n' "$@"; }
yes "#$(printf '%098d' 0)" | head -n 400000 > comments

# Overwrites the journal's $1 with $2, in place.
overwrite() {
  offset=$(grep -b -o -m 1 "$1" journal | cut -d : -f 1)
  printf %s "$2" | dd of=journal bs=1 seek="$offset" conv=notrunc status=none
}

# Prints the exit code and output of the query $1, on a copy of the file `original`. Once the run
# has read a megabyte, it's stopped while the function $2 writes. On a busy machine it may have got
# much further by then, so the original's answer is always a right one.
outcome() {
  cp original journal
  "$PROGRAM" $1 "$file" < journal > out 2>&1 &
  pid=$!
  while read -r _ count < "/proc/$pid/io" && [ "$count" -lt 1000000 ]; do :; done 2> /dev/null
  kill -STOP $pid 2> /dev/null || :
  $2 || echo "$2 failed"
  kill -CONT $pid 2> /dev/null || :
  code=0
  wait $pid || code=$?
  echo "$code $(cat out)"
}

# Expects the answer for the original, or one of the outcomes that follow the query and the writer.
expect() {
  query=$1 writer=$2
  shift 2
  for file in journal -; do
    actual=$(outcome "$query" "$writer")
    for allowed in "0 $("$PROGRAM" $query original)" "$@"; do
      if [ "$actual" = "$allowed" ]; then continue 2; fi
    done
    echo "$query $file, during $writer: got $actual"
    exit 1
  done
}

{
  events 'bin A' 'bin B'
  cat comments
  events 'receive D A 1' 'pack A L 5' 'dispatch L Ash 5'
} > original
half_correction() { overwrite 'receive D A' 'receive D B'; }
expect 'why D L' half_correction '3 unreadable'

{
  events 'bin B' 'receive D1 B 1'
  cat comments
  events 'pack B L 5' 'receive E1 B 1' 'pack B L 5'
} > original
hidden_save() {
  touch -r journal times
  overwrite D1 D2
  overwrite E1 E2
  touch -r times journal
}
saved=$(sed 's/\([DE]\)1/\12/' original | "$PROGRAM" back L)
expect 'back L' hidden_save "0 $saved" '3 unreadable'

{
  events 'bin B' 'receive D B 1' 'pack B L 3000'
  cat comments
} > original
half_line() { events 'dispatch L Ash 1000' | head -c "-$late" >> journal; }
for late in 2 12; do expect 'recall D' half_line '3 unreadable'; done

whole_line() { events 'dispatch L Ash 1000' >> journal; }
expect check whole_line '0 ok 4 events'
