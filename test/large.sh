#!/bin/sh
# Runs the built program, $PROGRAM, on large journals of the shapes that would make a careless
# tracer take quadratic time or run out of stack. COUNT sets their size.
set -eu
count=${COUNT:-200000}
now=2024-03-01T08:00

# Runs the program, and checks how many lines it prints, and the last of them.
expect() {
  expected="$1 lines, ending with $2"
  shift 2
  timeout 60 "$PROGRAM" "$@" > out
  actual="$(($(wc -l < out))) lines, ending with $(tail -n 1 out)"
  if [ "$actual" != "$expected" ]; then
    echo "$*: expected $expected, but got $actual"
    exit 1
  fi
}

# Each bin takes a new delivery and rework from the lot before, and packs the next lot. So the
# first delivery reaches every lot, and the last lot holds every delivery.
awk -v count="$count" -v now=$now 'BEGIN {
  for (i = 1; i <= count; i++) {
    print now, "bin B" i
    print now, "receive D" i, "B" i, 1
    if (i > 1) print now, "rework L" (i - 1), "B" i, 1
    print now, "pack B" i, "L" i, "1000000000"
  }
}' > chain
expect 1 "ok $((4 * count - 1)) events" check chain
expect $((2 * count + 2)) "total lots $count bins $count left $((count * 999999999 + 1))" \
  forward D1 chain
expect $((count + 2)) "total deliveries $count" back "L$count" chain
expect $((2 * count)) "$((4 * count - 1)) $now pack B$count L$count 1000000000" \
  why D1 "L$count" chain

# A pass for each of these deliveries would run out of time. The list is also longer than a path.
named=$((count < 10000 ? count : 10000))
weights="packed $((count * 1000000000)) reworked $((count - 1)) destroyed 0 out 0"
expect $((named + 2 * count + 1)) \
  "total lots $count bins $count customers 0 $weights stock $((count * 999999999 + 1))" \
  recall "$(seq -s , -f D%.0f $named)" chain

# A pipe hands the journal over in many pieces, and none of them may be lost.
"$PROGRAM" forward D1 chain > from_file
cat chain | "$PROGRAM" forward D1 | cmp - from_file

# One silo takes every delivery and feeds every bin, and then the bins are cleaned out.
awk -v count="$count" -v now=$now 'BEGIN {
  print now, "bin S"
  for (i = 1; i <= count; i++) print now, "receive D" i, "S 1"
  for (i = 1; i <= count; i++) {
    print now, "bin B" i
    print now, "move S B" i, 1
    print now, "pack B" i, "L 1"
  }
  for (i = 1; i <= count; i++) print now, "clean B" i, "complete"
}' > fan
expect 4 "total lots 1 bins 1 left $count" forward D1 fan
expect $((count + 2)) "total deliveries $count" back L fan

# One lot goes to every customer, and one customer takes every lot and returns it.
awk -v count="$count" -v now=$now 'BEGIN {
  print now, "bin B"
  print now, "receive D B 1"
  for (i = 1; i <= count; i++) {
    print now, "pack B L 1000000000"
    print now, "dispatch L C" i, "1000000000"
    print now, "pack B L" i, 3
    print now, "dispatch L" i, "C 3"
    print now, "return C L" i, 3
    print now, "destroy L" i, 1
  }
}' > customers
sent=$((count * 1000000000))
weights="packed $((sent + 3 * count)) reworked 0 destroyed $count out $sent stock $((2 * count))"
expect $((4 * count + 5)) "total lots $((count + 1)) bins 1 customers $((count + 1)) $weights" \
  recall D customers

# The same bags go through every name in turn, and each name takes a new delivery on the way.
awk -v count="$count" -v now=$now 'BEGIN {
  print now, "bin B"
  print now, "receive D0 B 1"
  print now, "pack B L0 1000000000"
  for (i = 1; i <= count; i++) {
    print now, "relabel L" (i - 1), "L" i, "1000000000"
    print now, "clean B complete"
    print now, "receive D" i, "B 1"
    print now, "pack B L" i, 1
  }
  print now, "dispatch L" count, "C 1000000000"
}' > names
moved=$((count * 1000000000))
expect $((count + 3)) "total lots $((count + 1)) bins 0 left $((1000000000 + count))" \
  forward D0 names
expect $((count + 3)) "total deliveries $((count + 1))" back "L$count" names
expect $((count + 2)) "$((4 * count)) $now relabel L$((count - 1)) L$count 1000000000" \
  why D0 "L$count" names
weights="packed $((moved + 1000000000 + count)) reworked $moved destroyed 0 out 1000000000"
expect $((count + 5)) "total lots $((count + 1)) bins 0 customers 1 $weights stock $count" \
  recall D0 names

# A line may have any length.
{
  printf '%s' $now
  head -c $((count * 100)) /dev/zero | tr '\0' ' '
  printf 'bin B\n#'
  head -c $((count * 100)) /dev/zero
} > long
expect 1 "ok 1 events" check < long

# A reader that leaves partway through is a failure to write, and not a quiet success.
{ "$PROGRAM" forward D1 chain 2> err || echo "exit $?" >> err; } | head -n 1 > /dev/null
[ "$(cat err)" = "$(printf 'output\nexit 6')" ]
