#!/bin/sh
# Runs $PROGRAM on recursions of 1,500 functions that each have an effect of their own. A run takes
# a few seconds, and would take minutes if each round went over the effects of the rounds before.
set -eu

# Checks functions that call the one before and the one after, and expects all to have all effects.
awk 'BEGIN {
  n = 1500
  for (i = 0; i < n; i++) {
    print "resource r" i " fn f" i "() { write r" i
    if (i > 0) print "f" i - 1 "()"
    if (i < n - 1) print "f" i + 1 "()"
    print "}"
  }
}' > in
timeout 40 "$PROGRAM" in > out || { echo "exit code $?"; exit 1; }
count=$(awk '/^f[0-9]/ && gsub(/write r/, "") == 1500' out | wc -l)
[ "$count" -eq 1500 ] || { echo "only $count functions have all of the effects"; exit 1; }
