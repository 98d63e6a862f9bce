#!/bin/sh
# Runs $PROGRAM on recursions of functions that each have an effect of their own. A run takes a few
# seconds at most, and would take minutes if each round went over the effects of the rounds before.
set -eu

# Checks n functions that call the one before and the one after, and expects all to have all of the
# effects. The k-th to be declared is the one that the order gives.
check() {
  awk "BEGIN {
    n = $1
    print \"resource log exception Timeout\"
    print \"fn retry(job) { try { job() } catch Timeout { write log; job() } }\"
    for (k = 0; k < n; k++) {
      i = $2
      print \"resource r\" i \" fn f\" i \"(g) { write r\" i
      if (i > 0) printf \"$3\\n\", i - 1
      if (i < n - 1) printf \"$3\\n\", i + 1
      print \"}\"
    }
  }" > in
  timeout 40 "$PROGRAM" in > out || { echo "exit code $? for: $*"; exit 1; }
  count=$(awk "/^f[0-9]/ && gsub(/write r/, \"\") == $1" out | wc -l)
  [ "$count" -eq "$1" ] || { echo "only $count functions have all of the effects, for: $*"; exit 1; }
}

check 1500 'k' 'f%d(g)'
check 1000 'n - 1 - k' 'f%d(g)'
check 1000 '(500 + k * 377) % n' 'f%d(g)'
check 1000 'k' 'retry(fn { f%d(g) })'
check 1000 'k' 'try { f%d(g) } catch Timeout { write log }'
