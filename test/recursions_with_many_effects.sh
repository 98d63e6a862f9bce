#!/bin/sh
# Runs $PROGRAM on recursions of functions that each have an effect of their own. A run takes a few
# seconds at most, and would take minutes if each round went over the effects of the rounds before.
set -eu
. "$(dirname "$0")/helpers.sh"
time_limit=40

# Checks n functions that call the one before and the one after, and expects all to have all of the
# effects. Takes n, the number of the function that's declared k-th, and the form of a call.
expect_all_effects() {
  check 0 "
    n = $1
    print \"resource log exception Timeout\"
    print \"fn retry(job) { try { job() } catch Timeout { write log; job() } }\"
    for (k = 0; k < n; k++) {
      i = $2
      print \"resource r\" i \" fn f\" i \"(g) { write r\" i
      if (i > 0) printf \"$3\\n\", i - 1
      if (i < n - 1) printf \"$3\\n\", i + 1
      print \"}\"
    }"
  count=$(awk "/^f[0-9]/ && gsub(/write r/, \"\") == $1" out | wc -l)
  [ "$count" -eq "$1" ] || fail "only $count functions have all of the effects"
}

expect_all_effects 1500 'k' 'f%d(g)'
expect_all_effects 1000 'n - 1 - k' 'f%d(g)'
expect_all_effects 1000 '(500 + k * 377) % n' 'f%d(g)'
expect_all_effects 1000 'k' 'retry(fn { f%d(g) })'
expect_all_effects 1000 'k' 'try { f%d(g) } catch Timeout { write log }'
