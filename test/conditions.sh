#!/bin/sh
# Runs $PROGRAM on helpers whose handlers depend on 30,000 exceptions, and may throw as many. A run
# takes under a second, and would take minutes if it went over a condition again for each effect.
set -eu

awk 'BEGIN {
  print "resource db exception Error extern fn rollback() may write db, throw Error"
  for (i = 0; i < 30000; i++) print "exception E" i " extends Error"
}' > declarations

# Checks the functions, expects the exit code, and saves the report under the given name.
check() {
  { cat declarations; echo "$3"; } > in
  code=0
  timeout 20 "$PROGRAM" in > "$1" || code=$?
  [ "$code" = "$2" ] || { echo "expected exit code $2, but got $code, for: $3"; exit 1; }
}

tx='fn tx(job) { try { job() } catch Error { rollback(); rethrow } }'
check plain 0 "$tx fn order(job) { tx(job) }"
check nested 0 "$tx fn order(job) { tx(fn { tx(job) }) }"
cmp plain nested
