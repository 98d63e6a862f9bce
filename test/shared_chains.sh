#!/bin/sh
# Runs $PROGRAM on reports with no chain to stop, in which 1,000 functions reach 500 exceptions
# through the same 1,000 calls. A run takes a second or two, and would take minutes if each function
# followed the way of each exception.
set -eu

awk 'BEGIN {
  print "exception Error extern fn get() may throw Error"
  for (i = 0; i < 500; i++) print "exception E" i " extends Error"
  print "fn c0() { try { get() } catch E0 { get() } }"
  for (i = 0; i < 1000; i++) print "fn c" i + 1 "() { c" i "() }"
  for (i = 0; i < 1000; i++) print "fn f" i "() pure { c1000() }"
}' > in
code=0
timeout 30 "$PROGRAM" in > out || code=$?
[ "$code" = 1 ] || { echo "exit code $code"; exit 1; }
count=$(grep -c ': error: ' out)
[ "$count" = 2000 ] || { echo "expected 2000 errors, but got $count"; exit 1; }
