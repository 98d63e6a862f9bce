#!/bin/sh
# Runs $PROGRAM on 100,000 nested broken promises. A run takes a second or two, and would take many
# minutes if it followed each whole chain, or each way from one error to the next.
set -eu
. "$(dirname "$0")/helpers.sh"
time_limit=60

declarations='
  n = 100000
  print "resource disk exception Error exception Io, Timeout extends Error"
  print "extern fn risky() may throw Error fn run(g) { g() }"'
stop=', which breaks its own promise at '

# Each function calls or passes the next, whose error comes later or earlier.
for call in 'f%d()' 'run(f%d)'; do
  for order in 'i = 0; i < n; i++' 'i = n - 1; i >= 0; i--'; do
    check 1 "$declarations
      for ($order) printf \"fn f%d() pure { $call }\\n\", i, i + 1
      print \"fn f\" n \"() pure { read disk; write disk; risky() }\""
    expect_count 100000 "$stop"
  done
done

# The errors would form a circle, so the last goes on. Then as many others lead to the first.
check 1 "$declarations"'
  print "fn f0(g) only call g { g(); f1() }"
  for (i = 1; i < n; i++) print "fn f" i "() pure { f" i + 1 "() }"
  print "fn f" n "() pure { f0(fn { write disk }) }"
  for (i = 0; i < n; i++) print "fn top" i "() pure { f0(fn {}) }"'
expect_count 200000 "$stop"
expect_match ': the block in f100000 writes disk$'

# A callback is passed along all of them, and meets the condition of none, so its chain goes on.
check 1 "$declarations"'
  print "fn top() pure { f0(fn { write disk }) }"
  for (i = 0; i < n; i++) print "fn f" i "(g) only call g { f" i + 1 "(g) }"
  print "fn f" n "(g) only call g { try { g() } catch Timeout { write disk } }"'
expect_count 100000 "$stop"
expect_match ': the block in top writes disk$'

# f1 calls f0 once each of 200 callbacks has thrown Io or Timeout, which leaves 2^200 choices. They
# all meet f0's condition. Handlers tell them all apart, but only the last callback's matter.
check 1 "$declarations"'
  for (f = 0; f < 2; f++) {
    print "fn f" f "("
    for (i = 0; i < 200; i++) print "g" i ","
    print ") only throw Error"
    for (i = 0; i < 200; i++) print ", call g" i
    print "{"
    for (i = 0; i < 200; i++) {
      print "try { g" i "() } catch " (f == 0 && i == 199 ? "" : "Io, ") "Timeout {"
    }
    if (f == 0) {
      print "write disk"
    } else {
      print "f0("
      for (i = 0; i < 200; i++) {
        print "fn { write disk; try { g" i "() } catch Io { throw Timeout; rethrow } },"
      }
      print ")"
    }
    for (i = 0; i <= 200; i++) print "}"
  }'
expect_count 1 "$stop"

# f0's error has two conditions. The call in f1 plainly fails the first, so there's no need to try
# the 2^40 choices that it would take to see that it meets the second.
check 1 "$declarations"'
  print "fn f0(a, b) only call a, call b {"
  print "try { b() } catch Io { try { a() } catch Io { write disk } } }"
  print "fn f1("
  for (i = 0; i <= 80; i++) print "g" i ","
  print ") only throw Error"
  for (i = 0; i <= 80; i++) print ", call g" i
  print "{"
  for (i = 0; i <= 80; i++) print "try { g" i "() } catch Io, Timeout {"
  print "f0(fn { try { g0() } catch Io { throw Io } catch Timeout { throw Io }"
  for (i = 1; i < 80; i += 2) {
    print "try { g" i "() } catch Io { try { g" i + 1 "() } catch Io { throw Io } }"
  }
  print "}, fn { write disk })"
  for (i = 0; i <= 81; i++) print "}"'
expect_count 0 "$stop"
