#!/bin/sh
# Runs $PROGRAM on 100,000 nested broken promises. A run takes a second or two, and would take many
# minutes if it followed each whole chain, or each way from one error to the next.
set -eu

# Checks the functions that an awk script prints, and expects this many chains to be stopped.
check() {
  awk "BEGIN {
    n = 100000
    print \"resource disk exception Error exception Io, Timeout extends Error\"
    print \"extern fn risky() may throw Error fn run(g) { g() }\"
    $2
  }" > in
  code=0
  timeout 60 "$PROGRAM" in > out || code=$?
  [ "$code" = 1 ] || { echo "exit code $code for: $2"; exit 1; }
  count=$(grep -c ', which breaks its own promise at ' out || true)
  [ "$count" = "$1" ] || { echo "expected $1 stops, but got $count, for: $2"; exit 1; }
}

# Each function calls or passes the next, whose error comes later or earlier.
for call in 'f%d()' 'run(f%d)'; do
  for order in 'i = 0; i < n; i++' 'i = n - 1; i >= 0; i--'; do
    check 100000 "
      for ($order) printf \"fn f%d() pure { $call }\\n\", i, i + 1
      print \"fn f\" n \"() pure { read disk; write disk; risky() }\""
  done
done

# The errors would form a circle, so the last goes on. Then as many others lead to the first.
check 200000 '
  print "fn f0(g) only call g { g(); f1() }"
  for (i = 1; i < n; i++) print "fn f" i "() pure { f" i + 1 "() }"
  print "fn f" n "() pure { f0(fn { write disk }) }"
  for (i = 0; i < n; i++) print "fn top" i "() pure { f0(fn {}) }"'
grep -q ': the block in f100000 writes disk$' out || { echo "no error shows the write"; exit 1; }

# A callback is passed along all of them, and meets the condition of none, so its chain goes on.
check 100000 '
  print "fn top() pure { f0(fn { write disk }) }"
  for (i = 0; i < n; i++) print "fn f" i "(g) only call g { f" i + 1 "(g) }"
  print "fn f" n "(g) only call g { try { g() } catch Timeout { write disk } }"'
grep -q ': the block in top writes disk$' out || { echo "no error shows the write"; exit 1; }

# f1 calls f0 once each of 200 callbacks has thrown Io or Timeout, which leaves 2^200 choices. They
# all meet f0's condition. Handlers tell them all apart, but only the last callback's matter.
check 1 '
  for (f = 0; f < 2; f++) {
    print "fn f" f "("
    for (i = 0; i < 200; i++) print "g" i ","
    print ") only throw Error"
    for (i = 0; i < 200; i++) print ", call g" i
    print "{"
    for (i = 0; i < 200; i++) {
      print "try { g" i "() } catch " (f == 0 && i == 199 ? "" : "Io, ") "Timeout {"
    }
    if (f == 0) {
      print "write disk"
    } else {
      print "f0("
      for (i = 0; i < 200; i++) {
        print "fn { write disk; try { g" i "() } catch Io { throw Timeout; rethrow } },"
      }
      print ")"
    }
    for (i = 0; i <= 200; i++) print "}"
  }'
