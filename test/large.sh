#!/bin/sh
# Runs $PROGRAM on large programs, in shapes that would be slow or overflow the stack if the checker
# recursed along calls, swept over every function for each change, or tried each mix of callbacks.
set -eu

# Checks the program that an awk script prints: expects its exit code, and a line of its report.
check() {
  awk "BEGIN { $3 }" > in
  code=0
  timeout 60 "$PROGRAM" in > out || code=$?
  [ "$code" = "$1" ] || { echo "expected exit code $1, but got $code, for: $3"; exit 1; }
  grep -qxF -- "$2" out || { echo "expected '$2' for: $3"; exit 1; }
}

# A write that's 100,000 calls down, in a callback that's passed along all the way.
check 1 '  in:100002:17: f100000 calls its callback g' '
  print "resource disk fn top() pure { f0(fn { write disk }) }"
  for (i = 0; i < 100000; i++) print "fn f" i "(g) { f" i + 1 "(g) }"
  print "fn f100000(g) { g() }"'

# One recursion of 100,000 functions, in which effects travel both ways.
check 0 'f50000(): read disk, write disk' '
  print "resource disk fn f0() { read disk; f1() }"
  for (i = 1; i < 100000; i++) print "fn f" i "() { f" i - 1 "(); f" i + 1 "() }"
  print "fn f100000() { write disk; f99999() }"'

# 2^200 different callbacks reach the last function.
check 0 'top(): pure' '
  print "exception Error fn top() pure { try { f0(fn {}) } catch Error {} }"
  for (i = 0; i < 200; i++) {
    print "exception A" i ", B" i " extends Error"
    print "fn f" i "(g) { f" i + 1 "(fn { g(); throw A" i " }); f" i + 1 "(fn { g(); throw B" i " }) }"
  }
  print "fn f200(g) { g() }"'

# The callback is called inside 2^200 different sets of handlers.
check 0 'f0(g): call g' '
  for (i = 0; i < 200; i++) {
    print "exception A" i ", B" i
    print "fn f" i "(g) { try { f" i + 1 "(g) } catch A" i " {} try { f" i + 1 "(g) } catch B" i " {} }"
  }
  print "fn f200(g) { g() }"'

# The deepest nesting that's allowed.
check 1 '  in:1001:1: the block in top writes disk' '
  print "resource disk fn run(g) { g() } fn top() pure {"
  for (i = 1; i < 1000; i++) print "run(fn {"
  print "write disk"
  for (i = 1; i < 1000; i++) print "})"
  print "}"'

# One try with 5,000 handlers.
check 0 'top(): pure' '
  print "exception Error extern fn risky() may throw Error"
  for (i = 0; i < 5000; i++) print "exception E" i " extends Error"
  print "fn top() pure { try { risky() }"
  for (i = 0; i < 5000; i++) print "catch E" i " {}"
  print "catch Error {} }"'

# One of the 100,000 functions of a recursion calls all of the others.
check 0 'dispatch(): read disk, write disk' '
  print "resource disk fn f0() { read disk; f1(); dispatch() }"
  for (i = 1; i < 100000; i++) print "fn f" i "() { f" i - 1 "(); f" i + 1 "() }"
  print "fn f100000() { write disk; f99999() } fn dispatch() {"
  for (i = 0; i < 100000; i++) print "f" i "()"
  print "}"'
