#!/bin/sh
# Runs $PROGRAM on callbacks that are passed down or nested deeply. These would overflow the stack or
# never end if the checker recursed along calls, or tried each mix of callbacks or handlers.
set -eu
. "$(dirname "$0")/helpers.sh"
time_limit=60

# A write that's 100,000 calls down, in a callback that's passed along all the way.
check 1 '
  print "resource disk fn top() pure { f0(fn { write disk }) }"
  for (i = 0; i < 100000; i++) print "fn f" i "(g) { f" i + 1 "(g) }"
  print "fn f100000(g) { g() }"'
expect_line '  in:100002:17: f100000 calls its callback g'

# 2^200 different callbacks reach the last function.
check 0 '
  print "exception Error fn top() pure { try { f0(fn {}) } catch Error {} }"
  for (i = 0; i < 200; i++) {
    print "exception A" i ", B" i " extends Error"
    print "fn f" i "(g) { f" i + 1 "(fn { g(); throw A" i " }); f" i + 1 "(fn { g(); throw B" i " }) }"
  }
  print "fn f200(g) { g() }"'
expect_line 'top(): pure'

# The callback is called inside 2^200 different sets of handlers.
check 0 '
  for (i = 0; i < 200; i++) {
    print "exception A" i ", B" i
    print "fn f" i "(g) { try { f" i + 1 "(g) } catch A" i " {} try { f" i + 1 "(g) } catch B" i " {} }"
  }
  print "fn f200(g) { g() }"'
expect_line 'f0(g): call g'

# The deepest nesting that's allowed.
check 1 '
  print "resource disk fn run(g) { g() } fn top() pure {"
  for (i = 1; i < 1000; i++) print "run(fn {"
  print "write disk"
  for (i = 1; i < 1000; i++) print "})"
  print "}"'
expect_line '  in:1001:1: the block in top writes disk'
