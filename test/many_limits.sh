#!/bin/sh
# Runs $PROGRAM on large programs that have limits. A run takes about a second at most, and would
# take minutes if it worked out a limit again for each parameter, handler or effect that meets it.
set -eu
. "$(dirname "$0")/helpers.sh"
time_limit=60

# Exception i extends the one that `parent` gives: a fan or a chain.
for parent in '0' 'i - 1'; do
  declarations='
    n = 3000
    print "resource disk exception E0 extern fn risky() may throw E0"
    for (i = 1; i <= n; i++) print "exception E" i " extends E" ('"$parent)"

  # A callback is passed along 100,000 functions, and the chain for its exceptions is as long.
  check 1 "$declarations"'
    print "fn top(g only throw E0) pure { f0(g) }"
    for (i = 0; i < 100000; i++) print "fn f" i "(g only throw E0, write disk) { f" i + 1 "(g) }"
    print "fn f100000(g only write disk, throw E0) { g() }"'
  expect_totals '.* 1 broken, 0 warnings, 100,001 arguments checked, 0 refused'

  # One function has 100,000 arguments refused.
  check 1 "$declarations"'
    print "fn memo(g pure) {} fn top(g only write disk) {"
    for (i = 0; i < 100000; i++) print "memo(g)"
    print "}"'
  expect_totals '.* 100,000 arguments checked, 100,000 refused'

  # A function passes on 3,000 limited parameters at once.
  check 0 "$declarations"'
    for (f = 0; f < 2; f++) {
      print "fn f" f "("
      for (i = 0; i < n; i++) print "g" i " only throw E0,"
      print ") {"
      if (f == 1) { print "f0("; for (i = 0; i < n; i++) print "g" i ","; print ")" }
      print "}"
    }'
  expect_totals '.* 3,000 arguments checked, 0 refused'

  # A limit lists every exception, and is blamed 3,000 times.
  check 1 "$declarations"'
    print "fn keep(g only throw E0) {} fn top(g only"
    for (i = n; i >= 0; i--) print "throw E" i ","
    print "write disk) {"
    for (i = 0; i < n; i++) print "keep(g)"
    print "}"'
  expect_totals '.* 3,000 arguments checked, 3,000 refused'

  # A limit leaves 3,000 handlers nothing, by ruling out the handler that would throw to them.
  check 0 "$declarations"'
    print "fn top(g pure) pure { try { try { g() } catch E1 { risky() } }"
    for (i = n; i > 0; i--) print "catch E" i " {}"
    print "}"'
  expect_totals '.* 1 promise kept, 0 broken, 3,001 warnings, 0 arguments checked, 0 refused'
done
