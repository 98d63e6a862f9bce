#!/bin/sh
# Runs $PROGRAM on each way to use thousands of exceptions, in each shape of hierarchy. A run takes
# a second or two at most, and would take minutes if it did work for every triple of exceptions.
set -eu
. "$(dirname "$0")/helpers.sh"
time_limit=30

# Exception i extends the one that `parent` gives: a fan, a chain, a tree, or a fan beside a chain.
for parent in '0' 'i - 1' 'int((i - 1) / 2)' '(i <= n / 2 + 1 ? 0 : i - 1)'; do
  declarations='
    n = 3000
    print "exception E0 extern fn risky() may throw E0"
    for (i = 1; i <= n; i++) print "exception E" i " extends E" ('"$parent)"

  # One try has a handler for each.
  check 0 "$declarations"'
    print "fn f() pure { try { risky() }"
    for (i = n; i >= 0; i--) print "catch E" i " {}"
    print "}"'
  expect_totals '2 functions, 1 promise kept, 0 broken, 0 warnings'

  # One handler names them all.
  check 0 "$declarations"'
    print "fn f() pure { try { risky() } catch"
    for (i = n; i > 0; i--) print "E" i ","
    print "E0 {} }"'
  expect_totals '2 functions, 1 promise kept, 0 broken, 0 warnings'

  # Each has a try of its own.
  check 0 "$declarations"'
    for (i = 1; i <= n; i++) print "fn f" i "() pure { try { throw E" i " } catch E" i " {} }"'
  expect_totals '3,001 functions, 3,000 promises kept, 0 broken, 0 warnings'

  # Promises list them all.
  check 0 "$declarations"'
    for (f = 0; f < 10; f++) {
      print "fn f" f "() only"
      for (i = 1; i <= n; i++) print "throw E" i ","
      print "throw E0 { risky() }"
    }'
  expect_totals '11 functions, 10 promises kept, 0 broken, 0 warnings'
done

# One try with 5,000 handlers.
time_limit=60
check 0 '
  print "exception Error extern fn risky() may throw Error"
  for (i = 0; i < 5000; i++) print "exception E" i " extends Error"
  print "fn top() pure { try { risky() }"
  for (i = 0; i < 5000; i++) print "catch E" i " {}"
  print "catch Error {} }"'
expect_line 'top(): pure'
