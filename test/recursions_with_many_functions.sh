#!/bin/sh
# Runs $PROGRAM on recursions of up to 100,000 functions, with just two effects. A run takes about a
# second, and would take minutes if it looked at every function or every call for each change.
set -eu
. "$(dirname "$0")/helpers.sh"
time_limit=60

# One recursion of 100,000 functions, in which effects travel both ways.
check 0 '
  print "resource disk fn f0() { read disk; f1() }"
  for (i = 1; i < 100000; i++) print "fn f" i "() { f" i - 1 "(); f" i + 1 "() }"
  print "fn f100000() { write disk; f99999() }"'
expect_line 'f50000(): read disk, write disk'

# One of the 100,000 functions of a recursion calls all of the others.
check 0 '
  print "resource disk fn f0() { read disk; f1(); dispatch() }"
  for (i = 1; i < 100000; i++) print "fn f" i "() { f" i - 1 "(); f" i + 1 "() }"
  print "fn f100000() { write disk; f99999() } fn dispatch() {"
  for (i = 0; i < 100000; i++) print "f" i "()"
  print "}"'
expect_line 'dispatch(): read disk, write disk'

# 50,000 functions form a line, a ring or a tree, and one more calls them all. f0 reads, the last
# one writes, and all reach both.
time_limit=30
for callees in 'to[0] = i - 1; to[1] = i + 1' 'to[0] = (i + 1) % n' \
  'to[0] = int((i - 1) / 2); to[1] = 2 * i + 1; to[2] = 2 * i + 2'; do
  for caller in '0' 'n / 2' 'n - 1'; do
    for dispatch in 'f%d()' 'run(fn { f%d() })' 'try { f%d() } catch E {}'; do
      check 0 "
        n = 50000
        print \"resource disk exception E fn run(g) { g() }\"
        for (i = 0; i < n; i++) {
          print \"fn f\" i \"() {\"
          $callees
          for (k = 0; k in to; k++) if (0 <= to[k] && to[k] < n) print \"f\" to[k] \"()\"
          if (i == 0) print \"read disk\"
          if (i == n - 1) print \"write disk\"
          if (i == $caller) print \"dispatch()\"
          print \"}\"
        }
        print \"fn dispatch() {\"
        for (i = 0; i < n; i++) printf \"$dispatch\\n\", i
        print \"}\""
      expect_count 50001 '(): read disk, write disk$'
    done
  done
done
