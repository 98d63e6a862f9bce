#!/bin/sh
# Runs $PROGRAM on large programs that have limits. A run takes about a second at most, and would
# take minutes if it worked out a limit again for each parameter, handler or effect that meets it.
set -eu

# Checks the program that an awk script prints: expects its exit code, and how its report ends.
check() {
  awk "BEGIN {
    n = 3000
    print \"resource disk exception E0 extern fn risky() may throw E0\"
    for (i = 1; i <= n; i++) print \"exception E\" i \" extends E\" ($shape)
    $3
  }" > in
  code=0
  timeout 60 "$PROGRAM" in > out || code=$?
  [ "$code" = "$1" ] || { echo "exit code $code with parent $shape, for: $3"; exit 1; }
  tail -n 1 out | grep -q -- "$2\$" || { echo "expected '$2' with parent $shape, for: $3"; exit 1; }
}

# Exception i extends the one that the shape gives: a fan or a chain.
for shape in '0' 'i - 1'; do
  # A callback is passed along 100,000 functions, and the chain for its exceptions is as long.
  check 1 ' 1 broken, 0 warnings, 100,001 arguments checked, 0 refused' '
    print "fn top(g only throw E0) pure { f0(g) }"
    for (i = 0; i < 100000; i++) print "fn f" i "(g only throw E0, write disk) { f" i + 1 "(g) }"
    print "fn f100000(g only write disk, throw E0) { g() }"'

  # One function has 100,000 arguments refused.
  check 1 ' 100,000 arguments checked, 100,000 refused' '
    print "fn memo(g pure) {} fn top(g only write disk) {"
    for (i = 0; i < 100000; i++) print "memo(g)"
    print "}"'

  # A function passes on 3,000 limited parameters at once.
  check 0 ' 3,000 arguments checked, 0 refused' '
    for (f = 0; f < 2; f++) {
      print "fn f" f "("
      for (i = 0; i < n; i++) print "g" i " only throw E0,"
      print ") {"
      if (f == 1) { print "f0("; for (i = 0; i < n; i++) print "g" i ","; print ")" }
      print "}"
    }'

  # A limit lists every exception, and is blamed 3,000 times.
  check 1 ' 3,000 arguments checked, 3,000 refused' '
    print "fn keep(g only throw E0) {} fn top(g only"
    for (i = n; i >= 0; i--) print "throw E" i ","
    print "write disk) {"
    for (i = 0; i < n; i++) print "keep(g)"
    print "}"'

  # A limit leaves 3,000 handlers nothing, by ruling out the handler that would throw to them.
  check 0 ' 1 promise kept, 0 broken, 3,001 warnings, 0 arguments checked, 0 refused' '
    print "fn top(g pure) pure { try { try { g() } catch E1 { risky() } }"
    for (i = n; i > 0; i--) print "catch E" i " {}"
    print "}"'
done
