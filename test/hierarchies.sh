#!/bin/sh
# Runs $PROGRAM on each way to use 3,000 exceptions, in each shape of hierarchy. A run takes about a
# second at most, and would take minutes if it did work for every triple of exceptions.
set -eu

# Checks the functions that an awk script prints, and expects the last line of the report.
check() {
  awk "BEGIN {
    n = 3000
    print \"exception E0 extern fn risky() may throw E0\"
    for (i = 1; i <= n; i++) print \"exception E\" i \" extends E\" ($shape)
    $2
  }" > in
  timeout 30 "$PROGRAM" in > out || { echo "exit code $? with parent $shape, for: $2"; exit 1; }
  [ "$(tail -n 1 out)" = "$1" ] || { echo "expected '$1' with parent $shape, for: $2"; exit 1; }
}

# Exception i extends the one that the shape gives: a fan, a chain, a tree, or a fan beside a chain.
for shape in '0' 'i - 1' 'int((i - 1) / 2)' '(i <= n / 2 + 1 ? 0 : i - 1)'; do
  # One try has a handler for each.
  check '2 functions, 1 promise kept, 0 broken, 0 warnings' '
    print "fn f() pure { try { risky() }"
    for (i = n; i >= 0; i--) print "catch E" i " {}"
    print "}"'

  # One handler names them all.
  check '2 functions, 1 promise kept, 0 broken, 0 warnings' '
    print "fn f() pure { try { risky() } catch"
    for (i = n; i > 0; i--) print "E" i ","
    print "E0 {} }"'

  # Each has a try of its own.
  check '3,001 functions, 3,000 promises kept, 0 broken, 0 warnings' '
    for (i = 1; i <= n; i++) print "fn f" i "() pure { try { throw E" i " } catch E" i " {} }"'

  # Promises list them all.
  check '11 functions, 10 promises kept, 0 broken, 0 warnings' '
    for (f = 0; f < 10; f++) {
      print "fn f" f "() only"
      for (i = 1; i <= n; i++) print "throw E" i ","
      print "throw E0 { risky() }"
    }'
done
