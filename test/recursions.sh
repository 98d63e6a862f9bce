#!/bin/sh
# Runs $PROGRAM on recursions of 50,000 functions, in which one more function calls all the others.
# A run takes under a second, and would take minutes if it looked at every call for each change.
set -eu

# The functions form a line, a ring or a tree. f0 reads, the last one writes, and all reach both.
for calls in 'call(i - 1) call(i + 1)' 'call((i + 1) % n)' \
  'call(int((i - 1) / 2)) call(2 * i + 1) call(2 * i + 2)'; do
  for caller in '0' 'n / 2' 'n - 1'; do
    for dispatch in '%s' 'run(fn { %s })' 'try { %s } catch E {}'; do
      awk "function call(id) { return 0 <= id && id < n ? \"f\" id \"() \" : \"\" }
      BEGIN {
        n = 50000
        print \"resource disk exception E fn run(g) { g() }\"
        for (i = 0; i < n; i++) {
          print \"fn f\" i \"() {\", $calls
          if (i == 0) print \"read disk\"
          if (i == n - 1) print \"write disk\"
          if (i == $caller) print \"dispatch()\"
          print \"}\"
        }
        print \"fn dispatch() {\"
        for (i = 0; i < n; i++) printf \"$dispatch\\n\", call(i)
        print \"}\"
      }" > in
      shape="calls $calls, dispatcher called by $caller, with $dispatch"
      timeout 30 "$PROGRAM" in > out || { echo "exit code $? for: $shape"; exit 1; }
      count=$(grep -c '(): read disk, write disk$' out || true)
      [ "$count" = 50001 ] || { echo "only $count functions have both effects, for: $shape"; exit 1; }
    done
  done
done
