# What the scripts that run large programs share. Each sets time_limit to the seconds that one run
# may take. This file isn't a test, so it has no line that names a shell.

fail() {
  printf '%s\n' "$1, for: $generator"
  exit 1
}

# check CODE STATEMENTS
# Runs $PROGRAM on the program that the awk statements print, and expects the exit code. The program
# is left in the file `in`, and its report in `out`.
check() {
  generator=$2
  awk "BEGIN { $generator }" > in
  code=0
  timeout "$time_limit" "$PROGRAM" in > out || code=$?
  [ "$code" = "$1" ] || fail "expected exit code $1, but got $code"
}

expect_line() {
  grep -qxF -- "$1" out || fail "expected the line '$1'"
}

expect_match() {
  grep -q -- "$1" out || fail "expected a line that matches '$1'"
}

# expect_count COUNT PATTERN
expect_count() {
  count=$(grep -c -- "$2" out || true)
  [ "$count" = "$1" ] || fail "expected $1 lines that match '$2', but got $count"
}

# Takes a pattern for the whole of the last line.
expect_totals() {
  tail -n 1 out | grep -qx -- "$1" || fail "expected the last line to match '$1'"
}
