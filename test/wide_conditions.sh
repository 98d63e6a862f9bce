#!/bin/sh
# Runs $PROGRAM on helpers whose handlers depend on 50,000 exceptions, and may throw as many. A run
# takes a second or two, and would take minutes if it went over a condition again for each effect.
set -eu
. "$(dirname "$0")/helpers.sh"
time_limit=30

declarations='
  print "resource db exception Error extern fn rollback() may write db, throw Error"
  for (i = 0; i < 50000; i++) print "exception E" i " extends Error"'

# Each exception of step0 is one call deeper than the last. So if two handlers call `undo`, their
# conditions take turns in the summary.
undo='
  for (i = 0; i < 1000; i++) print "fn step" i "() { throw E" i "; step" i + 1 "() }"
  print "fn step1000() {} fn undo() { step0(); rollback() }"'

# Takes the helper, and a function that calls it, first plainly and then nested.
expect_same_report() {
  check 0 "$declarations; print \"$1 $2\""
  mv out plain
  check 0 "$declarations; print \"$1 $3\""
  cmp -s plain out || fail "nesting the helper changed the report"
}

tx='fn tx(job) { try { job() } catch Error { rollback(); rethrow } }'
expect_same_report "$tx" 'fn order(job) { tx(job) }' 'fn order(job) { tx(fn { tx(job) }) }'

# Nesting a helper adds nothing to it, whatever its conditions are.
for body in \
  'try { job() } catch Error { rollback() }' \
  'try { job() } catch E0 {} catch Error { rollback(); rethrow }' \
  'try { job() } catch Error { try { done() } catch Error { rollback() } rethrow }' \
  'try { job() } catch Error { undo() } try { done() } catch Error { undo() }'; do
  case $body in *undo*) declarations=$declarations$undo ;; esac
  expect_same_report "fn tx(job, done) { $body }" \
    'fn order(job, done) { tx(job, done) }' \
    'fn order(job, done) { tx(fn { tx(job, done) }, done) }'
done

# Promises, arguments and handlers are judged by the same conditions, with and without limits.
judged() {
  check "$1" "$declarations; print \"$tx fn memo(compute pure) {} $3\""
  expect_match "$2\$"
}

judged 1 'may write db if job throws Error' 'fn order(job) only call job { tx(fn { tx(job) }) }'
judged 1 'may write db if job throws E49999' 'fn order(job only throw E49999) pure { tx(job) }'
judged 1 'may write db if job throws Error' 'fn order(job only throw Error) { memo(fn { tx(job) }) }'
judged 0 "can't throw that" 'fn order(job pure) pure { tx(job); try { tx(job) } catch Error {} }'
